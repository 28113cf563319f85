// Puts issued sheets in order from oldest to newest, and works out their differences.
import bitset { BitSet }
import ./office { Correction, Corrections, Sheet, contains, nest }

// All the sheets that have one set of corrections.
pub data Edition {
  size: Size,
  added: List<Correction>,  // Those that the edition before doesn't have.
  sheets: List<Int>,        // Positions among the sheets, in the order they were issued.
}

spec fn all_nest(sheets: [Sheet]) -> Bool {
  every a in sheets {
    every b in sheets { nest(a.corrections, b.corrections) }
  }
}

// Whether the differences of the first `count` editions add up to exactly `set`.
spec fn adds_up_to(chain: [Edition], count: Int, set: Corrections) -> Bool {
  every c: Correction {
    set.has(c) == any index, edition in chain { index < count and edition.added.has(c) }
  }
}

spec fn matches_sheets(chain: [Edition], sheets: [Sheet]) -> Bool {
  every index, edition in chain {
    every at in edition.sheets {
      0 <= at < sheets.size and adds_up_to(chain, index + 1, sheets[at].corrections)
    }
  }
}

spec fn has_no_repeats(chain: [Edition]) -> Bool {
  every index, edition in chain {
    (every k in 1..edition.added.size { edition.added[k - 1] < edition.added[k] })
      and every earlier in 0..index {
        every c in edition.added { not chain[earlier].added.has(c) }
      }
  }
}

spec fn has_true_sizes(chain: [Edition]) -> Bool {
  every index, edition in chain {
    edition.size == edition.added.size + if index == 0 { 0 } else { chain[index - 1].size }
  }
}

spec fn has_no_blanks(chain: [Edition]) -> Bool {
  every index, edition in chain {
    not edition.sheets.is_empty() and (index == 0 or not edition.added.is_empty())
  }
}

pub fn editions(sheets: [Sheet]) -> List<Edition> {
  proved require all_nest(sheets)

  // Each sheet is in just one edition.
  claim is_permutation(result.flat_map(edition => edition.sheets), range_list(0, sheets.size))

  // The differences up to that edition add up to exactly that sheet.
  claim matches_sheets(result, sheets)

  // No correction is added twice, and an edition's size is how many have been added so far.
  claim has_no_repeats(result) and has_true_sizes(result)

  // Each edition has a sheet, and differs from the one before.
  claim has_no_blanks(result)

  positions = oldest_first(sheets)
  var chain = List<Edition>(), newest = BitSet.new()
  for done, at in positions {
    invariant chain.flat_map(edition => edition.sheets) == positions[..done]
    invariant every later in done..positions.size {
      contains(sheets[positions[later]].corrections, newest)
    }

    invariant adds_up_to(chain, chain.size, newest)
    invariant matches_sheets(chain, sheets)
    invariant has_no_repeats(chain)
    invariant has_true_sizes(chain)
    invariant has_no_blanks(chain)

    corrections = sheets[at].corrections
    if not chain.is_empty() and newest.has_all(corrections) {
      chain[chain.size - 1].sheets.push(at)
    } else {
      added = difference(corrections, newest)
      chain.push(Edition { size: (chain.last()?.size else 0) + added.size, added, sheets: [at] })
      newest = corrections
    }
  }

  chain
}

// Returns the sheets' positions. Their counts would give the same order, but not to a proof.
fn oldest_first(sheets: [Sheet]) -> List<Int> {
  proved require all_nest(sheets)
  claim is_permutation(result, range_list(0, sheets.size))
  claim every at in result { 0 <= at < sheets.size }
  claim every j in 0..result.size {
    every i in 0..j {
      contains(sheets[result[j]].corrections, sheets[result[i]].corrections)
    }
  }

  var positions = List.filled_by(sheets.size, at => Int(at))
  positions.sort_with((a, b) => not sheets[a].corrections.has_all(sheets[b].corrections))
  positions
}

fn difference(newer: Corrections, older: Corrections) -> List<Correction> {
  claim every c: Correction { result.has(c) == (newer.has(c) and not older.has(c)) }
  claim every k in 1..result.size { result[k - 1] < result[k] }

  var added = copy newer
  added.remove_all(older)
  added.list()
}
