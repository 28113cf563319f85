// What the notices on a sheet do to its corrections.
import bitset { BitSet }
import ./catalog { Catalog, leads_to, names }
import ./chain { Edition }
import ./office { Correction, Corrections, contains }

// Each list goes by number. Withdrawals are in none of them.
pub data Standing { in_force: List<Correction>, struck_out: List<Correction>, rivals: List<Rivals> }

// The replacements in force that go back to one original, where there are several.
pub data Rivals { original: Correction, replacements: List<Correction> }

spec fn is_struck_out(catalog: Catalog, sheet: Corrections, c: Int) -> Bool {
  sheet.has(c) and any notice: Int { sheet.has(notice) and names(catalog, notice, c) }
}

pub spec fn is_in_force(catalog: Catalog, sheet: Corrections, c: Int) -> Bool {
  sheet.has(c)
    and not is_struck_out(catalog, sheet, c)
    and catalog.get(c) is not some(:withdrawal(_))
}

spec fn is_by_number(corrections: [Correction]) -> Bool {
  every j in 0..corrections.size {
    every i in 0..j { corrections[i] < corrections[j] }
  }
}

spec fn goes_back_to(catalog: Catalog, replacement: Int, original: Int) -> Bool {
  catalog.get(replacement) is some(:replacement(_, _))
    and catalog.get(original) is some(:original(_))
    and leads_to(catalog, replacement, original)
}

// Whether `rivals` groups just those of `in_force` that share their original with another.
spec fn are_rivals(catalog: Catalog, in_force: [Correction], rivals: [Rivals]) -> Bool {
  (every group in rivals {
    group.replacements.size >= 2 and is_by_number(group.replacements) and every c: Correction {
      group.replacements.has(c) == (in_force.has(c) and goes_back_to(catalog, c, group.original))
    }
  })
    and every a in in_force {
      every b in in_force {
        every original: Int {
          if a != b and goes_back_to(catalog, a, original) and goes_back_to(catalog, b, original) {
            any group in rivals { group.original == original }
          }
        }
      }
    }
}

spec fn are_originals(catalog: Catalog, originals: [Correction]) -> Bool {
  every c, found in originals {
    every original: Int {
      (found == original)
        == (catalog.get(original) is some(:original(_)) and leads_to(catalog, c, original))
    }
  }
}

spec fn is_named(catalog: Catalog, corrections: [Correction], c: Int) -> Bool {
  any notice in corrections { names(catalog, notice, c) }
}

spec fn are_first_strikes(
  catalog: Catalog,
  editions: [Edition],
  strikes: [List<Correction>],
) -> Bool {
  strikes.size <= editions.size and every index, struck in strikes {
    every c: Correction {
      struck.has(c)
        == (is_named(catalog, editions[index].added, c)
          and every earlier in 0..index { not is_named(catalog, editions[earlier].added, c) })
    }
  }
}

pub fn on_sheet(catalog: Catalog, sheet: Corrections) -> Standing {
  claim every c: Correction { result.struck_out.has(c) == is_struck_out(catalog, sheet, c) }
  claim every c: Correction { result.in_force.has(c) == is_in_force(catalog, sheet, c) }
  claim are_rivals(catalog, result.in_force, result.rivals)

  corrections = sheet.list()
  var struck = BitSet.new()
  _ = strike_out(catalog, corrections, edit struck)
  in_force = corrections.filter(c => not struck.has(c) and catalog[c] is not :withdrawal(_))
  struck_out = corrections.filter(c => struck.has(c))
  Standing { rivals: rivals_among(catalog, in_force), in_force, struck_out }
}

// A correction that's struck out on a sheet is never in force on a newer one.
pub proof fn stays_struck_out(catalog: Catalog, older: Corrections, newer: Corrections, c: Int) {
  require contains(newer, older)
  claim if is_struck_out(catalog, older, c) { not is_in_force(catalog, newer, c) }
}

fn rivals_among(catalog: Catalog, in_force: [Correction]) -> List<Rivals> {
  proved require is_by_number(in_force)
  claim are_rivals(catalog, in_force, result)

  originals = originals_in(catalog)
  var groups = List.filled(catalog.size, List<Correction>())
  for done, c in in_force {
    invariant groups.size == catalog.size
    invariant every original, group in groups {
      is_by_number(group) and every member: Correction {
        group.has(member)
          == (in_force[..done].has(member) and goes_back_to(catalog, member, original))
      }
    }

    if catalog[c] is :replacement(_, _) { groups[originals[c]].push(c) }
  }

  var rivals = List<Rivals>()
  for original, replacements in groups {
    // Together these say that `rivals` has just the groups of two or more so far.
    invariant every group in rivals {
      group.original < original
        and group.replacements == groups[group.original]
        and group.replacements.size >= 2
    }

    invariant every earlier in 0..original {
      if groups[earlier].size >= 2 {
        any group in rivals { group.original == earlier }
      }
    }

    if replacements.size >= 2 { rivals.push(Rivals { original, replacements }) }
  }

  rivals
}

// Returns the original that each correction goes back to. An original's is itself.
fn originals_in(catalog: Catalog) -> List<Correction> {
  claim result.size == catalog.size and are_originals(catalog, result)

  var originals = List<Correction>()
  for c, content in catalog {
    originals.push(if content.target() is some(target) { originals[target] } else { c })
  }

  originals
}

// Returns, for each edition, the corrections that it's the first to strike out, by number.
pub fn first_strikes(catalog: Catalog, editions: [Edition]) -> List<List<Correction>> {
  claim result.size == editions.size and are_first_strikes(catalog, editions, result)

  var strikes = List<List<Correction>>(), struck = BitSet.new()
  for done, edition in editions {
    invariant every c: Int {
      struck.has(c) == any earlier in 0..done { is_named(catalog, editions[earlier].added, c) }
    }

    strikes.push(strike_out(catalog, edition.added, edit struck))
  }

  strikes
}

// Adds what the notices among `corrections` name to `struck`, and returns what's new, by number.
fn strike_out(
  catalog: Catalog,
  corrections: [Correction],
  edit struck: Corrections,
) -> List<Correction> {
  claim every c: Int {
    struck.has(c) == ((old struck).has(c) or is_named(catalog, corrections, c))
  }

  claim every c: Correction { result.has(c) == (struck.has(c) and not (old struck).has(c)) }

  var newly = List<Correction>()
  for correction in corrections {
    if catalog[correction].target() is some(target) and struck.add(target) { newly.push(target) }
  }

  newly.sort()
  newly
}
