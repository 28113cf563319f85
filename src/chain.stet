// Puts issued sheets in order from oldest to newest, and works out their differences.
import bitset { BitSet }
import ./office { Correction, Sheet }

// All the sheets that have one set of corrections.
pub data Edition {
  size: Size,
  added: List<Correction>,  // Those that the edition before doesn't have.
  sheets: List<Int>,        // Positions among the sheets, in the order they were issued.
}

// The sheets have to nest, as a cluster's do. Then the newer of two is simply the longer.
pub fn editions(sheets: [Sheet]) -> List<Edition> {
  sizes = sheets.map(sheet => sheet.corrections.count())
  positions = List.filled_by(sheets.size, at => Int(at)).sorted_by(at => sizes[at])

  var chain = List<Edition>(), newest = BitSet.new()
  for at in positions {
    corrections = sheets[at].corrections
    if not corrections.has_all(newest) { panic("two sheets don't nest") }

    if chain.is_empty() or corrections != newest {
      var added = copy corrections
      added.remove_all(newest)
      chain.push(Edition { size: sizes[at], added: added.list(), sheets: [] })
      newest = corrections
    }

    chain[chain.size - 1].sheets.push(at)
  }

  chain
}
