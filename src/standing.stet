// What the notices on a sheet do to its corrections.
import bitset { BitSet }
import ./catalog { Catalog, names }
import ./chain { Edition }
import ./office { Correction, Corrections }

spec fn is_named(catalog: Catalog, corrections: [Correction], c: Int) -> Bool {
  any notice in corrections { names(catalog, notice, c) }
}

// Returns, for each edition, the corrections that it's the first to strike out, by number.
pub fn first_strikes(catalog: Catalog, editions: [Edition]) -> List<List<Correction>> {
  claim result.size == editions.size and every index, edition in editions {
    every c: Correction {
      result[index].has(c)
        == (is_named(catalog, edition.added, c)
          and every earlier in 0..index { not is_named(catalog, editions[earlier].added, c) })
    }
  }

  var strikes = List<List<Correction>>(), struck = BitSet.new()
  for edition in editions {
    strikes.push(strike_out(catalog, edition.added, edit struck))
  }

  strikes
}

// Adds what the notices among `corrections` name to `struck`, and returns what's new, by number.
fn strike_out(
  catalog: Catalog,
  corrections: [Correction],
  edit struck: Corrections,
) -> List<Correction> {
  claim every c: Int {
    struck.has(c) == ((old struck).has(c) or is_named(catalog, corrections, c))
  }

  claim every c: Correction { result.has(c) == (struck.has(c) and not (old struck).has(c)) }

  var newly = List<Correction>()
  for correction in corrections {
    if catalog[correction].target() is some(target) and struck.add(target) { newly.push(target) }
  }

  newly.sort()
  newly
}
