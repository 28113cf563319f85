// What each correction says. A notice is a correction that withdraws or replaces an earlier one.
import ./office { Correction, Corrections }

pub type Content =
  | original(wording: Text)
  | withdrawal(target: Correction)
  | replacement(target: Correction, wording: Text)

// Returns the correction that a notice names, or none if this isn't a notice.
pub fn Content.target(self) -> Correction? {
  match self {
    :original(_) => none
    :withdrawal(target) | :replacement(target, _) => target
  }
}

// Each correction's content, by its number. A notice names a lower number, and never a withdrawal.
pub type Catalog = List<Content>
  where every c, content in it {
    if content.target() is some(target) { target < c and it[target] is not :withdrawal(_) }
  }

pub spec fn names(catalog: Catalog, notice: Int, c: Int) -> Bool {
  catalog.get(notice) is some(:withdrawal(target) | :replacement(target, _)) and target == c
}

// Whether `c` is `given`, or what that names, or what that names in turn.
pub spec fn leads_to(catalog: Catalog, given: Int, c: Int) -> Bool {
  decreases max(given, 0)

  given == c
    or (catalog.get(given) is some(:withdrawal(target) | :replacement(target, _))
      and leads_to(catalog, target, c))
}

// Whether `set` has no notice without the correction that it names.
pub spec fn is_complete(catalog: Catalog, set: Corrections) -> Bool {
  every notice: Int {
    every c: Int {
      if set.has(notice) and names(catalog, notice, c) { set.has(c) }
    }
  }
}

// Whether `c` is in `given`, or a notice there leads to it.
pub spec fn brings_in(catalog: Catalog, given: Corrections, c: Int) -> Bool {
  any first: Int { given.has(first) and leads_to(catalog, first, c) }
}

// Adds each of `given` to `set`, with what it names, and so on. The set already has all that its
// own notices lead to, so this stops at the first that it has, and a long line of replacements is
// cheap.
pub fn bring_in(catalog: Catalog, given: Corrections, edit set: Corrections) {
  proved require is_complete(catalog, set)
  claim is_complete(catalog, set)
  claim every c: Int {
    set.has(c) == ((old set).has(c) or brings_in(catalog, given, c))
  }

  for first in given.list() {
    var next: Correction? = first
    while next is some(c) and set.add(c) { next = catalog[c].target() }
  }
}
