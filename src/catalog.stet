// What each correction says. A notice is a correction that withdraws or replaces an earlier one.
import ./office { Correction, Corrections, contains }

pub type Content =
  | original(wording: Text)
  | withdrawal(target: Correction)
  | replacement(target: Correction, wording: Text)

// Returns the correction that a notice names, or none if this isn't a notice.
pub fn Content.target(self) -> Correction? {
  match self {
    :original(_) => none
    :withdrawal(target) | :replacement(target, _) => target
  }
}

// Each correction's content, by its number. A notice names a lower number, and never a withdrawal.
pub type Catalog = List<Content>
  where every c, content in it {
    if content.target() is some(target) { target < c and it[target] is not :withdrawal(_) }
  }

pub spec fn names(catalog: Catalog, notice: Int, c: Int) -> Bool {
  catalog.get(notice) is some(:withdrawal(target) | :replacement(target, _)) and target == c
}

// Whether `c` is `given`, or what that names, or what that names in turn.
pub spec fn leads_to(catalog: Catalog, given: Int, c: Int) -> Bool {
  decreases max(given, 0)

  given == c
    or (catalog.get(given) is some(:withdrawal(target) | :replacement(target, _))
      and leads_to(catalog, target, c))
}

// Whether `set` has no notice without the correction that it names.
pub spec fn is_complete(catalog: Catalog, set: Corrections) -> Bool {
  every notice: Int {
    every c: Int {
      if set.has(notice) and names(catalog, notice, c) { set.has(c) }
    }
  }
}

// Whether `c` is in `given`, or a notice there leads to it.
pub spec fn brings_in(catalog: Catalog, given: Corrections, c: Int) -> Bool {
  // A proof doesn't look inside `leads_to` unprompted, so this gives it the simplest case.
  claim if given.has(c) { result }

  any first: Int { given.has(first) and leads_to(catalog, first, c) }
}

// Adds each of `given` to `set`, with what it names, and so on. The set already has all that its
// own notices lead to, so this stops at the first that it has, and a long line of replacements is
// cheap.
pub fn bring_in(catalog: Catalog, given: Corrections, edit set: Corrections) {
  proved require is_complete(catalog, set)
  claim is_complete(catalog, set)
  claim every c: Int {
    set.has(c) == ((old set).has(c) or brings_in(catalog, given, c))
  }

  firsts = given.list()
  for done, first in firsts {
    invariant is_complete(catalog, set)
    invariant every c: Int {
      set.has(c) == ((old set).has(c) or any one in firsts[..done] { leads_to(catalog, one, c) })
    }

    bring_in_one(catalog, first, edit set)
  }
}

fn bring_in_one(catalog: Catalog, first: Correction, edit set: Corrections) {
  proved require is_complete(catalog, set)
  claim is_complete(catalog, set)
  claim every c: Int {
    set.has(c) == ((old set).has(c) or leads_to(catalog, first, c))
  }

  var next: Correction? = first
  while next is some(last) and set.add(last) {
    invariant set.has(first) or next == first
    invariant every c: Int {
      if (old set).has(c) { set.has(c) }
    }

    invariant every c: Int {
      if set.has(c) or (next is some(n) and leads_to(catalog, n, c)) {
        (old set).has(c) or leads_to(catalog, first, c)
      }
    }

    invariant every notice: Int {
      every c: Int {
        if set.has(notice) and names(catalog, notice, c) {
          set.has(c) or (next is some(n) and n == c)
        }
      }
    }

    next = catalog[last].target()
  }

  prove every c: Int {
    if leads_to(catalog, first, c) { set.has(c) }
  } by {
    has_all_led_to(catalog, set, first, c)
  }
}

// A complete set has all that its corrections lead to, and a notice there names each but the first.
proof fn has_all_led_to(catalog: Catalog, set: Corrections, given: Int, c: Int) {
  require is_complete(catalog, set), set.has(given), leads_to(catalog, given, c)
  decreases max(given, 0)
  claim set.has(c)
  claim given == c or any notice: Int { set.has(notice) and names(catalog, notice, c) }

  if given != c and catalog[given].target() is some(target) {
    has_all_led_to(catalog, set, target, c)
  }
}

// If a complete set has `given`, a notice there names all else that `given` brings in.
pub proof fn names_all_brought_in(catalog: Catalog, set: Corrections, given: Corrections) {
  require is_complete(catalog, set), contains(set, given)
  claim every c: Int {
    if brings_in(catalog, given, c) {
      given.has(c) or any notice: Int { set.has(notice) and names(catalog, notice, c) }
    }
  }

  prove every first: Int {
    every c: Int {
      if given.has(first) and leads_to(catalog, first, c) {
        first == c or any notice: Int { set.has(notice) and names(catalog, notice, c) }
      }
    }
  } by {
    has_all_led_to(catalog, set, first, c)
  }
}
