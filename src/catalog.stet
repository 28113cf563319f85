// What each correction says. A notice is a correction that withdraws or replaces an earlier one.
import ./office { Correction, Corrections }

pub type Content =
  | original(wording: Text)
  | withdrawal(target: Correction)
  | replacement(target: Correction, wording: Text)

// Returns the correction that a notice names, or none if this isn't a notice.
pub fn Content.target(self) -> Correction? {
  match self {
    :original(_) => none
    :withdrawal(target) | :replacement(target, _) => target
  }
}

// Each correction's content, by its number. A notice names a lower number, and never a withdrawal.
pub type Catalog = List<Content>
  where every c, content in it {
    if content.target() is some(target) { target < c and it[target] is not :withdrawal(_) }
  }

pub spec fn names(catalog: Catalog, notice: Int, c: Int) -> Bool {
  catalog.get(notice) is some(:withdrawal(target) | :replacement(target, _)) and target == c
}

// Whether `notices` lists, for each correction, just the notices that name it.
pub spec fn lists_notices(catalog: Catalog, notices: [List<Correction>]) -> Bool {
  notices.size == catalog.size and every c, listed in notices {
    every notice: Int {
      listed.any(one => one == notice) == names(catalog, notice, c)
    }
  }
}

pub fn notices_by_target(catalog: Catalog) -> List<List<Correction>> {
  claim lists_notices(catalog, result)

  var notices = List.filled(catalog.size, List<Correction>())
  for notice, content in catalog {
    if content.target() is some(target) { notices[target].push(notice) }
  }

  notices
}

// Whether `c` is `given`, or what that names, or what that names in turn.
pub spec fn leads_to(catalog: Catalog, given: Int, c: Int) -> Bool {
  decreases max(given, 0)

  given == c
    or (catalog.get(given) is some(:withdrawal(target) | :replacement(target, _))
      and leads_to(catalog, target, c))
}

// Whether `set` has no notice without the correction that it names.
pub spec fn is_complete(catalog: Catalog, set: Corrections) -> Bool {
  every notice: Int {
    every c: Int {
      if set.has(notice) and names(catalog, notice, c) { set.has(c) }
    }
  }
}

pub proof fn leads_further(catalog: Catalog, given: Int, notice: Int, c: Int) {
  require leads_to(catalog, given, notice), names(catalog, notice, c)
  decreases max(given, 0)
  claim leads_to(catalog, given, c)

  if given != notice and catalog[given].target() is some(target) {
    leads_further(catalog, target, notice, c)
  }
}

pub proof fn is_given_or_named(catalog: Catalog, given: Int, c: Int) {
  require leads_to(catalog, given, c)
  decreases max(given, 0)
  claim given == c or any notice: Int { names(catalog, notice, c) }

  if given != c and catalog[given].target() is some(target) {
    is_given_or_named(catalog, target, c)
  }
}
