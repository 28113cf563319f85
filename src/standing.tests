test "an edition strikes out by number, and leaves out what's already struck out" {
  catalog: Catalog = [
    :original("a"),
    :original("b"),
    :withdrawal(1),
    :replacement(0, "c"),
    :withdrawal(0),
    :replacement(1, "d"),
    :withdrawal(3),
  ]

  additions: List<List<Correction>> = [[0, 1], [2, 3, 4], [5, 6]]
  editions = additions.map(added => Edition { size: 0, added, sheets: [] })
  expect first_strikes(catalog, editions) == [[], [0, 1], [3]]
}

const hems: Catalog = [
  :original("3 cm"),
  :replacement(0, "4 cm"),
  :replacement(0, "5 cm"),
  :replacement(1, "6 cm"),
  :withdrawal(2),
  :withdrawal(3),
  :withdrawal(0),
]

test "a correction stays struck out when the notice that names it is struck out too" {
  expect on_sheet(hems, BitSet.of([0, 1, 3, 5]))
    == Standing { in_force: [], struck_out: [0, 1, 3], rivals: [] }
}

test "rivals stay in force until a notice names one of them" {
  rivals = [Rivals { original: 0, replacements: [2, 3] }]
  expect on_sheet(hems, BitSet.of([0, 1, 2, 3, 6]))
    == Standing { in_force: [2, 3], struck_out: [0, 1], rivals }
  expect on_sheet(hems, BitSet.of([0, 1, 2, 3, 4]))
    == Standing { in_force: [3], struck_out: [0, 1, 2], rivals: [] }
}
