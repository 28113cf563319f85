test "an edition strikes out by number, and leaves out what's already struck out" {
  catalog: Catalog = [
    :original("a"),
    :original("b"),
    :withdrawal(1),
    :replacement(0, "c"),
    :withdrawal(0),
    :replacement(1, "d"),
    :withdrawal(3),
  ]

  additions: List<List<Correction>> = [[0, 1], [2, 3, 4], [5, 6]]
  editions = additions.map(added => Edition { size: 0, added, sheets: [] })
  expect first_strikes(catalog, editions) == [[], [0, 1], [3]]
}
