// Returns what each edition adds, and which sheets it has.
fn chain_of(sets: [List<Size>]) -> List<(List<Size>, List<Int>)> {
  sheets = sets.map(set => Sheet { issuer: 0, corrections: BitSet.of(set), answers: [], tries: 1 })
  editions(sheets).map(edition => (edition.added, edition.sheets))
}

expect chain_of([]).is_empty()

test "sheets go by what they hold and not by when they came, and equal ones are one edition" {
  expect chain_of([[1, 90], [90], [0, 1, 2, 90], [1, 90]])
    == [([90], [1]), ([1], [0, 3]), ([0, 2], [2])]
}
