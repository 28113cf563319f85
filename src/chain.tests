// Returns what each edition adds, and which sheets it has.
fn chain_of(sets: [List<Size>]) -> List<(List<Size>, List<Int>)> {
  sheets = sets.map(set => Sheet { issuer: 0, corrections: BitSet.of(set), answers: [], tries: 1 })
  editions(sheets).map(edition => (edition.added, edition.sheets))
}

expect chain_of([]).is_empty()

test "sheets go by what they hold and not by when they came, and equal ones are one edition" {
  expect chain_of([[1, 90], [90], [0, 1, 2, 90], [1, 90]])
    == [([90], [1]), ([1], [0, 3]), ([0, 2], [2])]
}

test "an edition lists its sheets in the order they were issued" {
  // Sheet n has the first n % 3 + 1 of these, which lie in different words of a set.
  numbers: List<Size> = [200, 3, 64]
  chain = chain_of(List.filled_by(90, n => copy numbers[..n % 3 + 1]))
  expect chain.map(((added, _)) => added) == [[200], [3], [64]]
  for first, (_, sheets) in chain { expect sheets == List.filled_by(30, n => first + 3 * n) }
}
