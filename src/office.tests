fn set(numbers: [Size]) -> Corrections { BitSet.of(numbers) }

test "an office accepts a set that has all that it holds" {
  var office = Office(0, 3)
  expect office.answer(1, set([4])) == :accept(1)
  expect office.answer(2, set([4])) == :accept(2)
  expect office.answer(7, set([4, 200])) == :accept(7)
}

test "an office answers with what a proposal lacks, and keeps what was proposed" {
  var office = Office(0, 3)
  _ = office.answer(1, set([1, 2]))
  expect office.answer(1, set([2, 3])) == :refuse(1, set([1]))
  expect office.answer(2, set([1, 2])) == :refuse(2, set([3]))
}
