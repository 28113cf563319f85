import ./catalog { Content }

fn set(numbers: [Size]) -> Corrections { BitSet.of(numbers) }

// Corrections up to 10 are originals. 11 replaces 2, and 12 withdraws 11.
fn Office.given(edit self, input: Input) -> Output {
  notices: List<Content> = [:replacement(2, ""), :withdrawal(11)]
  @handle(input, List.filled(11, Content.original("")) + notices)
}

test "an office accepts a set that has all that it holds" {
  var office = Office(0, 3)
  expect office.answer(1, set([4])) == :accept(1)
  expect office.answer(2, set([4])) == :accept(2)
  expect office.answer(7, set([4, 200])) == :accept(7)
}

test "an office answers with what a proposal lacks, and keeps what was proposed" {
  var office = Office(0, 3)
  _ = office.answer(1, set([1, 2]))
  expect office.answer(1, set([2, 3])) == :refuse(1, set([1]))
  expect office.answer(2, set([1, 2])) == :refuse(2, set([3]))
}

fn proposals(round: Round, numbers: [Size], recipients: [OfficeId]) -> List<Envelope> {
  recipients.map(to => Envelope { from: 0, to, message: :propose(round, set(numbers)) })
}

// Returns office 0, which has proposed correction 7 in round 1 and accepted it itself.
fn proposer(office_count: Size) -> Office {
  var office = Office(0, office_count)
  _ = office.given(:submit(7))
  _ = office.given(:receive(0, :accept(1)))
  office
}

test "a submission is proposed to every office, with all else that's held" {
  var office = Office(0, 3)
  _ = office.given(:receive(2, :propose(1, set([5]))))
  expect office.given(:submit(7)) == Output { sends: proposals(1, [5, 7], [0, 1, 2]) }
}

test "a notice is proposed together with all that it leads to" {
  var office = Office(0, 3)
  expect office.given(:submit(12)) == Output { sends: proposals(1, [2, 11, 12], [0, 1, 2]) }
}

test "a sheet is issued when a majority accept, and half isn't a majority" {
  var office = proposer(4)
  expect office.given(:receive(1, :accept(1))) == Output {}

  answers: List<Answer> = [:accepted, :accepted, :waiting, :accepted]
  sheet = Sheet { issuer: 0, corrections: set([7]), answers, tries: 1 }
  expect office.given(:receive(3, :accept(1))) == Output { sheet }
  expect office.given(:receive(2, :accept(1))) == Output {}
}

test "a repeated answer counts once" {
  var office = proposer(3)
  expect office.given(:receive(0, :accept(1))) == Output {}
  expect office.given(:receive(0, :refuse(1, set([8])))) == Output {}
}

test "a refusal enlarges the set, and an acceptance of the smaller set no longer counts" {
  var office = proposer(3)
  expect office.given(:receive(1, :refuse(1, set([2])))).sends == proposals(2, [2, 7], [0, 1, 2])
  expect office.given(:receive(2, :accept(1))) == Output {}
  expect office.given(:receive(0, :accept(2))) == Output {}

  sheet = office.given(:receive(1, :accept(2))).sheet else panic("no sheet")
  expect sheet.corrections == set([2, 7]) and sheet.tries == 2
}

test "a submission during an attempt waits for the next sheet" {
  var office = proposer(3)
  expect office.given(:submit(8)) == Output {}

  output = office.given(:receive(1, :accept(1)))
  expect output.sheet?.corrections == set([7])
  expect output.sends == proposals(2, [7, 8], [0, 1, 2])
}

test "a waiting correction is left out of answers and further tries, until its sheet begins" {
  var office = proposer(3)
  _ = office.given(:submit(8))
  expect office.answer(1, set([7])) == :accept(1)
  expect office.answer(2, set([5])) == :refuse(2, set([7]))
  expect office.given(:receive(1, :refuse(1, set([5])))).sends == proposals(2, [5, 7], [0, 1, 2])

  for voter in 0..2 { _ = office.given(:receive(voter, :accept(2))) }
  expect office.answer(3, set([5, 7])) == :refuse(3, set([8]))
}

test "a waiting correction needs no sheet of its own if a later try picks it up" {
  var office = proposer(3)
  _ = office.given(:submit(8))
  _ = office.given(:receive(1, :refuse(1, set([8]))))
  _ = office.given(:receive(0, :accept(2)))

  output = office.given(:receive(1, :accept(2)))
  expect output.sheet?.corrections == set([7, 8]) and output.sends.is_empty()
}

test "a waiting correction that's cancelled gets no sheet, however often it was submitted" {
  var office = proposer(3)
  for _ in 0..2 { _ = office.given(:submit(8)) }
  expect office.given(:cancel(8)) == Output {}

  output = office.given(:receive(1, :accept(1)))
  expect output.sheet?.corrections == set([7]) and output.sends.is_empty()
}

test "it's too late to cancel what an office has proposed, or seen in a proposal or an answer" {
  var office = proposer(5)
  for c in 8..=10 { _ = office.given(:submit(c)) }
  _ = office.given(:receive(1, :propose(1, set([8]))))
  _ = office.given(:receive(2, :refuse(1, set([9]))))
  for c in 7..=10 { _ = office.given(:cancel(c)) }
  expect office.owed == set([7, 8, 9])
}

test "a timeout asks again of just the offices that haven't answered" {
  var office = proposer(3)
  expect office.given(:timeout).sends == proposals(1, [7], [1, 2])
}

test "an office that's down ignores everything, and then resumes in a new round" {
  var office = proposer(3)
  _ = office.given(:crash)
  expect office.given(:submit(8)) == Output {}
  expect office.given(:receive(1, :propose(1, set([7, 9])))) == Output {}
  expect office.given(:restart).sends == proposals(2, [7], [0, 1, 2])
  expect office.given(:receive(1, :accept(1))) == Output {}
  expect office.given(:receive(2, :accept(1))) == Output {}
}

test "a crash doesn't make an office forget what it accepted" {
  var office = Office(0, 3)
  _ = office.answer(1, set([1]))
  _ = office.given(:crash)
  expect office.given(:restart) == Output {}
  expect office.answer(1, set([2])) == :refuse(1, set([1]))
}
