// The rules that each office follows. An office is a state machine: it's given one input at a time,
// and returns the messages to send and any sheet to issue. It knows nothing of clocks or networks.
//
// Sheets nest because an office accepts only a set that has all that it holds, and then holds that
// set for good. So the sets that one office accepts nest, and any two majorities share an office.
import bitset { BitSet }

// Offices and corrections are both numbered from 0.
pub type OfficeId = Size
pub type Correction = Size
pub type Corrections = BitSet

// An office numbers its proposals, so that an answer to one is never counted for another.
pub type Round = Int

pub type Message = propose(Round, Corrections) | accept(Round) | refuse(Round, lacking: Corrections)

pub data Envelope { from: OfficeId, to: OfficeId, message: Message }

pub type Input =
  | submit(Correction)
  | receive(from: OfficeId, Message)
  | timeout  // The answers are overdue.
  | crash
  | restart

pub data Sheet {
  issuer: OfficeId,
  corrections: Corrections,
  answers: List<Answer>,  // Each office's answer to exactly these corrections.
  tries: Int,
}

pub data Output { sends: List<Envelope> = [], sheet: Sheet? = none }

pub type Answer = waiting | accepted | refused

// An office's work on one sheet. Each try proposes a larger set, in a round of its own.
pub data Attempt { proposal: Corrections, answers: List<Answer>, tries: Int }

// A crash loses `attempt`. The other fields stand for what a real office would have on disk
// before it sent anything.
pub type Office {
  pub readonly id: OfficeId,
  pub readonly office_count: Size,
  pub readonly is_up: Bool = true,
  // All that this office has proposed or heard of.
  pub readonly held: Corrections = BitSet.new(),
  // What was submitted here, and isn't yet on a sheet of this office's.
  pub readonly owed: Corrections = BitSet.new(),
  pub readonly round: Round = 0,
  pub readonly attempt: Attempt? = none,
}
  claim @id < @office_count
  claim if @attempt is some(attempt) { attempt.answers.size == @office_count }

pub fn Office.new(id: OfficeId, office_count: Size) -> Office {
  require id < office_count

  Office { id, office_count }
}

pub fn Office.handle(edit self, input: Input) -> Output {
  if not @is_up and input is not :restart { return Output {} }

  match input {
    :submit(correction) => {
      @owed.add(correction)
      Output { sends: @begin_if_due() }
    }
    :receive(from, :propose(round, proposal)) => {
      message = @answer(round, proposal)
      Output { sends: [Envelope { from: @id, to: from, message }] }
    }
    :receive(from, :accept(round)) => @count_answer(from, round, :accepted)
    :receive(from, :refuse(round, lacking)) => {
      @held.add_all(lacking)
      @count_answer(from, round, :refused)
    }
    :timeout => Output { sends: @ask_for_answers() }
    :crash => {
      @is_up = false
      @attempt = none
      Output {}
    }
    :restart => {
      @is_up = true
      Output { sends: @begin_if_due() }
    }
  }
}

// Accepts a proposal, or answers with the corrections that it lacks. Either way the office holds
// the proposed corrections from now on, so that the next proposer hears of them.
fn Office.answer(edit self, round: Round, proposal: Corrections) -> Message {
  claim match result {
    :accept(answered) => answered == round and proposal.has_all(old @held)
    :refuse(answered, lacking) => answered == round
      and not proposal.has_all(old @held)
      and every c: Correction {
        lacking.has(c) == ((old @held).has(c) and not proposal.has(c))
      }
    :propose(_, _) => false
  }

  claim every c: Correction { @held.has(c) == ((old @held).has(c) or proposal.has(c)) }

  @held.add_all(proposal)
  if proposal.has_all(@held) { return :accept(round) }

  var lacking = copy @held
  lacking.remove_all(proposal)
  :refuse(round, lacking)
}

// Begins a sheet if one is owed and none is under way. A submission waits in `owed` until then,
// since a steady stream of them would otherwise spoil every try.
fn Office.begin_if_due(edit self) -> List<Envelope> {
  if @attempt is not none or @owed.is_empty() { return [] }
  @held.add_all(@owed)
  @propose(1)
}

fn Office.propose(edit self, tries: Int) -> List<Envelope> {
  @round += 1
  answers = List.filled(@office_count, Answer.waiting)
  @attempt = Attempt { proposal: @held, answers, tries }
  @ask_for_answers()
}

// Addresses the proposal to each office that hasn't answered it. That includes this one, which
// votes by the same rule as its peers.
fn Office.ask_for_answers(self) -> List<Envelope> {
  attempt = @attempt else return []
  var sends = List<Envelope>()
  for to, answer in attempt.answers {
    if answer is :waiting {
      sends.push(Envelope { from: @id, to, message: :propose(@round, attempt.proposal) })
    }
  }

  sends
}

// Counts each office's first answer in the current round. Once a majority have answered, it issues
// the sheet or tries again, and doesn't wait for the rest, which may be down.
fn Office.count_answer(edit self, from: OfficeId, round: Round, answer: Answer) -> Output {
  edit attempt = @attempt else return Output {}
  if round != @round or attempt.answers[from] is not :waiting { return Output {} }
  attempt.answers[from] = answer

  if is_majority(attempt.answers, given => given is :accepted) {
    sheet = Sheet {
      issuer: @id,
      corrections: attempt.proposal,
      answers: attempt.answers,
      tries: attempt.tries,
    }

    @attempt = none
    @owed.remove_all(sheet.corrections)
    return Output { sends: @begin_if_due(), sheet }
  }

  if is_majority(attempt.answers, given => given is not :waiting) {
    tries = attempt.tries + 1
    return Output { sends: @propose(tries) }
  }

  Output {}
}

fn is_majority(answers: [Answer], counts: fn(Answer) -> Bool) -> Bool {
  answers.count(counts) > answers.size / 2
}
