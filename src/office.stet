// The rules that each office follows. An office is a state machine: it's given one input at a time,
// and returns the messages to send and any sheet to issue. It knows nothing of clocks or networks.
//
// Sheets nest because an office accepts only a set that has all that it holds, and then holds that
// set for good. So the sets that one office accepts nest, and any two majorities share an office.
import bitset { BitSet }
import ./catalog { Catalog, bring_in, brings_in, is_complete, names }

// Offices and corrections are both numbered from 0.
pub type OfficeId = Size
pub type Correction = Size
pub type Corrections = BitSet

// An office numbers its proposals, so that an answer to one is never counted for another.
pub type Round = Int

pub type Message = propose(Round, Corrections) | accept(Round) | refuse(Round, lacking: Corrections)

pub data Envelope { from: OfficeId, to: OfficeId, message: Message }

// What an office sends to itself doesn't cross the network.
pub fn Envelope.is_local(self) -> Bool { @from == @to }

pub type Input =
  | submit(Correction)
  | cancel(Correction)
  | receive(from: OfficeId, Message)
  | timeout  // The answers are overdue.
  | crash
  | restart

pub data Sheet {
  issuer: OfficeId,
  corrections: Corrections,
  answers: List<Answer>,  // Each office's answer to exactly these corrections.
  tries: Int,
}

pub data Output { sends: List<Envelope> = [], sheet: Sheet? = none }

pub type Answer = waiting | accepted | refused

// An office's work on one sheet. Each try proposes a larger set, in a round of its own.
pub data Attempt { proposal: Corrections, answers: List<Answer>, tries: Int }

// A crash loses `attempt`. The other fields stand for what a real office would have on disk
// before it sent anything.
pub type Office {
  pub readonly id: OfficeId,
  pub readonly office_count: Size,
  pub readonly is_up: Bool = true,
  // All that this office has proposed, or has seen in a proposal or an answer.
  pub readonly held: Corrections = BitSet.new(),
  // Each correction that has an uncancelled submission here. What a notice leads to is only looked
  // up as a sheet begins, so that cancelling the notice leaves none of it behind.
  pub readonly submitted: Corrections = BitSet.new(),
  // Those that haven't been on a sheet of this office's since they were last submitted.
  pub readonly owed: Corrections = BitSet.new(),
  pub readonly round: Round = 0,
  pub readonly attempt: Attempt? = none,
  // Every set that this office has ever accepted.
  pub readonly accepted: ProofOnly<List<Corrections>> = proof_only([]),
}
  claim @id < @office_count
  claim contains(@submitted, @owed)
  claim if @attempt is some(attempt) {
    attempt.answers.size == @office_count and contains(@held, attempt.proposal)
  }
  claim every set in @accepted { contains(@held, set) }
  claim every a in @accepted {
    every b in @accepted { nest(a, b) }
  }

pub spec fn contains(whole: Corrections, part: Corrections) -> Bool {
  every c: Int {
    if part.has(c) { whole.has(c) }
  }
}

pub spec fn nest(a: Corrections, b: Corrections) -> Bool { contains(a, b) or contains(b, a) }

pub fn Office.new(id: OfficeId, office_count: Size) -> Office {
  require id < office_count

  Office { id, office_count }
}

pub fn Office.can_cancel(self, c: Int) -> Bool { @is_up and @submitted.has(c) and not @held.has(c) }

pub spec fn Message.carries(self, c: Int) -> Bool {
  self is :propose(_, set) | :refuse(_, set) and set.has(c)
}

// Whether what each notice in this message names is there too, or is in `held`.
pub spec fn Message.has_targets(self, catalog: Catalog, held: Corrections) -> Bool {
  every notice: Int {
    every c: Int {
      if @carries(notice) and names(catalog, notice, c) { @carries(c) or held.has(c) }
    }
  }
}

// Whether this is the right answer to a proposal, from an office that holds `held`.
pub spec fn Message.is_answer(
  self,
  round: Round,
  proposal: Corrections,
  held: Corrections,
) -> Bool {
  match self {
    :accept(answered) => answered == round and contains(proposal, held)
    :refuse(answered, lacking) => answered == round
      and not contains(proposal, held)
      and every c: Int { lacking.has(c) == (held.has(c) and not proposal.has(c)) }
    :propose(_, _) => false
  }
}

// Whether this office began a sheet on its last input, before which it was `earlier`: it's at work
// now, and either wasn't then or has issued that sheet.
pub spec fn Office.has_just_begun(self, earlier: Office, has_issued: Bool) -> Bool {
  @attempt is not none and (earlier.attempt is none or has_issued)
}

// An office is at work just when it's up and owes a correction, and doesn't wait once a majority
// have answered. Its work is for something that it's too late to cancel.
pub spec fn Office.works_when_due(self) -> Bool {
  (@attempt is not none) == (@is_up and not @owed.is_empty())
    and if @attempt is some(attempt) {
      2 * attempt.answers.count(answer => answer is not :waiting) <= @office_count
        and @held.has_any(@owed)
    }
}

// An office forgets nothing, and never uses one round for two proposals.
pub spec fn Office.follows(self, earlier: Office) -> Bool {
  @id == earlier.id
    and @office_count == earlier.office_count
    and @round >= earlier.round
    and contains(@held, earlier.held)
    and (every set in earlier.accepted { @accepted.has(set) })
    and if @round == earlier.round and @attempt is some(now) {
      earlier.attempt is some(before)
        and now.proposal == before.proposal
        and every peer, answer in now.answers {
          if answer is :waiting { before.answers.get(peer) == :waiting }
        }
    }
}

// Whether what this office came to hold on its last input is just what that message carried and, if
// it began a sheet, what it owed and all that that leads to.
pub spec fn Office.holds_seen_or_begun(
  self,
  earlier: Office,
  input: Input,
  has_issued: Bool,
  catalog: Catalog,
) -> Bool {
  every c: Int {
    is_seen = earlier.is_up and input is :receive(_, message) and message.carries(c)
    is_begun = @has_just_begun(earlier, has_issued) and brings_in(catalog, @owed, c)
    @held.has(c) == (earlier.held.has(c) or is_seen or is_begun)
  }
}

// Whether `voter` has said that it accepts this office's current proposal, in `input` or earlier.
pub spec fn Office.has_vote(self, voter: Int, input: Input) -> Bool {
  @attempt is some(attempt)
    and (attempt.answers.get(voter) == :accepted
      or (input is :receive(from, :accept(round)) and from == voter and round == @round))
}

// Whether this office may send `envelope`, having just handled `input`.
pub spec fn Office.may_send(self, envelope: Envelope, input: Input) -> Bool {
  envelope.from == @id and match envelope.message {
    :propose(round, proposal) => envelope.to < @office_count
      and round == @round
      and @attempt is some(attempt)
      and attempt.proposal == proposal
    :accept(round) => input is :receive(from, :propose(asked, proposal))
      and envelope.to == from
      and round == asked
      and @accepted.has(proposal)
      and contains(proposal, @held)
    :refuse(_, lacking) => input is :receive(from, :propose(_, proposal))
      and envelope.to == from
      and every c: Int { lacking.has(c) == (@held.has(c) and not proposal.has(c)) }
  }
}

// Whether this office may issue `sheet` when it's given `input`.
pub spec fn Office.may_issue(self, sheet: Sheet, input: Input) -> Bool {
  @attempt is some(attempt)
    and sheet.corrections == attempt.proposal
    and sheet.issuer == @id
    and sheet.answers.size == @office_count
    and 2 * sheet.answers.count(answer => answer is :accepted) > @office_count
    and every voter, answer in sheet.answers {
      if answer is :accepted { @has_vote(voter, input) }
    }
}

pub fn Office.handle(edit self, input: Input, catalog: Catalog) -> Output {
  proved require is_complete(catalog, @held)
  proved require if input is :receive(_, message) { message.has_targets(catalog, @held) }

  // Whatever the input

  claim @follows(old self)
  claim every envelope in result.sends { @may_send(envelope, input) }
  claim if (old self).works_when_due() { @works_when_due() }

  // An office is down from its crash until its restart, and sends and issues nothing meanwhile.
  claim @is_up == (input is :restart or (old @is_up and input is not :crash))
  claim if not @is_up { result.sends.is_empty() and result.sheet is none }

  // Submissions and cancels

  // It keeps each submission that it takes, unless it cancels that before it holds the correction.
  // It owes the correction until then or until it issues a sheet that has it, and no longer.
  claim every c: Int {
    is_taken = old @is_up and input is :submit(given) and given == c
    is_issued = result.sheet is some(sheet) and sheet.corrections.has(c)
    is_cancelled = old @is_up and input is :cancel(named) and named == c and not (old @held).has(c)
    @submitted.has(c) == (((old @submitted).has(c) or is_taken) and not is_cancelled)
      and @owed.has(c) == (((old @owed).has(c) or is_taken) and not is_issued and not is_cancelled)
  }

  // A submission is always owed as it's taken. The claim above doesn't say so, since it would allow
  // a sheet with that correction to come out on the same input.
  claim if input is :submit(c) and old @is_up { @owed.has(c) }

  // A cancel sends and issues nothing, and changes only what's submitted and owed.
  claim if input is :cancel(_) {
    result.sends.is_empty()
      and result.sheet is none
      and identical(self, Office { ..old self, submitted: @submitted, owed: @owed })
  }

  // What it holds

  // An office holds just what it has seen in messages, and what it owed when it began a sheet, with
  // all that that leads to. So it invents no correction, and doesn't hold one that only waits for
  // the next sheet.
  claim @holds_seen_or_begun(old self, input, result.sheet is not none, catalog)

  // It holds what each notice that it holds names, as its next input requires.
  claim is_complete(catalog, @held)

  // Nothing is left waiting once a sheet is out.
  claim if result.sheet is not none { contains(@held, @owed) }

  // Answering proposals

  // While it's up it answers every proposal, and goes only by what it holds.
  claim if old @is_up and input is :receive(_, :propose(round, proposal)) {
    result.sends is [reply] and reply.message.is_answer(round, proposal, old @held)
  }

  // `accepted` records only a proposal that the office has answered with an acceptance.
  claim every set in @accepted {
    (old @accepted).has(set)
      or (input is :receive(_, :propose(_, proposal))
        and set == proposal
        and result.sends.any(envelope => envelope.message is :accept(_)))
  }

  // Making proposals

  // An attempt begins with all that the office holds or owes, and its proposal only grows.
  claim if @attempt is some(now) {
    if old @attempt is some(before) and result.sheet is none {
      contains(now.proposal, before.proposal)
    } else {
      contains(now.proposal, @held) and contains(now.proposal, @owed)
    }
  }

  // It begins in a new round, so no earlier answer counts for it.
  claim if @has_just_begun(old self, result.sheet is not none) { @round > old @round }

  // Each try proposes all that the office holds, and so all that its peers have said it lacks.
  claim if @attempt is some(now) and @round != old @round { contains(now.proposal, @held) }

  // In a new round or after a timeout, it asks every office that hasn't answered.
  claim if @is_up and @attempt is some(now) and (input is :timeout or @round != old @round) {
    every peer, answer in now.answers {
      if answer is :waiting {
        any envelope in result.sends { envelope.to == peer and envelope.message is :propose(_, _) }
      }
    }
  }

  // Counting votes, and issuing the sheet

  // Only a vote for the current proposal is counted.
  claim if @attempt is some(now) {
    every voter, answer in now.answers {
      if answer is :accepted { @round == old @round and (old self).has_vote(voter, input) }
    }
  }

  // Each awaited vote is counted, and the one that makes a majority issues the sheet. Only a
  // refusal can spoil the try before that.
  claim if old @is_up
      and old @attempt is some(before)
      and input is :receive(from, :accept(round))
      and round == old @round
      and before.answers.get(from) == :waiting {
    answers = before.answers.with_item_at(from, :accepted)
    if 2 * answers.count(answer => answer is :accepted) > @office_count {
      result.sheet is not none
    } else {
      answers.has(:refused) or (@attempt is some(now) and now.answers == answers)
    }
  }

  // A sheet is that proposal, and has the votes of more than half of all the offices.
  claim if result.sheet is some(sheet) { (old self).may_issue(sheet, input) }

  if not @is_up and input is not :restart { return Output {} }

  match input {
    :submit(correction) => {
      @submitted.add(correction)
      @owed.add(correction)
      Output { sends: @begin_if_due(catalog) }
    }
    :cancel(correction) => {
      if @can_cancel(correction) {
        @owed.remove(correction)
        @submitted.remove(correction)
      }

      Output {}
    }
    :receive(from, :propose(round, proposal)) => {
      message = @answer(round, proposal)
      Output { sends: [Envelope { from: @id, to: from, message }] }
    }
    :receive(from, :accept(round)) => @count_answer(from, round, :accepted, catalog)
    :receive(from, :refuse(round, lacking)) => {
      @held.add_all(lacking)
      @count_answer(from, round, :refused, catalog)
    }
    :timeout => Output { sends: @ask_for_answers() }
    :crash => {
      @is_up = false
      @attempt = none
      Output {}
    }
    :restart => {
      @is_up = true
      Output { sends: @begin_if_due(catalog) }
    }
  }
}

// Accepts a proposal, or answers with the corrections that it lacks. Either way the office holds
// the proposed corrections from now on, so that the next proposer hears of them.
fn Office.answer(edit self, round: Round, proposal: Corrections) -> Message {
  claim result.is_answer(round, proposal, old @held)
  claim every c: Correction { @held.has(c) == ((old @held).has(c) or proposal.has(c)) }

  @held.add_all(proposal)
  if proposal.has_all(@held) {
    @accepted = proof_only(@accepted + [proposal])
    return :accept(round)
  }

  var lacking = copy @held
  lacking.remove_all(proposal)
  :refuse(round, lacking)
}

// Begins a sheet if one is owed and none is under way. A submission waits in `owed` until then,
// since a steady stream of them would otherwise spoil every try.
fn Office.begin_if_due(edit self, catalog: Catalog) -> List<Envelope> {
  proved require is_complete(catalog, @held)

  if @attempt is not none or @owed.is_empty() { return [] }
  bring_in(catalog, @owed, edit @held)
  @propose(1)
}

fn Office.propose(edit self, tries: Int) -> List<Envelope> {
  @round += 1
  answers = List.filled(@office_count, Answer.waiting)
  @attempt = Attempt { proposal: @held, answers, tries }
  @ask_for_answers()
}

// Addresses the proposal to each office that hasn't answered it. That includes this one, which
// votes by the same rule as its peers.
fn Office.ask_for_answers(self) -> List<Envelope> {
  claim if @attempt is some(attempt) {
    every peer, answer in attempt.answers {
      if answer is :waiting {
        any envelope in result { envelope.to == peer and envelope.message is :propose(_, _) }
      }
    }
  }

  attempt = @attempt else return []
  var sends = List<Envelope>()
  for to, answer in attempt.answers {
    if answer is :waiting {
      sends.push(Envelope { from: @id, to, message: :propose(@round, attempt.proposal) })
    }
  }

  sends
}

// Counts each office's first answer in the current round. Once a majority have answered, it issues
// the sheet or tries again, and doesn't wait for the rest, which may be down.
fn Office.count_answer(
  edit self,
  from: OfficeId,
  round: Round,
  answer: Answer,
  catalog: Catalog,
) -> Output {
  proved require is_complete(catalog, @held)

  edit attempt = @attempt else return Output {}
  if round != @round or attempt.answers[from] is not :waiting { return Output {} }
  attempt.answers[from] = answer

  if is_majority(attempt.answers, given => given is :accepted) {
    sheet = Sheet {
      issuer: @id,
      corrections: attempt.proposal,
      answers: attempt.answers,
      tries: attempt.tries,
    }

    @attempt = none
    @owed.remove_all(sheet.corrections)
    return Output { sends: @begin_if_due(catalog), sheet }
  }

  if is_majority(attempt.answers, given => given is not :waiting) {
    tries = attempt.tries + 1
    return Output { sends: @propose(tries) }
  }

  Output {}
}

fn is_majority(answers: [Answer], counts: fn(Answer) -> Bool) -> Bool {
  answers.count(counts) > answers.size / 2
}
