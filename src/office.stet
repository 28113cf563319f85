// The rules that each office follows. An office is a state machine: it's given one input at a time,
// and returns the messages to send and any sheet to issue. It knows nothing of clocks or networks.
//
// Sheets nest because an office accepts only a set that has all that it holds, and then holds that
// set for good. So the sets that one office accepts nest, and any two majorities share an office.
import bitset { BitSet }

// Offices and corrections are both numbered from 0.
pub type OfficeId = Size
pub type Correction = Size
pub type Corrections = BitSet

// An office numbers its proposals, so that an answer to one is never counted for another.
pub type Round = Int

pub type Message = propose(Round, Corrections) | accept(Round) | refuse(Round, lacking: Corrections)

pub data Envelope { from: OfficeId, to: OfficeId, message: Message }

pub type Office {
  pub readonly id: OfficeId,
  pub readonly office_count: Size,
  pub readonly held: Corrections = BitSet.new(),
}
  claim @id < @office_count

pub fn Office.new(id: OfficeId, office_count: Size) -> Office {
  require id < office_count

  Office { id, office_count }
}

// Accepts a proposal, or answers with the corrections that it lacks. Either way the office holds
// the proposed corrections from now on, so that the next proposer hears of them.
pub fn Office.answer(edit self, round: Round, proposal: Corrections) -> Message {
  claim match result {
    :accept(answered) => answered == round and proposal.has_all(old @held)
    :refuse(answered, lacking) => answered == round
      and not proposal.has_all(old @held)
      and every c: Correction {
        lacking.has(c) == ((old @held).has(c) and not proposal.has(c))
      }
    :propose(_, _) => false
  }

  claim every c: Correction { @held.has(c) == ((old @held).has(c) or proposal.has(c)) }

  @held.add_all(proposal)
  if proposal.has_all(@held) { return :accept(round) }

  var lacking = copy @held
  lacking.remove_all(proposal)
  :refuse(round, lacking)
}
