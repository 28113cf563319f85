// What stays true of offices, votes and messages, and the lemmas about that which turn.stet uses.
part of cluster

spec fn has_true_votes(offices: [Office], proposer: Office) -> Bool {
  if proposer.attempt is some(attempt) { have_accepted(offices, attempt.answers, attempt.proposal) }
}

// All that's known of a message, from when it's sent until it's discarded.
spec fn is_sound(
  catalog: Catalog,
  offices: [Office],
  sheets: [Sheet],
  beginnings: [Beginning],
  envelope: Envelope,
) -> Bool {
  is_true(offices, envelope)
    and is_vouched(offices, sheets, beginnings, envelope)
    and carries_publishable(catalog, offices, envelope)
}

// A message about a proposer's current round is about its current proposal, however old it is.
spec fn is_true(offices: [Office], envelope: Envelope) -> Bool {
  if envelope.from >= offices.size or envelope.to >= offices.size { return false }
  sender = offices[envelope.from]
  recipient = offices[envelope.to]
  match envelope.message {
    :propose(round, proposal) => round <= sender.round
      and if round == sender.round and sender.attempt is some(attempt) {
        attempt.proposal == proposal
      }
    :accept(round) => round <= recipient.round
      and if round == recipient.round and recipient.attempt is some(attempt) {
        sender.accepted.has(attempt.proposal)
      }
    :refuse(_, _) => true
  }
}

// Whether `set` contains each sheet that `voter` accepted, of those issued before `beginning`.
spec fn vouches(sheets: [Sheet], beginning: Beginning, voter: Int, set: Corrections) -> Bool {
  every at, earlier in sheets {
    if at < beginning.sheet_count and earlier.answers.get(voter) == :accepted {
      contains(set, earlier.corrections)
    }
  }
}

// An acceptance of a current proposal was sent after that attempt began, so its sender vouches for
// it.
spec fn is_vouched(
  offices: [Office],
  sheets: [Sheet],
  beginnings: [Beginning],
  envelope: Envelope,
) -> Bool {
  if envelope.to >= offices.size or envelope.to >= beginnings.size { return false }
  proposer = offices[envelope.to]
  if envelope.message is :accept(round)
      and round == proposer.round
      and proposer.attempt is some(attempt) {
    vouches(sheets, beginnings[envelope.to], envelope.from, attempt.proposal)
  }
}

// Whether `set` could be on a sheet, as far as its notices and submissions go.
spec fn is_publishable(catalog: Catalog, offices: [Office], set: Corrections) -> Bool {
  is_complete(catalog, set) and is_backed(catalog, offices, set)
}

// What an office holds is publishable, and so is its proposal.
spec fn holds_publishable(catalog: Catalog, offices: [Office], member: Office) -> Bool {
  opaque

  is_publishable(catalog, offices, member.held)
    and if member.attempt is some(attempt) { is_publishable(catalog, offices, attempt.proposal) }
}

// A proposal is publishable by itself. A refusal leaves out what was in the proposal, so it's only
// publishable together with what its recipient holds.
spec fn carries_publishable(catalog: Catalog, offices: [Office], envelope: Envelope) -> Bool {
  opaque

  if envelope.from >= offices.size or envelope.to >= offices.size { return false }
  held = offices[envelope.to].held
  match envelope.message {
    :propose(_, proposal) =>
      is_publishable(catalog, offices, proposal) and contains(offices[envelope.from].held, proposal)
    :accept(_) => true
    :refuse(_, lacking) => envelope.message.has_targets(catalog, held) and every c: Int {
      if lacking.has(c) {
        is_firm(offices, c) or any notice: Int {
          names(catalog, notice, c) and (lacking.has(notice) or held.has(notice))
        }
      }
    }
  }
}

// No office has dropped anything that it held, or its submission of such a correction.
spec fn keeps_held(offices: [Office], earlier: [Office]) -> Bool {
  offices.size == earlier.size and every id, was in earlier {
    every c: Int {
      if was.held.has(c) {
        offices[id].held.has(c) and (offices[id].submitted.has(c) or not was.submitted.has(c))
      }
    }
  }
}

proof fn stays_backed(catalog: Catalog, offices: [Office], earlier: [Office], set: Corrections) {
  require keeps_held(offices, earlier), is_backed(catalog, earlier, set)
  claim is_backed(catalog, offices, set)
}

proof fn proposes_publishable(
  catalog: Catalog,
  offices: [Office],
  member: Office,
  set: Corrections,
) {
  require holds_publishable(catalog, offices, member),
    member.attempt is some(attempt) and set == attempt.proposal
  claim is_publishable(catalog, offices, set)
}

proof fn still_holds_publishable(
  catalog: Catalog,
  offices: [Office],
  earlier: [Office],
  member: Office,
) {
  require keeps_held(offices, earlier), holds_publishable(catalog, earlier, member)
  claim holds_publishable(catalog, offices, member)
}

proof fn still_carries_publishable(
  catalog: Catalog,
  offices: [Office],
  earlier: [Office],
  sent: Envelope,
) {
  require keeps_held(offices, earlier), carries_publishable(catalog, earlier, sent)
  claim carries_publishable(catalog, offices, sent)
}

proof fn sends_publishable(
  catalog: Catalog,
  offices: [Office],
  at: OfficeId,
  sent: Envelope,
  input: Input,
) {
  require at < offices.size, offices[at].id == at, offices[at].office_count == offices.size
  require offices[at].may_send(sent, input), holds_publishable(catalog, offices, offices[at])
  require if input is :receive(from, message) {
    carries_publishable(catalog, offices, Envelope { from, to: at, message })
  }

  claim carries_publishable(catalog, offices, sent)

  if sent.message is :refuse(_, lacking) {
    prove is_backed(catalog, offices, offices[at].held)
    prove every c: Int {
      if offices[at].held.has(c) { lacking.has(c) or offices[sent.to].held.has(c) }
    }
  }
}

proof fn still_has_majority(offices: [Office], earlier: [Office], sheet: Sheet) {
  require offices.size == earlier.size, every id, member in offices { member.follows(earlier[id]) }
  require has_majority(earlier, sheet)
  claim has_majority(offices, sheet)
}

// Two majorities share an office, and the sets that one office accepts nest.
proof fn majorities_nest(offices: [Office], a: Sheet, b: Sheet) {
  require has_majority(offices, a), has_majority(offices, b)
  claim nest(a.corrections, b.corrections)

  voter = shared_voter(a.answers, b.answers)
  prove offices[voter].accepted.has(a.corrections) and offices[voter].accepted.has(b.corrections)
}

// An office holds each sheet that it accepted, and accepts only a set that has all that it holds.
proof fn sender_vouches(
  offices: [Office],
  sheets: [Sheet],
  beginnings: [Beginning],
  sent: Envelope,
  input: Input,
) {
  require beginnings.size == offices.size, every sheet in sheets { has_majority(offices, sheet) }
  require is_true(offices, sent), offices[sent.from].may_send(sent, input)
  require if input is :receive(from, message) {
    is_true(offices, Envelope { from, to: sent.from, message })
  }

  claim is_vouched(offices, sheets, beginnings, sent)

  prove vouches(sheets, beginnings[sent.to], sent.from, offices[sent.from].held)
}

// An acceptance is for its recipient's current round only if that round's beginning still stands.
proof fn stays_vouched(
  old_offices: [Office],
  offices: [Office],
  old_sheets: [Sheet],
  sheets: [Sheet],
  old_beginnings: [Beginning],
  beginnings: [Beginning],
  sent: Envelope,
) {
  require is_true(old_offices, sent), is_vouched(old_offices, old_sheets, old_beginnings, sent)
  require offices.size == old_offices.size, beginnings.size == old_beginnings.size
  require old_sheets.is_prefix_of(sheets), old_beginnings[sent.to].sheet_count <= old_sheets.size
  require offices[sent.to].follows(old_offices[sent.to])
  require offices[sent.to].round > old_offices[sent.to].round
    or beginnings[sent.to].sheet_count == old_beginnings[sent.to].sheet_count

  claim is_vouched(offices, sheets, beginnings, sent)
}

proof fn later_contains_earlier(
  offices: [Office],
  sheets: [Sheet],
  at: Int,
  later: Sheet,
  beginning: Beginning,
) {
  require 0 <= at < sheets.size, has_majority(offices, sheets[at]), has_majority(offices, later)
  require every voter, answer in later.answers {
    if answer is :accepted { vouches(sheets, beginning, voter, later.corrections) }
  }

  claim if at < beginning.sheet_count { contains(later.corrections, sheets[at].corrections) }

  voter = shared_voter(sheets[at].answers, later.answers)

  // Two majorities share an office, and that one vouches for the later sheet.
  prove vouches(sheets, beginning, voter, later.corrections)
}

// Returns an office that accepted both times, if there are so many acceptances that one must have.
spec fn shared_voter(a: [Answer], b: [Answer]) -> Int {
  claim if a.size == b.size
      and a.count(answer => answer is :accepted) + b.count(answer => answer is :accepted) > a.size {
    0 <= result < a.size and a[result] is :accepted and b[result] is :accepted
  }

  last = a.size - 1
  if last < 0 or a.size != b.size or (a[last] is :accepted and b[last] is :accepted) { return last }
  shared_voter(a[..last], b[..last])
}
