// Why a cluster's claims still hold after one office has handled an input.
part of cluster

// One call of `Cluster.step`. Its claims are what the lemmas here need to know of that call.
spec type Turn {
  before: Cluster,
  at: OfficeId,
  input: Input,
  output: Output,
  // These are as the turn leaves them.
  offices: List<Office>,
  sheets: List<Sheet>,
  beginnings: List<Beginning>,
}
  claim @at < @offices.size and keeps_held(@offices, @before.offices)
  claim every id, member in @offices {
    member.follows(@before.offices[id]) and (id == @at or identical(member, @before.offices[id]))
  }
  claim has_handled(@before.catalog, @offices[@at], @before.offices[@at], @input, @output)
  claim if @input is :receive(from, message) {
    received = Envelope { from, to: @at, message }
    is_sound(@before.catalog, @before.offices, @before.sheets, @before.latest_beginnings, received)
  }
  claim @before.sheets.is_prefix_of(@sheets) and every sheet in @sheets[@before.sheets.size..] {
    @output.sheet is some(new) and identical(sheet, new)
  }
  claim @beginnings.size == @offices.size and every id, member in @offices {
    member.round > @before.offices[id].round
      or @beginnings[id].sheet_count == @before.latest_beginnings[id].sheet_count
  }

// Those of `Office.handle`'s claims that the lemmas here use.
spec fn has_handled(
  catalog: Catalog,
  member: Office,
  was: Office,
  input: Input,
  output: Output,
) -> Bool {
  is_complete(catalog, member.held)
    and member.holds_seen_or_begun(was, input, output.sheet is not none, catalog)
    and (every envelope in output.sends { member.may_send(envelope, input) })
    and (if output.sheet is some(sheet) { was.may_issue(sheet, input) })
    and if member.attempt is some(now) and member.round != was.round {
      contains(now.proposal, member.held)
    }
}

spec fn Turn.leaves_sound(self, envelope: Envelope) -> Bool {
  is_sound(@before.catalog, @offices, @sheets, @beginnings, envelope)
}

// What's held can't be cancelled, so what was publishable still is.
proof fn offices_keep_rules(turn: Turn) {
  claim every member in turn.offices {
    holds_publishable(turn.before.catalog, turn.offices, member)
  }

  Turn { before, offices, .. } = turn
  prove every member in before.offices { holds_publishable(before.catalog, offices, member) } by {
    still_holds_publishable(before.catalog, offices, before.offices, member)
  }

  gains_publishable(turn)
}

// What an office comes to hold is backed in the message that it came in, or was submitted there, or
// is named by a notice that it holds.
proof fn gains_publishable(turn: Turn) {
  require holds_publishable(turn.before.catalog, turn.offices, turn.before.offices[turn.at])
  claim holds_publishable(turn.before.catalog, turn.offices, turn.offices[turn.at])

  Turn { before, at, input, output, offices, .. } = turn
  (member, was) = (offices[at], before.offices[at])
  if input is :receive(from, message) {
    received = Envelope { from, to: at, message }
    still_carries_publishable(before.catalog, offices, before.offices, received)
  }

  if member.has_just_begun(was, output.sheet is not none) {
    names_all_brought_in(before.catalog, member.held, member.owed)
  }

  prove is_publishable(before.catalog, offices, member.held)

  // Its proposal is either the same as before, or just what it holds.
  if member.attempt is some(now) {
    if member.round == was.round {
      proposes_publishable(before.catalog, offices, was, now.proposal)
    } else {
      prove every c: Int { now.proposal.has(c) == member.held.has(c) }
      prove is_publishable(before.catalog, offices, now.proposal)
    }
  }
}

proof fn sheets_keep_rules(turn: Turn) {
  claim every sheet in turn.sheets { has_majority(turn.offices, sheet) }
  claim every sheet in turn.sheets {
    is_publishable(turn.before.catalog, turn.offices, sheet.corrections)
  }

  // A new sheet nests with each earlier one, and contains those from before its beginning.
  claim if turn.output.sheet is some(sheet) {
    every index, earlier in turn.before.sheets {
      nest(sheet.corrections, earlier.corrections)
        and if index < turn.before.latest_beginnings[turn.at].sheet_count {
          contains(sheet.corrections, earlier.corrections)
        }
    }
  }

  Turn { before, at, output, offices, .. } = turn
  prove every sheet in before.sheets { has_majority(offices, sheet) } by {
    still_has_majority(offices, before.offices, sheet)
  }

  prove every sheet in before.sheets { is_backed(before.catalog, offices, sheet.corrections) } by {
    stays_backed(before.catalog, offices, before.offices, sheet.corrections)
  }

  if output.sheet is some(sheet) {
    prove have_accepted(before.offices, sheet.answers, sheet.corrections)
    prove has_majority(offices, sheet)
    prove every other in before.sheets { nest(sheet.corrections, other.corrections) } by {
      majorities_nest(offices, sheet, other)
    }

    voters_vouch(turn, sheet)
    prove every index, earlier in before.sheets {
      if index < before.latest_beginnings[at].sheet_count {
        contains(sheet.corrections, earlier.corrections)
      }
    } by {
      later_contains_earlier(offices, before.sheets, index, sheet, before.latest_beginnings[at])
    }

    proposes_publishable(before.catalog, before.offices, before.offices[at], sheet.corrections)
    stays_backed(before.catalog, offices, before.offices, sheet.corrections)
  }
}

// Each vote for a new sheet was already counted, or else came in this turn's message.
proof fn voters_vouch(turn: Turn, sheet: Sheet) {
  require turn.before.offices[turn.at].may_issue(sheet, turn.input)
  claim every voter, answer in sheet.answers {
    if answer is :accepted {
      vouches(turn.before.sheets, turn.before.latest_beginnings[turn.at], voter, sheet.corrections)
    }
  }
}

proof fn messages_keep_rules(turn: Turn) {
  claim every _, envelope in turn.before.in_flight { turn.leaves_sound(envelope) }
  claim every envelope in turn.output.sends { turn.leaves_sound(envelope) }

  Turn { before, at, input, output, offices, sheets, beginnings } = turn

  // No office has forgotten anything, so what was true of a message still is.
  prove every _, envelope in before.in_flight { turn.leaves_sound(envelope) } by {
    still_carries_publishable(before.catalog, offices, before.offices, envelope)
    stays_vouched(
      before.offices, offices, before.sheets, sheets, before.latest_beginnings, beginnings,
      envelope,
    )
  }

  offices_keep_rules(turn)
  sheets_keep_rules(turn)
  if input is :receive(from, message) {
    received = Envelope { from, to: at, message }
    still_carries_publishable(before.catalog, offices, before.offices, received)
  }

  prove every envelope in output.sends { turn.leaves_sound(envelope) } by {
    sends_publishable(before.catalog, offices, at, envelope, input)
    sender_vouches(offices, sheets, beginnings, envelope, input)
  }
}
