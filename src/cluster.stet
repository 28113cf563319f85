// All the offices, the messages between them, and the sheets that they've issued. The caller
// chooses what happens next, so a message can be late, lost, repeated or overtaken.
part proofs/cluster, proofs/turn

import bitset { BitSet }
import ./catalog { Catalog, bring_in, brings_in, is_complete, names, names_all_brought_in }
import ./office {
  Answer, Correction, Corrections, Envelope, Input, Office, OfficeId, Output, Sheet, contains, nest,
}

pub type OfficeCount = Int where 1 <= it <= 1 << 56

// Messages are numbered in the order they're sent.
pub type MessageId = Int

pub type Event =
  | submit(OfficeId, Correction)
  | cancel(OfficeId, Correction)
  | deliver(MessageId)  // The message stays in flight, so it can be delivered again.
  | discard(MessageId)
  | timeout(OfficeId)
  | crash(OfficeId)
  | restart(OfficeId)

// How things stood when an office began a sheet.
data Beginning {
  held: Corrections,
  owed: Corrections,
  sheet_count: Size,  // How many sheets had been issued, by all the offices.
}

pub type Cluster {
  pub readonly catalog: Catalog,
  pub readonly offices: List<Office>,
  pub readonly in_flight: Map<MessageId, Envelope> = Map(),
  pub readonly next_message: MessageId = 0,
  // What has ever been cancelled, at any office.
  pub readonly cancelled: Corrections = BitSet.new(),
  // In the order they were issued.
  pub readonly sheets: List<Sheet> = [],
  // Each office's latest beginning, and each sheet's. `records_beginnings` ties them to the run.
  latest_beginnings: ProofOnly<List<Beginning>>,
  sheet_beginnings: ProofOnly<List<Beginning>> = proof_only([]),
}
  // Of any two issued sheets, one contains every correction on the other.
  claim every a in @sheets {
    every b in @sheets { nest(a.corrections, b.corrections) }
  }
  // A sheet includes all that its office held or owed when it began.
  claim @sheet_beginnings.size == @sheets.size
    and every index, sheet in @sheets { covers(sheet.corrections, @sheet_beginnings[index]) }
  // A sheet contains every sheet that had been issued when it began.
  claim every index, sheet in @sheets {
    issued_before = @sheet_beginnings[index].sheet_count
    issued_before <= index and every at, earlier in @sheets {
      if at < issued_before { contains(sheet.corrections, earlier.corrections) }
    }
  }
  // Each correction on a sheet has an uncancelled submission, or else a notice there names it.
  claim every sheet in @sheets { is_backed(@catalog, @offices, sheet.corrections) }
  // No sheet has a notice without the correction that it names.
  claim every sheet in @sheets { is_complete(@catalog, sheet.corrections) }
  // A majority have accepted each sheet's exact set.
  claim every sheet in @sheets { has_majority(@offices, sheet) }
  // No uncancelled submission is ever lost: its own office still owes it, or has issued it.
  claim every id, member in @offices {
    every c: Int {
      if member.submitted.has(c) { member.owed.has(c) or is_issued(@sheets, id, c) }
    }
  }
  // An office that's up and owes a correction is at work on a sheet.
  claim every member in @offices { member.works_when_due() }
  // The rest is what keeps those true.
  claim every id, member in @offices {
    member.id == id and member.office_count == @offices.size and has_true_votes(@offices, member)
  }
  claim @latest_beginnings.size == @offices.size and every id, member in @offices {
    beginning = @latest_beginnings[id]
    beginning.sheet_count <= @sheets.size
      and if member.attempt is some(attempt) {
        covers(attempt.proposal, beginning) and every voter, answer in attempt.answers {
          if answer is :accepted { vouches(@sheets, beginning, voter, attempt.proposal) }
        }
      }
  }
  claim every member in @offices { holds_publishable(@catalog, @offices, member) }
  claim every _, envelope in @in_flight {
    is_sound(@catalog, @offices, @sheets, @latest_beginnings, envelope)
  }

// Whether some office has a submission of `c` that's uncancelled, and that it's too late to cancel.
spec fn is_firm(offices: [Office], c: Int) -> Bool {
  any member in offices { member.submitted.has(c) and member.held.has(c) }
}

// Whether each correction in `set` has a reason to be there that no cancel can take away: it's
// firm, or a notice in the set names it.
spec fn is_backed(catalog: Catalog, offices: [Office], set: Corrections) -> Bool {
  every c: Int {
    if set.has(c) {
      is_firm(offices, c) or any notice: Int { set.has(notice) and names(catalog, notice, c) }
    }
  }
}

spec fn is_issued(sheets: [Sheet], at: Int, c: Int) -> Bool {
  any sheet in sheets { sheet.issuer == at and sheet.corrections.has(c) }
}

pub spec fn Cluster.has_issued(self, at: Int, c: Int) -> Bool { is_issued(@sheets, at, c) }

// Whether the office `at` is up, has its own uncancelled submission of `c`, and doesn't yet hold
// it.
pub spec fn Cluster.is_cancellable(self, at: Int, c: Int) -> Bool {
  0 <= at < @offices.size
    and @offices[at].is_up
    and @offices[at].submitted.has(c)
    and not @offices[at].held.has(c)
}

// Whether the office `at` has dropped its submissions of `c` since `earlier`, and all else that's
// submitted, owed, held, sent or issued is the same.
pub spec fn Cluster.only_takes_back(self, earlier: Cluster, at: Int, c: Int) -> Bool {
  identical(@sheets, earlier.sheets)
    and identical(@in_flight, earlier.in_flight)
    and @next_message == earlier.next_message
    and @offices.size == earlier.offices.size
    and every id, member in @offices {
      was = earlier.offices[id]
      identical(member.held, was.held)
        and identical(member.attempt, was.attempt)
        and every other: Int {
          stays = not (id == at and other == c)
          member.submitted.has(other) == (was.submitted.has(other) and stays)
            and member.owed.has(other) == (was.owed.has(other) and stays)
        }
    }
}

// Whether `event` would be an input to the office `id`.
pub spec fn Cluster.is_input_to(self, event: Event, id: Int) -> Bool {
  match event {
    :submit(at, _) | :cancel(at, _) | :timeout(at) | :crash(at) | :restart(at) => at == id
    :deliver(message) => @in_flight.get(message) is some(envelope) and envelope.to == id
    :discard(_) => false
  }
}

spec fn covers(set: Corrections, beginning: Beginning) -> Bool {
  contains(set, beginning.held) and contains(set, beginning.owed)
}

spec fn beginning_of(member: Office, sheet_count: Size) -> Beginning {
  Beginning { held: member.held, owed: member.owed, sheet_count }
}

// Over one event, an office's beginning is recorded just when it begins a sheet, and a new sheet
// gets the one that its office had.
spec fn Cluster.records_beginnings(self, earlier: Cluster) -> Bool {
  if not earlier.sheets.is_prefix_of(@sheets) or earlier.offices.size != @offices.size {
    return false
  }

  new_sheets = @sheets[earlier.sheets.size..]

  earlier.sheet_beginnings.is_prefix_of(@sheet_beginnings)
    and (every index in earlier.sheets.size..@sheets.size {
      earlier.latest_beginnings.get(@sheets[index].issuer) == @sheet_beginnings[index]
    })
    and every id, member in @offices {
      if member.has_just_begun(earlier.offices[id], new_sheets.any(sheet => sheet.issuer == id)) {
        @latest_beginnings[id] == beginning_of(member, @sheets.size)
      } else {
        @latest_beginnings[id] == earlier.latest_beginnings[id]
      }
    }
}

spec fn has_majority(offices: [Office], sheet: Sheet) -> Bool {
  2 * sheet.answers.count(answer => answer is :accepted) > offices.size
    and have_accepted(offices, sheet.answers, sheet.corrections)
}

// Each office that's marked as having accepted `set` really has.
spec fn have_accepted(offices: [Office], answers: [Answer], set: Corrections) -> Bool {
  answers.size == offices.size and every voter, answer in answers {
    if answer is :accepted { offices[voter].accepted.has(set) }
  }
}

spec fn is_proposed(offices: [Office], sheet: Sheet) -> Bool {
  sheet.issuer < offices.size
    and offices[sheet.issuer].attempt is some(attempt)
    and sheet.corrections == attempt.proposal
}

pub fn Cluster.new(office_count: OfficeCount, take catalog: Catalog) -> Cluster {
  claim result.catalog == catalog
  claim result.offices.size == office_count and result.sheets.is_empty()
  claim every c: Int { not result.cancelled.has(c) }
  claim every member in result.offices {
    member.is_up and member.attempt is none and every c: Int { not member.submitted.has(c) }
  }

  offices = List.filled_by(office_count, id => Office(id, office_count))
  Cluster {
    catalog,
    latest_beginnings: proof_only(offices.map(member => beginning_of(member, 0))),
    offices,
  }
}

// Returns what any office owes, and all that that leads to.
pub fn Cluster.owed_or_led_to(self) -> Corrections {
  claim every c: Int {
    result.has(c) == any member in @offices { brings_in(@catalog, member.owed, c) }
  }

  var owed = BitSet.new()
  for member in @offices { bring_in(@catalog, member.owed, edit owed) }
  owed
}

pub fn Cluster.can_cancel(self, at: OfficeId, c: Correction) -> Bool {
  claim result == @is_cancellable(at, c)

  @offices[at].can_cancel(c)
}

// The event has to name an office and a correction that exist, or a message that's in flight.
pub fn Cluster.apply(edit self, event: Event) {
  claim @catalog == old @catalog
  claim @offices.size == (old @offices).size

  // An office keeps just what's submitted to it while it's up, and isn't then cancelled there.
  claim every id, member in @offices {
    was = (old @offices)[id]
    every c: Int {
      member.submitted.has(c) == match event {
        :submit(at, given) if at == id and given == c and was.is_up => true
        :cancel(at, named) if at == id and named == c and (old self).is_cancellable(at, c) => false
        else => was.submitted.has(c)
      }
    }
  }

  // The office that takes a correction owes it.
  claim if event is :submit(at, c) and (old @offices)[at].is_up { @offices[at].owed.has(c) }

  // A cancel takes back only its own correction at its own office, or else changes nothing.
  claim if event is :cancel(at, c) {
    if (old self).is_cancellable(at, c) {
      @only_takes_back(old self, at, c)
    } else {
      identical(self, old self)
    }
  }

  // `cancelled` gains just what's taken back.
  claim every c: Int {
    is_cancelled = event is :cancel(at, named) and named == c and (old self).is_cancellable(at, c)
    @cancelled.has(c) == ((old @cancelled).has(c) or is_cancelled)
  }

  // An event changes only its own office.
  claim every id, member in @offices {
    member.follows((old @offices)[id])
      and ((old self).is_input_to(event, id) or identical(member, (old @offices)[id]))
  }

  // An office is down from its crash until its restart.
  claim every id, member in @offices {
    member.is_up == match event {
      :crash(at) if at == id => false
      :restart(at) if at == id => true
      else => (old @offices)[id].is_up
    }
  }

  // No sheet is ever changed or withdrawn.
  claim (old @sheets).is_prefix_of(@sheets)

  // A new sheet is exactly what its office was proposing.
  claim every sheet in @sheets[(old @sheets).size..] { is_proposed(old @offices, sheet) }
  claim @records_beginnings(old self)

  match event {
    :submit(at, correction) => @step(at, :submit(correction))
    :cancel(at, correction) => if @can_cancel(at, correction) { @step(at, :cancel(correction)) }
    :deliver(id) => {
      envelope = @in_flight.get(id) else panic("the message isn't in flight")
      @step(envelope.to, :receive(envelope.from, envelope.message))
    }
    :discard(id) => _ = @in_flight.swap_remove(id)
    :timeout(at) => @step(at, :timeout)
    :crash(at) => @step(at, :crash)
    :restart(at) => @step(at, :restart)
  }
}

// Gives one office an input, and records the sheet that it issues and the messages that it sends.
fn Cluster.step(edit self, at: OfficeId, input: Input) {
  require at < @offices.size
  proved require match input {
    :cancel(c) => @is_cancellable(at, c)
    :receive(from, message) =>
      is_sound(@catalog, @offices, @sheets, @latest_beginnings, Envelope { from, to: at, message })
    :submit(_) | :timeout | :crash | :restart => true
  }

  // These give `apply` its claims, which are explained there.
  claim @catalog == old @catalog
  claim every c: Int {
    was = (old @offices)[at]
    is_taken = was.is_up and input is :submit(given) and given == c
    is_cancelled = input is :cancel(named) and named == c
    @offices[at].submitted.has(c) == ((was.submitted.has(c) or is_taken) and not is_cancelled)
  }

  claim @offices.size == (old @offices).size
    and every id, member in @offices { id == at or identical(member, (old @offices)[id]) }
  claim @offices[at].is_up
    == (input is :restart or ((old @offices)[at].is_up and input is not :crash))
  claim @offices[at].follows((old @offices)[at])
  claim if input is :submit(c) and (old @offices)[at].is_up { @offices[at].owed.has(c) }

  claim if input is :cancel(c) { @only_takes_back(old self, at, c) }
  claim every c: Int {
    @cancelled.has(c) == ((old @cancelled).has(c) or (input is :cancel(named) and named == c))
  }

  claim @sheets.size >= (old @sheets).size
  claim every sheet in @sheets[(old @sheets).size..] { is_proposed(old @offices, sheet) }
  claim @records_beginnings(old self)

  if input is :cancel(correction) { @cancelled.add(correction) }
  output = @offices[at].handle(input, @catalog)
  if output.sheet is some(sheet) { @sheets.push(sheet) }
  post(output.sends, edit @in_flight, edit @next_message)

  // Nothing below here runs. It records the beginnings, and shows that the claims still hold.
  @sheet_beginnings = proof_only(
    if output.sheet is none {
      @sheet_beginnings
    } else {
      @sheet_beginnings + [@latest_beginnings[at]]
    }
  )

  @latest_beginnings = proof_only(
    if @offices[at].has_just_begun((old @offices)[at], output.sheet is not none) {
      @latest_beginnings.with_item_at(at, beginning_of(@offices[at], @sheets.size))
    } else {
      @latest_beginnings
    }
  )

  proof {
    turn = Turn {
      before: old self,
      at,
      input,
      output,
      offices: @offices,
      sheets: @sheets,
      beginnings: @latest_beginnings,
    }

    offices_keep_rules(turn)
    sheets_keep_rules(turn)
    messages_keep_rules(turn)
  }
}

// This takes fields and not the cluster, whose claims don't hold partway through `step`.
fn post(sends: [Envelope], edit in_flight: Map<MessageId, Envelope>, edit next_message: MessageId) {
  claim every id, envelope in in_flight {
    ((old in_flight).get(id) is some(earlier) and identical(envelope, earlier))
      or any sent in sends { identical(envelope, sent) }
  }

  for envelope in sends {
    in_flight[next_message] = envelope
    next_message += 1
  }
}
