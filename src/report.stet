// Words a run for a reader.
import bitset { BitSet }
import ./chain { Edition }
import ./cluster { Cluster }
import ./office { Correction, Corrections, Envelope, Sheet }
import ./scenario { Scenario }
import ./simulation { Happening, Outcome }
import ./standing { Rivals }

// Returns the report that follows the timeline: the chain, the newest edition's rivals, the
// corrections that are on no sheet, and the totals.
pub fn full_lines(scenario: Scenario, outcome: Outcome) -> List<Text> {
  sheets = outcome.cluster.sheets
  editions = chain.editions(sheets)
  newest = if editions.last() is some(last) { corrections_in(last, sheets) } else { BitSet.new() }

  var lines = chain_lines(scenario, outcome, editions)
  rivals = standing.on_sheet(scenario.corrections, newest).rivals
  if not rivals.is_empty() { lines.append(rival_lines(rivals) + [""]) }

  if newest.count() < scenario.corrections.size {
    lines.append(no_sheet_lines(scenario, outcome.cluster, newest))
    lines.push("")
  }

  lines.push(totals_line(scenario, sheets, editions, newest))
  lines
}

// Shows each edition by its differences, oldest first, with a blank line after each.
fn chain_lines(scenario: Scenario, outcome: Outcome, editions: [Edition]) -> List<Text> {
  strikes = standing.first_strikes(scenario.corrections, editions)

  var lines = List<Text>()
  for index, edition in editions {
    lines.push(heading(index + 1, edition))
    for at in edition.sheets {
      lines.push("  {issue_note(scenario, outcome.cluster.sheets[at], outcome.issue_times[at])}")
    }

    for correction in edition.added { lines.push("  + {label(scenario, correction)}") }
    for correction in strikes[index] { lines.push("  strikes out {label(scenario, correction)}") }
    lines.push("")
  }

  lines
}

fn no_sheet_lines(scenario: Scenario, cluster: Cluster, issued: Corrections) -> List<Text> {
  waiting = cluster.owed_or_led_to()

  var lines: List<Text> = ["On no sheet"]
  for correction in 0..scenario.corrections.size {
    if issued.has(correction) { continue }
    reason = why_on_no_sheet(correction, waiting, cluster.cancelled)
    lines.push("  {label(scenario, correction)} ({reason.wording})")
  }

  lines
}

table Reason  | wording: Str {
  waiting     | "waiting for offices to restart"
  cancelled   | "cancelled"
  turned_away | "turned away by an office that was down"
}

// A correction's submissions can each end differently. It's waiting if any office still has it,
// since it could yet come out, and turned away only if no office ever took it.
fn why_on_no_sheet(c: Correction, waiting: Corrections, cancelled: Corrections) -> Reason {
  if waiting.has(c) { :waiting } else if cancelled.has(c) { :cancelled } else { :turned_away }
}

fn totals_line(
  scenario: Scenario,
  sheets: [Sheet],
  editions: [Edition],
  issued: Corrections,
) -> Text {
  totals = "{sheets.size.with_noun("sheet")} in {editions.size.with_noun("edition")}"
  share = "{issued.count().with_commas()} of {scenario.corrections.size.with_noun("correction")}"
  "{totals}, with {share}."
}

// A number is kept as it was written, since one that's too large for an Int is still a number.
pub type EditionName = Text
  where it == "newest" or is_number_from_one(it), "must be `newest` or a whole number from 1"

fn is_number_from_one(text: Str) -> Bool {
  digits = text.trim_prefix("+").bytes
  digits.all(byte => byte.is_digit()) and digits.any(byte => byte != '0')
}

// Returns the lines that show one edition whole, or none if the run has no such edition.
pub fn edition_lines(scenario: Scenario, outcome: Outcome, name: EditionName) -> List<Text>? {
  sheets = outcome.cluster.sheets
  editions = chain.editions(sheets)
  number = if name == "newest" { Int(editions.size) } else { try name.to_int() }
  edition = try editions.get(number - 1)
  whole = standing.on_sheet(scenario.corrections, corrections_in(edition, sheets))

  var lines = List<Text>()
  lines.push("{heading(number, edition)}, {whole.in_force.size.with_commas()} in force")
  for correction in whole.in_force { lines.push("  {label(scenario, correction)}") }

  if not whole.struck_out.is_empty() { lines.append(["", "Struck out"]) }
  for correction in whole.struck_out { lines.push("  {label(scenario, correction)}") }

  if not whole.rivals.is_empty() {
    lines.push("")
    lines.append(rival_lines(whole.rivals))
  }

  lines
}

fn corrections_in(edition: Edition, sheets: [Sheet]) -> Corrections {
  sheets[edition.sheets[0]].corrections
}

fn heading(number: Int, edition: Edition) -> Text {
  "Edition {number}: {edition.size.with_noun("correction")}"
}

fn rival_lines(rivals: [Rivals]) -> List<Text> {
  var lines: List<Text> = ["Rival replacements"]
  for group in rivals {
    lines.push("  of #{group.original + 1}: {group.replacements.map(c => "#{c + 1}").join(", ")}")
  }

  lines
}

// A reader sees corrections numbered from 1.
fn label(scenario: Scenario, correction: Correction) -> Text {
  match scenario.corrections[correction] {
    :original(wording) => "#{correction + 1} {wording}"
    :withdrawal(target) => "#{correction + 1} (withdraws #{target + 1})"
    :replacement(target, wording) => "#{correction + 1} (replaces #{target + 1}) {wording}"
  }
}

fn issue_note(scenario: Scenario, sheet: Sheet, time: Int) -> Text {
  var acceptors = List<Str>()
  for voter, answer in sheet.answers {
    if answer is :accepted { acceptors.push(scenario.offices[voter]) }
  }

  issuer = scenario.offices[sheet.issuer]
  "issued by {issuer} at {time} ms on try {sheet.tries}, accepted by {acceptors.join(", ")}"
}

pub type Detail =
  | off
  | events    // Submissions, cancels, crashes, restarts and sheets.
  | messages  // Those, and each message between offices.

// Returns the timeline's line for a happening, or none if it's left out at this level of detail.
pub fn timeline_line(scenario: Scenario, detail: Detail, time: Int, happening: Happening) -> Text? {
  if not is_shown(detail, happening) { return none }

  names = scenario.offices
  text = match happening {
    :played(step) => match step.action {
      :submit(c) => "{names[step.office]} submits {label(scenario, c)}"
      :cancel(c) => "{names[step.office]} cancels {label(scenario, c)}"
      :crash => "{names[step.office]} crashes"
      :restart => "{names[step.office]} restarts"
    }
    :turned_away(at, c) => "{names[at]} is down, and turns away {label(scenario, c)}"
    :not_cancelled(at, c) => "{names[at]} can't cancel {label(scenario, c)}"
    :issued(sheet) => "{names[sheet.issuer]} issues a sheet with {numbers(sheet.corrections)}"
    :delivered(envelope) => "  {message_note(names, envelope)}"
    :lost(envelope) => "  {message_note(names, envelope)} (lost)"
  }

  "{"{time}".pad_start(6)} ms  {text}"
}

fn is_shown(detail: Detail, happening: Happening) -> Bool {
  match happening {
    :played(_) | :turned_away(_, _) | :not_cancelled(_, _) | :issued(_) => detail is not :off
    :delivered(envelope) | :lost(envelope) => detail is :messages and not envelope.is_local()
  }
}

fn message_note(names: [Text], envelope: Envelope) -> Text {
  content = match envelope.message {
    :propose(round, proposal) => "round {round} proposes {numbers(proposal)}"
    :accept(round) => "round {round} is accepted"
    :refuse(round, lacking) => "round {round} lacks {numbers(lacking)}"
  }

  "{names[envelope.from]} to {names[envelope.to]}: {content}"
}

// Lists corrections by number, and shortens runs, as in "#1-4 #7".
fn numbers(corrections: Corrections) -> Text {
  last = corrections.last() else return ""

  // A late sheet's runs are long, so this leaps to each gap and doesn't visit every correction.
  gaps = corrections.complement(last)
  var runs = List<Text>(), end = 0
  while corrections.first_from(end) is some(first) {
    end = gaps.first_from(first) else (last + 1)
    runs.push(if end == first + 1 { "#{end}" } else { "#{first + 1}-{end}" })
  }

  runs.join(" ")
}

expect numbers(BitSet.of([0, 1, 2, 3, 6, 63, 64])) == "#1-4 #7 #64-65"
