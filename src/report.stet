// Words a run for a reader.
import bitset { BitSet }
import ./chain
import ./office { Sheet }
import ./scenario { Scenario }
import ./simulation { Outcome }

// Returns the lines that show the chain, oldest first, and then any corrections that aren't on it.
pub fn chain_lines(scenario: Scenario, outcome: Outcome) -> List<Text> {
  sheets = outcome.cluster.sheets
  editions = chain.editions(sheets)

  var lines = List<Text>(), issued = BitSet.new()
  for index, edition in editions {
    lines.push("Edition {index + 1}: {edition.corrections.count().with_noun("correction")}")
    for at in edition.sheets {
      lines.push("  {issue_note(scenario, sheets[at], outcome.issue_times[at])}")
    }

    for correction in edition.added.iter() { lines.push("  + {scenario.corrections[correction]}") }
    lines.push("")
    issued = edition.corrections
  }

  if issued.count() < scenario.corrections.size {
    lines.push("On no sheet")
    for correction, wording in scenario.corrections {
      if issued.has(correction) { continue }
      reason = if outcome.cluster.submitted.has(correction) {
        "waiting for offices to restart"
      } else {
        "turned away by an office that was down"
      }

      lines.push("  {wording} ({reason})")
    }

    lines.push("")
  }

  totals = "{sheets.size.with_noun("sheet")} in {editions.size.with_noun("edition")}"
  share = "{issued.count().with_commas()} of {scenario.corrections.size.with_noun("correction")}"
  lines.push("{totals}, with {share}.")
  lines
}

fn issue_note(scenario: Scenario, sheet: Sheet, time: Int) -> Text {
  var acceptors = List<Str>()
  for voter, answer in sheet.answers {
    if answer is :accepted { acceptors.push(scenario.offices[voter]) }
  }

  issuer = scenario.offices[sheet.issuer]
  "issued by {issuer} at {time} ms on try {sheet.tries}, accepted by {acceptors.join(", ")}"
}
