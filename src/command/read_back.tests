// These tests read back the reports of drawn runs, and check each part against the others.
import server/scenarios { CommandResult, run_command }
import ../main { errata, with_tool }
import ./by_hand { expand, listing, named_in, number, rivals_by_hand }

with scenarios

type Few = Size where 1 <= it <= 7

// Reads the chain back as support staff would, by adding up its differences.
test "the printed chain adds up, and loses no correction that was taken" (
  offices: Few,
  crashes: Few,
  seed: u32,
) {
  result = errata("random --offices {offices} --crashes {crashes} --seed {seed} --loss 30")
  expect result.exit_code == 0

  var listed = Set<Text>(), editions = 0
  for paragraph in result.stdout.split_text("\n\n") {
    if not paragraph.starts_with("Edition") { continue }
    lines = paragraph.lines()
    for line in lines[1..] {
      if line.strip_prefix("  + ") is some(wording) {
        expect listed.add(wording)
      } else {
        expect line.cut_text("accepted by ").1 is some(names)
          and 2 * Set.of(names.split_text(", ").map(name => "{name}")).size > offices
      }
    }

    editions += 1
    expect lines[0] == "Edition {editions}: {listed.size.with_noun("correction")}"
  }

  expect listed.size + result.stdout.count("(turned away by an office that was down)") == 10
}

test "the printed chain has just the timeline's sheets, in the words that were submitted" (
  offices: Few,
  seed: u32,
) {
  stdout = errata("random --offices {offices} --seed {seed} --loss 30 --span 400").stdout

  // Each sheet's office and time, and its corrections.
  var in_timeline = List<(Text, List<Int>)>(), in_chain = List<(Text, List<Int>)>()
  var submitted = List<Text>(), listed = List<Text>()
  for line in stdout.lines() {
    words = line.words().list()
    if line.cut_text(" submits ").1 is some(label) {
      submitted.push(label)
    } else if line.cut_text(" issues a sheet with ").1 is some(runs) {
      in_timeline.push(("{words[2]} at {words[0]}", expand(runs)))
    }
  }

  for paragraph in stdout.split_text("\n\n") {
    for line in paragraph.lines() {
      if line.strip_prefix("  + ") is some(label) { listed.push(label) }
    }

    so_far = listed.map(label => number(label.cut(' ').0)).sorted()
    for line in paragraph.lines() {
      if line.strip_prefix("  issued by ") is some(note) {
        in_chain.push((note.cut_text(" ms ").0, so_far))
      }
    }
  }

  expect in_chain.sorted() == in_timeline.sorted()
  expect listed.sorted() == submitted.sorted()
  expect submitted.size + stdout.count(" turns away ") == 10
}

// Adds up the chain's + lines. What a notice among them names is struck out, and the rest, except
// withdrawals, is in force.
test "strikes, rivals and each whole edition follow from the printed differences" (
  offices: Few,
  seed: u32,
) {
  command = "random --offices {offices} --seed {seed} --corrections 16 --notices 70 --span 900"
  with_tool(() => {
    stdout = run_command("{command} --timeline off").stdout
    var labels = Map<Int, Text>(), struck_before = List<Int>(), editions = 0, rivals = ""
    for paragraph in stdout.split_text("\n\n") {
      if not paragraph.starts_with("Edition") { continue }
      editions += 1
      var strikes = ""
      for line in paragraph.lines() {
        if line.strip_prefix("  + ") is some(label) { labels[number(label.cut(' ').0)] = label }
        if line.strip_prefix("  strikes out ") is some(label) { strikes.add("  {label}\n") }
      }

      named = Set.of(labels.values().filter_map(named_in))
      expect named.all(n => labels.has(n))

      struck = named.keys().sorted()
      expect strikes == listing(labels, struck.filter(n => not struck_before.has(n)))
      struck_before = struck

      in_force = labels
        .filter((n, label) => not named.has(n) and not label.contains("(withdraws"))
        .keys()
        .sorted()
      rivals = rivals_by_hand(labels, in_force)
      var whole = "{paragraph.lines()[0]}, {in_force.size} in force\n{listing(labels, in_force)}"
      if not struck.is_empty() { whole.add("\nStruck out\n{listing(labels, struck)}") }
      expect run_command("{command} --edition {editions}")
        == CommandResult { stdout: whole + rivals }
    }

    expect if rivals.is_empty() {
      not stdout.contains("Rival")
    } else {
      stdout.contains("{rivals}\n")
    }
  })
}
