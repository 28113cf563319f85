// Helpers that read a printed report as a person would. They use none of the program's code.

pub fn number(digits: Str) -> Int { digits.trim_prefix("#").to_int() else panic("not a number") }

// Reads numbers that are written as "#1-4 #7".
pub fn expand(runs: Str) -> List<Int> {
  var numbers = List<Int>()
  for run in runs.words() {
    (first, last) = run.cut('-')
    for n in number(first)..=number(last else first) { numbers.push(n) }
  }

  numbers
}

// Reads the number that a label names, as in "#4 (replaces #2) …".
pub fn named_in(label: Str) -> Int? {
  [_, "(withdraws" | "(replaces", named, ..] = label.words().list() else return none
  number(named.trim_suffix(")"))
}

pub fn listing(labels: Map<Int, Text>, numbers: [Int]) -> Text {
  numbers.map(n => "  {labels.get(n) else panic("no such label")}\n").join("")
}

// Works out a sheet's rivals from its labels, by following each replacement back.
pub fn rivals_by_hand(labels: Map<Int, Text>, in_force: [Int]) -> Text {
  var groups = Map<Int, List<Text>>()
  for n in in_force {
    var original = n
    while named_in(labels.get(original) else panic("a notice is alone")) is some(named) {
      original = named
    }

    if original != n { groups.get_or_insert(original, []).push("#{n}") }
  }

  var lines = ""
  for (original, rivals) in groups.map((n, group) => (n, group)).sorted() {
    if rivals.size > 1 { lines.add("  of #{original}: {rivals.join(", ")}\n") }
  }

  if lines.is_empty() { "" } else { "\nRival replacements\n{lines}" }
}
