// Reads a scenario that a person wrote, such as:
//
//     offices Leeds Lyon Osaka
//     0 Leeds submits Coat 114: cut two of the collar
//     5 Lyon crashes
//     200 Lyon restarts
import unicode
import ./catalog { Content }
import ./office { Correction, OfficeId }
import ./scenario { Action, Scenario, Step, Time }

pub table Problem | message: LogLine {
  no_offices      | "expected `offices` and the name of each"
  hash_name       | "an office's name can't start with `#`, and a comment needs a line of its own"
  repeated_office | "two offices have the same name"
  bad_time        | "expected a time in whole milliseconds, from 0 to 2^56"
  unknown_office  | "expected the name of one of the offices after the time"
  bad_action      | "expected `submits` and a correction, or just `crashes` or `restarts`"
  already_down    | "that office is already down"
  already_up      | "that office isn't down"
}

pub data Mistake { line: Int, problem: Problem }

// The steps come back in order of time, and those for one time in the order they were written.
pub fn parse(text: Str) -> Scenario {
  claim if succeeds {
    every name in result.offices { not name.starts_with("#") }
  }

  var lines = List<(Int, Str)>()
  for index, written in text.lines() {
    line = unicode.trim(written)
    if not line.is_empty() and not line.starts_with("#") { lines.push((index + 1, line)) }
  }

  (first_number, first) = lines.first() else fail Mistake { line: 1, problem: :no_offices }
  offices = parse_offices(first) catch problem { fail Mistake { line: first_number, problem } }

  var corrections = Map<Text, Correction>(), steps = List<(Int, Step)>()
  for (number, line) in lines[1..] {
    step = parse_step(line, offices, edit corrections) catch problem {
      fail Mistake { line: number, problem }
    }

    steps.push((number, step))
  }

  steps.sort_by(((_, step)) => step.time)
  check_outages(steps)
  Scenario {
    offices: offices.keys(),
    corrections: corrections.keys().map(wording => Content.original(wording)),
    steps: steps.map(((_, step)) => step),
  }
}

fn parse_offices(line: Str) -> Map<Text, OfficeId> {
  claim if succeeds {
    every name, _ in result { not name.starts_with("#") }
  }

  (keyword, names) = split_word(line)
  if keyword != "offices" or names.is_empty() { fail Problem.no_offices }

  var offices = Map<Text, OfficeId>()
  for name in unicode.words(names) {
    if name.starts_with("#") { fail Problem.hash_name }
    if offices.has(name) { fail Problem.repeated_office }
    offices[name] = offices.size
  }

  offices
}

// Gives a correction the next number, unless one with the same wording already has a number.
fn parse_step(
  line: Str,
  offices: Map<Text, OfficeId>,
  edit corrections: Map<Text, Correction>,
) -> Step {
  (digits, after_time) = split_word(line)
  (name, after_name) = split_word(after_time)
  (verb, wording) = split_word(after_name)

  number = digits.to_u64() else fail Problem.bad_time
  time = Time.of(number) else fail Problem.bad_time
  at = offices.get(name) else fail Problem.unknown_office
  action: Action = match (verb, wording.is_empty()) {
    ("submits", false) => :submit(corrections.get_or_insert(wording, corrections.size))
    ("crashes", true) => :crash
    ("restarts", true) => :restart
    else => fail Problem.bad_action
  }

  Step { time, office: at, action }
}

// An office's crashes and restarts have to alternate. Each step comes with its line's number.
fn check_outages(steps: [(Int, Step)]) {
  var down = Set<OfficeId>()
  for (line, step) in steps {
    match step.action {
      :crash => if not down.add(step.office) { fail Mistake { line, problem: :already_down } }
      :restart => if not down.swap_remove(step.office) {
        fail Mistake { line, problem: :already_up }
      }
      :submit(_) => {}
    }
  }
}

// Returns the first word of a trimmed line, and what follows it.
fn split_word(line: Str) -> (Str, Str) {
  word = unicode.words(line).first() else return ("", "")
  (word, unicode.trim(line[word.size..]))
}
