// Reads a scenario that a person wrote, such as:
//
//     offices Leeds Lyon Osaka
//     0 Leeds submits Coat 114: cut two of the collar
//     1 Leeds submits Skirt 207: the hem is 30 cm
//     2 Leeds cancels #2
//     5 Lyon crashes
//     90 Osaka replaces #1 with Coat 114: cut four of the collar
//     200 Lyon restarts
import unicode
import ./catalog { Content }
import ./office { Correction, OfficeId }
import ./scenario { Action, Scenario, Step, Time }

pub table Problem  | message: LogLine {
  line_break       | "this line has a line break in it that isn't a newline"
  no_offices       | "expected `offices` and the name of each"
  hash_name        | "an office's name can't start with `#`, and a comment needs a line of its own"
  repeated_office  | "two offices have the same name"
  bad_time         | "expected a time in whole milliseconds, from 0 to 2^56"
  unknown_office   | "expected the name of one of the offices after the time"
  bad_action       | "expected `submits` and a correction, `withdraws`, `replaces`, `cancels`, or just `crashes` or `restarts`"
  bad_notice       | "expected `withdraws #N`, or `replaces #N with` and a wording"
  bad_cancel       | "expected `cancels #N`"
  unknown_target   | "no earlier step has that correction"
  names_withdrawal | "a withdrawal can't be withdrawn or replaced"
  already_down     | "that office is already down"
  already_up       | "that office isn't down"
}

pub data Mistake { line: Int, problem: Problem }

// The corrections that the lines so far have given.
type Given {
  numbers: Map<Content, Correction> = Map(),  // Its keys have single spaces.
  contents: List<Content> = [],  // Each as it was first written.
  first_times: List<Time> = [],  // The earliest time that any of those lines has for each.
}

// The steps come back in order of time, and those for one time in the order they were written.
pub fn parse(text: Str) -> Scenario {
  claim if succeeds {
    every name in result.offices { not name.starts_with("#") }
  }

  claim if succeeds { result.submits_targets() }

  var lines = List<(Int, Str)>()
  for index, written in text.lines() {
    line = unicode.trim(written)
    if line.chars.any(is_line_break) { fail Mistake { line: index + 1, problem: :line_break } }
    if not line.is_empty() and not line.starts_with("#") { lines.push((index + 1, line)) }
  }

  (first_number, first) = lines.first() else fail Mistake { line: 1, problem: :no_offices }
  offices = parse_offices(first) catch problem { fail Mistake { line: first_number, problem } }

  var given = Given {}, steps = List<(Int, Step)>()
  for (number, line) in lines[1..] {
    invariant every c in 0..given.contents.size {
      any entry in steps { entry.1.action is :submit(submitted) and submitted == c }
    }

    step = parse_step(line, offices, edit given) catch problem {
      fail Mistake { line: number, problem }
    }

    steps.push((number, step))
  }

  steps.sort_by(((_, step)) => step.time)
  check_outages(steps)
  Scenario {
    offices: offices.keys(),
    // allow(slow-guard): This runs once.
    corrections: given.contents,
    steps: steps.map(((_, step)) => step),
  }
}

// An editor may start a new line at any of these, so what follows one could pass for a step.
fn is_line_break(c: Char) -> Bool {
  c is '\r' | '\u{b}' | '\u{c}' | '\u{85}' | '\u{2028}' | '\u{2029}'
}

fn parse_offices(line: Str) -> Map<Text, OfficeId> {
  claim if succeeds {
    every name, _ in result { not name.starts_with("#") }
  }

  (keyword, names) = split_word(line)
  if keyword != "offices" or names.is_empty() { fail Problem.no_offices }

  var offices = Map<Text, OfficeId>()
  for name in unicode.words(names) {
    if name.starts_with("#") { fail Problem.hash_name }
    if offices.has(name) { fail Problem.repeated_office }
    offices[name] = offices.size
  }

  offices
}

fn parse_step(line: Str, offices: Map<Text, OfficeId>, edit given: Given) -> Step {
  // A new correction is the one that the step submits.
  claim if succeeds {
    every c in (old given.contents.size)..given.contents.size {
      result.action is :submit(submitted) and submitted == c
    }
  }

  (digits, after_time) = split_word(line)
  (name, after_name) = split_word(after_time)
  (verb, rest) = split_word(after_name)

  number = digits.to_u64() else fail Problem.bad_time
  time = Time.of(number) else fail Problem.bad_time
  at = offices.get(name) else fail Problem.unknown_office
  action: Action = match (verb, rest.is_empty()) {
    ("submits", false) => :submit(given.add(:original(rest), time))
    ("withdraws" | "replaces", _) => :submit(given.add(parse_notice(verb, rest, time, given), time))
    ("cancels", _) => :cancel(given.find(digits_of(rest) else fail Problem.bad_cancel, time))
    ("crashes", true) => :crash
    ("restarts", true) => :restart
    else => fail Problem.bad_action
  }

  Step { time, office: at, action }
}

// Reads what follows `withdraws` or `replaces`.
fn parse_notice(verb: Str, rest: Str, time: Time, given: Given) -> Content {
  (number, after_number) = split_word(rest)
  (link, wording) = split_word(after_number)

  digits = digits_of(number) else fail Problem.bad_notice
  match (verb, link, wording.is_empty()) {
    ("withdraws", "", _) => :withdrawal(given.target(digits, time))
    ("replaces", "with", false) => :replacement(given.target(digits, time), wording)
    else => fail Problem.bad_notice
  }
}

// Returns the N of `#N`, or none if the text is anything else.
fn digits_of(text: Str) -> Str? {
  digits = try text.strip_prefix("#")
  if digits.is_empty() or not digits.bytes.all(byte => byte.is_digit()) { return none }
  digits
}

// Returns the correction that a step at `time` names by these digits, which count from 1.
fn Given.find(self, digits: Str, time: Time) -> Correction {
  number = digits.to_int() else fail Problem.unknown_target
  if not 1 <= number <= @contents.size { fail Problem.unknown_target }

  correction = number - 1
  if @first_times[correction] > time { fail Problem.unknown_target }
  correction
}

// The same for a notice, which can't name a withdrawal.
fn Given.target(self, digits: Str, time: Time) -> Correction {
  target = @find(digits, time)
  if @contents[target] is :withdrawal(_) { fail Problem.names_withdrawal }
  target
}

// Gives a correction the next number, unless the same one already has a number.
fn Given.add(edit self, content: Content, time: Time) -> Correction {
  correction = @numbers.get_or_insert(with_single_spaces(content), @contents.size)
  if correction == @contents.size {
    @contents.push(content)
    @first_times.push(time)
  } else {
    @first_times[correction] = min(@first_times[correction], time)
  }

  correction
}

// Wordings with the same words in the same order are the same, whatever spaces part them.
fn with_single_spaces(content: Content) -> Content {
  match content {
    :original(wording) => :original(unicode.words(wording).join(" "))
    :withdrawal(_) => content
    :replacement(target, wording) => :replacement(target, unicode.words(wording).join(" "))
  }
}

// An office's crashes and restarts have to alternate. Each step comes with its line's number.
fn check_outages(steps: [(Int, Step)]) {
  var down = Set<OfficeId>()
  for (line, step) in steps {
    match step.action {
      :crash => if not down.add(step.office) { fail Mistake { line, problem: :already_down } }
      :restart => if not down.swap_remove(step.office) {
        fail Mistake { line, problem: :already_up }
      }
      :submit(_) | :cancel(_) => {}
    }
  }
}

// Returns the first word of a trimmed line, and what follows it.
fn split_word(line: Str) -> (Str, Str) {
  word = unicode.words(line).first() else return ("", "")
  (word, unicode.trim(line[word.size..]))
}
