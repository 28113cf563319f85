import random

const example = """
  # Steps needn't be in order.
  offices Leeds  Zürich

  9 Leeds restarts
  3\tZürich   submits  Coat #114:  cut two 
  3 Leeds submits Skirt 7
  3 Leeds crashes
  4 Zürich submits Skirt 7
  """

const with_notices = """
  offices A B
  5 A submits hem
  5 B withdraws #1
  6 A replaces  #1\twith with  cuff
  6 A submits withdraws #1
  7 A withdraws #01
  7 B replaces #1 with with  cuff
  7 B replaces #1 with hem
  7 B replaces #3 with hem
  """

test "steps are sorted by time, and the same wording is the same correction" {
  expect parse(example) == Scenario {
    offices: ["Leeds", "Zürich"],
    corrections: [:original("Coat #114:  cut two"), :original("Skirt 7")],
    steps: [
      Step { time: 3, office: 1, action: :submit(0) },
      Step { time: 3, office: 0, action: :submit(1) },
      Step { time: 3, office: 0, action: :crash },
      Step { time: 4, office: 1, action: :submit(1) },
      Step { time: 9, office: 0, action: :restart },
    ],
  }
}

test "the same verb, number and wording make the same notice" {
  parsed = parse(with_notices)
  expect parsed.corrections == [
    :original("hem"),
    :withdrawal(0),
    :replacement(0, "with  cuff"),
    :original("withdraws #1"),
    :replacement(0, "hem"),
    :replacement(2, "hem"),
  ]

  numbers: List<Correction> = [0, 1, 2, 3, 1, 2, 4, 5]
  expect parsed.steps.map(step => step.action) == numbers.map(c => Action.submit(c))
}

test "a notice's form is checked before what it names" {
  number = each("#1", "#2", "#9")
  action = each(
    "withdraws",
    "withdraws 1",
    "withdraws #",
    "withdraws # 1",
    "withdraws #+1",
    "withdraws #-1",
    "withdraws {number}x",
    "withdraws {number} now",
    "withdraws {number} with hem",
    "replaces",
    "replaces {number}",
    "replaces {number} with",
    "replaces {number} by hem",
    "replaces {number} without hem",
    "replaces 1 with hem",
  )

  expect parse("offices A\n0 A submits hem\n0 A withdraws #1\n0 A {action}") fails Mistake {
    line: 4,
    problem: :bad_notice,
  }
}

test "a number that no line above gives is no earlier step's, whatever its size" {
  number = each("0", "2", "3", "99999999999999999999")
  verb = each("withdraws", "cancels")
  expect parse("offices A\n0 A submits hem\n9 A {verb} #{number}\n0 A submits cuff") fails Mistake {
    line: 3,
    problem: :unknown_target,
  }
}

const with_cancels = """
  offices A B
  5 A submits hem
  5 B withdraws #1
  6 A cancels\t#02
  5 B cancels #1
  7 A submits cancels #1
  """

test "a cancel can name any correction, and gets no number" {
  parsed = parse(with_cancels)
  expect parsed.corrections == [:original("hem"), :withdrawal(0), :original("cancels #1")]
  expect parsed.steps.map(step => step.action)
    == [:submit(0), :submit(1), :cancel(0), :cancel(1), :submit(2)]
}

test "a cancel's form is checked before what it names" {
  number = each("#1", "#9")
  rest = each("", "1", "#", "# 1", "#+1", "#-1", "{number}x", "{number} now", "{number} #1")
  expect parse("offices A\n0 A submits hem\n0 A cancels {rest}") fails Mistake {
    line: 3,
    problem: :bad_cancel,
  }
}

type Low = Size where it <= 3
type Line = submits(Low) | withdraws(Low) | replaces(Low, Low)

// Each line is tried after those that were accepted, and judged by looking through all of those.
test "a notice is accepted just if a line above gives its correction in time, and it's no withdrawal" (
  lines: List<(Low, Line)>,
) {
  var text = "offices A", above = List<(Low, Line)>(), numbered = List<Line>()
  for (time, line) in lines {
    longer = "{text}\n{time} A " + match line {
      :submits(wording) => "submits {wording}"
      :withdraws(c) => "withdraws #{c + 1}"
      :replaces(c, wording) => "replaces #{c + 1} with {wording}"
    }

    var expected: Problem? = none
    if line is :withdraws(c) | :replaces(c, _) {
      if not above.any(((at, given)) => at <= time and numbered.get(c) == given) {
        expected = :unknown_target
      } else if numbered[c] is :withdraws(_) {
        expected = :names_withdrawal
      }
    }

    parsed = parse(longer) catch mistake {
      expect mistake.line == above.size + 2 and expected == mistake.problem
      continue
    }

    text = longer
    above.push((time, line))
    numbered.push_unique(line)
    expect expected is none and parsed.corrections.size == numbered.size
  }
}

test "a correction's earliest time above counts, and a repeated notice is checked again" {
  text = "offices A\n9 A submits hem\n5 A submits hem\n7 A submits hem\n5 A withdraws #1"
  expect parse(text).corrections.size == 2
  expect parse("{text}\n4 A withdraws #1") fails Mistake { line: 6, problem: :unknown_target }
}

test "a cancel needs a line above that gives its correction at the same time or earlier" {
  text = "offices A\n9 A submits hem\n5 A submits hem\n5 A cancels #1"
  expect parse(text).steps.size == 3
  expect parse("{text}\n4 A cancels #1\n0 A submits hem") fails Mistake {
    line: 5,
    problem: :unknown_target,
  }
}

type Garment = skirt | coat | robe | cape

test "corrections are numbered in the order they're first written, whatever their times" (
  submissions: List<(Time, Garment)>,
) {
  var text = "offices A", wordings = List<Text>()
  for (time, garment) in submissions {
    text.add("\n{time} A submits {garment.name}")
    wordings.push_unique(garment.name)
  }

  parsed = parse(text)
  expect parsed.corrections == wordings.map(wording => Content.original(wording))
  expect parsed.steps.size == submissions.size
  for index, (time, garment) in submissions.sorted_by(((time, _)) => time) {
    step = parsed.steps[index]
    expect step.time == time and step.action is :submit(number) and wordings[number] == garment.name
  }
}

expect parse("offices A\r\n72057594037927936 A crashes\r\n").steps[0].time == 1 << 56

expect parse("") fails Mistake { line: 1, problem: :no_offices }
expect parse("\noffices") fails Mistake { line: 2, problem: :no_offices }
expect parse("0 A crashes") fails Mistake { line: 1, problem: :no_offices }
expect parse("offices A B A") fails Mistake { line: 1, problem: :repeated_office }
expect parse("offices a A\n0 A crashes").steps[0].office == 1
expect parse("offices A\n0 B crashes") fails Mistake { line: 2, problem: :unknown_office }

expect parse("offices A\n2 A crashes\n1 A crashes") fails Mistake {
  line: 2,
  problem: :already_down,
}

expect parse("offices A\n2 A crashes\n1 A restarts") fails Mistake { line: 3, problem: :already_up }

test "every kind of space parts words, and is dropped from the ends of a line" {
  space = each("\u{a0}", "\u{202f}", "\u{3000}", "\u{2003}")
  plain = "offices A B C \n \n # a comment\n0 A submits hem\n 1 C submits hem "
  expect parse("offices A B{space}C").offices == ["A", "B", "C"]
  expect parse(plain.replace(" ", space)) == parse(plain)
  expect parse("offices A\n0 A submits {space}") fails Mistake { line: 2, problem: :bad_action }
}

test "a line break is dropped from either end of a line, and refused inside one" {
  mark = each("\r", "\u{b}", "\u{c}", "\u{85}", "\u{2028}", "\u{2029}")
  plain = "_offices A B_ \n_\n _# a comment_\n_0 A submits hem__"
  expect parse(plain.replace("_", mark)) == parse(plain.replace("_", ""))
  expect parse("offices A{mark}B") fails Mistake { line: 1, problem: :line_break }
  expect parse("# a{mark}offices A") fails Mistake { line: 1, problem: :line_break }
  expect parse("offices A\n0 A submits {mark}") fails Mistake { line: 2, problem: :bad_action }
}

table Word    | text: Str | is_name: Bool {
  leeds       | "Leeds"   | true
  zurich      | "Zürich"  | true
  inner_hash  | "Leeds#1" | true
  last_hash   | "C#"      | true
  slashes     | "//"      | true
  semicolon   | ";main"   | true
  hash        | "#"       | false
  hash_word   | "#main"   | false
  hash_number | "#1"      | false
}

table Space   | text: Str {
  plain       | " "
  several     | " \t "
  tab         | "\t"
  thin        | "\u{2009}"
  no_break    | "\u{a0}"
  ideographic | "\u{3000}"
}

test "the offices are just the words on their line, or the first bad word is reported" (
  words: List<(Space, Word)>,
) {
  var text = "# Spring\n\noffices", names = List<Text>(), problems = List<Problem>()
  for (space, word) in words {
    text.add("{space.text}{word.text}")
    if not word.is_name { problems.push(:hash_name) }
    if names.has(word.text) { problems.push(:repeated_office) }
    names.push(word.text)

    parsed = parse(text) catch mistake {
      expect mistake.line == 3 and problems.first() == mistake.problem
      continue
    }

    expect problems.is_empty()
    expect parsed.offices == names
  }
}

// No two of these are the same word, however alike they look.
table Term   | text: Str {
  hem        | "hem"
  capital    | "Hem"
  three      | "3"
  cm         | "cm"
  joined     | "3cm"
  zero_width | "3\u{200b}cm"
  accent     | "\u{e9}"
  combining  | "e\u{301}"
}

const spaces: List<Text> = [" ", "  ", "\t", " \t", "\u{a0}", "\u{2009}", "\u{202f}", "\u{3000}"]

type Phrase = List<Term> where 1 <= it.size <= 3

// Each phrase is written several times, with spaces that are drawn afresh, and in no order of time.
test "wordings are one correction just if they have the same words, and the first is kept" (
  phrases: List<Phrase>,
  seed: u32,
) {
  var rng = random.new(seed), text = "offices A\n0 A submits first\n0 A submits second"
  var numbered = List<(Int, Phrase)>(), expected = List<Content>(), numbers = List<(Int, Int)>()
  for _ in 0..6 * phrases.size {
    (verb, phrase, time) = (rng.below(3), phrases[rng.below(phrases.size)], 1 + rng.below(9))
    var wording: Text = phrase[0].text
    for term in phrase[1..] { wording.add("{spaces[rng.below(spaces.size)]}{term.text}") }

    text.add(
      if verb == 0 {
        "\n{time} A submits {wording}"
      } else {
        "\n{time} A replaces #{verb} with {wording}"
      }
    )
    if not numbered.has((verb, phrase)) {
      numbered.push((verb, phrase))
      expected.push(if verb == 0 { :original(wording) } else { :replacement(verb - 1, wording) })
    }

    numbers.push((time, 2 + (numbered.find((verb, phrase)) else panic("not numbered"))))
  }

  parsed = parse(text)
  expect parsed.corrections[2..] == expected
  expect parsed.steps[2..].map(step => step.action)
    == numbers.sorted_by(((time, _)) => time).map(((_, c)) => Action.submit(Size(c)))
}

table Ending          | text: Str {
  newline             | "\n"
  windows             | "\r\n"
  lone_return         | "\r"
  vertical_tab        | "\u{b}"
  form_feed           | "\u{c}"
  next_line           | "\u{85}"
  line_separator      | "\u{2028}"
  paragraph_separator | "\u{2029}"
}

table Row | text: Str {
  empty   | ""
  blank   | " "
  comment | "# a comment"
  step    | "0 A submits hem"
  mistake | "0 A sleeps"
}

// An editor shows each row on a line of its own, whichever way the one before it ends.
test "each row that an editor shows is read by itself, or the first line that joins two is refused" (
  rows: List<(Ending, Row)>,
) {
  var text = each("offices A", "offices A A"), line = 1, has_row = true
  var joined: Int? = none, is_good = text == "offices A", step_count = 0
  for (ending, row) in rows {
    text.add("{ending.text}{row.text}")
    if ending is :newline | :windows { (line, has_row) = (line + 1, false) }
    if row is not :empty | :blank {
      if has_row and joined is none { joined = line }
      has_row = true
    }

    if row is :step { step_count += 1 }
    if row is :mistake { is_good = false }

    parsed = parse(text) catch mistake {
      expect if joined is none {
        not is_good and mistake.problem is not :line_break
      } else {
        mistake.problem is :line_break and mistake.line == joined
      }

      continue
    }

    expect joined is none and is_good and parsed.steps.size == step_count
  }
}

test "a time is a whole number in range" {
  time = each("-1", "1.5", "5ms", "72057594037927937", "99999999999999999999")
  expect parse("offices A\n{time} A crashes") fails Mistake { line: 2, problem: :bad_time }
}

test "only a submission has a wording" {
  action = each("", "submits", "crashes badly", "restarts now", "sleeps")
  expect parse("offices A\n0 A {action}") fails Mistake { line: 2, problem: :bad_action }
}

test "a damaged script is refused, or names only what exists" (position: u16, new_byte: u8?) {
  var bytes = copy each(example, with_notices, with_cancels).bytes
  index = Int(position) % bytes.size
  if new_byte is some(byte) { bytes[index] = byte } else { bytes.truncate(index) }

  parsed = parse(bytes.utf8_lossy()) catch _ { return }
  for step in parsed.steps {
    expect step.office < parsed.offices.size
    expect step.action is not :submit(c) | :cancel(c) or c < parsed.corrections.size
  }
}
