// How a script's comments, names and wordings are read, numbered and printed.
import server/scenarios { CommandResult }
import ../main { errata, play }

with scenarios

test "a comment on a line of its own adds no office" {
  input = """
    # the three main ones
    offices A B C
    0 B crashes
    0 C crashes
    1 A submits Coat 114: cut two collars
    """
  stdout = """
         0 ms  B crashes
         0 ms  C crashes
         1 ms  A submits #1 Coat 114: cut two collars

    On no sheet
      #1 Coat 114: cut two collars (waiting for offices to restart)

    0 sheets in 0 editions, with 0 of 1 correction.

    """
  expect play(input) == CommandResult { stdout }
}

test "a # later in a name, or anywhere in a wording, is ordinary text" {
  input = "offices Leeds#1 Leeds#2 Lyon\n0 Leeds#2 submits #114 Coat: use a # 14 needle\n"
  stdout = """
    Edition 1: 1 correction
      issued by Leeds#2 at 2 ms on try 1, accepted by Leeds#1, Leeds#2
      + #1 #114 Coat: use a # 14 needle

    1 sheet in 1 edition, with 1 of 1 correction.

    """
  expect play(input, "--timeline off") == CommandResult { stdout }
}

test "corrections are numbered as they're written, and not by time" {
  input = """
    offices A B C
    10 B submits Skirt 207: the hem allowance is 3 cm
    0 A submits Coat 114: cut two collars
    """
  stdout = """
    Edition 1: 1 correction
      issued by A at 2 ms on try 1, accepted by A, B
      + #2 Coat 114: cut two collars

    Edition 2: 2 corrections
      issued by B at 12 ms on try 1, accepted by A, B
      + #1 Skirt 207: the hem allowance is 3 cm

    2 sheets in 2 editions, with 2 of 2 corrections.

    """
  expect play(input, "--timeline off") == CommandResult { stdout }
}

test "a wording with another space in it isn't both in force and struck out" {
  space = each("\u{a0}", "\t")
  input = "offices A B C\n0 A submits hem 3 cm\n10 A submits hem 3{space}cm\n20 A withdraws #1\n"
  stdout = "Edition 2: 2 corrections, 0 in force\n\nStruck out\n  #1 hem 3 cm\n"
  expect play(input, "--edition newest") == CommandResult { stdout }
}

test "replacements with the same words are one, which is printed as first written" {
  lines: List<Text> = [
    "offices A B C",
    "0 A submits hem 3 cm",
    "10 A submits hem 3\u{a0}cm",
    "20 A replaces #1 with hem  4 cm",
    "30 B replaces #1 with hem 4\tcm",
    "40 C submits Hem 3 cm",
  ]
  stdout = """
    Edition 3: 3 corrections, 2 in force
      #2 (replaces #1) hem  4 cm
      #3 Hem 3 cm

    Struck out
      #1 hem 3 cm

    """
  expect play(lines.join("\r\n") + "\r\n", "--edition newest") == CommandResult { stdout }
}

test "a script can't control the terminal" {
  stdout = errata("play -", "offices A\n0 A submits a\tb\u{1b}[2J").stdout
  expect stdout.contains("+ #1 a b\u{fffd}[2J\n") and not stdout.contains("\u{1b}")
}

test "a direction mark is printed as a control character is, and a line's last break is dropped" {
  input = "offices A\n0 A submits hem\t3 cm\u{200f}, not\u{1b} 30\u{2028} \n"
  stdout = """
         0 ms  A submits #1 hem 3 cm\u{fffd}, not\u{fffd} 30
         0 ms  A issues a sheet with #1

    Edition 1: 1 correction
      issued by A at 0 ms on try 1, accepted by A
      + #1 hem 3 cm\u{fffd}, not\u{fffd} 30

    1 sheet in 1 edition, with 1 of 1 correction.

    """
  expect play(input) == CommandResult { stdout }
}
