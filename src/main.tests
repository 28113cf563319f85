// These helpers run the real main on a simulated machine, for the tests here and in command/.
import server/scenarios { CommandResult, run_command }

with scenarios

// Gives `scene` one machine for all its commands and files.
pub fn with_tool(scene: fn()) { scenarios.run(main, autostart: false, scene) }

// Runs one command on a machine of its own.
pub fn errata(arguments: Str, input: Str = "") -> CommandResult {
  var ended: CommandResult? = none
  with_tool(() => { ended = run_command(arguments, input: input) })
  ended else panic("the command didn't run")
}

// Every message takes 1 ms and arrives once, so a run can be worked out by hand.
pub const perfect = "--loss 0 --repeats 0 --max-delay 1"

// Plays a script on that perfect network.
pub fn play(input: Str, options: Str = "") -> CommandResult {
  errata("play - {perfect} {options}", input)
}

test "it prints the chain with its differences, and what's on no sheet" {
  input = """
    offices Leeds Lyon Osaka
    0 Osaka crashes
    0 Leeds submits Coat: cut two collars
    0 Lyon submits Skirt: the hem is 3 cm
    10 Lyon submits Cape: add a notch
    20 Osaka submits Vest: four buttons
    30 Lyon crashes
    40 Leeds submits Robe: a longer belt
    """
  stdout = """
    Edition 1: 2 corrections
      issued by Leeds at 4 ms on try 2, accepted by Leeds, Lyon
      issued by Lyon at 4 ms on try 2, accepted by Leeds, Lyon
      + #1 Coat: cut two collars
      + #2 Skirt: the hem is 3 cm

    Edition 2: 3 corrections
      issued by Lyon at 12 ms on try 1, accepted by Leeds, Lyon
      + #3 Cape: add a notch

    On no sheet
      #4 Vest: four buttons (turned away by an office that was down)
      #5 Robe: a longer belt (waiting for offices to restart)

    3 sheets in 2 editions, with 3 of 5 corrections.

    """
  expect play(input, "--timeline off") == CommandResult { stdout }
}

test "submitting again issues another sheet, unless the one under way has it" {
  // A's first sheet comes out at 2 ms, after that time's steps.
  (again, sheets) =
    each(("1 A", "1 sheet"), ("2 A", "1 sheet"), ("3 A", "2 sheets"), ("1 B", "2 sheets"))

  input = "offices A B C\n0 A submits x\n{again} submits x"
  stdout = play(input).stdout
  expect stdout.lines().last() == "{sheets} in 1 edition, with 1 of 1 correction."
}

test "submitting a waiting correction again issues no further sheet" {
  input = "offices A B C\n0 A submits x\n1 A submits y\n1 A submits y"
  stdout = play(input).stdout
  expect stdout.lines().last() == "2 sheets in 2 editions, with 2 of 2 corrections."
}

test "corrections are numbered as they're written, and not by time" {
  input = """
    offices A B C
    10 B submits Skirt 207: the hem allowance is 3 cm
    0 A submits Coat 114: cut two collars
    """
  stdout = """
    Edition 1: 1 correction
      issued by A at 2 ms on try 1, accepted by A, B
      + #2 Coat 114: cut two collars

    Edition 2: 2 corrections
      issued by B at 12 ms on try 1, accepted by A, B
      + #1 Skirt 207: the hem allowance is 3 cm

    2 sheets in 2 editions, with 2 of 2 corrections.

    """
  expect play(input, "--timeline off") == CommandResult { stdout }
}

test "a script with no steps issues nothing" {
  expect errata("play -", "offices Leeds")
    == CommandResult { stdout: "0 sheets in 0 editions, with 0 of 0 corrections.\n" }
}

test "a script can't control the terminal" {
  stdout = errata("play -", "offices A\n0 A submits a\tb\u{1b}[2J").stdout
  expect stdout.contains("+ #1 a b\u{fffd}[2J\n") and not stdout.contains("\u{1b}")
}

test "a comment on a line of its own adds no office" {
  input = """
    # the three main ones
    offices A B C
    0 B crashes
    0 C crashes
    1 A submits Coat 114: cut two collars
    """
  stdout = """
         0 ms  B crashes
         0 ms  C crashes
         1 ms  A submits #1 Coat 114: cut two collars

    On no sheet
      #1 Coat 114: cut two collars (waiting for offices to restart)

    0 sheets in 0 editions, with 0 of 1 correction.

    """
  expect play(input) == CommandResult { stdout }
}

test "a # later in a name, or anywhere in a wording, is ordinary text" {
  input = "offices Leeds#1 Leeds#2 Lyon\n0 Leeds#2 submits #114 Coat: use a # 14 needle\n"
  stdout = """
    Edition 1: 1 correction
      issued by Leeds#2 at 2 ms on try 1, accepted by Leeds#1, Leeds#2
      + #1 #114 Coat: use a # 14 needle

    1 sheet in 1 edition, with 1 of 1 correction.

    """
  expect play(input, "--timeline off") == CommandResult { stdout }
}

test "a sheet names just the offices whose acceptances had arrived" {
  seed = each(1..=10)
  input = "offices A B C D E\n0 D submits x"
  stdout = errata("play - --timeline messages --loss 40 --seed {seed}", input).stdout
  (before, _) = stdout.cut_text("D issues")
  names: List<Text> = ["A", "B", "C", "D", "E"]
  acceptors =
    names.filter(name => name == "D" or before.contains("{name} to D: round 1 is accepted\n"))
  expect stdout.contains("accepted by {acceptors.join(", ")}\n")
}

test "the timeline shows events, and messages if they're asked for" {
  input = """
    offices Leeds Lyon
    0 Leeds submits collar
    0 Lyon submits hem
    4 Lyon crashes
    5 Lyon submits cuff
    """
  expected = """
         0 ms  Leeds submits #1 collar
         0 ms  Lyon submits #2 hem
         1 ms    Leeds to Lyon: round 1 proposes #1
         1 ms    Lyon to Leeds: round 1 proposes #2
         2 ms    Lyon to Leeds: round 1 lacks #2
         2 ms    Leeds to Lyon: round 1 lacks #1
         3 ms    Leeds to Lyon: round 2 proposes #1-2
         3 ms    Lyon to Leeds: round 2 proposes #1-2
         4 ms  Lyon crashes
         4 ms    Lyon to Leeds: round 2 is accepted
         4 ms  Leeds issues a sheet with #1-2
         4 ms    Leeds to Lyon: round 2 is accepted (lost)
         5 ms  Lyon is down, and turns away #3 cuff
    """
  events = expected.lines().filter(line => not line.contains("round")).join("\n")
  chain = play(input, "--timeline off").stdout
  expect play(input).stdout == "{events}\n\n{chain}"
  expect play(input, "--timeline messages").stdout == "{expected}\n\n{chain}"
}

test "a wording with another space in it isn't both in force and struck out" {
  space = each("\u{a0}", "\t")
  input = "offices A B C\n0 A submits hem 3 cm\n10 A submits hem 3{space}cm\n20 A withdraws #1\n"
  stdout = "Edition 2: 2 corrections, 0 in force\n\nStruck out\n  #1 hem 3 cm\n"
  expect play(input, "--edition newest") == CommandResult { stdout }
}

test "replacements with the same words are one, which is printed as first written" {
  lines: List<Text> = [
    "offices A B C",
    "0 A submits hem 3 cm",
    "10 A submits hem 3\u{a0}cm",
    "20 A replaces #1 with hem  4 cm",
    "30 B replaces #1 with hem 4\tcm",
    "40 C submits Hem 3 cm",
  ]
  stdout = """
    Edition 3: 3 corrections, 2 in force
      #2 (replaces #1) hem  4 cm
      #3 Hem 3 cm

    Struck out
      #1 hem 3 cm

    """
  expect play(lines.join("\r\n") + "\r\n", "--edition newest") == CommandResult { stdout }
}
