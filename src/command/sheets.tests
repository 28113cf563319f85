// Which sheets a script leads to, and how the timeline and the chain show them.
import server/scenarios { CommandResult }
import ../main { errata, play }

with scenarios

test "it prints the chain with its differences, and what's on no sheet" {
  input = """
    offices Leeds Lyon Osaka
    0 Osaka crashes
    0 Leeds submits Coat: cut two collars
    0 Lyon submits Skirt: the hem is 3 cm
    10 Lyon submits Cape: add a notch
    20 Osaka submits Vest: four buttons
    30 Lyon crashes
    40 Leeds submits Robe: a longer belt
    """
  stdout = """
    Edition 1: 2 corrections
      issued by Leeds at 4 ms on try 2, accepted by Leeds, Lyon
      issued by Lyon at 4 ms on try 2, accepted by Leeds, Lyon
      + #1 Coat: cut two collars
      + #2 Skirt: the hem is 3 cm

    Edition 2: 3 corrections
      issued by Lyon at 12 ms on try 1, accepted by Leeds, Lyon
      + #3 Cape: add a notch

    On no sheet
      #4 Vest: four buttons (turned away by an office that was down)
      #5 Robe: a longer belt (waiting for offices to restart)

    3 sheets in 2 editions, with 3 of 5 corrections.

    """
  expect play(input, "--timeline off") == CommandResult { stdout }
}

test "a script with no steps issues nothing" {
  expect errata("play -", "offices Leeds")
    == CommandResult { stdout: "0 sheets in 0 editions, with 0 of 0 corrections.\n" }
}

test "the timeline shows events, and messages if they're asked for" {
  input = """
    offices Leeds Lyon
    0 Leeds submits collar
    0 Lyon submits hem
    4 Lyon crashes
    5 Lyon submits cuff
    """
  expected = """
         0 ms  Leeds submits #1 collar
         0 ms  Lyon submits #2 hem
         1 ms    Leeds to Lyon: round 1 proposes #1
         1 ms    Lyon to Leeds: round 1 proposes #2
         2 ms    Lyon to Leeds: round 1 lacks #2
         2 ms    Leeds to Lyon: round 1 lacks #1
         3 ms    Leeds to Lyon: round 2 proposes #1-2
         3 ms    Lyon to Leeds: round 2 proposes #1-2
         4 ms  Lyon crashes
         4 ms    Lyon to Leeds: round 2 is accepted
         4 ms  Leeds issues a sheet with #1-2
         4 ms    Leeds to Lyon: round 2 is accepted (lost)
         5 ms  Lyon is down, and turns away #3 cuff
    """
  events = expected.lines().filter(line => not line.contains("round")).join("\n")
  chain = play(input, "--timeline off").stdout
  expect play(input).stdout == "{events}\n\n{chain}"
  expect play(input, "--timeline messages").stdout == "{expected}\n\n{chain}"
}

test "each try is also sent to an office that's down, and is shown as lost" {
  input = """
    offices A B C
    0 C crashes
    0 A submits collar
    0 B submits hem
    """
  stdout = """
         0 ms  C crashes
         0 ms  A submits #1 collar
         0 ms  B submits #2 hem
         1 ms    A to B: round 1 proposes #1
         1 ms    A to C: round 1 proposes #1 (lost)
         1 ms    B to A: round 1 proposes #2
         1 ms    B to C: round 1 proposes #2 (lost)
         2 ms    B to A: round 1 lacks #2
         2 ms    A to B: round 1 lacks #1
         3 ms    A to B: round 2 proposes #1-2
         3 ms    A to C: round 2 proposes #1-2 (lost)
         3 ms    B to A: round 2 proposes #1-2
         3 ms    B to C: round 2 proposes #1-2 (lost)
         4 ms    B to A: round 2 is accepted
         4 ms  A issues a sheet with #1-2
         4 ms    A to B: round 2 is accepted
         4 ms  B issues a sheet with #1-2

    Edition 1: 2 corrections
      issued by A at 4 ms on try 2, accepted by A, B
      issued by B at 4 ms on try 2, accepted by A, B
      + #1 collar
      + #2 hem

    2 sheets in 1 edition, with 2 of 2 corrections.

    """
  expect play(input, "--timeline messages") == CommandResult { stdout }
}

test "a sheet names just the offices whose acceptances had arrived" {
  seed = each(1..=10)
  input = "offices A B C D E\n0 D submits x"
  stdout = errata("play - --timeline messages --loss 40 --seed {seed}", input).stdout
  (before, _) = stdout.cut_text("D issues")
  names: List<Text> = ["A", "B", "C", "D", "E"]
  acceptors =
    names.filter(name => name == "D" or before.contains("{name} to D: round 1 is accepted\n"))
  expect stdout.contains("accepted by {acceptors.join(", ")}\n")
}

test "submitting again issues another sheet, unless the one under way has it" {
  // A's first sheet comes out at 2 ms, after that time's steps.
  (again, sheets) =
    each(("1 A", "1 sheet"), ("2 A", "1 sheet"), ("3 A", "2 sheets"), ("1 B", "2 sheets"))

  input = "offices A B C\n0 A submits x\n{again} submits x"
  stdout = play(input).stdout
  expect stdout.lines().last() == "{sheets} in 1 edition, with 1 of 1 correction."
}

test "submitting a waiting correction again issues no further sheet" {
  input = "offices A B C\n0 A submits x\n1 A submits y\n1 A submits y"
  stdout = play(input).stdout
  expect stdout.lines().last() == "2 sheets in 2 editions, with 2 of 2 corrections."
}
