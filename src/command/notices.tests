// How the chain shows withdrawals, replacements and rivals.
import server/scenarios { CommandResult }
import ../main { errata, play }

with scenarios

test "an edition says what it strikes out, and submitting that again doesn't bring it back" {
  input = """
    offices Leeds Lyon Osaka
    0 Leeds submits cut two collars
    10 Lyon submits the hem allowance is 3 cm
    100 Leeds withdraws #1
    200 Lyon replaces #2 with the hem allowance is 4 cm
    300 Osaka submits cut two collars
    """
  stdout = """
         0 ms  Leeds submits #1 cut two collars
         2 ms  Leeds issues a sheet with #1
        10 ms  Lyon submits #2 the hem allowance is 3 cm
        12 ms  Lyon issues a sheet with #1-2
       100 ms  Leeds submits #3 (withdraws #1)
       102 ms  Leeds issues a sheet with #1-3
       200 ms  Lyon submits #4 (replaces #2) the hem allowance is 4 cm
       202 ms  Lyon issues a sheet with #1-4
       300 ms  Osaka submits #1 cut two collars
       302 ms  Osaka issues a sheet with #1-4

    Edition 1: 1 correction
      issued by Leeds at 2 ms on try 1, accepted by Leeds, Lyon
      + #1 cut two collars

    Edition 2: 2 corrections
      issued by Lyon at 12 ms on try 1, accepted by Leeds, Lyon
      + #2 the hem allowance is 3 cm

    Edition 3: 3 corrections
      issued by Leeds at 102 ms on try 1, accepted by Leeds, Lyon
      + #3 (withdraws #1)
      strikes out #1 cut two collars

    Edition 4: 4 corrections
      issued by Lyon at 202 ms on try 1, accepted by Leeds, Lyon
      issued by Osaka at 302 ms on try 1, accepted by Leeds, Osaka
      + #4 (replaces #2) the hem allowance is 4 cm
      strikes out #2 the hem allowance is 3 cm

    5 sheets in 4 editions, with 4 of 4 corrections.

    """
  expect play(input) == CommandResult { stdout }
}

test "what follows submits is never a notice, and a correction is struck out only once" {
  input = """
    offices A B C
    0 A submits hem 3 cm
    10 A submits (withdraws #1)
    20 A withdraws #1
    30 B withdraws #1
    40 C replaces #1 with hem 3 cm
    """
  stdout = """
    Edition 1: 1 correction
      issued by A at 2 ms on try 1, accepted by A, B
      + #1 hem 3 cm

    Edition 2: 2 corrections
      issued by A at 12 ms on try 1, accepted by A, B
      + #2 (withdraws #1)

    Edition 3: 3 corrections
      issued by A at 22 ms on try 1, accepted by A, B
      issued by B at 32 ms on try 1, accepted by A, B
      + #3 (withdraws #1)
      strikes out #1 hem 3 cm

    Edition 4: 4 corrections
      issued by C at 42 ms on try 1, accepted by A, C
      + #4 (replaces #1) hem 3 cm

    5 sheets in 4 editions, with 4 of 4 corrections.

    """
  expect play(input, "--timeline off") == CommandResult { stdout }
}

test "a notice brings a correction that was turned away onto its sheet" {
  input = """
    offices A B C
    0 C crashes
    1 A submits hem 3 cm
    10 C replaces #1 with hem 4 cm
    20 B replaces #2 with hem 5 cm
    30 C withdraws #3
    """
  stdout = """
         0 ms  C crashes
         1 ms  A submits #1 hem 3 cm
         3 ms  A issues a sheet with #1
        10 ms  C is down, and turns away #2 (replaces #1) hem 4 cm
        20 ms  B submits #3 (replaces #2) hem 5 cm
        22 ms  B issues a sheet with #1-3
        30 ms  C is down, and turns away #4 (withdraws #3)

    Edition 1: 1 correction
      issued by A at 3 ms on try 1, accepted by A, B
      + #1 hem 3 cm

    Edition 2: 3 corrections
      issued by B at 22 ms on try 1, accepted by A, B
      + #2 (replaces #1) hem 4 cm
      + #3 (replaces #2) hem 5 cm
      strikes out #1 hem 3 cm
      strikes out #2 (replaces #1) hem 4 cm

    On no sheet
      #4 (withdraws #3) (turned away by an office that was down)

    2 sheets in 2 editions, with 3 of 4 corrections.

    """
  expect play(input) == CommandResult { stdout }
}

test "a correction that was turned away is waiting once a notice brings it in" {
  input = """
    offices A B
    0 B crashes
    1 B submits hem 3 cm
    2 A replaces #1 with hem 4 cm
    3 B withdraws #2
    """
  stdout = """
         0 ms  B crashes
         1 ms  B is down, and turns away #1 hem 3 cm
         2 ms  A submits #2 (replaces #1) hem 4 cm
         3 ms  B is down, and turns away #3 (withdraws #2)

    On no sheet
      #1 hem 3 cm (waiting for offices to restart)
      #2 (replaces #1) hem 4 cm (waiting for offices to restart)
      #3 (withdraws #2) (turned away by an office that was down)

    0 sheets in 0 editions, with 0 of 3 corrections.

    """
  expect play(input) == CommandResult { stdout }
}

test "withdrawing a correction leaves its replacement in force, and #01 is #1" {
  input = """
    offices A B C
    0 A submits hem 30 cm
    10 B replaces #01 with hem 3 cm
    20 C withdraws #1
    """
  stdout = """
    Edition 3: 3 corrections, 1 in force
      #2 (replaces #1) hem 3 cm

    Struck out
      #1 hem 30 cm

    """
  expect play(input, "--edition newest") == CommandResult { stdout }
}

test "the newest edition's rivals follow it" {
  input = """
    offices A B C
    0 A submits hem 3 cm
    10 A replaces #1 with hem 4 cm
    10 B replaces #1 with hem 5 cm
    50 C replaces #2 with hem 3 cm
    """
  stdout = """
    Edition 1: 1 correction
      issued by A at 2 ms on try 1, accepted by A, B
      + #1 hem 3 cm

    Edition 2: 3 corrections
      issued by A at 14 ms on try 2, accepted by A, B
      issued by B at 14 ms on try 2, accepted by A, B
      + #2 (replaces #1) hem 4 cm
      + #3 (replaces #1) hem 5 cm
      strikes out #1 hem 3 cm

    Edition 3: 4 corrections
      issued by C at 52 ms on try 1, accepted by A, C
      + #4 (replaces #2) hem 3 cm
      strikes out #2 (replaces #1) hem 4 cm

    Rival replacements
      of #1: #3, #4

    4 sheets in 3 editions, with 4 of 4 corrections.

    """
  expect play(input, "--timeline off") == CommandResult { stdout }
}

test "rivals go by their originals' numbers, and come before what's on no sheet" {
  input = """
    offices A
    0 A submits hem
    0 A submits cuff
    0 A replaces #2 with wide cuff
    0 A replaces #2 with no cuff
    0 A replaces #1 with deep hem
    0 A replaces #1 with raw hem
    0 A replaces #2 with lace cuff
    5 A crashes
    6 A withdraws #5
    """
  ending = """
      strikes out #1 hem
      strikes out #2 cuff

    Rival replacements
      of #1: #5, #6
      of #2: #3, #4, #7

    On no sheet
      #8 (withdraws #5) (turned away by an office that was down)

    2 sheets in 2 editions, with 7 of 8 corrections.

    """
  expect errata("play -", input).stdout.ends_with(ending)
}
