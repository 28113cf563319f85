// Cancelling a notice, or a correction that a notice names.
import server/scenarios { CommandResult }
import ../main { play }

with scenarios

test "a withdrawal can be cancelled" {
  input = """
    offices Leeds Lyon Osaka
    0 Leeds submits cut two collars
    0 Leeds withdraws #1
    1 Leeds cancels #2
    """
  stdout = """
    Edition 1: 1 correction, 1 in force
      #1 cut two collars

    """
  expect play(input, "--edition newest") == CommandResult { stdout }
}

test "a cancelled correction goes out with a notice that names it, struck out" {
  input = """
    offices A B C
    0 A submits cut two collars
    0 A submits hem 30 cm
    0 A replaces #2 with hem 3 cm
    1 A cancels #2
    """
  stdout = """
         0 ms  A submits #1 cut two collars
         0 ms  A submits #2 hem 30 cm
         0 ms  A submits #3 (replaces #2) hem 3 cm
         1 ms  A cancels #2 hem 30 cm
         2 ms  A issues a sheet with #1
         4 ms  A issues a sheet with #1-3

    Edition 1: 1 correction
      issued by A at 2 ms on try 1, accepted by A, B
      + #1 cut two collars

    Edition 2: 3 corrections
      issued by A at 4 ms on try 1, accepted by A, B
      + #2 hem 30 cm
      + #3 (replaces #2) hem 3 cm
      strikes out #2 hem 30 cm

    2 sheets in 2 editions, with 3 of 3 corrections.

    """
  expect play(input) == CommandResult { stdout }
}

test "a correction is cancelled only once, and cancelling a notice leaves its target's submission" {
  input = """
    offices A B C
    0 A submits collar
    0 A submits hem 30 cm
    0 A replaces #2 with hem 3 cm
    0 A submits notch
    0 A withdraws #4
    1 A cancels #2
    1 A cancels #2
    1 A cancels #5
    """
  stdout = """
         0 ms  A submits #1 collar
         0 ms  A submits #2 hem 30 cm
         0 ms  A submits #3 (replaces #2) hem 3 cm
         0 ms  A submits #4 notch
         0 ms  A submits #5 (withdraws #4)
         1 ms  A cancels #2 hem 30 cm
         1 ms  A can't cancel #2 hem 30 cm
         1 ms  A cancels #5 (withdraws #4)
         2 ms  A issues a sheet with #1
         4 ms  A issues a sheet with #1-4

    Edition 1: 1 correction
      issued by A at 2 ms on try 1, accepted by A, B
      + #1 collar

    Edition 2: 4 corrections
      issued by A at 4 ms on try 1, accepted by A, B
      + #2 hem 30 cm
      + #3 (replaces #2) hem 3 cm
      + #4 notch
      strikes out #2 hem 30 cm

    On no sheet
      #5 (withdraws #4) (cancelled)

    2 sheets in 2 editions, with 4 of 5 corrections.

    """
  expect play(input) == CommandResult { stdout }
}

test "a cancelled slip stays off the sheets when its withdrawal is cancelled too" {
  input = """
    offices A B C
    0 A submits collar
    0 A submits hem 30 cm
    0 A cancels #2
    1 A withdraws #2
    1 A cancels #3
    """
  stdout = """
         0 ms  A submits #1 collar
         0 ms  A submits #2 hem 30 cm
         0 ms  A cancels #2 hem 30 cm
         1 ms  A submits #3 (withdraws #2)
         1 ms  A cancels #3 (withdraws #2)
         2 ms  A issues a sheet with #1

    Edition 1: 1 correction
      issued by A at 2 ms on try 1, accepted by A, B
      + #1 collar

    On no sheet
      #2 hem 30 cm (cancelled)
      #3 (withdraws #2) (cancelled)

    1 sheet in 1 edition, with 1 of 3 corrections.

    """
  expect play(input) == CommandResult { stdout }
}

test "a slip that's withdrawn first can still be cancelled, and stays off the sheets" {
  input = """
    offices A B C
    0 A submits collar
    0 A submits hem 30 cm
    0 A withdraws #2
    1 A cancels #2
    1 A cancels #3
    """
  stdout = """
         0 ms  A submits #1 collar
         0 ms  A submits #2 hem 30 cm
         0 ms  A submits #3 (withdraws #2)
         1 ms  A cancels #2 hem 30 cm
         1 ms  A cancels #3 (withdraws #2)
         2 ms  A issues a sheet with #1

    Edition 1: 1 correction
      issued by A at 2 ms on try 1, accepted by A, B
      + #1 collar

    On no sheet
      #2 hem 30 cm (cancelled)
      #3 (withdraws #2) (cancelled)

    1 sheet in 1 edition, with 1 of 3 corrections.

    """
  expect play(input) == CommandResult { stdout }
}

test "another office's cancelled notices don't publish a cancelled slip" {
  input = """
    offices A B C
    0 A submits collar
    0 B submits notch
    0 A submits hem 30 cm
    0 A cancels #3
    1 B replaces #3 with hem 4 cm
    1 B withdraws #4
    1 B cancels #4
    1 B cancels #5
    """
  stdout = """
    Edition 1: 2 corrections
      issued by A at 4 ms on try 2, accepted by A, B
      issued by B at 4 ms on try 2, accepted by A, B
      + #1 collar
      + #2 notch

    On no sheet
      #3 hem 30 cm (cancelled)
      #4 (replaces #3) hem 4 cm (cancelled)
      #5 (withdraws #4) (cancelled)

    2 sheets in 1 edition, with 2 of 5 corrections.

    """
  expect play(input, "--timeline off") == CommandResult { stdout }
}

test "what only a notice brought in goes when that notice is cancelled" {
  input = """
    offices A B
    0 B crashes
    1 A submits cut two collars
    2 B submits hem 30 cm
    2 B replaces #2 with hem 4 cm
    3 A replaces #3 with hem 3 cm
    4 A cancels #4
    5 A cancels #3
    """
  stdout = """
         0 ms  B crashes
         1 ms  A submits #1 cut two collars
         2 ms  B is down, and turns away #2 hem 30 cm
         2 ms  B is down, and turns away #3 (replaces #2) hem 4 cm
         3 ms  A submits #4 (replaces #3) hem 3 cm
         4 ms  A cancels #4 (replaces #3) hem 3 cm
         5 ms  A can't cancel #3 (replaces #2) hem 4 cm

    On no sheet
      #1 cut two collars (waiting for offices to restart)
      #2 hem 30 cm (turned away by an office that was down)
      #3 (replaces #2) hem 4 cm (turned away by an office that was down)
      #4 (replaces #3) hem 3 cm (cancelled)

    0 sheets in 0 editions, with 0 of 4 corrections.

    """
  expect play(input) == CommandResult { stdout }
}

test "a cancelled correction is waiting if an office still has it through a notice" {
  input = """
    offices A B C
    0 B crashes
    0 C crashes
    1 A submits collar
    2 B submits hem 30 cm
    2 B submits notch
    3 A replaces #2 with hem 4 cm
    3 A replaces #4 with hem 3 cm
    3 A withdraws #3
    4 A cancels #2
    4 A cancels #4
    4 A cancels #6
    """
  stdout = """
         0 ms  B crashes
         0 ms  C crashes
         1 ms  A submits #1 collar
         2 ms  B is down, and turns away #2 hem 30 cm
         2 ms  B is down, and turns away #3 notch
         3 ms  A submits #4 (replaces #2) hem 4 cm
         3 ms  A submits #5 (replaces #4) hem 3 cm
         3 ms  A submits #6 (withdraws #3)
         4 ms  A can't cancel #2 hem 30 cm
         4 ms  A cancels #4 (replaces #2) hem 4 cm
         4 ms  A cancels #6 (withdraws #3)

    On no sheet
      #1 collar (waiting for offices to restart)
      #2 hem 30 cm (waiting for offices to restart)
      #3 notch (turned away by an office that was down)
      #4 (replaces #2) hem 4 cm (waiting for offices to restart)
      #5 (replaces #4) hem 3 cm (waiting for offices to restart)
      #6 (withdraws #3) (cancelled)

    0 sheets in 0 editions, with 0 of 6 corrections.

    """
  expect play(input) == CommandResult { stdout }
}

test "a cancelled notice's target that the office already holds goes out on its next sheet" {
  input = """
    offices A B C
    0 A submits collar
    1 C submits hem 30 cm
    1 C crashes
    1 A withdraws #2
    2 A cancels #3
    50 A submits notch
    """
  stdout = """
         0 ms  A submits #1 collar
         1 ms  C submits #2 hem 30 cm
         1 ms  C crashes
         1 ms  A submits #3 (withdraws #2)
         2 ms  A cancels #3 (withdraws #2)
         2 ms  A issues a sheet with #1
        50 ms  A submits #4 notch
        52 ms  A issues a sheet with #1-2 #4

    Edition 1: 1 correction
      issued by A at 2 ms on try 1, accepted by A, B
      + #1 collar

    Edition 2: 3 corrections
      issued by A at 52 ms on try 1, accepted by A, B
      + #2 hem 30 cm
      + #4 notch

    On no sheet
      #3 (withdraws #2) (cancelled)

    2 sheets in 2 editions, with 3 of 4 corrections.

    """
  expect play(input) == CommandResult { stdout }
}
