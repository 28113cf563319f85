// When a cancel works, and what becomes of the correction.
import server/scenarios { CommandResult }
import ../main { play }

with scenarios

test "a cancelled correction gets no sheet, and is listed as cancelled" {
  input = """
    offices Leeds Lyon Osaka
    0 Leeds submits cut two collars
    0 Leeds submits the hem is 30 cm
    1 Leeds cancels #2
    """
  stdout = """
         0 ms  Leeds submits #1 cut two collars
         0 ms  Leeds submits #2 the hem is 30 cm
         1 ms  Leeds cancels #2 the hem is 30 cm
         2 ms  Leeds issues a sheet with #1

    Edition 1: 1 correction
      issued by Leeds at 2 ms on try 1, accepted by Leeds, Lyon
      + #1 cut two collars

    On no sheet
      #2 the hem is 30 cm (cancelled)

    1 sheet in 1 edition, with 1 of 2 corrections.

    """
  expect play(input) == CommandResult { stdout }
}

test "a correction can be cancelled during an outage, and only once" {
  input = """
    offices Leeds Lyon Osaka
    0 Lyon crashes
    0 Osaka crashes
    10 Leeds submits cut two collars
    20 Leeds submits the hem is 30 cm
    30 Leeds submits the hem is 3 cm
    40 Leeds cancels #2
    41 Leeds cancels #2
    50 Leeds cancels #1
    100 Lyon restarts
    """
  stdout = """
         0 ms  Lyon crashes
         0 ms  Osaka crashes
        10 ms  Leeds submits #1 cut two collars
        20 ms  Leeds submits #2 the hem is 30 cm
        30 ms  Leeds submits #3 the hem is 3 cm
        40 ms  Leeds cancels #2 the hem is 30 cm
        41 ms  Leeds can't cancel #2 the hem is 30 cm
        50 ms  Leeds can't cancel #1 cut two collars
       100 ms  Lyon restarts
       102 ms  Leeds issues a sheet with #1
       104 ms  Leeds issues a sheet with #1 #3

    Edition 1: 1 correction
      issued by Leeds at 102 ms on try 1, accepted by Leeds, Lyon
      + #1 cut two collars

    Edition 2: 2 corrections
      issued by Leeds at 104 ms on try 1, accepted by Leeds, Lyon
      + #3 the hem is 3 cm

    On no sheet
      #2 the hem is 30 cm (cancelled)

    2 sheets in 2 editions, with 2 of 3 corrections.

    """
  expect play(input) == CommandResult { stdout }
}

test "an office can't cancel what it lacks or has proposed, or while it's down" {
  input = """
    offices Leeds Lyon Osaka
    0 Leeds submits cut two collars
    0 Leeds submits add a notch
    0 Lyon cancels #2
    1 Leeds crashes
    5 Leeds cancels #2
    10 Leeds restarts
    10 Leeds cancels #2
    50 Leeds cancels #1
    """
  stdout = """
         0 ms  Leeds submits #1 cut two collars
         0 ms  Leeds submits #2 add a notch
         0 ms  Lyon can't cancel #2 add a notch
         1 ms  Leeds crashes
         5 ms  Leeds can't cancel #2 add a notch
        10 ms  Leeds restarts
        10 ms  Leeds can't cancel #2 add a notch
        12 ms  Leeds issues a sheet with #1-2
        50 ms  Leeds can't cancel #1 cut two collars

    Edition 1: 2 corrections
      issued by Leeds at 12 ms on try 1, accepted by Leeds, Lyon
      + #1 cut two collars
      + #2 add a notch

    1 sheet in 1 edition, with 2 of 2 corrections.

    """
  expect play(input) == CommandResult { stdout }
}

test "a cancelled correction can still be submitted again, or elsewhere" {
  input = """
    offices Leeds Lyon Osaka
    0 Leeds submits cut two collars
    0 Leeds submits add a notch
    0 Leeds submits add a notch
    0 Leeds submits move the pocket
    0 Lyon submits move the pocket
    0 Leeds cancels #2
    0 Leeds cancels #3
    50 Leeds submits add a notch
    """
  stdout = """
         0 ms  Leeds submits #1 cut two collars
         0 ms  Leeds submits #2 add a notch
         0 ms  Leeds submits #2 add a notch
         0 ms  Leeds submits #3 move the pocket
         0 ms  Lyon submits #3 move the pocket
         0 ms  Leeds cancels #2 add a notch
         0 ms  Leeds cancels #3 move the pocket
         4 ms  Leeds issues a sheet with #1 #3
         4 ms  Lyon issues a sheet with #1 #3
        50 ms  Leeds submits #2 add a notch
        52 ms  Leeds issues a sheet with #1-3

    Edition 1: 2 corrections
      issued by Leeds at 4 ms on try 2, accepted by Leeds, Lyon
      issued by Lyon at 4 ms on try 2, accepted by Leeds, Lyon
      + #1 cut two collars
      + #3 move the pocket

    Edition 2: 3 corrections
      issued by Leeds at 52 ms on try 1, accepted by Leeds, Lyon
      + #2 add a notch

    3 sheets in 2 editions, with 3 of 3 corrections.

    """
  expect play(input) == CommandResult { stdout }
}

test "a cancelled correction is waiting if an office has it, and never turned away" {
  input = """
    offices Leeds Lyon Osaka Porto
    0 Osaka crashes
    0 Porto crashes
    10 Leeds submits cut two collars
    10 Lyon submits add a notch
    20 Leeds submits move the pocket
    20 Lyon submits move the pocket
    30 Leeds submits the hem is 30 cm
    30 Osaka submits the hem is 30 cm
    35 Leeds submits add a notch
    40 Leeds cancels #2
    40 Leeds cancels #3
    40 Leeds cancels #4
    """
  stdout = """
         0 ms  Osaka crashes
         0 ms  Porto crashes
        10 ms  Leeds submits #1 cut two collars
        10 ms  Lyon submits #2 add a notch
        20 ms  Leeds submits #3 move the pocket
        20 ms  Lyon submits #3 move the pocket
        30 ms  Leeds submits #4 the hem is 30 cm
        30 ms  Osaka is down, and turns away #4 the hem is 30 cm
        35 ms  Leeds submits #2 add a notch
        40 ms  Leeds can't cancel #2 add a notch
        40 ms  Leeds cancels #3 move the pocket
        40 ms  Leeds cancels #4 the hem is 30 cm

    On no sheet
      #1 cut two collars (waiting for offices to restart)
      #2 add a notch (waiting for offices to restart)
      #3 move the pocket (waiting for offices to restart)
      #4 the hem is 30 cm (cancelled)

    0 sheets in 0 editions, with 0 of 4 corrections.

    """
  expect play(input) == CommandResult { stdout }
}
