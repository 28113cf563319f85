// What `--edition` prints.
import server/scenarios { CommandResult }
import ../main { errata, play }

with scenarios

test "the newest edition is printed whole" {
  input = """
    offices Leeds Lyon Osaka
    0 Leeds submits cut two collars
    10 Lyon submits the hem allowance is 3 cm
    100 Leeds withdraws #1
    200 Lyon replaces #2 with the hem allowance is 4 cm
    300 Osaka submits cut two collars
    """
  stdout = """
    Edition 4: 4 corrections, 1 in force
      #4 (replaces #2) the hem allowance is 4 cm

    Struck out
      #1 cut two collars
      #2 the hem allowance is 3 cm

    """
  expect play(input, "--edition newest") == CommandResult { stdout }
}

test "an older edition is printed whole, with its own rivals last" {
  input = """
    offices A B C
    0 A submits hem 3 cm
    10 A replaces #1 with hem 4 cm
    10 B replaces #1 with hem 5 cm
    50 C replaces #2 with hem 3 cm
    90 A withdraws #3
    """
  stdout = """
    Edition 3: 4 corrections, 2 in force
      #3 (replaces #1) hem 5 cm
      #4 (replaces #2) hem 3 cm

    Struck out
      #1 hem 3 cm
      #2 (replaces #1) hem 4 cm

    Rival replacements
      of #1: #3, #4

    """
  expect play(input, "--edition 3") == CommandResult { stdout }
}

test "an edition is all that's printed, whatever the timeline, and empty blocks are left out" {
  timeline = each("off", "events", "messages")
  (edition, stdout) = each(
    ("1", "Edition 1: 1 correction, 1 in force\n  #1 a\u{fffd}\n"),
    ("+01", "Edition 1: 1 correction, 1 in force\n  #1 a\u{fffd}\n"),
    ("2", "Edition 2: 2 corrections, 0 in force\n\nStruck out\n  #1 a\u{fffd}\n"),
  )

  input = "offices A B\n0 A submits a\u{1b}\n50 B withdraws #1"
  expect play(input, "--timeline {timeline} --edition {edition}") == CommandResult { stdout }
}

test "a withdrawal that's on no sheet is in no edition" {
  input = "offices A B C\n0 A submits hem 30 cm\n10 A withdraws #1\n12 A crashes\n"
  expect play(input, "--edition newest")
    == CommandResult { stdout: "Edition 1: 1 correction, 1 in force\n  #1 hem 30 cm\n" }
  expect play(input, "--edition 2")
    == CommandResult { exit_code: 1, stderr: "errata: this run has no such edition\n" }
}

test "an edition that the run doesn't have exits with 1" {
  command = each(
    "play - --edition 2",
    "play - --edition 99999999999999999999",
    "random --corrections 0 --edition 1",
    "random --corrections 0 --edition newest",
  )

  expect errata(command, "offices A\n0 A submits hem")
    == CommandResult { exit_code: 1, stderr: "errata: this run has no such edition\n" }
}
