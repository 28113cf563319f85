// Scripts that the command refuses, and what it says of each.
import server/scenarios { CommandResult, run_command, write_file }
import ../main { play, with_tool }

with scenarios

test "a bad script exits with 1, and one that can't be read with 2" {
  with_tool(() => {
    write_file("binary", [u8(255)])
    expect run_command("play binary")
      == CommandResult { exit_code: 1, stderr: "errata: the script isn't UTF-8\n" }
    expect run_command("play -", input: "offices A\n0 A restarts")
      == CommandResult { exit_code: 1, stderr: "errata: line 2: that office isn't down\n" }
    expect run_command("play x")
      == CommandResult { exit_code: 2, stderr: "errata: \"x\": no such file or folder\n" }
  })
}

test "a step after a line break that isn't a newline doesn't vanish into the line before" {
  input = "offices A B C\n0 A submits collar\u{2028}10 A withdraws #1\n"
  stderr = "errata: line 2: this line has a line break in it that isn't a newline\n"
  expect play(input) == CommandResult { exit_code: 1, stderr }
}

test "a line break inside a line is reported ahead of a mistake further up" {
  stderr = "errata: line 3: this line has a line break in it that isn't a newline\n"
  expect play("offices A B C\n0 A sleeps\n# spring\r0 A submits collar\n")
    == CommandResult { exit_code: 1, stderr }
}

test "a word that starts with # is refused as an office's name" {
  two_down = "0 B crashes\n0 C crashes\n1 A submits Coat 114: cut two collars\n"
  (line, input) = each(
    (1, "offices A B C # the three main ones\n{two_down}"),
    (3, "# Spring\n\noffices Leeds Lyon Osaka\u{a0}#main Leeds\n0 Leeds submits hem\n"),
    (1, "offices #1 #2 #3\n0 #1 submits hem\n"),
  )

  message = "an office's name can't start with `#`, and a comment needs a line of its own"
  expect play(input) == CommandResult { exit_code: 1, stderr: "errata: line {line}: {message}\n" }
}

test "a name that's repeated before a # is the mistake that's reported" {
  expect play("offices A A # twice\n")
    == CommandResult { exit_code: 1, stderr: "errata: line 1: two offices have the same name\n" }
}

test "of two crashes with no restart between, the later in time is the mistake" {
  expect play("offices A B C\n20 B crashes\n10 B crashes\n")
    == CommandResult { exit_code: 1, stderr: "errata: line 2: that office is already down\n" }
}

test "a bad notice is a mistake in the script" {
  (steps, message) = each(
    ("50 A submits hem 3 cm\n49 B withdraws #1", "line 3: no earlier step has that correction"),
    (
      "0 A submits hem 3 cm\n0 B withdraws #1\n9 C replaces #2 with hem 4 cm",
      "line 4: a withdrawal can't be withdrawn or replaced",
    ),
    ("0 A replaces #1", "line 2: expected `withdraws #N`, or `replaces #N with` and a wording"),
    (
      "0 A retracts #1",
      "line 2: expected `submits` and a correction, `withdraws`, `replaces`, `cancels`, or just "
        + "`crashes` or `restarts`",
    ),
  )

  expect play("offices A B C\n{steps}\n")
    == CommandResult { exit_code: 1, stderr: "errata: {message}\n" }
}

test "a bad cancel is a mistake in the script" {
  (steps, message) = each(
    ("0 Leeds submits cut two collars\n1 Leeds cancels #9 please", "expected `cancels #N`"),
    ("10 Leeds submits cut two collars\n9 Leeds cancels #1", "no earlier step has that correction"),
  )

  expect play("offices Leeds Lyon Osaka\n{steps}\n")
    == CommandResult { exit_code: 1, stderr: "errata: line 3: {message}\n" }
}
