// What the options do, and then the values that they refuse.
import server/scenarios { CommandResult, run_command }
import ../main { errata, perfect, with_tool }
import ./by_hand { number }

with scenarios

test "the seed decides the run" {
  with_tool(() => {
    first = run_command("random --seed 7")
    expect first.exit_code == 0 and first == run_command("random --seed 7")
    expect first != run_command("random --seed 8")
  })
}

test "the seed decides what's made up, even on a perfect network" {
  stdout = """
        29 ms  Lyon submits #1 Robe 101: the seam allowance is 1.5 cm
        31 ms  Lyon issues a sheet with #1
       109 ms  Lyon submits #2 Coat 102: buy 2.4 m of fabric, not 2.1 m
       111 ms  Lyon issues a sheet with #1-2

    Edition 1: 1 correction
      issued by Lyon at 31 ms on try 1, accepted by Leeds, Lyon
      + #1 Robe 101: the seam allowance is 1.5 cm

    Edition 2: 2 corrections
      issued by Lyon at 111 ms on try 1, accepted by Leeds, Lyon
      + #2 Coat 102: buy 2.4 m of fabric, not 2.1 m

    2 sheets in 2 editions, with 2 of 2 corrections.

    """
  expect errata("random --offices 3 --corrections 2 --crashes 0 {perfect} --seed 2")
    == CommandResult { stdout }
}

test "each option reaches the network" {
  input = "offices A B\n" + List.filled_by(200, n => "{n * 1000} A submits x").join("\n")
  play = "play - --timeline messages"
  with_tool(() => {
    lossy = run_command("{play} --loss 50 --repeats 0", input: input).stdout
    expect 40 <= 100 * lossy.count("(lost)") / lossy.count("round") <= 60
    expect lossy != run_command("{play} --loss 50 --repeats 0 --seed 2", input: input).stdout

    repeated = run_command("{play} --loss 0 --repeats 50", input: input).stdout
    expect not repeated.contains("(lost)") and 340 <= repeated.count("proposes") <= 460

    slow = run_command("{play} --loss 0 --repeats 0 --max-delay 7", input: input).stdout
    arrivals = slow.lines().filter(line => line.contains("proposes"))
    expect arrivals.map(line => number(line.trim().cut(' ').0) % 1000).max() == 7
  })
}

test "the share of notices is 0 by default, and at 100 there are both kinds" {
  with_tool(() => {
    expect run_command("random --notices 0") == run_command("random")
    stdout = run_command("random --notices 100").stdout
    expect stdout.contains("(withdraws #") and stdout.contains("(replaces #")
  })
}

test "a number of offices runs if it's from 1 to 100,000, and is otherwise a bad option" (
  drawn: Int,
) {
  count = each(100_001, 100_000, 1, 0, drawn)
  result = errata("random --offices={count} --corrections 0 --crashes 0")
  if 1 <= count <= 100_000 {
    expect result == CommandResult { stdout: "0 sheets in 0 editions, with 0 of 0 corrections.\n" }
  } else {
    expect result.exit_code == 2
      and result.stdout.is_empty()
      and result.stderr.contains("--offices")
  }
}

test "a number that's out of its range is a bad option" {
  command = each(
    "play - --loss 100",
    "play - --loss -1",
    "play - --repeats 100",
    "play - --max-delay 0",
    "random --offices 0",
    "random --notices 101",
    "random --notices -1",
  )

  expect errata(command, "offices A").exit_code == 2
}

test "an edition that's neither newest nor a whole number from 1 is a bad option" {
  value = each("", "0", "00", "-1", "+", "++1", "1.5", "#1", "1st", "Newest", "oldest")
  result = errata("random --edition={value}")
  expect result.exit_code == 2 and result.stdout.is_empty()
  expect result.stderr.contains("must be `newest` or a whole number from 1")
}
