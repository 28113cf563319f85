// The command: it reads or makes up a scenario, simulates it and prints the chain.
import cli
import io
import printf
import ./generate
import ./report
import ./scenario { Scenario }
import ./script
import ./simulation { Delay, Network, Percent }

// Simulates offices that issue correction sheets with no leader, and prints the chain of sheets.
data Options {
  seed: Int = 1,                      // the same seed gives the same run
  loss: Percent = 10,                 // percent of messages that are lost
  repeats: Percent = 5,               // percent of messages that arrive again
  max_delay: Delay = 20,              // the most milliseconds that a message takes
  timeline: report.Detail = :events,  // how much of the run to show above the chain
  edition: report.EditionName?,       // print only this edition, whole: a number or `newest`
  command: Command,
}

type Command =
  | random(generate.Shape)        // make up submissions, crashes and restarts
  | play(script: cli.FileOrDash)  // play those in a script

Options is cli.Cli {
  timeline as "--timeline", edition as "--edition N", command as "COMMAND"
}

type NotText {}

fn read_script(file: cli.FileOrDash) -> Scenario {
  bytes = io.reader_or_stdin(file.path()).read_all()
  script.parse(bytes.utf8() else fail NotText {})
}

// Names and wordings come from the script, so they mustn't be able to control the terminal.
fn print_line(line: Str) {
  Console.print(printf.replace_control_chars(line.replace("\t", " ")))
}

fn main() -> u8 {
  options = cli.read<Options>("errata") catch e { return cli.report(e) }
  scenario = match options.command {
    :random(shape) => generate.scenario_for(shape, options.seed)
    :play(file) => read_script(file) catch e {
      return match e {
        io.Error(reason) => io.report(2, "errata: {reason}")
        NotText(_) => io.report(1, "errata: the script isn't UTF-8")
        script.Mistake(mistake) =>
          io.report(1, "errata: line {mistake.line}: {mistake.problem.message}")
      }
    }
  }

  network = Network { loss: options.loss, repeats: options.repeats, max_delay: options.max_delay }
  detail: report.Detail = if options.edition is none { options.timeline } else { :off }
  outcome = simulation.run(scenario, network, options.seed, (time, happening) => {
    if report.timeline_line(scenario, detail, time, happening) is some(line) { print_line(line) }
  })

  if options.edition is some(name) {
    lines = report.edition_lines(scenario, outcome, name)
      else return io.report(1, "errata: this run has no such edition")
    for line in lines { print_line(line) }
    return 0
  }

  if detail is not :off and not scenario.steps.is_empty() { print_line("") }
  for line in report.full_lines(scenario, outcome) { print_line(line) }
  0
}
