// These helpers run the real main on a simulated machine, for the tests in command/.
import server/scenarios { CommandResult, run_command }

// Gives `scene` one machine for all its commands and files.
pub fn with_tool(scene: fn()) { scenarios.run(main, autostart: false, scene) }

// Runs one command on a machine of its own.
pub fn errata(arguments: Str, input: Str = "") -> CommandResult {
  var ended: CommandResult? = none
  with_tool(() => { ended = run_command(arguments, input: input) })
  ended else panic("the command didn't run")
}

// Every message takes 1 ms and arrives once, so a run can be worked out by hand.
pub const perfect = "--loss 0 --repeats 0 --max-delay 1"

// Plays a script on that perfect network.
pub fn play(input: Str, options: Str = "") -> CommandResult {
  errata("play - {perfect} {options}", input)
}
