// What happens to the offices from outside: submissions, crashes and restarts.
import ./office { Correction, OfficeId }

// Simulated milliseconds since the start.
pub type Time = Size

pub type Action = submit(Correction) | crash | restart
pub data Step { time: Time, office: OfficeId, action: Action }

pub data Scenario {
  offices: List<Text>,      // Each office's name.
  corrections: List<Text>,  // Each correction's wording.
  steps: List<Step>,
} where offices.size >= 1
