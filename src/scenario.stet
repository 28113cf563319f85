// What happens to the offices from outside: submissions, cancels, crashes and restarts.
import ./catalog { Catalog, leads_to, names }
import ./office { Correction, OfficeId }

// Simulated milliseconds since the start.
pub type Time = Size

pub type Action = submit(Correction) | cancel(Correction) | crash | restart
pub data Step { time: Time, office: OfficeId, action: Action }

pub data Scenario {
  offices: List<Text>,  // Each office's name.
  corrections: Catalog,
  steps: List<Step>,
} where offices.size >= 1

// Steps for one time stay in the order they were given.
pub fn Scenario.steps_by_time(self) -> List<Step> {
  claim result.sorted((a, b) => a.time < b.time)
  claim keeps_ties(result, @steps, (a, b) => a.time < b.time)

  @steps.sorted_by(step => step.time)
}

pub spec fn Scenario.submits(self, c: Int) -> Bool {
  any step in @steps { step.action is :submit(given) and given == c }
}

// Whether these steps submit each of the first `count` corrections.
pub spec fn are_all_submitted(steps: [Step], count: Int) -> Bool {
  every c in 0..count {
    any step in steps { step.action is :submit(given) and given == c }
  }
}

// Whether notices name only corrections that some step submits.
pub spec fn Scenario.submits_targets(self) -> Bool {
  every notice: Int {
    every c: Int {
      if names(@corrections, notice, c) { @submits(c) }
    }
  }
}

// Whether an office is up after these steps, which are in the order that they happen.
pub spec fn is_up_after(steps: [Step], at: Int) -> Bool {
  last = steps.last() else return true
  match last.action {
    :crash if last.office == at => false
    :restart if last.office == at => true
    else => is_up_after(steps[..steps.size - 1], at)
  }
}

// Whether the step at `index` submits `c`, or a notice that leads to it, to an office that's up.
pub spec fn is_taken_or_led_to(catalog: Catalog, steps: [Step], index: Int, c: Int) -> Bool {
  steps.get(index) is some(step)
    and step.action is :submit(given)
    and leads_to(catalog, given, c)
    and is_up_after(steps[..index], step.office)
}

// Whether the step at `index` is a submission that its own office later took back. `cancels` has
// the position of each cancel that worked.
pub spec fn is_taken_back(steps: [Step], cancels: [Int], index: Int) -> Bool {
  steps.get(index) is some(step) and step.action is :submit(given) and any later in cancels {
    later > index
      and steps.get(later) is some(cancel)
      and cancel.office == step.office
      and cancel.action is :cancel(named)
      and named == given
  }
}

// Whether the office `at` took a submission of `c` itself in the first `count` steps, and didn't
// cancel it.
pub spec fn is_kept(steps: [Step], cancels: [Int], count: Int, at: Int, c: Int) -> Bool {
  any index, step in steps {
    index < count
      and step.office == at
      and step.action is :submit(given)
      and given == c
      and is_up_after(steps[..index], at)
      and not is_taken_back(steps, cancels, index)
  }
}
