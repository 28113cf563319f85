// Why a run follows its scenario, and can't end while an office could still issue a sheet.
part of simulation

// Nothing has been submitted or cancelled since `earlier`, and no office has crashed or restarted.
spec fn is_undisturbed(cluster: Cluster, earlier: Cluster) -> Bool {
  cluster.catalog == earlier.catalog
    and cluster.offices.size == earlier.offices.size
    and every id, member in cluster.offices {
      was = earlier.offices[id]
      member.is_up == was.is_up and every c: Int { member.submitted.has(c) == was.submitted.has(c) }
    }
}

// The same, except for what `step` does.
spec fn follows_step(cluster: Cluster, earlier: Cluster, step: Step) -> Bool {
  if cluster.offices.size != earlier.offices.size or step.office >= cluster.offices.size {
    return false
  }

  cluster.catalog == earlier.catalog and every id, member in cluster.offices {
    was = earlier.offices[id]
    is_here = id == step.office
    is_up = if is_here and step.action is :crash | :restart {
      step.action is :restart
    } else {
      was.is_up
    }

    member.is_up == is_up and every c: Int {
      member.submitted.has(c) == match step.action {
        :submit(given) if is_here and given == c and was.is_up => true
        :cancel(named) if is_here and named == c and earlier.is_cancellable(id, c) => false
        else => was.submitted.has(c)
      }
    }
  }
}

proof fn one_more_step(
  cluster: Cluster,
  earlier: Cluster,
  steps: [Step],
  cancels: [Int],
  done: Int,
  has_cancelled: Bool,
) {
  require 0 <= done < steps.size, follows_step(cluster, earlier, steps[done])
  require has_played(earlier, steps, cancels, done), every index in cancels { index < done }
  require has_cancelled
    == (steps[done].action is :cancel(c) and earlier.is_cancellable(steps[done].office, c))
  claim has_played(cluster, steps, if has_cancelled { cancels + [done] } else { cancels }, done + 1)

  later_cancels = if has_cancelled { cancels + [done] } else { cancels }
  prove every id, member in cluster.offices {
    every c: Int {
      member.submitted.has(c) == is_kept(steps, later_cancels, done + 1, id, c)
    }
  } by {
    is_kept_after(steps, cancels, done, has_cancelled, id, c)
  }
}

proof fn is_kept_after(
  steps: [Step],
  cancels: [Int],
  done: Int,
  has_cancelled: Bool,
  at: Int,
  c: Int,
) {
  require 0 <= done < steps.size, every index in cancels { index < done }
  claim is_kept(steps, if has_cancelled { cancels + [done] } else { cancels }, done + 1, at, c)
    == match steps[done].action {
      :submit(given)
        if steps[done].office == at and given == c and is_up_after(steps[..done], at) => true
      :cancel(named) if steps[done].office == at and named == c and has_cancelled => false
      else => is_kept(steps, cancels, done, at, c)
    }
}

spec fn is_scheduled(tasks: [Scheduled], timer: Timer) -> Bool {
  any scheduled in tasks { scheduled.task is :expire(found) and found == timer }
}

spec fn keeps_timers(tasks: [Scheduled], earlier: [Scheduled]) -> Bool {
  every timer: Timer {
    if is_scheduled(earlier, timer) { is_scheduled(tasks, timer) }
  }
}

spec fn timer_of(member: Office) -> Timer { Timer { office: member.id, round: member.round } }

// Every office that hasn't answered is down.
spec fn is_stalled(offices: [Office], answers: [Answer]) -> Bool {
  answers.size == offices.size and every peer, answer in answers {
    if answer is :waiting { not offices[peer].is_up }
  }
}

spec fn has_no_restart(steps: [Step]) -> Bool {
  every step in steps { step.action is not :restart }
}

// Each attempt has a timer, unless it's stalled for good. `running` is a task that has just left
// the agenda.
spec fn Simulation.times_attempts(self, running: Task?) -> Bool {
  every member in @cluster.offices {
    timer = timer_of(member)
    if member.attempt is some(attempt) {
      (running is some(:expire(expiring)) and expiring == timer)
        or is_scheduled(@agenda.items(), timer)
        or (@next_restart is none and is_stalled(@cluster.offices, attempt.answers))
    }
  }
}

proof fn all_that_are_up_have_answered(offices: [Office], answers: [Answer]) {
  require is_stalled(offices, answers)
  claim offices.count(member => member.is_up) <= answers.count(answer => answer is not :waiting)

  last = offices.size - 1
  if last >= 0 {
    all_that_are_up_have_answered(offices[..last], answers[..last])
  }
}

// With no timer running, any attempt is stalled. But if a majority are up, they've all answered,
// and an office never waits for more than that.
proof fn nothing_is_owed(simulation: Simulation, id: Int) {
  require simulation.times_attempts(none), simulation.agenda.is_empty()
  require has_majority_up(simulation.cluster), 0 <= id < simulation.cluster.offices.size
  claim if simulation.cluster.offices[id].is_up { simulation.cluster.offices[id].owed.is_empty() }

  if simulation.cluster.offices[id].attempt is some(attempt) {
    all_that_are_up_have_answered(simulation.cluster.offices, attempt.answers)
  }
}

// A correction on a sheet was given in a step, or else a notice names it and some step submits it.
proof fn issues_what_is_submitted(
  scenario: Scenario,
  cluster: Cluster,
  steps: [Step],
  cancels: [Int],
  sheet: Sheet,
  c: Int,
) {
  require scenario.submits_targets(), cluster.catalog == scenario.corrections
  require every step in steps { scenario.steps.has(step) }
  require has_played(cluster, steps, cancels, steps.size), cluster.sheets.has(sheet)
  claim if sheet.corrections.has(c) { scenario.submits(c) }
}

proof fn issues_all_led_to(cluster: Cluster, at: Int, given: Int, c: Int) {
  require cluster.has_issued(at, given), leads_to(cluster.catalog, given, c)
  claim cluster.has_issued(at, c)
}

// An office that owes nothing has issued each submission that it kept, and a sheet has all that its
// notices lead to.
proof fn issues_unless_taken_back(
  cluster: Cluster,
  steps: [Step],
  cancels: [Int],
  index: Int,
  c: Int,
) {
  require has_played(cluster, steps, cancels, steps.size)
  require is_taken_or_led_to(cluster.catalog, steps, index, c),
    is_up_after(steps, steps[index].office)
  require steps[index].office < cluster.offices.size
  require every member in cluster.offices {
    if member.is_up { member.owed.is_empty() }
  }

  claim cluster.has_issued(steps[index].office, c) or is_taken_back(steps, cancels, index)

  at = steps[index].office
  if steps[index].action is :submit(given) and not is_taken_back(steps, cancels, index) {
    issues_all_led_to(cluster, at, given, c)
  }
}
