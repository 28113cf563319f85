// Why a run follows its scenario, and can't end while an office could still issue a sheet.
part of simulation

// Nothing has been submitted, cancelled or dropped since `earlier`, and no office has crashed or
// restarted.
spec fn is_undisturbed(cluster: Cluster, earlier: Cluster) -> Bool {
  cluster.catalog == earlier.catalog
    and (every c: Int { cluster.submitted.has(c) == earlier.submitted.has(c) })
    and (every c: Int { cluster.cancelled.has(c) == earlier.cancelled.has(c) })
    and cluster.keeps_debts(earlier)
    and cluster.offices.size == earlier.offices.size
    and every id, member in cluster.offices { member.is_up == earlier.offices[id].is_up }
}

// The same, except for what `step` does.
spec fn follows_step(cluster: Cluster, earlier: Cluster, step: Step) -> Bool {
  if cluster.offices.size != earlier.offices.size or step.office >= cluster.offices.size {
    return false
  }

  was_up = earlier.offices[step.office].is_up

  cluster.catalog == earlier.catalog
    and (if step.action is :cancel(c) and earlier.is_cancellable(step.office, c) {
      cluster.only_takes_back(earlier, step.office, c) and cluster.cancelled.has(c)
    } else {
      cluster.keeps_debts(earlier)
    })
    and contains(cluster.cancelled, earlier.cancelled)
    and (if was_up and step.action is :submit(c) { cluster.owes_or_has_issued(step.office, c) })
    and (every c: Int {
      is_given = step.action is :submit(given) and leads_to(cluster.catalog, given, c)
      cluster.submitted.has(c) == (earlier.submitted.has(c) or (was_up and is_given))
    })
    and every id, member in cluster.offices {
      member.is_up
        == if id == step.office and step.action is :crash | :restart {
          step.action is :restart
        } else {
          earlier.offices[id].is_up
        }
    }
}

// Whether the office `at` owes or has issued `c`, or a notice that leads to it.
spec fn is_promised(cluster: Cluster, at: Int, c: Int) -> Bool {
  any given: Int {
    cluster.owes_or_has_issued(at, given) and leads_to(cluster.catalog, given, c)
  }
}

// All that an office took in the first `count` steps is promised there, or was then cancelled.
spec fn accounts_for(cluster: Cluster, steps: [Step], count: Int) -> Bool {
  every index, step in steps {
    every c: Int {
      if index < count and is_taken(cluster.catalog, steps, index, c) {
        is_promised(cluster, step.office, c) or is_cancelled_after(cluster, steps, index, count, c)
      }
    }
  }
}

// A notice that's cancelled leaves what it names owed, and that leads to all the rest.
proof fn stays_promised(cluster: Cluster, earlier: Cluster, step: Step, at: Int, c: Int) {
  require follows_step(cluster, earlier, step), is_promised(earlier, at, c)
  claim is_promised(cluster, at, c)
    or (step.office == at
      and step.action is :cancel(named)
      and named == c
      and cluster.cancelled.has(c))

  if step.action is :cancel(notice)
      and earlier.is_cancellable(step.office, notice)
      and earlier.catalog.get(notice) is some(:withdrawal(target) | :replacement(target, _)) {
    earlier.owes_target(step.office, notice, target)
  }
}

proof fn one_more_step(cluster: Cluster, earlier: Cluster, steps: [Step], done: Int) {
  require 0 <= done < steps.size, follows_step(cluster, earlier, steps[done])
  require has_played(earlier, steps, done), accounts_for(earlier, steps, done)
  claim has_played(cluster, steps, done + 1)
  claim accounts_for(cluster, steps, done + 1)

  prove every index, step in steps {
    every c: Int {
      if index < done and is_promised(earlier, step.office, c) {
        is_promised(cluster, step.office, c)
          or is_cancelled_after(cluster, steps, index, done + 1, c)
      }
    }
  } by {
    stays_promised(cluster, earlier, steps[done], step.office, c)
  }
}

spec fn is_scheduled(tasks: [Scheduled], timer: Timer) -> Bool {
  any scheduled in tasks { scheduled.task is :expire(found) and found == timer }
}

spec fn keeps_timers(tasks: [Scheduled], earlier: [Scheduled]) -> Bool {
  every timer: Timer {
    if is_scheduled(earlier, timer) { is_scheduled(tasks, timer) }
  }
}

spec fn timer_of(member: Office) -> Timer { Timer { office: member.id, round: member.round } }

// Every office that hasn't answered is down.
spec fn is_stalled(offices: [Office], answers: [Answer]) -> Bool {
  answers.size == offices.size and every peer, answer in answers {
    if answer is :waiting { not offices[peer].is_up }
  }
}

spec fn has_no_restart(steps: [Step]) -> Bool {
  every step in steps { step.action is not :restart }
}

// Each attempt has a timer, unless it's stalled for good. `running` is a task that has just left
// the agenda.
spec fn Simulation.times_attempts(self, running: Task?) -> Bool {
  every member in @cluster.offices {
    timer = timer_of(member)
    if member.attempt is some(attempt) {
      (running is some(:expire(expiring)) and expiring == timer)
        or is_scheduled(@agenda.items(), timer)
        or (@next_restart is none and is_stalled(@cluster.offices, attempt.answers))
    }
  }
}

proof fn all_that_are_up_have_answered(offices: [Office], answers: [Answer]) {
  require is_stalled(offices, answers)
  claim offices.count(member => member.is_up) <= answers.count(answer => answer is not :waiting)

  last = offices.size - 1
  if last >= 0 {
    all_that_are_up_have_answered(offices[..last], answers[..last])
  }
}

// With no timer running, any attempt is stalled. But if a majority are up, they've all answered,
// and an office never waits for more than that.
proof fn nothing_is_owed(simulation: Simulation, id: Int) {
  require simulation.times_attempts(none), simulation.agenda.is_empty()
  require has_majority_up(simulation.cluster), 0 <= id < simulation.cluster.offices.size
  claim if simulation.cluster.offices[id].is_up { simulation.cluster.offices[id].owed.is_empty() }

  if simulation.cluster.offices[id].attempt is some(attempt) {
    all_that_are_up_have_answered(simulation.cluster.offices, attempt.answers)
  }
}

// A correction that's taken was given in a step, or else a notice names it and some step submits
// it.
proof fn takes_what_is_submitted(scenario: Scenario, cluster: Cluster, steps: [Step], c: Int) {
  require scenario.submits_targets(), cluster.catalog == scenario.corrections
  require every step in steps { scenario.steps.has(step) }
  require has_played(cluster, steps, steps.size)
  claim if cluster.submitted.has(c) { scenario.submits(c) }

  prove every index, step in steps {
    if is_taken(cluster.catalog, steps, index, c) { scenario.submits(c) }
  } by {
    if step.action is :submit(given) { is_given_or_named(cluster.catalog, given, c) }
  }
}

proof fn issues_all_led_to(cluster: Cluster, at: Int, given: Int, c: Int) {
  require cluster.has_issued(at, given), leads_to(cluster.catalog, given, c)
  claim cluster.has_issued(at, c)
}

// An office that owes nothing has issued all that it promised, since a sheet has all that its
// notices lead to.
proof fn issues_what_it_took(cluster: Cluster, steps: [Step], index: Int, c: Int) {
  require has_played(cluster, steps, steps.size), accounts_for(cluster, steps, steps.size)
  require is_taken(cluster.catalog, steps, index, c), is_up_after(steps, steps[index].office)
  require every member in cluster.offices {
    if member.is_up { member.owed.is_empty() }
  }

  claim cluster.has_issued(steps[index].office, c)
    or is_cancelled_after(cluster, steps, index, steps.size, c)

  at = steps[index].office
  prove every given: Int {
    if cluster.has_issued(at, given) and leads_to(cluster.catalog, given, c) {
      cluster.has_issued(at, c)
    }
  } by {
    issues_all_led_to(cluster, at, given, c)
  }
}
