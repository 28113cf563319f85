// Plays a scenario on a cluster, with a simulated clock and a network that delays, loses and
// repeats messages. The same seed gives the same run.
part proofs/simulation

import random
import ./catalog { is_complete, leads_to }
import ./cluster { Cluster, Event, MessageId }
import ./office { Answer, Correction, Envelope, Office, OfficeId, Round, Sheet }
import ./scenario { Scenario, Step, Time, is_kept, is_taken_or_led_to, is_taken_back, is_up_after }
import ./standing { is_in_force }

// At 100, a run would never end.
pub type Percent = Int where 0 <= it <= 99
pub type Delay = u32 where it >= 1

pub data Network { loss: Percent, repeats: Percent, max_delay: Delay }

// This outlasts the slowest proposal and answer, so an office asks again only after a loss.
fn Network.timeout(self) -> Int { 2 * Int(@max_delay) + 1 }

pub type Happening =
  | played(Step)
  | turned_away(OfficeId, Correction)
  | not_cancelled(OfficeId, Correction)
  | delivered(Envelope)
  | lost(Envelope)  // By the network, or because its recipient was down.
  | issued(Sheet)

pub data Outcome {
  cluster: Cluster,
  issue_times: List<Int>,  // One for each of the cluster's sheets.
  // The position, among the steps in order of time, of each cancel that was shown as played.
  cancels: ProofOnly<List<Int>>,
}

data Timer { office: OfficeId, round: Round }
type Task = arrive(MessageId) | expire(Timer)

// `order` settles ties, so that tasks for one time run in the order they were scheduled.
data Scheduled { time: Int, order: Int, task: Task }

fn is_sooner(a: Scheduled, b: Scheduled) -> Bool { (a.time, a.order) < (b.time, b.order) }

type Simulation {
  cluster: Cluster,
  network: Network,
  rng: random.Rng,
  now: Int = 0,
  agenda: Heap<Scheduled> = Heap(),
  scheduled_count: Int = 0,
  next_restart: Time?,  // Among the steps that are still to be played.
  issue_times: List<Int> = [],
}

// Each office has just the submissions that it took in the first `count` steps and didn't cancel,
// and is down just if those steps leave it down.
spec fn has_played(cluster: Cluster, steps: [Step], cancels: [Int], count: Int) -> Bool {
  0 <= count <= steps.size and every id, member in cluster.offices {
    member.is_up == is_up_after(steps[..count], id) and every c: Int {
      member.submitted.has(c) == is_kept(steps, cancels, count, id, c)
    }
  }
}

spec fn has_majority_up(cluster: Cluster) -> Bool {
  2 * cluster.offices.count(member => member.is_up) > cluster.offices.size
}

// Runs until nothing more can happen, and tells `observe` of each happening and its time.
pub fn run(
  scenario: Scenario,
  network: Network,
  seed: Int,
  observe: fn(Int, Happening),
) -> Outcome {
  proved require scenario.submits_targets()
  claim result.cluster.catalog == scenario.corrections
  claim has_played(result.cluster, scenario.steps_by_time(), result.cancels, scenario.steps.size)
  claim result.cluster.offices.size == scenario.offices.size
  claim result.issue_times.size == result.cluster.sheets.size

  // A sheet has only corrections that the scenario submits.
  claim every sheet in result.cluster.sheets {
    every c: Correction {
      if sheet.corrections.has(c) {
        any step in scenario.steps { step.action == :submit(c) }
      }
    }
  }

  // No sheet has a notice without the correction that it names.
  claim every sheet in result.cluster.sheets {
    is_complete(scenario.corrections, sheet.corrections)
  }

  // No correction is in force on a sheet unless some office took a submission of that very
  // correction, and didn't cancel it.
  claim every sheet in result.cluster.sheets {
    every c: Int {
      if is_in_force(scenario.corrections, sheet.corrections, c) {
        any at in 0..scenario.offices.size {
          is_kept(scenario.steps_by_time(), result.cancels, scenario.steps.size, at, c)
        }
      }
    }
  }

  // If a run ends with a majority up, each office that's up has issued all that each submission to
  // it leads to, unless a cancel at that same office took that submission back.
  claim if has_majority_up(result.cluster) {
    every index, step in scenario.steps_by_time() {
      every c: Int {
        if is_taken_or_led_to(scenario.corrections, scenario.steps_by_time(), index, c)
            and is_up_after(scenario.steps_by_time(), step.office) {
          result.cluster.has_issued(step.office, c)
            or is_taken_back(scenario.steps_by_time(), result.cancels, index)
        }
      }
    }
  }

  steps = scenario.steps_by_time()
  var simulation = Simulation {
    cluster: Cluster(scenario.offices.size, scenario.corrections),
    network,
    rng: random.new(seed),
    next_restart: first_restart(steps),
  }

  spec var cancels: List<Int> = []
  for done, step in steps {
    invariant has_played(simulation.cluster, steps, cancels, done)
    invariant every index in cancels { index < done }
    invariant every played in steps[..done] { played.office < scenario.offices.size }

    // A timer stops only when there's no next restart, so no later step can need it.
    invariant if simulation.next_restart is none { has_no_restart(steps[done..]) }

    simulation.run_tasks(step.time, observe)
    spec earlier = simulation.cluster
    happening = simulation.play(step, steps[done + 1..])
    spec has_cancelled = happening is :played(_) and step.action is :cancel(_)
    proof one_more_step(simulation.cluster, earlier, steps, cancels, done, has_cancelled)
    spec cancels = if has_cancelled { cancels + [done] } else { cancels }
    observe(step.time, happening)
    simulation.note_sheets(observe)
  }

  simulation.run_tasks(none, observe)
  prove every id, member in simulation.cluster.offices {
    if has_majority_up(simulation.cluster) and member.is_up { member.owed.is_empty() }
  } by {
    nothing_is_owed(simulation, id)
  }

  prove every sheet in simulation.cluster.sheets {
    every c: Int {
      if sheet.corrections.has(c) { scenario.submits(c) }
    }
  } by {
    issues_what_is_submitted(scenario, simulation.cluster, steps, cancels, sheet, c)
  }

  prove every index, step in steps {
    every c: Int {
      if has_majority_up(simulation.cluster)
          and is_taken_or_led_to(scenario.corrections, steps, index, c)
          and is_up_after(steps, step.office) {
        simulation.cluster.has_issued(step.office, c) or is_taken_back(steps, cancels, index)
      }
    }
  } by {
    issues_unless_taken_back(simulation.cluster, steps, cancels, index, c)
  }

  Outcome {
    cluster: take simulation.cluster,
    issue_times: take simulation.issue_times,
    cancels: proof_only(cancels),
  }
}

fn first_restart(steps: [Step]) -> Time? {
  claim (result is none) == has_no_restart(steps)

  steps.first_where(step => step.action is :restart)?.time
}

// Runs the tasks that are due before `end`, or all of them if there's no end.
fn Simulation.run_tasks(edit self, end: Time?, observe: fn(Int, Happening)) {
  proved require @issue_times.size == @cluster.sheets.size and @times_attempts(none)
  claim @issue_times.size == @cluster.sheets.size and @times_attempts(none)
  claim if end is none { @agenda.is_empty() }
  claim is_undisturbed(@cluster, old @cluster)

  while @next_task(end) is some(next) {
    @now = next.time
    match next.task {
      :arrive(id) => observe(next.time, @arrive(id))
      :expire(timer) => @expire(timer)
    }

    @note_sheets(observe)
  }
}

fn Simulation.next_task(edit self, end: Time?) -> Scheduled? {
  proved require @times_attempts(none)
  claim @times_attempts(result?.task)
  claim if end is none and result is none { @agenda.is_empty() }

  if end is some(time) and (try @agenda.peek()).time >= time { return none }
  @agenda.pop(is_sooner)
}

// Gives each new sheet its time, and tells `observe` of it.
fn Simulation.note_sheets(edit self, observe: fn(Int, Happening)) {
  claim @issue_times.size == @cluster.sheets.size

  for sheet in @cluster.sheets[@issue_times.size..] {
    @issue_times.push(@now)
    observe(@now, :issued(sheet))
  }
}

fn Simulation.schedule(edit self, wait: Int, task: Task) {
  claim keeps_timers(@agenda.items(), (old @agenda).items())
  claim if task is :expire(timer) { is_scheduled(@agenda.items(), timer) }

  @agenda.push(Scheduled { time: @now + wait, order: @scheduled_count, task }, is_sooner)
  @scheduled_count += 1
}

fn Simulation.play(edit self, step: Step, later_steps: [Step]) -> Happening {
  proved require @times_attempts(none)
  proved require if @next_restart is none {
    step.action is not :restart and has_no_restart(later_steps)
  }

  claim @times_attempts(none)
  claim if @next_restart is none { has_no_restart(later_steps) }
  claim follows_step(@cluster, old @cluster, step)

  // A cancel is shown as played just if it takes something back. If not, only the clock moves.
  claim if step.action is :cancel(c) {
    if (old @cluster).is_cancellable(step.office, c) {
      result == :played(step)
    } else {
      result == :not_cancelled(step.office, c)
        and identical(self, Simulation { ..old self, now: step.time })
    }
  }

  @now = step.time
  at = step.office
  match step.action {
    :submit(correction) => {
      if not @is_up(at) { return :turned_away(at, correction) }
      @apply(at, :submit(at, correction))
    }
    :cancel(correction) => {
      if not @cluster.can_cancel(at, correction) { return :not_cancelled(at, correction) }
      @apply(at, :cancel(at, correction))
    }
    :crash => @apply(at, :crash(at))
    :restart => {
      @apply(at, :restart(at))
      @next_restart = first_restart(later_steps)
    }
  }

  :played(step)
}

fn Simulation.arrive(edit self, id: MessageId) -> Happening {
  proved require @times_attempts(none)
  claim @times_attempts(none)
  claim is_undisturbed(@cluster, old @cluster)

  envelope = @envelope(id)
  if not @is_up(envelope.to) or @suffers(envelope, @network.loss) {
    @cluster.apply(:discard(id))
    return :lost(envelope)
  }

  @apply(envelope.to, :deliver(id))
  if @suffers(envelope, @network.repeats) { @transmit(id) } else { @cluster.apply(:discard(id)) }
  :delivered(envelope)
}

// An office asks its silent peers again at each timeout. Timeouts whose proposals could only reach
// peers that are down are skipped, so that a long outage takes no time to simulate, and one that's
// for good lets the run end.
fn Simulation.expire(edit self, timer: Timer) {
  proved require @times_attempts(Task.expire(timer))
  claim @times_attempts(none)
  claim is_undisturbed(@cluster, old @cluster)

  owner = @cluster.offices[timer.office]
  attempt = owner.attempt else return
  if owner.round != timer.round { return }

  if not @can_hear_more(attempt.answers) {
    restart = @next_restart else return
    too_early_by = restart - (@now + @network.max_delay)
    if too_early_by > 0 {
      @schedule(too_early_by.round_up(@network.timeout()), :expire(timer))
      return
    }
  }

  @apply(timer.office, :timeout(timer.office))
  @start_timer(timer)
}

fn Simulation.can_hear_more(self, answers: [Answer]) -> Bool {
  any peer, answer in answers { answer is :waiting and @is_up(peer) }
}

// Applies an event at an office, transmits what that sends, and times any round that it starts.
fn Simulation.apply(edit self, at: OfficeId, event: Event) {
  proved require @cluster.is_input_to(event, at)
  claim keeps_timers(@agenda.items(), (old @agenda).items())
  claim every id, member in @cluster.offices {
    member.round == (old @cluster).offices[id].round
      or is_scheduled(@agenda.items(), timer_of(member))
  }

  first_sent = @cluster.next_message
  old_round = @cluster.offices[at].round
  @cluster.apply(event)

  for id in first_sent..@cluster.next_message { @transmit(id) }

  round = @cluster.offices[at].round
  if round != old_round { @start_timer(Timer { office: at, round }) }
}

fn Simulation.transmit(edit self, id: MessageId) {
  delay = if @envelope(id).is_local() { 0 } else { @rng.between(1, @network.max_delay) }
  @schedule(delay, :arrive(id))
}

fn Simulation.start_timer(edit self, timer: Timer) { @schedule(@network.timeout(), :expire(timer)) }

// Draws whether a fault strikes this message.
fn Simulation.suffers(edit self, envelope: Envelope, chance: Percent) -> Bool {
  not envelope.is_local() and @rng.below(100) < chance
}

fn Simulation.envelope(self, id: MessageId) -> Envelope {
  @cluster.in_flight.get(id) else panic("a message is in flight until its last arrival")
}

fn Simulation.is_up(self, at: OfficeId) -> Bool { @cluster.offices[at].is_up }
