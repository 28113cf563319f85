// Plays a scenario on a cluster, with a simulated clock and a network that delays, loses and
// repeats messages. The same seed gives the same run.
import random
import ./cluster { Cluster, Event, MessageId }
import ./office { Correction, Envelope, OfficeId, Round, Sheet }
import ./scenario { Scenario, Step }

// At 100, a run would never end.
pub type Percent = Int where 0 <= it <= 99
pub type Delay = u32 where it >= 1

pub data Network { loss: Percent, repeats: Percent, max_delay: Delay }

pub type Happening =
  | played(Step)
  | turned_away(OfficeId, Correction)
  | delivered(Envelope)
  | lost(Envelope)  // By the network, or because its recipient was down.
  | issued(Sheet)

pub data Outcome {
  cluster: Cluster,
  issue_times: List<Int>,  // One for each of the cluster's sheets.
}

data Timer { office: OfficeId, round: Round }
type Task = play(Step) | arrive(MessageId) | expire(Timer)

// `order` settles ties, so that tasks for one time run in the order they were scheduled.
data Scheduled { time: Int, order: Int, task: Task }

fn is_sooner(a: Scheduled, b: Scheduled) -> Bool { (a.time, a.order) < (b.time, b.order) }

type Simulation {
  cluster: Cluster,
  network: Network,
  rng: random.Rng,
  now: Int = 0,
  agenda: Heap<Scheduled> = Heap(),
  scheduled_count: Int = 0,
  // The timers of offices that wait only for peers that are down. They rest until a restart, so
  // that a long outage takes no time to simulate, and one that's for good lets the run end.
  resting: List<Timer> = [],
  issue_times: List<Int> = [],
}

// Runs until nothing more can happen, and tells `observe` of each happening and its time.
pub fn run(
  scenario: Scenario,
  network: Network,
  seed: Int,
  observe: fn(Int, Happening),
) -> Outcome {
  var simulation = Simulation {
    cluster: Cluster(scenario.offices.size),
    network,
    rng: random.new(seed),
  }

  for step in scenario.steps { simulation.schedule(step.time, :play(step)) }

  while simulation.agenda.pop(is_sooner) is some(next) {
    simulation.now = next.time
    match next.task {
      :play(step) => observe(next.time, simulation.play(step))
      :arrive(id) => observe(next.time, simulation.arrive(id))
      :expire(timer) => simulation.expire(timer)
    }

    for sheet in simulation.cluster.sheets[simulation.issue_times.size..] {
      simulation.issue_times.push(next.time)
      observe(next.time, :issued(sheet))
    }
  }

  Outcome { cluster: take simulation.cluster, issue_times: take simulation.issue_times }
}

fn Simulation.schedule(edit self, wait: Int, task: Task) {
  @agenda.push(Scheduled { time: @now + wait, order: @scheduled_count, task }, is_sooner)
  @scheduled_count += 1
}

fn Simulation.play(edit self, step: Step) -> Happening {
  at = step.office
  match step.action {
    :submit(correction) => {
      if not @is_up(at) { return :turned_away(at, correction) }
      @apply(at, :submit(at, correction))
    }
    :crash => @apply(at, :crash(at))
    :restart => {
      @apply(at, :restart(at))
      for timer in replace(edit @resting, []) { @start_timer(timer) }
    }
  }

  :played(step)
}

fn Simulation.arrive(edit self, id: MessageId) -> Happening {
  envelope = @envelope(id)
  if not @is_up(envelope.to) or @suffers(envelope, @network.loss) {
    @cluster.apply(:discard(id))
    return :lost(envelope)
  }

  @apply(envelope.to, :deliver(id))
  if @suffers(envelope, @network.repeats) { @transmit(id) } else { @cluster.apply(:discard(id)) }
  :delivered(envelope)
}

fn Simulation.expire(edit self, timer: Timer) {
  owner = @cluster.offices[timer.office]
  attempt = owner.attempt else return
  if owner.round != timer.round { return }

  for peer, answer in attempt.answers {
    if answer is :waiting and @is_up(peer) {
      @apply(timer.office, :timeout(timer.office))
      @start_timer(timer)
      return
    }
  }

  @resting.push(timer)
}

// Applies an event at an office, transmits what that sends, and times any round that it starts.
fn Simulation.apply(edit self, at: OfficeId, event: Event) {
  first_sent = @cluster.next_message
  old_round = @cluster.offices[at].round
  @cluster.apply(event)

  for id in first_sent..@cluster.next_message { @transmit(id) }
  round = @cluster.offices[at].round
  if round != old_round { @start_timer(Timer { office: at, round }) }
}

fn Simulation.transmit(edit self, id: MessageId) {
  delay = if @envelope(id).is_local() { 0 } else { @rng.between(1, @network.max_delay) }
  @schedule(delay, :arrive(id))
}

// The timer outlasts the slowest proposal and answer, so it expires only after a loss.
fn Simulation.start_timer(edit self, timer: Timer) {
  @schedule(2 * Int(@network.max_delay) + 1, :expire(timer))
}

// Draws whether a fault strikes this message.
fn Simulation.suffers(edit self, envelope: Envelope, chance: Percent) -> Bool {
  not envelope.is_local() and @rng.below(100) < chance
}

fn Simulation.envelope(self, id: MessageId) -> Envelope {
  @cluster.in_flight.get(id) else panic("a message is in flight until its last arrival")
}

fn Simulation.is_up(self, at: OfficeId) -> Bool { @cluster.offices[at].is_up }
