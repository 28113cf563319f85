import ./catalog { Content }
import ./scenario { Action, Time }

const perfect = Network { loss: 0, repeats: 0, max_delay: 1 }

fn scenario_of(office_count: Size, steps: [(Time, OfficeId, Action)]) -> Scenario {
  Scenario {
    offices: List.filled(office_count, "office"),
    corrections: List.filled(900, Content.original("correction")),
    steps: steps.map(((time, at, action)) => Step { time, office: at, action }),
  }
}

// Returns each sheet's time, office and corrections, on a network that always takes 1 ms.
fn issues(
  office_count: Size,
  steps: [(Time, OfficeId, Action)],
) -> List<(Int, OfficeId, List<Size>)> {
  outcome = run(scenario_of(office_count, steps), perfect, 1, (_, _) => {})
  List.filled_by(outcome.issue_times.size, index => {
    sheet = outcome.cluster.sheets[index]
    (outcome.issue_times[index], sheet.issuer, sheet.corrections.list())
  })
}

test "a lone office is its own majority" {
  expect issues(1, [(5, 0, :submit(0)), (9, 0, :submit(1))]) == [(5, 0, [0]), (9, 0, [0, 1])]
}

test "an unopposed sheet takes one round trip" {
  expect issues(3, [(5, 1, :submit(0))]) == [(7, 1, [0])]
}

test "two offices that collide both issue the union" {
  expect issues(2, [(0, 0, :submit(0)), (0, 1, :submit(1))]) == [(4, 0, [0, 1]), (4, 1, [0, 1])]
}

test "with no majority, the run ends and nothing is issued" {
  expect issues(4, [(0, 2, :crash), (0, 3, :crash), (1, 0, :submit(0))]).is_empty()
}

test "a sheet waits out an outage, however long" {
  later: Time = 1 << 56  // Office 0 asks at 1 ms and every 3 ms after, and this is such a time.
  expect issues(2, [(later, 1, :restart), (0, 1, :crash), (1, 0, :submit(0))])
    == [(Int(later) + 2, 0, [0])]
}

test "a peer that's only ever up for a moment is still asked" {
  var steps: List<(Time, OfficeId, Action)> = [(0, 1, :crash), (0, 0, :submit(0))]
  for n in 1..=100 {
    steps.append([(Time(10 * n), 1, :restart), (Time(10 * n + 3), 1, :crash)])
  }

  // Office 0 asks every 3 ms, and what it sends at 9 ms arrives as the peer restarts.
  expect issues(2, steps) == [(11, 0, [0])]
}

test "steps for one time run as written, and ahead of that time's messages" {
  expect issues(3, [(5, 0, :crash), (5, 0, :submit(0)), (5, 0, :restart)]).is_empty()
  expect issues(3, [(5, 0, :submit(0)), (5, 0, :crash), (5, 0, :restart)]) == [(7, 0, [0])]
  expect issues(3, [(7, 0, :crash), (5, 0, :submit(0))]).is_empty()
  expect issues(3, [(8, 0, :crash), (5, 0, :submit(0))]) == [(7, 0, [0])]
}

test "an office that's down turns a submission away" {
  var last: Happening? = none
  scenario = scenario_of(3, [(0, 1, :crash), (1, 1, :submit(4))])
  outcome = run(scenario, perfect, 1, (_, happening) => { last = happening })
  expect last == :turned_away(1, 4)
    and outcome.cluster.offices.all(member => member.submitted.is_empty())
}

test "what a notice leads to goes on its sheet, but isn't a submission and has no timeline line" {
  // Office 2 is down, so it turns 1 away, and 0 is left waiting there.
  steps: List<(Time, OfficeId, Action)> = [
    (0, 2, :submit(0)),
    (0, 2, :crash),
    (1, 2, :submit(1)),
    (5, 0, :submit(3)),
  ]
  scenario = Scenario {
    ..scenario_of(3, steps),
    corrections: [:original("a"), :replacement(0, "b"), :original("c"), :withdrawal(1)],
  }

  var played = 0
  outcome = run(scenario, Network { ..perfect, max_delay: 50 }, 1, (_, happening) => {
    if happening is :played(_) { played += 1 }
  })

  expect outcome.cluster.sheets.map(sheet => sheet.corrections.list()) == [[0, 1, 3]]
  expect outcome.cluster.offices.map(member => member.submitted.list()) == [[3], [], [0]]
  expect played == 3
}

test "the network loses and repeats about as many messages as it's told to" {
  steps = List.filled_by(500, n => (Time(n * 100), OfficeId(0), Action.submit(0)))
  var lost = 0, delivered = 0
  lossy = Network { loss: 25, repeats: 0, max_delay: 1 }
  _ = run(scenario_of(2, steps), lossy, 1, (_, happening) => {
    if happening is :lost(_) { lost += 1 }
    if happening is :delivered(envelope) and not envelope.is_local() { delivered += 1 }
  })

  expect 20 <= 100 * lost / (lost + delivered) <= 30

  var proposals = 0
  _ = run(scenario_of(2, steps), Network { ..perfect, repeats: 50 }, 1, (_, happening) => {
    if happening is :delivered(Envelope { to: 1, .. }) { proposals += 1 }
  })

  expect 900 <= proposals <= 1100
}

test "an office's messages to itself are instant, and never lost or repeated" (
  network: Network,
  seed: Int,
) {
  var times = List<Int>()
  _ = run(scenario_of(1, [(5, 0, :submit(0))]), network, seed, (time, _) => times.push(time))
  expect times == [5, 5, 5, 5]  // The submission, its proposal, the answer and the sheet.
}

test "a message takes from 1 ms to the longest delay" {
  steps = List.filled_by(100, n => (Time(n * 100), OfficeId(0), Action.submit(0)))
  var delays = Set<Int>()
  _ = run(scenario_of(2, steps), Network { ..perfect, max_delay: 4 }, 1, (time, happening) => {
    if happening is :delivered(Envelope { to: 1, .. }) { delays.add(time % 100) }
  })

  expect delays.keys().sorted() == [1, 2, 3, 4]
}

test "a silent peer is asked again after twice the longest delay, plus 1 ms" {
  var arrivals = List<Int>()
  network = Network { loss: 95, repeats: 0, max_delay: 5 }
  _ = run(scenario_of(2, [(0, 0, :submit(0))]), network, 1, (time, happening) => {
    if happening is :delivered(sent) | :lost(sent) and sent.to == 1 { arrivals.push(time) }
  })

  expect arrivals.size >= 20
  for asked, time in arrivals { expect 1 <= time - 11 * asked <= 5 }
}

test "sheets keep coming under a steady stream of submissions" {
  steps = List.filled_by(900, n => (Time(n), OfficeId(n % 3), Action.submit(n)))
  outcome = run(scenario_of(3, steps), Network { ..perfect, max_delay: 10 }, 1, (_, _) => {})
  expect outcome.issue_times.count(time => time < 900) >= 20
}

type Few = Size where 1 <= it <= 5
type Move = submit(u8) | crash | restart

test "once a majority are up, each office that's up issues all that it took" (
  office_count: Few,
  moves: List<(u8, u8, Move)>,
  network: Network,
  seed: Int,
) {
  steps = moves.map(((time, at, move)) => {
    action: Action = match move {
      :submit(correction) => :submit(correction)
      :crash => :crash
      :restart => :restart
    }

    (Time(time), OfficeId(Int(at) % office_count), action)
  })

  var taken = List<(OfficeId, Correction)>(), latest = 0
  outcome = run(scenario_of(office_count, steps), network, seed, (time, happening) => {
    expect time >= latest
    latest = time
    if happening is :played(Step { office: at, action: :submit(correction), .. }) {
      taken.push((at, correction))
    }
  })

  offices = outcome.cluster.offices
  expect outcome.cluster.in_flight.is_empty()
  if 2 * offices.count(member => member.is_up) <= office_count { return }
  for (at, correction) in taken {
    expect not offices[at].is_up
      or outcome.cluster.sheets.any(
        sheet => sheet.issuer == at and sheet.corrections.has(correction)
      )
  }
}

// Office 0 has one correction, and each turn is a time at which one of its peers crashes or
// restarts. It can't know which are down, so their outages have no bearing on when it asks them.
test "a silent peer is asked on time whenever it could hear, whatever its outages" (
  peer_count: Few,
  turns: List<(u8, u8)>,
  start: u8,
  max_delay: Few,
  loss: Percent,
  seed: Int,
) {
  var steps: List<(Time, OfficeId, Action)> = [(start, 0, :submit(0))]
  var is_up = List.filled(peer_count + 1, [false; 300])
  for peer in 1..=peer_count { steps.push((0, peer, :crash)) }
  for (time, which) in turns.sorted() {
    peer = 1 + Int(which) % peer_count
    was_up = is_up[peer][time]
    steps.push((time, peer, if was_up { :crash } else { :restart }))
    for later in Int(time)..300 { is_up[peer][later] = not was_up }
  }

  // When each proposal got to its peer or was lost, and until when each answer was awaited.
  var arrivals = Set<(Int, Int)>(), awaited_until = List.filled(peer_count + 1, 290)
  network = Network { loss, repeats: 0, max_delay: Delay(max_delay) }
  _ = run(scenario_of(peer_count + 1, steps), network, seed, (time, happening) => {
    match happening {
      :delivered(sent) | :lost(sent) if sent.to != 0 => arrivals.add((sent.to, time))
      :delivered(answer) => awaited_until[answer.from] = min(awaited_until[answer.from], time)
      :issued(_) => for edit until in awaited_until { until = min(until, time) }
      else => {}
    }
  })

  wait = 2 * max_delay + 1
  for (_, time) in arrivals { expect 1 <= (time - start) % wait <= max_delay }
  for peer in 1..=peer_count {
    for asked in Int(start)..awaited_until[peer] by wait {
      times = List.filled_by(max_delay, delay => asked + 1 + delay)
      if times.any(time => is_up[peer][time]) {
        expect times.any(time => arrivals.has((peer, time)))
      }
    }
  }
}

// Makes up a busy run over a few corrections and notices, with outages. Its many cancels fall at
// any time and office, whatever was submitted there.
fn scenario_with_scattered_cancels(office_count: Size, seed: u32) -> Scenario {
  var rng = random.new(seed)
  steps = List.filled_by(60, _ => {
    action: Action = match rng.below(12) {
      0 => :crash
      1..=2 => :restart
      3..=6 => :submit(rng.below(8))
      else => :cancel(rng.below(8))
    }

    (Time(rng.below(80)), OfficeId(rng.below(office_count)), action)
  })

  originals = List.filled(4, Content.original("correction"))
  notices: List<Content> = [
    :replacement(0, "a"),
    :replacement(0, "b"),
    :replacement(4, "c"),
    :withdrawal(6),
  ]
  Scenario { ..scenario_of(office_count, steps), corrections: originals + notices }
}

// Makes up a run in which most submissions are soon followed by a cancel at the same office. Most
// are notices, which often name a correction that's cancelled too.
fn scenario_with_prompt_cancels(office_count: Size, seed: u32) -> Scenario {
  var rng = random.new(seed)
  corrections = List.filled_by(24, c => match c % 4 {
    0 => Content.original("correction")
    1..=2 => :replacement(Size(c - 1 - rng.below(c % 4)), "replacement")
    else => :withdrawal(Size(c - 1 - rng.below(3)))
  })

  var steps = List<(Time, OfficeId, Action)>()
  for _ in 0..40 {
    (time, at, c) = (Time(rng.below(60)), OfficeId(rng.below(office_count)), rng.below(24))
    steps.push((time, at, :submit(c)))
    if rng.below(5) > 0 { steps.push((time + rng.below(12), at, :cancel(c))) }
    if rng.below(8) == 0 {
      steps.push((time + 1, at, if c < 8 { :crash } else { :restart }))
    }
  }

  Scenario { ..scenario_of(office_count, steps), corrections }
}

// What's drawn for each test of cancels.
type Trial { office_count: Few, seed: u32, loss: Percent }

// A test that calls this runs once for each kind of scenario.
fn Trial.each_scenario(self) -> Scenario {
  each(
    scenario_with_scattered_cancels(@office_count, @seed),
    scenario_with_prompt_cancels(@office_count, @seed),
  )
}

// Returns the cluster as the run leaves it.
fn Trial.play(self, scenario: Scenario, observe: fn(Int, Happening)) -> Cluster {
  run(scenario, Network { loss: @loss, repeats: 20, max_delay: 15 }, @seed, observe).cluster
}

// Each office's uncancelled submissions, and what it has issued, going only by the timeline.
type Tally {
  uncancelled: Set<(OfficeId, Correction)> = Set(),
  issued: Set<(OfficeId, Correction)> = Set(),
}

fn Tally.note(edit self, happening: Happening) {
  match happening {
    :played(Step { office: at, action: :submit(c), .. }) => @uncancelled.add((at, c))
    :played(Step { office: at, action: :cancel(c), .. }) => expect @uncancelled.swap_remove((at, c))
    :issued(sheet) => for c in sheet.corrections.list() { @issued.add((sheet.issuer, c)) }
    else => {}
  }
}

test "a run is the same without the steps that can't cancel" (trial: Trial) {
  scenario = trial.each_scenario()
  var steps = List<Step>(), with_them = List<(Int, Happening)>()
  ended = trial.play(scenario, (time, happening) => {
    if happening is not :not_cancelled(_, _) { with_them.push((time, happening)) }
    if happening is :played(step) { steps.push(step) }
    if happening is :turned_away(at, c) {
      steps.push(Step { time: Time(time), office: at, action: :submit(c) })
    }
  })

  var without = List<(Int, Happening)>()
  other = trial.play(Scenario { ..scenario, steps }, (time, happening) => {
    without.push((time, happening))
  })

  expect with_them == without
  expect ended.cancelled == other.cancelled
  expect ended.owed_or_led_to() == other.owed_or_led_to()
}

test "what's on a sheet or waiting is just the uncancelled submissions, and what they lead to" (
  trial: Trial,
) {
  scenario = trial.each_scenario()
  var tally = Tally {}
  ended = trial.play(scenario, (_, happening) => tally.note(happening))

  // Each office's uncancelled submissions, and all that they lead to.
  var promised = Set<(OfficeId, Correction)>()
  for (at, given) in tally.uncancelled {
    var next: Correction? = given
    while next is some(c) {
      promised.add((at, c))
      next = scenario.corrections[c].target()
    }
  }

  waiting = ended.owed_or_led_to()
  for c in 0..scenario.corrections.size {
    is_promised = promised.any(one => one.1 == c)
    expect is_promised == (waiting.has(c) or tally.issued.any(one => one.1 == c))
    expect is_promised == (waiting.has(c) or ended.offices.any(member => member.held.has(c)))
  }

  if 2 * ended.offices.count(member => member.is_up) > trial.office_count {
    expect promised.all(((at, c)) => not ended.offices[at].is_up or tally.issued.has((at, c)))
  }
}

test "what's in force was itself submitted at some office, and not cancelled there" (trial: Trial) {
  scenario = trial.each_scenario()
  var tally = Tally {}
  ended = trial.play(scenario, (_, happening) => tally.note(happening))

  for sheet in ended.sheets {
    for c in standing.on_sheet(scenario.corrections, sheet.corrections).in_force {
      expect tally.uncancelled.any(one => one.1 == c)
    }
  }
}
