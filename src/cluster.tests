import random
import ./catalog { Content }

// The first 40 corrections are originals. Then come 25 replacements, in lines of five, and five
// withdrawals.
fn content_of(c: Size) -> Content {
  match c {
    0..=39 => :original("")
    40..=64 => :replacement(Size(c - 5), "")
    else => :withdrawal(Size(c - 10))
  }
}

// Runs a cluster, and judges each sheet by the spec's words. It goes by the events and by the
// messages that it has seen, and keeps its own sets.
type Observer {
  cluster: Cluster,
  // What each office was given while it was up, less what it has cancelled.
  submitted: List<Set<Int>>,
  seen: List<Set<Int>>,  // What it has proposed, and what was in the messages that reached it.
  // What each office's current sheet has to include: all that it held when it began, and every
  // sheet that had been issued by then.
  due: List<Set<Int>?>,
  acceptors: Map<List<Size>, Set<OfficeId>> = Map(),
  sheets: List<Set<Int>> = [],
}

fn Observer.new(office_count: OfficeCount) -> Observer {
  Observer {
    cluster: Cluster(office_count, List.filled_by(70, content_of)),
    submitted: List.filled(office_count, Set<Int>()),
    seen: List.filled(office_count, Set<Int>()),
    due: List.filled(office_count, none),
  }
}

fn members(corrections: Corrections) -> Set<Int> { Set.of(corrections.list().map(c => Int(c))) }

// Returns an office's uncancelled submissions, and all that they lead to.
fn Observer.submitted_or_led_to(self, at: OfficeId) -> Set<Int> {
  var found = Set<Int>()
  for given in @submitted[at] {
    var next: Correction? = Correction(given)
    while next is some(c) {
      found.add(c)
      next = content_of(c).target()
    }
  }

  found
}

fn Observer.waiting(self, at: OfficeId) -> List<Correction> {
  @submitted_or_led_to(at).difference(@seen[at]).keys().map(c => Correction(c))
}

fn Observer.apply(edit self, event: Event) {
  var proposed: List<Size>? = none
  match event {
    :submit(at, correction) => if @cluster.offices[at].is_up { @submitted[at].add(correction) }
    :cancel(at, correction) => {
      can_cancel = @cluster.offices[at].is_up
        and @submitted[at].has(correction)
        and not @seen[at].has(correction)
      expect @cluster.can_cancel(at, correction) == can_cancel
      if can_cancel { _ = @submitted[at].swap_remove(correction) }
    }
    :deliver(id) => {
      envelope = @cluster.in_flight.get(id) else panic("not in flight")
      if envelope.message is :propose(_, proposal) { proposed = proposal.list() }
      if @cluster.offices[envelope.to].is_up
          and envelope.message is :propose(_, corrections) | :refuse(_, corrections) {
        @seen[envelope.to].add_all(members(corrections))
      }
    }
    :crash(at) => @due[at] = none
    :discard(_) | :timeout(_) | :restart(_) => {}
  }

  first_sent = @cluster.next_message
  @cluster.apply(event)
  for index in @sheets.size..@cluster.sheets.size { @judge(@cluster.sheets[index]) }

  for id in first_sent..@cluster.next_message {
    envelope = @cluster.in_flight.get(id) else panic("not in flight")
    if envelope.message is :accept(_) {
      accepted = proposed else panic("accepted what nobody proposed")
      @acceptors.get_or_insert(accepted, Set()).add(envelope.from)
    }

    if envelope.message is :propose(_, _) and @due[envelope.from] is none {
      @seen[envelope.from].add_all(@submitted_or_led_to(envelope.from))
      expect members(@cluster.offices[envelope.from].held) == @seen[envelope.from]
      var due = copy @seen[envelope.from]
      for sheet in @sheets { due.add_all(sheet) }
      @due[envelope.from] = due
    }
  }
}

fn Observer.judge(edit self, sheet: Sheet) {
  corrections = members(sheet.corrections)
  expect @sheets.all(other => other.has_all(corrections) or corrections.has_all(other))
  expect @due[sheet.issuer] is some(due) and corrections.has_all(due)
  struck_out = Set.of(sheet.corrections.list().filter_map(c => content_of(c).target()))
  expect corrections.all(c => struck_out.has(Size(c)) or @submitted.any(given => given.has(c)))
  expect corrections.all(
    c => content_of(Size(c)).target() is not some(named) or corrections.has(named)
  )
  expect @acceptors.get(sheet.corrections.list()) is some(acceptors)
    and 2 * acceptors.size > @submitted.size
  @due[sheet.issuer] = none
  @sheets.push(corrections)
}

// Leaves only a bare majority up, on a network that works, and expects their uncancelled
// submissions to be issued, with all that those lead to.
fn Observer.settle(edit self) {
  majority = @submitted.size / 2 + 1
  for at in 0..@submitted.size {
    @apply(if at < majority { :restart(at) } else { :crash(at) })
    @apply(:timeout(at))
  }

  while @cluster.in_flight.keys().min() is some(id) {
    @apply(:deliver(id))
    @apply(:discard(id))
  }

  for at in 0..majority {
    promised = @submitted_or_led_to(at)
    expect promised.is_empty() or @sheets.any(sheet => sheet.has_all(promised))
  }
}

// Applies random events, most of which deliver a message. Without cancels, more is left to issue.
fn Observer.stir(edit self, turns: Size, seed: u32, has_cancels: Bool) {
  var rng = random.new(seed)
  for _ in 0..turns {
    at = rng.below(@submitted.size)
    roll = rng.below(100)
    if roll < 84 and rng.choice(@cluster.in_flight.keys()) is some(id) {
      if roll < 78 { @apply(:deliver(id)) }
      if roll > 10 { @apply(:discard(id)) }
    } else {
      @apply(match rng.below(8) {
        0 => :crash(at)
        1..=3 => :restart(at)
        4 => :timeout(at)
        else => :submit(at, rng.below(70))
      })
    }

    // A cancel names what waits at its office, which has often just come, or else any correction.
    if has_cancels and rng.below(8) == 0 {
      if rng.below(2) == 0 { @apply(:submit(at, rng.below(70))) }
      @apply(:cancel(at, rng.choice(@waiting(at) + [rng.below(70)]) else panic("no choice")))
    }
  }
}

type Few = Size where 1 <= it <= 5

test "every rule holds, in whatever order things happen" (office_count: Few, seed: u32) {
  var observer = Observer(office_count)
  observer.stir(400, seed, has_cancels: each(true, false))
  observer.settle()
}

test "every rule holds among more offices" {
  var observer = Observer(each(6, 7, 9))
  observer.stir(3000, 1, has_cancels: each(true, false))
  expect observer.sheets.size >= 5
  observer.settle()
}

// Delivers the oldest message between two offices.
fn Observer.pass(edit self, from: OfficeId, to: OfficeId) {
  ids = @cluster.in_flight.filter((_, sent) => sent.from == from and sent.to == to).keys()
  id = ids.min() else panic("no such message")
  @apply(:deliver(id))
  @apply(:discard(id))
}

test "a slow answer makes the smaller sheet come out later, and they still nest" {
  var observer = Observer(3)
  observer.apply(:submit(0, 10))
  observer.apply(:submit(2, 20))
  for (from, to) in [(0, 0), (0, 0), (0, 1)] { observer.pass(from, to) }  // 1's answer is slow.

  // Office 2 is refused by office 1, and then accepted.
  for _ in 0..2 {
    for (from, to) in [(2, 2), (2, 2), (2, 1), (1, 2)] { observer.pass(from, to) }
  }

  observer.pass(1, 0)
  expect observer.cluster.sheets.map(sheet => sheet.corrections.list()) == [[10, 20], [10]]
}

test "a sheet begun after another was issued contains it, though its office never heard of it" {
  var observer = Observer(3)
  observer.apply(:submit(0, 10))
  for (from, to) in [(0, 0), (0, 0), (0, 1), (1, 0)] { observer.pass(from, to) }
  for event in [Event.crash(0), :crash(1), :restart(1), :submit(2, 20)] { observer.apply(event) }

  for _ in 0..2 {
    for (from, to) in [(2, 2), (2, 2), (2, 1), (1, 2)] { observer.pass(from, to) }
  }

  expect observer.cluster.sheets.map(sheet => sheet.corrections.list()) == [[10], [10, 20]]
}

// Returns three offices, of which the first is at work on correction 0.
fn at_work() -> Cluster {
  var cluster = Cluster(3, List.filled_by(70, content_of))
  cluster.apply(:submit(0, 0))
  cluster
}

test "a cancel takes back one correction at one office, and sends nothing" {
  var cluster = at_work()
  for (at, c) in [(1, 1), (0, 2), (0, 3), (1, 2)] { cluster.apply(:submit(at, c)) }

  sent = cluster.next_message
  cluster.apply(:cancel(0, 2))
  expect cluster.offices.map(member => member.owed.list()) == [[0, 3], [1, 2], []]
  expect cluster.cancelled.list() == [2] and cluster.next_message == sent
}

test "a correction waits just while it, or a notice that leads to it, has a submission" {
  // 60 replaces 55, and so on down to 35, and 65 withdraws 55.
  var cluster = at_work()
  for c in [40, 55, 60, 65] { cluster.apply(:submit(0, c)) }
  for c in [55, 60, 50] { cluster.apply(:cancel(0, c)) }
  expect cluster.owed_or_led_to().list() == [0, 35, 40, 45, 50, 55, 65]

  cluster.apply(:cancel(0, 65))
  expect cluster.owed_or_led_to().list() == [0, 35, 40]
  expect cluster.cancelled.list() == [55, 60, 65]
}

test "an office can cancel its own submission, and not what only a notice brought in" {
  var cluster = at_work()
  for (at, c) in [(0, 35), (0, 40), (1, 1), (1, 40)] { cluster.apply(:submit(at, c)) }
  expect cluster.can_cancel(0, 35) and not cluster.can_cancel(1, 35)
}

test "an office keeps what it had seen of a cancelled notice's targets, and begins no sheet for it" {
  var observer = Observer(3)
  observer.apply(:submit(0, 10))
  for (from, to) in [(0, 0), (0, 0), (0, 1)] { observer.pass(from, to) }  // 1's answer is slow.

  // Office 0 sees 40, which replaces 35, in a proposal from an office that then crashes for good.
  observer.apply(:submit(2, 40))
  observer.pass(2, 0)
  for event in [Event.crash(2), :submit(0, 45), :cancel(0, 45)] { observer.apply(event) }

  observer.settle()
  expect observer.cluster.sheets.map(sheet => sheet.corrections.list()) == [[10]]
  expect observer.cluster.offices[0].held.list() == [10, 35, 40]
}
