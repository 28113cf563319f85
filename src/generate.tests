import ./script

type Few = Size where 1 <= it <= 30

test "a scenario has the shape asked for, and leaves every office up" (
  offices: Few,
  corrections: u8,
  notices: Share,
  crashes: u8,
  span: Time,
  seed: Int,
) {
  made = scenario_for(Shape { offices, corrections, notices, crashes, span }, seed)
  expect Set.of(made.offices).size == offices and Set.of(made.corrections).size == corrections
  expect made.steps.count(step => step.action is :crash) == crashes

  var down = Set<Size>(), submitted = Set<Size>()
  for step in made.steps {
    expect step.time <= span and step.office < offices
    match step.action {
      :submit(correction) => expect correction == submitted.size and submitted.add(correction)
      :cancel(_) => panic("random makes no cancels")
      :crash => expect down.add(step.office)
      :restart => expect down.swap_remove(step.office)
    }
  }

  expect down.is_empty() and submitted.size == corrections
}

test "each seed makes up its own submissions and crashes" {
  // This is large enough that two seeds won't agree on any part by chance.
  shape = Shape { offices: 30, corrections: 30, crashes: 30 }
  seeds = List.filled_by(200, n => n - 100) + [1 << 32, Int.min_value(), Int.max_value()]
  made = seeds.map(seed => scenario_for(shape, seed))
  expect Set.of(made.map(one => one.corrections)).size == seeds.size

  submissions = made.map(one => one.steps.filter(step => step.action is :submit(_)))
  crashes = made.map(one => one.steps.filter(step => step.action is :crash))
  for runs in [submissions, crashes] {
    expect Set.of(runs.map(steps => steps.map(step => step.time))).size == seeds.size
    expect Set.of(runs.map(steps => steps.map(step => step.office).sorted())).size == seeds.size
  }
}

test "a script could give each scenario, notices and all" (
  corrections: u8,
  notices: Share,
  span: u8,
  seed: Int,
) {
  made = scenario_for(Shape { corrections, notices, span }, seed)
  var text = "offices {made.offices.join(" ")}"
  for step in made.steps {
    action = match step.action {
      :submit(c) => match made.corrections[c] {
        :original(wording) => "submits {wording}"
        :withdrawal(target) => "withdraws #{target + 1}"
        :replacement(target, wording) => "replaces #{target + 1} with {wording}"
      }
      :cancel(c) => "cancels #{c + 1}"
      :crash => "crashes"
      :restart => "restarts"
    }

    text.add("\n{step.time} {made.offices[step.office]} {action}")
  }

  expect script.parse(text) == made
  expect made.steps == scenario_for(Shape { corrections, span }, seed).steps
}

test "about the share asked for are notices, of both kinds" {
  (notices, least, most) = each((0, 0, 0), (1, 70, 130), (30, 2850, 3150), (100, 9999, 9999))
  made =
    scenario_for(Shape { corrections: 10_000, notices: Share(notices) }, each(1, 2)).corrections
  withdrawals = made.count(content => content is :withdrawal(_))
  replacements = made.count(content => content is :replacement(_, _))
  expect least <= withdrawals + replacements <= most
  expect min(withdrawals, replacements) >= least / 4
}
