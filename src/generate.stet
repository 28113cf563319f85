// Makes up a scenario from a seed.
import cli
import random
import ./catalog { Catalog, Content }
import ./office { Correction }
import ./scenario { Scenario, Step, Time, are_all_submitted }

// This limit is only for `random`. A script can name any number of offices.
pub type RandomOfficeCount = Int where 1 <= it <= 100_000
pub type Share = Int where 0 <= it <= 100

pub data Shape {
  offices: RandomOfficeCount = 5,  // how many offices there are
  corrections: Size = 10,          // how many corrections are submitted
  notices: Share = 0,              // percent of them that withdraw or replace another
  crashes: Size = 3,               // how many times an office crashes and restarts
  span: Time = 200,                // the milliseconds within which all that happens
}

pub Shape is cli.Cli

const cities: List<Text> = [
  "Leeds", "Lyon", "Osaka", "Porto", "Quito", "Tartu", "Perth", "Accra", "Pune",
]

const garments: List<Text> = ["Coat", "Shirt", "Dress", "Jacket", "Blouse", "Robe", "Tunic"]

const fixes: List<Text> = [
  "cut two of the collar, not one",
  "the seam allowance is 1.5 cm",
  "the sleeve's notch is missing",
  "place the back on the fold",
  "the grainline is reversed on the yoke",
  "buy 2.4 m of fabric, not 2.1 m",
  "sew the darts before the side seams",
  "the pocket sits 2 cm lower",
  "sizes 12 and 14 are swapped",
]

// Every step falls within the span, and every office that crashes restarts.
pub fn scenario_for(shape: Shape, seed: Int) -> Scenario {
  claim result.submits_targets()

  // This is a stream of its own, so that it has no bearing on what the network draws.
  var rng = random.stream(seed, 1)
  var steps = List<Step>(), wordings = List<Text>()

  submission_times = List.filled_by(shape.corrections, _ => Time(rng.between(0, shape.span)))
  for correction, time in submission_times.sorted() {
    invariant wordings.size == correction and are_all_submitted(steps, wordings.size)

    wordings.push("{pick(edit rng, garments)} {101 + correction}: {pick(edit rng, fixes)}")
    steps.push(Step { time, office: rng.below(shape.offices), action: :submit(correction) })
  }

  // An office goes down and comes up in turn, at an even number of times.
  var turns = List.filled(shape.offices, List<Time>())
  for _ in 0..shape.crashes {
    edit times = turns[rng.below(shape.offices)]
    for _ in 0..2 { times.push(rng.between(0, shape.span)) }
  }

  for at, times in turns {
    invariant are_all_submitted(steps, wordings.size)

    for turn, time in times.sorted() {
      steps.push(Step { time, office: at, action: if turn % 2 == 0 { :crash } else { :restart } })
    }
  }

  steps.sort_by(step => step.time)
  corrections = with_notices(wordings, shape.notices, seed)
  Scenario { offices: List.filled_by(shape.offices, office_name), corrections, steps }
}

// Makes a correction of each wording. They're submitted in this order, so a notice can name any
// earlier one but a withdrawal.
fn with_notices(wordings: [Text], share: Share, seed: Int) -> Catalog {
  claim result.size == wordings.size

  // With a stream of its own, the share of notices changes nothing else in the scenario.
  var rng = random.stream(seed, 2)
  var contents = List<Content>(), targets = List<Correction>(), withdrawn = Set<Correction>()
  for correction, wording in wordings {
    var content = Content.original(wording)
    if rng.below(100) < share and rng.choice(targets) is some(target) {
      // Nothing is withdrawn twice, since that would be the same notice under two numbers.
      is_withdrawal = rng.below(2) == 0 and withdrawn.add(target)
      content = if is_withdrawal { :withdrawal(target) } else { :replacement(target, wording) }
    }

    if content is not :withdrawal(_) { targets.push(correction) }
    contents.push(content)
  }

  // allow(slow-guard): This runs once.
  contents
}

fn pick(edit rng: random.Rng, choices: [Text]) -> Text { choices[rng.below(choices.size)] }

fn office_name(at: Size) -> Text {
  city = cities[at % cities.size]
  if at < cities.size { city } else { "{city}-{at / cities.size + 1}" }
}
