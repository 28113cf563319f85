// Makes up a scenario from a seed.
import cli
import random
import ./catalog { Content }
import ./cluster { OfficeCount }
import ./scenario { Scenario, Step, Time }

pub data Shape {
  offices: OfficeCount = 5,  // how many offices there are
  corrections: Size = 10,    // how many corrections are submitted
  crashes: Size = 3,         // how many times an office crashes and restarts
  span: Time = 200,          // the milliseconds within which all that happens
}

pub Shape is cli.Cli

const cities: List<Text> = [
  "Leeds", "Lyon", "Osaka", "Porto", "Quito", "Tartu", "Perth", "Accra", "Pune",
]

const garments: List<Text> = ["Coat", "Shirt", "Dress", "Jacket", "Blouse", "Robe", "Tunic"]

const fixes: List<Text> = [
  "cut two of the collar, not one",
  "the seam allowance is 1.5 cm",
  "the sleeve's notch is missing",
  "place the back on the fold",
  "the grainline is reversed on the yoke",
  "buy 2.4 m of fabric, not 2.1 m",
  "sew the darts before the side seams",
  "the pocket sits 2 cm lower",
  "sizes 12 and 14 are swapped",
]

// Every step falls within the span, and every office that crashes restarts.
pub fn scenario_for(shape: Shape, seed: Int) -> Scenario {
  // This is a stream of its own, so that it has no bearing on what the network draws.
  var rng = random.stream(seed, 1)
  var steps = List<Step>(), corrections = List<Content>()

  submission_times = List.filled_by(shape.corrections, _ => Time(rng.between(0, shape.span)))
  for correction, time in submission_times.sorted() {
    wording = "{pick(edit rng, garments)} {101 + correction}: {pick(edit rng, fixes)}"
    corrections.push(:original(wording))
    steps.push(Step { time, office: rng.below(shape.offices), action: :submit(correction) })
  }

  // An office goes down and comes up in turn, at an even number of times.
  var turns = List.filled(shape.offices, List<Time>())
  for _ in 0..shape.crashes {
    edit times = turns[rng.below(shape.offices)]
    for _ in 0..2 { times.push(rng.between(0, shape.span)) }
  }

  for at, times in turns {
    for turn, time in times.sorted() {
      steps.push(Step { time, office: at, action: if turn % 2 == 0 { :crash } else { :restart } })
    }
  }

  steps.sort_by(step => step.time)
  Scenario { offices: List.filled_by(shape.offices, office_name), corrections, steps }
}

fn pick(edit rng: random.Rng, choices: [Text]) -> Text { choices[rng.below(choices.size)] }

fn office_name(at: Size) -> Text {
  city = cities[at % cities.size]
  if at < cities.size { city } else { "{city}-{at / cities.size + 1}" }
}
