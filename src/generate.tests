type Few = Size where 1 <= it <= 30

test "a scenario has the shape asked for, and leaves every office up" (
  offices: Few,
  corrections: u8,
  crashes: u8,
  span: Time,
  seed: Int,
) {
  made = scenario_for(Shape { offices, corrections, crashes, span }, seed)
  expect Set.of(made.offices).size == offices and Set.of(made.corrections).size == corrections
  expect made.steps.count(step => step.action is :crash) == crashes

  var down = Set<Size>(), submitted = Set<Size>()
  for step in made.steps {
    expect step.time <= span and step.office < offices
    match step.action {
      :submit(correction) => expect correction == submitted.size and submitted.add(correction)
      :crash => expect down.add(step.office)
      :restart => expect down.swap_remove(step.office)
    }
  }

  expect down.is_empty() and submitted.size == corrections
}
