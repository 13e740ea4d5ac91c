import ./samples { boost, buck, largest_design, linear, sensor, small_design, small_phone }

fn is_refused(damage: fn(edit Design)) -> Bool {
  var design = small_design()
  damage(edit design)
  Phone.of(design) is none
}

test "a design is refused unless it's one tree that fills a day" {
  expect not is_refused(it => it.components[sensor].supply = :regulator(buck))
  expect is_refused(it => it.components[sensor].supply = :regulator(3))
  expect is_refused(it => it.regulators[boost].supply = :regulator(linear))
  expect is_refused(it => it.regulators[boost].supply = :regulator(boost))
  expect is_refused(it => it.components[sensor].draws.truncate(1))
  expect is_refused(it => it.activities[0].minutes -= 1)
  expect is_refused(it => it.components[sensor].id = it.regulators[buck].id)
}

test "a design is refused if it has one part or activity too many" {
  full = largest_design()
  expect Phone.of(full) is not none
  regulators = full.regulators + [Regulator { ..full.regulators[0], id: 1 }]
  expect Phone.of(Design { ..full, regulators }) is none
  components = full.components + [Component { ..full.components[0], id: 1 }]
  expect Phone.of(Design { ..full, components }) is none
  activities = full.activities + [Activity { id: 1, name: "Extra", minutes: 0 }]
  expect Phone.of(Design { ..full, components: [], activities }) is none
}

test "a supply feeds itself and whatever is below it" {
  phone = small_phone()
  fed = phone.supplies().filter(supply => phone.feeds(:regulator(boost), supply))
  expect fed.map(supply => phone.name_of(supply)) == ["Boost", "Linear"]
  expect phone.supplies().all(supply => phone.feeds(:battery, supply))
}
