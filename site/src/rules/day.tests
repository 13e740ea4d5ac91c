import ./model
import ./samples { checked, photos, small_design, small_phone, standby }
import ./sketches { Sketch }

test "the battery's life follows from the day's average power" {
  // Standby takes 11.7 mW for 23 hours, and photos take 1,655.45 mW for one. That's 1,924.55 mWh a
  // day, out of 4,000.
  day = Day(small_phone())
  expect day.energy_in(photos) == 1_655_450_000 * 60
  expect day.energy() == 1_924_550_000 * 60
  expect day.life() == 2992
  expect day.life_in(standby) == 20_512
}

test "a phone that draws nothing has no end to its life" {
  expect Day(checked(phone.Design { ..small_design(), components: [] })).life() is none
}

test "the battery's life, and each regulator's sleep, are the model's" (sketch: Sketch) {
  day = Day(sketch.phone())
  design = day.phone.design()
  expect day.life() == model.life(design)
  for regulator in 0..design.regulators.size {
    minutes = List.filled_by(design.activities.size, index => {
      if model.sleeps(design, regulator, index) { Int(design.activities[index].minutes) } else { 0 }
    })

    expect day.minutes_asleep(regulator) == minutes.sum()
  }
}
