import ./samples { checked, photos, small_design, small_phone, standby }

test "the battery's life follows from the day's average power" {
  // Standby takes 11.7 mW for 23 hours, and photos take 1,655.45 mW for one. That's 1,924.55 mWh a
  // day, out of 4,000.
  day = Day(small_phone())
  expect day.energy_in(photos) == 1_655_450_000 * 60
  expect day.energy() == 1_924_550_000 * 60
  expect day.life() == 2992
  expect day.life_in(standby) == 20_512
}

test "a phone that draws nothing has no end to its life" {
  expect Day(checked(phone.Design { ..small_design(), components: [] })).life() is none
}
