import ./example
import ./rules/samples { boost, buck, linear, sensor, small_phone }

test "activities are named in the shortest way" {
  phone = example.phone()
  expect during(phone, [0, 2]) == "in Standby and Browsing"
  expect during(phone, [0, 1, 2, 3, 4]) == "in everything but Photos"
  expect during(phone, [0, 1, 2, 3, 4, 5]) == "all day"
}

test "each kind of part says what voltage it needs" {
  parts = [Part.component(sensor), :regulator(buck), :regulator(boost), :regulator(linear)]
  expect parts.map(part => needed_voltage(small_phone(), part))
    == ["1.8 to 3.6 V", "more than 2 V", "less than 5 V", "at least 2.6 V"]
}

test "a current that's barely over its limit isn't rounded down to it" {
  expect overload("Buck", "Photos", 300_000.4, 300_000, "carries")
    == "Buck carries 300.001 mA in Photos, over its limit of 300 mA."
}
