test "a power has three figures, even where it rounds up to the next unit" {
  expect [0.0, 300.0, 56_000.0, 9_996_000.0, 999_600.0, 1_655_450_000.0].map(it => power(it))
    == ["0 W", "300 nW", "56.0 µW", "10.0 mW", "1.00 mW", "1.66 W"]
}

test "a rating is exact" {
  expect [20, 2400, 299_959, 1_200_000].map(it => rating(it))
    == ["20 µA", "2.4 mA", "299.959 mA", "1.2 A"]
}

test "a duration is in the units that suit it" {
  expect [0, 59, 60, 2992, 20_512].map(it => duration(it))
    == ["0 min", "59 min", "1 h", "49 h 52 min", "14 d 5 h"]
  expect [205, -3, 0].map(it => gain(:minutes(it))) == ["+3 h 25 min", "−3 min", "±0 min"]
  expect gain(:to_endless) == "Endless life" and gain(:from_endless(20_512)) == "Down to 14 d 5 h"
}

test "a number reads back as it was written" (units: u32) {
  for places in 0..=3 {
    expect read_decimal(decimal(units, places), places) == Int(units)
  }
}

test "a number is read only if there's no doubt about it" {
  expect [" 1.8 ", ".05", "2."].map(text => read_decimal(text, 3)) == [1800, 50, 2000]
  for text in ["", ".", "1,800", "-1", "1.0005", "1e3", "1.2.3", "99999999999999999999"] {
    expect read_decimal(text, 3) is none
  }
}

test "names are listed as in a sentence" {
  expect listed(["A"]) == "A" and listed(["A", "B", "C"]) == "A, B and C"
}
