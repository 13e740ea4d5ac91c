// Writing quantities for people to read, and reading the numbers that they type.
import ./rules/gains { LifeChange }

const prefixes = ["n", "µ", "m", "", "k"]

// Three significant figures, with the prefix that suits them. `billionths` is in nano-units.
fn with_prefix(billionths: F64, unit: Str) -> Text {
  if billionths == 0.0 { return "0 {unit}" }

  var value = billionths, step = 0
  while value >= 999.5 and step < prefixes.size - 1 { (value, step) = (value / 1000.0, step + 1) }

  "{three_figures(value)} {prefixes[step]}{unit}"
}

fn three_figures(value: F64) -> Text {
  value.to_fixed(if value >= 99.95 { 0 } else if value >= 9.995 { 1 } else { 2 })
}

pub fn power(nanowatts: F64) -> Text { with_prefix(nanowatts, "W") }

pub fn current(microamps: F64) -> Text { with_prefix(microamps * 1000.0, "A") }

// A current that someone entered, which is shown exactly.
pub fn rating(microamps: Int) -> Text {
  if microamps < 1000 { return "{microamps} µA" }
  if microamps < 1_000_000 { "{decimal(microamps, 3)} mA" } else { "{decimal(microamps, 6)} A" }
}

pub fn voltage(millivolts: Int) -> Text { "{decimal(millivolts, 3)} V" }

pub fn percent(fraction: F64) -> Text {
  if 0.0 < fraction < 0.005 { "<1%" } else { "{(fraction * 100.0).to_fixed(0)}%" }
}

pub fn multiple(ratio: F64) -> Text { "{ratio.to_fixed(if ratio < 9.95 { 1 } else { 0 })}×" }

pub fn duration(minutes: Int) -> Text {
  (hours, rest) = (minutes / 60, minutes % 60)
  if hours == 0 { return "{rest} min" }
  if hours >= 100 { return "{(hours / 24).with_commas()} d {hours % 24} h" }
  if rest == 0 { "{hours} h" } else { "{hours} h {rest} min" }
}

// None is the life of a phone that draws nothing.
pub fn life(minutes: Int?) -> Text { duration(minutes else return "Endless") }

pub fn gain(change: LifeChange) -> Text {
  match change {
    :minutes(minutes) => {
      sign = if minutes > 0 { "+" } else if minutes < 0 { "−" } else { "±" }
      "{sign}{duration(minutes.abs())}"
    }
    :to_endless => "Endless life"
    :from_endless(minutes) => "Down to {duration(minutes)}"
  }
}

// Writes a count of 10^-places units with no zeros on its end, so (1800, 3) is "1.8".
pub fn decimal(units: Int, places: Int) -> Text {
  scale = 10.pow(places)
  if units % scale == 0 { return "{units / scale}" }
  if units % 10 == 0 { return decimal(units / 10, places - 1) }
  "{units / scale}.{(units % scale).zero_pad(places)}"
}

// The reverse of `decimal`. It's none for anything finer than `places` can hold, and for a comma,
// which could be a decimal mark or could separate thousands.
pub fn read_decimal(text: Str, places: Int) -> Int? {
  (whole, after_point) = text.trim().cut('.')
  fraction = after_point else ""
  if fraction.size > places or whole.size + fraction.size == 0 { return none }
  "{whole}{fraction.pad_end(places, fill: '0')}".parse_digits(10)
}

// "A", "A and B", or "A, B and C".
pub fn listed(names: [Text]) -> Text {
  last = names.last() else return ""
  if names.size == 1 { last } else { "{names[..names.size - 1].join(", ")} and {last}" }
}
