import random
import ./example
import ./rules/day { Day }
import ./rules/model
import ./rules/moves { try_move }
import ./rules/parts { Kind }
import ./rules/phone { Design }
import ./rules/samples {
  boost, buck, checked, largest_design, linear, photos, sensor, small_design, small_phone,
}
import ./rules/sketches { pick_supply }
import ./rules/units { InputRange, Millivolts, highest_voltage, lowest_voltage }

test "activities are named in the shortest way" {
  phone = example.phone()
  (always, but_photos) = ([true; 6], [true, true, true, true, true, false])
  expect during(phone, [0, 2], but_photos) == "in Standby and Browsing"
  expect during(phone, [0, 1, 2, 3, 4], but_photos) == "in everything but Photos"
  expect during(phone, [1, 2, 3, 4], but_photos) == "in everything but Photos"
  expect during(phone, [0, 1, 2, 3, 4, 5], always) == "all day"

  but_two = [true, true, true, false, false, true]
  expect during(phone, [0, 1, 2, 5], but_two) == "in everything but Video and Maps"
}

fn names_in(list: Str) -> List<Text> {
  list.replace(" and ", ", ").split_text(", ").list().map(name => Text(name))
}

// Reads the note that begins with `start` as a person would. `was` and `now` say whether that's
// true in each activity, before and after the move.
fn expect_true_note(notes: [Text], start: Str, design: Design, was: [Bool], now: [Bool]) {
  var changed = List<Text>(), exceptions = List<Text>()
  for index, activity in design.activities {
    if not now[index] { exceptions.push(activity.name) }
    if now[index] and not was[index] { changed.push(activity.name) }
  }

  said = notes.filter_map(note => note.strip_prefix("{start} ")?.strip_suffix("."))
  expect said.size == min(changed.size, 1)
  when = said.first() else return
  if when == "all day" {
    expect exceptions == []
  } else if when.strip_prefix("in everything but ") is some(list) {
    expect names_in(list) == exceptions
  } else {
    expect when.strip_prefix("in ").map(list => names_in(list)) == changed
  }
}

fn expect_true_notes(notes: [Text], before: Design, after: Design) {
  count = before.activities.size
  for index, regulator in before.regulators {
    for (verb, is_asleep) in [("can now sleep", true), ("has to wake", false)] {
      was = List.filled_by(count, it => model.sleeps(before, index, it) == is_asleep)
      now = List.filled_by(count, it => model.sleeps(after, index, it) == is_asleep)
      expect_true_note(notes, "{regulator.name} {verb}", before, was, now)
    }
  }
}

// Two components and few regulators, so that a move often changes the sleep of most of the day.
test "all that's said of a move's sleep is true of the model's phone" (seed: u32) {
  var rng = random.new(seed), before = largest_design()
  before.regulators.truncate(3)
  before.regulators[1].supply = :regulator(0)
  before.components.truncate(2)
  for edit component in before.components {
    component.supply = pick_supply(u8(rng.below(256)), before.regulators.size)
    odds = rng.float()
    for edit draw in component.draws { draw.is_awake = rng.chance(odds) }
  }

  day = Day(checked(before))
  for part in day.phone.parts() {
    for to in model.supplies(before) {
      :allowed(outcome) = try_move(day, part, to) else continue
      after = model.moved(before, part, to) else panic("the model refuses it")
      expect_true_notes(sleep_notes(outcome), before, after)
    }
  }
}

test "each kind of part says what voltage it needs" {
  parts = [Part.component(sensor), :regulator(buck), :regulator(boost), :regulator(linear)]
  expect parts.map(part => needed_voltage(small_phone(), part))
    == ["1.8 to 3.6 V", "more than 2 V", "less than 5 V", "at least 2.6 V"]
}

fn needs(index: Size, low: Millivolts?, high: Millivolts?) -> Text {
  needed_input(Regulator { ..small_phone().regulators[index], input: InputRange { low, high } })
}

test "a regulator needs whichever is stricter of its kind's rule and its range" {
  expect needs(buck, 2001, none) == "at least 2.001 V"
  expect needs(buck, 2000, 5500) == "more than 2 V and at most 5.5 V"
  expect needs(buck, 2500, 5500) == "2.5 to 5.5 V"
  expect needs(boost, 2500, 5000) == "at least 2.5 V and less than 5 V"
  expect needs(boost, none, 4999) == "at most 4.999 V"
  expect needs(linear, 1600, 5500) == "2.6 to 5.5 V"
  expect needs(linear, 3000, 3000) == "3 V"
}

test "each kind of regulator says why no supply can run it" {
  var design = small_design()
  design.regulators[buck].input = InputRange { high: 2000 }
  design.regulators[boost].input = InputRange { low: 5200, high: 5500 }
  design.regulators[linear].input = InputRange { high: 2000 }
  expect [buck, boost, linear].map(index => where_to_drop(checked(design), :regulator(index))) == [
    "Buck steps down, but its Highest input of 2 V isn't above its output of 2 V, so no supply can run it.",
    "Boost steps up, but its Lowest input of 5.2 V isn't below its output of 5 V, so no supply can run it.",
    "Linear drops at least 0.1 V, but its Highest input of 2 V isn't that far above its output of 2.5 V, so no supply can run it.",
  ]
  expect where_to_drop(checked(design), :component(sensor))
    == "Drop it on a supply of 1.8 to 3.6 V."
}

// Whether the model would run the sample's buck from a battery of any voltage at all.
fn has_a_voltage(take design: Design) -> Bool {
  var tried = design
  for voltage in lowest_voltage..=highest_voltage {
    tried.battery.voltage = voltage
    if model.has_its_voltage(tried, :regulator(buck)) { return true }
  }

  false
}

test "a voltage is asked for just if there is one, and otherwise two figures clash" {
  set_time_limit(120s)
  var design = small_design()
  (kind, output) = (Kind.all[each(0..3)], each(300, 301, 2000, 11_900, 11_901, 11_999, 12_000))
  ends = [-1, 0, 1, 99, 100].filter_map(step => Millivolts.of(output + step)).map(it => some(it))
    + [none, 300, 12_000]
  for low in ends {
    for high in ends {
      if (low else lowest_voltage) > (high else highest_voltage) { continue }
      input = InputRange { low, high }
      design.regulators[buck] = Regulator {
        ..design.regulators[buck],
        kind,
        voltage: output,
        input,
      }

      said = mismatch(checked(design), :regulator(buck), :battery)
      if has_a_voltage(design) {
        expect said.contains("needs") and not said.contains("no supply")
        continue
      }

      // A blank end leaves just the limit on every voltage to clash with.
      end = if kind == :boost {
        low.map(it => "Lowest input of {figures.voltage(it)}") else "lowest voltage of 0.3 V"
      } else {
        high.map(it => "Highest input of {figures.voltage(it)}") else "highest voltage of 12 V"
      }

      expect said.contains("no supply can run it") and not said.contains("needs")
      expect said.contains(end) and said.contains("its output of {figures.voltage(output)}")
    }
  }
}

test "a current that's barely over its limit isn't rounded down to it" {
  // That's 300,000.4 µA at 2.5 V.
  peak = Peak { supply: :regulator(linear), activity: photos, power: 750_001_000 }
  expect problem(small_phone(), :overload(peak))
    == "Linear carries 300.001 mA in Photos, over its limit of 300 mA."
}

test "a refusal names the supply that's overloaded, though the move would reorder the regulators" {
  // In Photos the boost would take 1,253.25 mW and the chip takes 200, at 2 V.
  (phone, part, to) = (small_phone(), Part.regulator(boost), Supply.regulator(buck))
  :refused(obstacle) = try_move(Day(phone), part, to) else panic("it's allowed")
  expect refusal(phone, part, to, obstacle)
    == "Buck would carry 727 mA in Photos, over its limit of 150 mA."
}
