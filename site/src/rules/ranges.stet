// Changing one end of the voltages that a part takes, which are a component's range or a
// regulator's input range. An end that's none is blank, which only a regulator's can be.
import ./edits { changed }
import ./parts { Part }
import ./phone { Phone }
import ./units { InputRange, Millivolts, VoltageRange }

pub type End = low | high

// Why an end can't be changed. `other` is the voltage of the other end, which is in the way.
pub data Crossing { typed: End, other: Millivolts }

pub fn ends_of(phone: Phone, part: Part) -> (Millivolts?, Millivolts?) {
  match part {
    :component(index) => (phone.components[index].range.low, phone.components[index].range.high)
    :regulator(index) => (phone.regulators[index].input.low, phone.regulators[index].input.high)
  }
}

spec fn end_at(phone: Phone, part: Part, end: End) -> Millivolts? {
  match (part, end) {
    (:component(index), :low) => phone.components[index].range.low
    (:component(index), :high) => phone.components[index].range.high
    (:regulator(index), :low) => phone.regulators[index].input.low
    (:regulator(index), :high) => phone.regulators[index].input.high
  }
}

pub fn with_end(phone: Phone, part: Part, end: End, voltage: Millivolts?) -> Phone {
  require part is :regulator(_) or voltage is not none
  spec old_low = end_at(phone, part, :low)
  spec old_high = end_at(phone, part, :high)
  claim fails == match end {
    :low => voltage is some(typed) and old_high is some(other) and typed > other
    :high => voltage is some(typed) and old_low is some(other) and typed < other
  }

  claim if succeeds { end_at(result, part, end) == voltage }
  claim if succeeds and end == :low { end_at(result, part, :high) == old_high }
  claim if succeeds and end == :high { end_at(result, part, :low) == old_low }

  var (low, high) = ends_of(phone, part)
  if end == :low { low = voltage } else { high = voltage }
  if low is some(lowest) and high is some(highest) and lowest > highest {
    fail Crossing { typed: end, other: if end == :low { highest } else { lowest } }
  }

  changed(phone, design => match (part, low, high) {
    (:regulator(index), _, _) => design.regulators[index].input = InputRange { low, high }
    (:component(index), some(lowest), some(highest)) => {
      design.components[index].range = VoltageRange { low: lowest, high: highest }
    }
    else => panic("a component's ends aren't blank")
  })
}
