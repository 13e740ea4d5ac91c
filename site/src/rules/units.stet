// Every quantity is a whole number of a small unit, so that sums are exact. A millivolt times a
// microamp is a nanowatt.

pub const lowest_voltage = 300
pub const highest_voltage = 12_000
pub const highest_current = 10_000_000
pub const minutes_a_day = 1440

pub type Millivolts = Int where lowest_voltage <= it <= highest_voltage
pub type Microamps = Int where 1 <= it <= highest_current
pub type Nanowatts = Int where 0 <= it
pub type NanowattMinutes = Int where 0 <= it
pub type Minutes = Int where 0 <= it <= minutes_a_day

// Why one end of a range can't be changed. It holds the other end, which is in the way.
pub type Crossing = above_highest(Millivolts) | below_lowest(Millivolts)

pub data VoltageRange { low: Millivolts, high: Millivolts } where low <= high

pub fn VoltageRange.has(self, voltage: Millivolts) -> Bool { @low <= voltage <= @high }

pub fn VoltageRange.with_low(self, low: Millivolts) -> VoltageRange {
  claim fails == (low > @high)
  claim if succeeds { result.low == low and result.high == @high }

  if low > @high { fail Crossing.above_highest(@high) }
  VoltageRange { ..self, low }
}

pub fn VoltageRange.with_high(self, high: Millivolts) -> VoltageRange {
  claim fails == (high < @low)
  claim if succeeds { result.low == @low and result.high == high }

  if high < @low { fail Crossing.below_lowest(@low) }
  VoltageRange { ..self, high }
}

// The voltages that a regulator takes. An end that's none is no limit.
pub data InputRange { low: Millivolts? = none, high: Millivolts? = none }
  where (low else lowest_voltage) <= (high else highest_voltage)

pub fn InputRange.has(self, voltage: Millivolts) -> Bool {
  (@low else lowest_voltage) <= voltage <= (@high else highest_voltage)
}

pub fn InputRange.with_low(self, low: Millivolts?) -> InputRange {
  claim fails == (low is some(typed) and @high is some(high) and typed > high)
  claim if succeeds { result.low == low and result.high == @high }

  if low is some(typed) and @high is some(high) and typed > high {
    fail Crossing.above_highest(high)
  }

  InputRange { ..self, low }
}

pub fn InputRange.with_high(self, high: Millivolts?) -> InputRange {
  claim fails == (high is some(typed) and @low is some(low) and typed < low)
  claim if succeeds { result.low == @low and result.high == high }

  if high is some(typed) and @low is some(low) and typed < low { fail Crossing.below_lowest(low) }
  InputRange { ..self, high }
}
