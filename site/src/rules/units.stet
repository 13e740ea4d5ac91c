// Every quantity is a whole number of a small unit, so that sums are exact. A millivolt times a
// microamp is a nanowatt.

pub const lowest_voltage = 300
pub const highest_voltage = 12_000
pub const highest_current = 10_000_000
pub const minutes_a_day = 1440

pub type Millivolts = Int where lowest_voltage <= it <= highest_voltage
pub type Microamps = Int where 1 <= it <= highest_current
pub type Nanowatts = Int where 0 <= it
pub type NanowattMinutes = Int where 0 <= it
pub type Minutes = Int where 0 <= it <= minutes_a_day

pub data VoltageRange { low: Millivolts, high: Millivolts } where low <= high

pub fn VoltageRange.has(self, voltage: Millivolts) -> Bool { @low <= voltage <= @high }

// The voltages that a regulator takes. An end that's none is no limit.
pub data InputRange { low: Millivolts? = none, high: Millivolts? = none }
  where (low else lowest_voltage) <= (high else highest_voltage)

pub fn InputRange.has(self, voltage: Millivolts) -> Bool {
  (@low else lowest_voltage) <= voltage <= (@high else highest_voltage)
}
