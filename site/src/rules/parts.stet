// The things that a phone is made of.
import ./curve { Curve }
import ./units { InputRange, Microamps, Millivolts, Minutes, VoltageRange, highest_current }

pub const longest_name = 60
pub const largest_capacity = 50_000

// An id stays with its part through every edit, which a position in a list doesn't.
pub type Id = Int where 0 <= it <= 1_000_000
pub type Name = Text where 1 <= it.size <= longest_name
pub type MilliampHours = Int where 1 <= it <= largest_capacity

// A regulator's idle current or a component's off current, in microamps. Either may be 0.
pub type BackgroundCurrent = Int where 0 <= it <= highest_current

// Where a part gets its power. A regulator is named by its position in the phone's list.
pub type Supply = battery | regulator(Size)

// The battery is 0, and the regulators follow it.
pub fn Supply.rank(self) -> Int {
  match self {
    :battery => 0
    :regulator(index) => index + 1
  }
}

// Whether this is the battery, or a regulator that's earlier in the list than `position`.
pub fn Supply.is_before(self, position: Size) -> Bool { @rank() <= position }

// Something that has a supply, by its position in the phone's list of its kind.
pub type Part = component(Size) | regulator(Size)

pub data Battery { capacity: MilliampHours, voltage: Millivolts, limit: Microamps }

pub table Kind | label: Str {
  buck         | "Buck"
  boost        | "Boost"
  linear       | "Linear"
}

// `idle` is drawn from the regulator's input whenever it's awake, on top of what `curve` loses. A
// linear regulator ignores its curve, and keeps it in case its kind is changed back.
pub data Regulator {
  id: Id,
  name: Name,
  supply: Supply,
  kind: Kind,
  voltage: Millivolts,
  limit: Microamps,
  idle: BackgroundCurrent,
  curve: Curve,
  input: InputRange = InputRange {},
  is_pinned: Bool = false,
}

// What a component does in one activity. It remembers its current while it's off.
pub data Draw { is_awake: Bool, current: Microamps }

// `draws` has an entry for each of the phone's activities. `off_current` is what it leaks while
// it's off, if its supply is giving a voltage.
pub data Component {
  id: Id,
  name: Name,
  supply: Supply,
  range: VoltageRange,
  draws: List<Draw>,
  is_pinned: Bool = false,
  off_current: BackgroundCurrent = 0,
}

pub data Activity { id: Id, name: Name, minutes: Minutes }
