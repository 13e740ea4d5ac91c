// What a rewiring does to the battery's life, which is endless if the phone draws nothing.

// `minutes` is negative for a loss. `from_endless` has the minutes that the life comes down to.
pub type LifeChange = minutes(Int) | to_endless | from_endless(Int)

pub const no_change = LifeChange.minutes(0)

// None is an endless life.
pub fn LifeChange.between(before: Int?, after: Int?) -> LifeChange {
  match (before, after) {
    (some(was), some(now)) => :minutes(now - was)
    (some(_), none) => :to_endless
    (none, some(now)) => :from_endless(now)
    (none, none) => no_change
  }
}

// A key to sort by, which puts the longest life first.
pub fn LifeChange.ranking(self) -> (Int, Int) {
  match self {
    :to_endless => (-1, 0)
    :minutes(minutes) => (0, -minutes)
    :from_endless(life) => (1, -life)
  }
}

pub fn LifeChange.beats(self, other: LifeChange) -> Bool {
  claim result == match (self, other) {
    (:minutes(mine), :minutes(theirs)) => mine > theirs
    (:from_endless(mine), :from_endless(theirs)) => mine > theirs
    (_, :to_endless) | (:from_endless(_), _) => false
    else => true
  }

  @ranking() < other.ranking()
}

// Whether the life is longer by a minute or more.
pub fn LifeChange.is_a_gain(self) -> Bool {
  claim result == (self == :to_endless or (self is :minutes(minutes) and minutes >= 1))

  @beats(no_change)
}

pub fn LifeChange.is_a_loss(self) -> Bool {
  claim result == (self is :from_endless(_) or (self is :minutes(minutes) and minutes < 0))

  no_change.beats(self)
}
