// Reordering or dropping regulators. Parts name their supplies by position, so those have to
// follow.
import ./parts { Component, Regulator, Supply }
import ./phone { Phone }

// Whether `positions` has each of the first `count` positions once.
pub spec fn is_an_order(positions: [Size], count: Int) -> Bool {
  positions.size == count
    and positions.all_distinct(it => it)
    and (every index in positions { index < count })
    and every index in 0..count { positions.has(index) }
}

// Whether `was` and `now` are the same supply, before and after the regulators are rearranged.
pub spec fn follows(positions: [Size], was: Supply, now: Supply) -> Bool {
  match now {
    :battery => was == :battery
    :regulator(index) => index < positions.size and was == :regulator(positions[index])
  }
}

// Whether `after` has just the regulators at `positions`, and nothing else has changed.
pub spec fn is_rearranged(before: Phone, after: Phone, positions: [Size]) -> Bool {
  after.battery == before.battery
    and after.activities == before.activities
    and after.regulators.size == positions.size
    and after.components.size == before.components.size
    and (every index, now in after.regulators {
      before.regulators.get(positions[index]) is some(was)
        and now == Regulator { ..was, supply: now.supply }
        and follows(positions, was.supply, now.supply)
    })
    and every index, now in after.components {
      was = before.components[index]
      now == Component { ..was, supply: now.supply } and follows(positions, was.supply, now.supply)
    }
}

// The regulators' positions, with those of `root` and all that it feeds at the end.
pub fn with_branch_last(phone: Phone, root: Size) -> List<Size> {
  claim is_an_order(result, phone.regulators.size)

  all = List<Size>.filled_by(phone.regulators.size, index => index)
  all.sorted_by(index => phone.feeds(:regulator(root), :regulator(index)))
}

// The phone with just the regulators at `positions`, in that order. Each has to come after its
// supply, and one that's left out mustn't feed anything.
pub fn keep_regulators(phone: Phone, positions: [Size]) -> Phone {
  claim is_rearranged(phone, result, positions)

  var design = phone.design()
  design.regulators = positions.map(index => Regulator {
    ..phone.regulators[index],
    supply: new_supply(positions, phone.regulators[index].supply),
  })

  for edit component in design.components {
    component.supply = new_supply(positions, component.supply)
  }

  Phone.of(design) else panic("a regulator was put before its supply")
}

pub fn new_position(positions: [Size], index: Size) -> Size {
  positions.find(index) else panic("a regulator that's in use was left out")
}

pub fn new_supply(positions: [Size], supply: Supply) -> Supply {
  :regulator(index) = supply else return :battery
  :regulator(new_position(positions, index))
}

// The reverse of `new_supply`.
pub fn old_supply(positions: [Size], supply: Supply) -> Supply {
  :regulator(index) = supply else return :battery
  :regulator(positions[index])
}
