// Reordering or dropping regulators. Parts name their supplies by position, so those have to
// follow.
import ./parts { Regulator, Supply }
import ./phone { Phone }

// The regulators' positions, with those of `root` and all that it feeds at the end.
pub fn with_branch_last(phone: Phone, root: Size) -> List<Size> {
  all = List<Size>.filled_by(phone.regulators.size, index => index)
  all.sorted_by(index => phone.feeds(:regulator(root), :regulator(index)))
}

// The phone with just the regulators at `positions`, in that order. Each has to come after its
// supply, and one that's left out mustn't feed anything.
pub fn keep_regulators(phone: Phone, positions: [Size]) -> Phone {
  var design = phone.design()
  design.regulators = positions.map(index => Regulator {
    ..phone.regulators[index],
    supply: new_supply(positions, phone.regulators[index].supply),
  })

  for edit component in design.components {
    component.supply = new_supply(positions, component.supply)
  }

  Phone.of(design) else panic("a regulator was put before its supply")
}

pub fn new_position(positions: [Size], index: Size) -> Size {
  positions.find(index) else panic("a regulator that's in use was left out")
}

pub fn new_supply(positions: [Size], supply: Supply) -> Supply {
  :regulator(index) = supply else return :battery
  :regulator(new_position(positions, index))
}
