// A whole phone, whose wiring is always one tree with the battery at its root.
import ./parts { Activity, Battery, Component, Id, Part, Regulator, Supply }
import ./units { Microamps, Millivolts, minutes_a_day }

pub const max_regulators = 20
pub const max_components = 48
pub const max_activities = 10

// A phone as it's saved or edited, which nothing has checked yet.
pub data Design {
  battery: Battery,
  regulators: List<Regulator>,
  components: List<Component>,
  activities: List<Activity>,
}

pub type Phone {
  pub readonly battery: Battery,
  pub readonly regulators: List<Regulator>,
  pub readonly components: List<Component>,
  pub readonly activities: List<Activity>,
}
  // A component has room for just one supply, and this says that it's really there.
  claim every component in @components { component.supply.is_before(@regulators.size) }
  // A regulator comes after its supply, so every path upward ends at the battery.
  claim every index, regulator in @regulators { regulator.supply.is_before(index) }
  claim every component in @components { component.draws.size == @activities.size }
  claim @activities.sum(activity => activity.minutes) == minutes_a_day
  // A drag and a selection find their part by its id, so no two parts may share one.
  claim are_told_apart(@regulators, @components)

spec fn are_told_apart(regulators: [Regulator], components: [Component]) -> Bool {
  regulators.all_distinct(it => it.id)
    and components.all_distinct(it => it.id)
    and every regulator in regulators {
      every component in components { regulator.id != component.id }
    }
}

// Returns none if the design isn't a tree, or doesn't fill a day.
pub fn Phone.of(take design: Design) -> Phone? {
  claim if result is some(phone) { phone.design() == design }

  // A design isn't refused without a reason.
  claim (result is not none)
    == ((every index, regulator in design.regulators { regulator.supply.is_before(index) })
      and (every component in design.components {
        component.supply.is_before(design.regulators.size)
          and component.draws.size == design.activities.size
      })
      and design.activities.sum(activity => activity.minutes) == minutes_a_day
      and design.regulators.size <= max_regulators
      and design.components.size <= max_components
      and design.activities.size <= max_activities
      and design.ids().all_distinct(id => id))

  if not (design.is_a_tree() and design.fills_a_day()) { return none }
  if not (design.fits_the_page() and design.has_distinct_ids()) { return none }
  Design { battery, regulators, components, activities } = take design
  Phone { battery, regulators, components, activities }
}

pub fn Phone.design(self) -> Design {
  Design {
    battery: @battery,
    regulators: @regulators,
    components: @components,
    activities: @activities,
  }
}

// A phone is saved as its design, which is checked again as it's read.
pub Phone is StandIn {
  rejection = "must be wired as one tree, with activities that fill a day"

  fn stand_in(self) -> Design { @design() }
  fn from_stand_in(take design: Design) -> Phone? { Phone.of(design) }
}

fn Design.is_a_tree(self) -> Bool {
  for index, regulator in @regulators {
    if not regulator.supply.is_before(index) { return false }
  }

  @components.all(component => component.supply.is_before(@regulators.size))
}

fn Design.fills_a_day(self) -> Bool {
  @activities.sum(activity => Int(activity.minutes)) == minutes_a_day
    and @components.all(component => component.draws.size == @activities.size)
}

fn Design.fits_the_page(self) -> Bool {
  @regulators.size <= max_regulators
    and @components.size <= max_components
    and @activities.size <= max_activities
}

fn Design.has_distinct_ids(self) -> Bool {
  claim result == @ids().all_distinct(id => id)
  claim if result { are_told_apart(@regulators, @components) }

  ids = @ids()
  Set.of(ids).size == ids.size
}

pub fn Design.ids(self) -> List<Id> {
  @regulators.map(it => it.id) + @components.map(it => it.id) + @activities.map(it => it.id)
}

pub fn Phone.supplies(self) -> List<Supply> {
  claim result.size == @regulators.size + 1
    and every rank, supply in result { supply.rank() == rank }
  claim every supply: Supply { result.has(supply) == supply.is_before(@regulators.size) }

  List<Supply>.filled_by(@regulators.size + 1, rank => {
    if rank == 0 { :battery } else { :regulator(rank - 1) }
  })
}

pub fn Phone.parts(self) -> List<Part> {
  claim result.size == @regulators.size + @components.size
  claim every index in 0..@regulators.size { result[index] == :regulator(index) }
  claim every index in 0..@components.size { result[@regulators.size + index] == :component(index) }

  List<Part>.filled_by(@regulators.size, index => :regulator(index))
    + List<Part>.filled_by(@components.size, index => :component(index))
}

// What's wired straight to a supply, with the regulators first.
pub fn Phone.parts_on(self, supply: Supply) -> List<Part> {
  @parts().filter(part => @supply_of(part) == supply)
}

// The components that are awake somewhere below a supply.
pub fn Phone.awake_below(self, source: Supply, activity: Size) -> List<Component> {
  require activity < @activities.size

  // A regulator's panel calls it asleep if this is empty, so none may be missed.
  claim every component in @components {
    result.has(component)
      == (component.draws[activity].is_awake and @feeds(source, component.supply))
  }

  claim every component in result { @components.has(component) }

  @components.filter(it => it.draws[activity].is_awake and @feeds(source, it.supply))
}

// A box in the diagram, named in a way that outlasts changes to the phone.
pub type Node = battery | part(Id)

pub fn Phone.part_at(self, node: Node) -> Part? {
  @parts().first_where(part => node == :part(@id_of(part)))
}

pub fn Phone.supply_at(self, node: Node) -> Supply? {
  @supplies().first_where(supply => node == @node_of(supply))
}

pub fn Phone.node_of(self, supply: Supply) -> Node {
  :regulator(index) = supply else return :battery
  :part(@regulators[index].id)
}

pub fn Phone.id_of(self, part: Part) -> Id {
  match part {
    :component(index) => @components[index].id
    :regulator(index) => @regulators[index].id
  }
}

pub fn Phone.part_name(self, part: Part) -> Text {
  match part {
    :component(index) => @components[index].name
    :regulator(index) => @regulators[index].name
  }
}

pub fn Phone.supply_of(self, part: Part) -> Supply {
  match part {
    :component(index) => @components[index].supply
    :regulator(index) => @regulators[index].supply
  }
}

pub fn Phone.is_pinned(self, part: Part) -> Bool {
  match part {
    :component(index) => @components[index].is_pinned
    :regulator(index) => @regulators[index].is_pinned
  }
}

pub fn Phone.voltage_of(self, supply: Supply) -> Millivolts {
  match supply {
    :battery => @battery.voltage
    :regulator(index) => @regulators[index].voltage
  }
}

// The microamps that a supply gives when it delivers this many nanowatts.
pub fn Phone.current_of(self, supply: Supply, nanowatts: F64) -> F64 {
  nanowatts / F64(@voltage_of(supply))
}

pub fn Phone.limit_of(self, supply: Supply) -> Microamps {
  match supply {
    :battery => @battery.limit
    :regulator(index) => @regulators[index].limit
  }
}

pub fn Phone.name_of(self, supply: Supply) -> Text {
  match supply {
    :battery => "Battery"
    :regulator(index) => @regulators[index].name
  }
}

// Whether the power of a part that's wired to `supply` passes through `source`. Every supply feeds
// itself, and the battery feeds everything.
pub fn Phone.feeds(self, source: Supply, supply: Supply) -> Bool {
  claim terminates
  decreases supply.rank()

  if supply == source { return true }
  :regulator(index) = supply else return false
  @feeds(source, (@regulators.get(index) else return false).supply)
}

// The regulators between a supply and the battery, starting with the supply itself.
pub fn Phone.path_up(self, supply: Supply) -> List<Size> {
  require supply.is_before(@regulators.size)
  claim every index in 0..@regulators.size {
    result.has(index) == @feeds(:regulator(index), supply)
  }

  claim every at in 1..result.size { result[at] < result[at - 1] }

  var path = List<Size>(), next = supply
  while next is :regulator(index) {
    invariant every other in 0..@regulators.size {
      @feeds(:regulator(other), supply) == (path.has(other) or @feeds(:regulator(other), next))
    }

    path.push(index)
    next = @regulators[index].supply
  }

  path
}

// Whatever a regulator feeds, its own supply feeds too.
pub proof fn feeds_through(phone: Phone, index: Size, supply: Supply) {
  require index < phone.regulators.size and phone.feeds(:regulator(index), supply)
  claim phone.feeds(phone.regulators[index].supply, supply)
  decreases supply.rank()

  if supply is :regulator(below) and below != index {
    feeds_through(phone, index, phone.regulators[below].supply)
  }
}

fn Phone.rewire(edit self, part: Part, to: Supply) {
  require match part {
    :component(index) => index < @components.size and to.is_before(@regulators.size)
    :regulator(index) => index < @regulators.size and to.is_before(index)
  }

  match part {
    :component(index) => @components[index].supply = to
    :regulator(index) => @regulators[index].supply = to
  }
}

// Whether `part` is on `to`, and nothing else has changed.
pub spec fn is_rewired(before: Phone, after: Phone, part: Part, to: Supply) -> Bool {
  after.battery == before.battery and after.activities == before.activities and match part {
    :component(index) => index < before.components.size
      and after.regulators == before.regulators
      and after.components == before.components.with_item_at(index, Component {
        ..before.components[index],
        supply: to,
      })
    :regulator(index) => index < before.regulators.size
      and after.components == before.components
      and after.regulators == before.regulators.with_item_at(index, Regulator {
        ..before.regulators[index],
        supply: to,
      })
  }
}

pub fn Phone.rewired(self, part: Part, to: Supply) -> Phone {
  claim is_rewired(self, result, part, to)

  var phone = self
  phone.rewire(part, to)
  phone
}
