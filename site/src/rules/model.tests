// A slow, plain model of a phone, written from README.md. It calls none of the code that it checks,
// so keep it that way. Its regulators may be in any order, so a move just changes one supply.
import ./gains { LifeChange }
import ./parts { Part, Regulator, Supply }
import ./phone { Design }

pub fn supplies(design: Design) -> List<Supply> {
  var all: List<Supply> = [:battery]
  for index in 0..design.regulators.size { all.push(:regulator(index)) }

  all
}

fn millivolts(design: Design, supply: Supply) -> Int {
  :regulator(index) = supply else return design.battery.voltage
  design.regulators[index].voltage
}

pub fn is_below(design: Design, supply: Supply, source: Supply) -> Bool {
  if supply == source { return true }
  :regulator(index) = supply else return false
  is_below(design, design.regulators[index].supply, source)
}

pub fn sleeps(design: Design, regulator: Size, activity: Size) -> Bool {
  not design.components.any(it => {
    it.draws[activity].is_awake and is_below(design, it.supply, :regulator(regulator))
  })
}

pub fn load(design: Design, component: Size, activity: Size) -> Int {
  draw = design.components[component].draws[activity]
  supply = design.components[component].supply
  if draw.is_awake { return draw.current * millivolts(design, supply) }
  leak = design.components[component].off_current
  if leak == 0 or (supply is :regulator(index) and sleeps(design, index, activity)) { return 0 }
  leak * millivolts(design, supply)
}

// This asks a supply what hangs from it, where `solve` pushes each load up to its supply.
pub fn demand(design: Design, supply: Supply, activity: Size) -> Int {
  var total = 0
  for index, component in design.components {
    if component.supply == supply { total += load(design, index, activity) }
  }

  for index, regulator in design.regulators {
    if regulator.supply != supply { continue }
    output = demand(design, :regulator(index), activity)
    total += output + conversion(design, index, output) + idle(design, index, activity)
  }

  total
}

pub fn idle(design: Design, index: Size, activity: Size) -> Int {
  if sleeps(design, index, activity) { return 0 }
  design.regulators[index].idle * millivolts(design, design.regulators[index].supply)
}

pub fn conversion(design: Design, index: Size, output: Int) -> Int {
  regulator = design.regulators[index]
  power = min(output, 10_000_000 * regulator.voltage)
  drawn = if regulator.kind == :linear {
    power * millivolts(design, regulator.supply) / regulator.voltage
  } else {
    power * 10_000 / efficiency(regulator, F64(power) / F64(regulator.voltage))
  }

  max(drawn - power, 0)
}

fn efficiency(regulator: Regulator, microamps: F64) -> Int {
  points = regulator.curve.points.sorted_by(point => point.current)
  next = points.find_where(point => F64(point.current) > microamps)
    else return points[points.size - 1].efficiency
  if next == 0 { return points[0].efficiency }

  (left, right) = (points[next - 1], points[next])
  along = (microamps / F64(left.current)).ln() / (F64(right.current) / F64(left.current)).ln()
  exact = F64(left.efficiency) + along * F64(right.efficiency - left.efficiency)
  exact.round().to_int_clamped()
}

fn energy(design: Design) -> Int {
  var nanowatt_minutes = 0
  for index, activity in design.activities {
    nanowatt_minutes += demand(design, :battery, index) * activity.minutes
  }

  nanowatt_minutes
}

pub fn life(design: Design) -> Int? {
  nanowatt_minutes = energy(design)
  if nanowatt_minutes == 0 { return none }
  nanowatt_hours = design.battery.capacity * 1000 * design.battery.voltage
  nanowatt_hours * 60 * 24 * 60 / nanowatt_minutes
}

pub fn gain(before: Design, after: Design) -> LifeChange {
  if energy(before) > 0 and energy(after) == 0 { return :to_endless }
  if energy(before) == 0 and life(after) is some(minutes) { return :from_endless(minutes) }
  :minutes((life(after) else 0) - (life(before) else 0))
}

// A life to compare with others, of which an endless one is the longest.
pub fn lasts(design: Design) -> Int { life(design) else Int.max_value() }

pub fn is_overloaded(design: Design, supply: Supply, activity: Size) -> Bool {
  limit = if supply is :regulator(index) {
    design.regulators[index].limit
  } else {
    design.battery.limit
  }

  demand(design, supply, activity) > limit * millivolts(design, supply)
}

pub fn has_its_voltage(design: Design, part: Part) -> Bool {
  match part {
    :component(index) => {
      component = design.components[index]
      component.range.low <= millivolts(design, component.supply) <= component.range.high
    }
    :regulator(index) => {
      regulator = design.regulators[index]
      input = millivolts(design, regulator.supply)
      if regulator.input.low is some(low) and input < low { return false }
      if regulator.input.high is some(high) and input > high { return false }
      drop = input - regulator.voltage
      match regulator.kind {
        :buck => drop > 0
        :boost => drop < 0
        :linear => drop >= 100
      }
    }
  }
}

// Whether a part has its voltage, and so does each regulator on its way to the battery.
fn would_run(design: Design, part: Part) -> Bool {
  supply = match part {
    :component(index) => design.components[index].supply
    :regulator(index) => design.regulators[index].supply
  }

  if not has_its_voltage(design, part) { return false }
  :regulator(above) = supply else return true
  would_run(design, :regulator(above))
}

// The design after a move, or none if the move should be refused.
pub fn moved(before: Design, part: Part, to: Supply) -> Design? {
  var after = before
  match part {
    :component(index) => {
      if before.components[index].is_pinned { return none }
      after.components[index].supply = to
    }
    :regulator(index) => {
      if before.regulators[index].is_pinned { return none }
      if is_below(before, to, :regulator(index)) { return none }
      after.regulators[index].supply = to
    }
  }

  if after == before or not would_run(after, part) { return none }
  for supply in supplies(before) {
    for activity in 0..before.activities.size {
      if not is_overloaded(after, supply, activity) { continue }
      if supply == to or demand(after, supply, activity) > demand(before, supply, activity) {
        return none
      }
    }
  }

  after
}

// The life before rounding, in units so fine that a nanowatt-minute shows.
fn fine_life(design: Design) -> i128 {
  stored = i128(design.battery.capacity) * 1000 * design.battery.voltage * 60 * 24 * 60
  stored * 1_000_000_000_000_000_000 / max(energy(design), 1)
}

// Some moves, and the design that they leave.
pub data Rewiring { moves: List<(Part, Supply)>, after: Design }

fn one_more(so_far: Rewiring, part: Part, to: Supply) -> Rewiring? {
  Rewiring { moves: so_far.moves + [(part, to)], after: try moved(so_far.after, part, to) }
}

fn group(design: Design, regulator: Size, activity: Size) -> Rewiring? {
  var members = List<Part>()
  for index, component in design.components {
    is_under = is_below(design, component.supply, :regulator(regulator))
    if is_under and component.draws[activity].is_awake { members.push(:component(index)) }
  }

  if members.size != 2 and members.size != 3 { return none }
  others = supplies(design).filter(it => not is_below(design, it, :regulator(regulator)))
  var step = Rewiring { moves: [], after: design }
  for part in members {
    step = try others.filter_map(to => one_more(step, part, to)).min_by(it => energy(it.after))
  }

  step
}

fn every_step(design: Design) -> List<Rewiring> {
  parts = List<Part>.filled_by(design.regulators.size, index => :regulator(index))
    + List<Part>.filled_by(design.components.size, index => :component(index))
  start = Rewiring { moves: [], after: design }
  var steps = parts.flat_map(part => supplies(design).filter_map(to => one_more(start, part, to)))
  for regulator in 0..design.regulators.size {
    for activity in 0..design.activities.size {
      steps.push(group(design, regulator, activity) else continue)
    }
  }

  steps
}

// A plan's steps. The first of a tie wins, which is the code's choice too if the ids are in order.
pub fn plan(start: Design, most_moves: Int) -> List<Rewiring> {
  var steps = List<Rewiring>()
  loop {
    design = steps.last()?.after else start
    done = steps.flat_map(step => step.moves.map(move => move.0))
    possible = every_step(design).filter(step => {
      done.size + step.moves.size <= most_moves
        and not step.moves.any(move => done.has(move.0))
        and lasts(step.after) > lasts(design)
    })

    best =
      possible.max_by(step => (fine_life(step.after) - fine_life(design)) * 6 / step.moves.size)
    steps.push(best else return steps)
  }
}

// The design with its regulators in the order of their ids, so that two can be compared.
pub fn in_id_order(design: Design) -> Design {
  sorted = design.regulators.sorted_by(it => it.id)
  var tidy = Design { ..design, regulators: sorted }
  for edit part in tidy.regulators { part.supply = found_in(sorted, design, part.supply) }
  for edit part in tidy.components { part.supply = found_in(sorted, design, part.supply) }

  tidy
}

fn found_in(regulators: [Regulator], design: Design, supply: Supply) -> Supply {
  :regulator(index) = supply else return :battery
  :regulator(regulators.find_where(it => it.id == design.regulators[index].id) else panic("gone"))
}
