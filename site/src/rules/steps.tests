import ./parts { Battery, Draw }
import ./samples { checked, largest_design }

test "gains are compared exactly under the heaviest loads" {
  var design = largest_design()
  design.battery = Battery { capacity: 50_000, voltage: 12_000, limit: 10_000_000 }
  for index, edit regulator in design.regulators {
    (regulator.voltage, regulator.idle) = (11_900 - 100 * index, 10_000_000)
    regulator.curve.points[0].efficiency = 1000
  }

  for edit component in design.components {
    component.range.high = 12_000
    component.draws.fill(Draw { is_awake: true, current: 10_000_000 })
  }

  // These stand for steps that differ by a microamp, on a phone that draws about 30 kW.
  day = Day(checked(design))
  steps = [1, 2].map(microamps => {
    var lighter = copy design
    lighter.components[0].draws[0].current -= microamps
    move = Move {
      id: 0,
      before: day,
      part: :component(0),
      to: :battery,
      outcome: outcome_between(day, Day(checked(lighter))),
    }

    Step { outcome: move.outcome, moves: [move] }
  })

  expect gains_more_per_move(day, steps[1], steps[0])
  expect not gains_more_per_move(day, steps[0], steps[1])
}
