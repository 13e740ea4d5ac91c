// The geometry of a regulator's efficiency chart. Current runs from 1 µA to 10 A on a logarithmic
// axis, and efficiency from 0 to 1.
import ../rules/curve { Efficiency, full_efficiency, lowest_efficiency }
import ../rules/loss { loss_in }
import ../rules/parts { Regulator }
import ../rules/units { Millivolts }

pub const width = 336.0
pub const height = 170.0
pub const left = 34.0
pub const right = width - 14.0
pub const top = 10.0
pub const bottom = height - 22.0

const decades = 7
const samples_a_decade = 10

pub fn x_of(microamps: F64) -> F64 {
  along = (microamps.log10() / F64(decades)).clamp(0.0, 1.0)
  (left + along * (right - left)).round_to(1)
}

pub fn y_of(efficiency: F64) -> F64 { (bottom - efficiency * (bottom - top)).round_to(1) }

// What's `rise` further up the chart, to the nearest whole percent that a curve can have.
pub fn raised(efficiency: Efficiency, rise: F64) -> Efficiency {
  percent = (F64(efficiency) / 100.0 + 100.0 * rise / (bottom - top)).round()
  (percent * 100.0).to_int_clamped(lowest_efficiency, full_efficiency)
}

// The chart goes by the same losses as the battery's life does, and not by the curve alone.
pub fn line(regulator: Regulator, input: Millivolts, counts_idle: Bool) -> Text {
  evenly = List.filled_by(decades * samples_a_decade + 1, step => {
    (10.0).pow(F64(step) / F64(samples_a_decade))
  })

  var currents = evenly + regulator.curve.points.map(point => F64(point.current))
  currents.sort_with((a, b) => a < b)

  corners = currents.map(microamps => {
    output = (microamps * F64(regulator.voltage)).round().to_int_clamped(1)
    loss = loss_in(regulator, input, output)
    drawn = output + if counts_idle { loss.total() } else { loss.conversion }
    "{x_of(microamps)},{y_of(F64(output) / F64(drawn))}"
  })

  corners.join(" ")
}
