// A regulator's efficiency, as a chart whose points can be dragged and as a list of fields.
import icons { Icon }
import ../inputs { NumberInput, turn_down }
import ../figures
import ../on_show
import ../rules/curve { Curve, Point, full_efficiency, max_points }
import ../rules/parts { Regulator }
import ../workbench
import ./plot

const current_ticks = [(1.0, "1 µA"), (100.0, "100 µA"), (1e4, "10 mA"), (1e6, "1 A")]

fn set_curve(index: Size, curve: Curve) {
  workbench.change(design => design.regulators[index].curve = curve)
}

fn set_point(index: Size, position: Size, point: Point) {
  curve = workbench.phone.regulators[index].curve.with_point(position, point)
  set_curve(index, curve else return turn_down("The curve already has a point at that current."))
}

pub view Efficiency(index: Size) {
  <section>
    <h3>"Efficiency"</h3>
    <Chart index={index}/>
    <p class="key hint">
      <span class="conversion">"Conversion"</span>
      <span class="overall">"With idle draw"</span>
      if not on_show.ledger.is_asleep(index) and on_show.period is :activity(activity) {
        <span class="now">{workbench.phone.activities[activity].name}</span>
      }
    </p>
    if workbench.phone.regulators[index].kind == :linear {
      <p class="hint">
        "A linear regulator has no curve to enter. It burns the voltage that it drops."
      </p>
    } else {
      <Points index={index}/>
    }
  </section>
}

// A hand can slip this many pixels up or down without a press becoming a drag.
const slack = 3.0

// A press on a point. `rise` is how far up the chart it's been dragged, or none until it's a drag.
data Hold { pointer: Int, pressed_y: F64, position: Size, current: Int, rise: F64? = none }

view Chart(index: Size) {
  // The phone only changes when the point is let go, as one step to undo.
  var held: Hold? = none

  live saved = workbench.phone.regulators[index]
  live regulator = Regulator { ..@saved, curve: dragged(@saved.curve, @held) else @saved.curve }

  fn take_hold(position: Size, current: Int, event: PointerEvent) {
    if event.button != 0 { return }
    @held = Hold { pointer: event.id, pressed_y: event.client_y, position, current }
  }

  fn follow(event: PointerEvent) {
    hold = copy (@held else return)
    pixels = hold.pressed_y - event.client_y
    if hold.rise is none and pixels.abs() <= slack { return }
    @held = Hold { ..hold, rise: pixels * plot.height / event.height }
  }

  fn let_go() {
    curve = dragged(@saved.curve, @held)
    @held = none
    set_curve(index, curve else return)
  }

  input = workbench.phone.voltage_of(@saved.supply)

  <svg
    id="chart"
    viewBox="0 0 {plot.width} {plot.height}"
    role="img"
    aria-label="Efficiency against output current"
    on.pointermove={if event.id == @held?.pointer { follow(event) }}
    on.pointerup={if event.id == @held?.pointer { let_go() }}
    on.pointercancel={@held = none}
  >
    <Axes/>
    <polyline class="overall" points={plot.line(@regulator, input, true)}/>
    <polyline class="conversion" points={plot.line(@regulator, input, false)}/>
    if @held is none { <WorkingPoint index={index}/> }
    if @saved.kind != :linear {
      for position, point in @regulator.curve.points key position {
        <circle
          class="handle"
          cx={plot.x_of(F64(point.current))}
          cy={plot.y_of(F64(point.efficiency) / F64(full_efficiency))}
          r="5"
          on.pointerdown={take_hold(position, point.current, event)}
          on.pointermove={}
        />
      }
    }
    if @held is some(hold) and @regulator.curve.points.get(hold.position) is some(point) {
      <text class="end" x={plot.right} y={plot.bottom - 6.0}>
        "{figures.decimal(point.efficiency, 2)}% at {figures.rating(point.current)}"
      </text>
    }
  </svg>
}

// Undo or another tab may have taken the point away since it was picked up.
fn dragged(curve: Curve, held: Hold?) -> Curve? {
  hold = try held
  point = try curve.points.get(hold.position)
  if point.current != hold.current { return none }
  efficiency = plot.raised(point.efficiency, try hold.rise)
  curve.with_point(hold.position, Point { ..point, efficiency })
}

view Axes() {
  for percent in [0, 25, 50, 75, 100] {
    y = plot.y_of(F64(percent) / 100.0)
    <line x1={plot.left} x2={plot.right} y1={y} y2={y}/>
    <text class="end" x={plot.left - 6.0} y={y + 3.5}>"{percent}%"</text>
  }
  for (microamps, label) in current_ticks key label {
    <line x1={plot.x_of(microamps)} x2={plot.x_of(microamps)} y1={plot.top} y2={plot.bottom}/>
    <text x={plot.x_of(microamps)} y={plot.bottom + 15.0}>{label}</text>
  }
}

// Where the regulator is working in the activity on show.
view WorkingPoint(index: Size) {
  if on_show.period == :whole_day or on_show.ledger.is_asleep(index) { return }

  spending = on_show.ledger.regulator(index)
  microamps = workbench.phone.current_of(:regulator(index), spending.used)

  <circle
    class="now"
    cx={plot.x_of(microamps)}
    cy={plot.y_of(spending.used / spending.total())}
    r="4.5"
  />
}

view Points(index: Size) {
  curve = workbench.phone.regulators[index].curve

  <ol class="points">
    for position, point in curve.points key position {
      name = "Point {position + 1}"
      <li>
        <NumberInput
          name="{name}'s current"
          quantity={:current}
          amount={point.current}
          on.change={set_point(index, position, Point { ..point, current: value })}
        />
        <NumberInput
          name="{name}'s efficiency"
          quantity={:efficiency}
          amount={point.efficiency}
          on.change={set_point(index, position, Point { ..point, efficiency: value })}
        />
        // The next point takes over this button, and a double click mustn't remove that too.
        <button
          class="ghost icon"
          aria-label="Remove point {position + 1}"
          disabled={curve.points.size == 1}
          on.click={if event.click_count <= 1 { set_curve(index, curve.without_point(position)) }}
        >
          <Icon name={icons.x}/>
        </button>
      </li>
    }
  </ol>
  <button
    class="small"
    disabled={curve.points.size == max_points}
    on.click={set_curve(index, curve.with_new_point())}
  >
    "Add a point"
  </button>
}
