// The invented phone that the page opens with. Its flaw is a motion sensor that shares the camera's
// regulator, and so keeps that and a thirsty boost awake all day.
import ./rules/curve { Curve, Point }
import ./rules/parts { Activity, Battery, Component, Draw, Id, Kind, Regulator, Supply }
import ./rules/phone { Design, Phone }
import ./rules/units { InputRange, VoltageRange }

// Percentages at 10 µA, 100 µA, 1 mA, 10 mA, 100 mA and 1 A.
const thrifty = [52, 72, 83, 89, 92, 88]
const heavy_duty = [25, 48, 68, 79, 86, 87]
const noisy = [12, 24, 52, 76, 88, 90]

const core = Supply.regulator(0)
const memory = Supply.regulator(1)
const system = Supply.regulator(2)
const media = Supply.regulator(3)
const camera = Supply.regulator(4)
const radio = Supply.regulator(5)
const display = Supply.regulator(6)
const gps = Supply.regulator(7)
const always_on = Supply.regulator(8)

pub fn phone() -> Phone {
  design = Design {
    battery: Battery { capacity: 4200, voltage: 3850, limit: 5_000_000 },
    regulators: regulators(),
    components: components(),
    activities: [
      Activity { id: 41, name: "Standby", minutes: 1080 },
      Activity { id: 42, name: "Music", minutes: 90 },
      Activity { id: 43, name: "Browsing", minutes: 135 },
      Activity { id: 44, name: "Video", minutes: 75 },
      Activity { id: 45, name: "Maps", minutes: 45 },
      Activity { id: 46, name: "Photos", minutes: 15 },
    ],
  }

  Phone.of(design) else panic("the example is unsound")
}

// The numbers are millivolts out, the limit in milliamps, and the idle draw in microamps.
fn regulators() -> List<Regulator> {
  [
    regulator(1, "Core buck", :battery, :buck, (850, 4000, 60), heavy_duty),
    regulator(2, "Memory buck", :battery, :buck, (1100, 900, 25), thrifty),
    regulator(3, "System buck", :battery, :buck, (1800, 250, 20), thrifty),
    regulator(4, "Media boost", :battery, :boost, (5000, 1200, 2400), noisy),
    regulator(5, "Camera LDO", media, :linear, (2800, 300, 350), thrifty),
    regulator(6, "Radio buck", :battery, :buck, (3300, 200, 90), heavy_duty),
    regulator(7, "Display boost", :battery, :boost, (4600, 400, 900), noisy),
    regulator(8, "GPS LDO", :battery, :linear, (1200, 150, 40), thrifty),
    regulator(9, "Always-on LDO", :battery, :linear, (1800, 5, 2), thrifty),
  ]
}

// The currents are in milliamps for each activity in turn, and 0 is off.
fn components() -> List<Component> {
  [
    component(21, "Processor", core, (750, 950), [3.0, 70.0, 620.0, 280.0, 700.0, 1300.0]),
    component(22, "Graphics", core, (750, 950), [0.0, 0.0, 160.0, 210.0, 380.0, 520.0]),
    component(23, "Memory", memory, (1060, 1170), [2.4, 18.0, 130.0, 150.0, 140.0, 380.0]),
    component(24, "Storage", system, (1700, 1950), [0.0, 4.0, 14.0, 9.0, 10.0, 160.0]),
    component(25, "Proximity sensor", system, (1700, 3600), [0.09, 0.09, 0.3, 0.3, 0.3, 0.3]),
    component(26, "Camera", camera, (2700, 3400), [0.0, 0.0, 0.0, 0.0, 0.0, 240.0]),
    component(27, "Motion sensor", camera, (1700, 3600), [0.02, 0.02, 0.2, 0.2, 0.9, 0.9]),
    component(28, "Speaker", media, (4500, 5500), [0.0, 0.0, 0.0, 36.0, 22.0, 0.0]),
    component(29, "Wi-Fi", radio, (3000, 3600), [0.5, 14.0, 62.0, 85.0, 0.0, 0.5]),
    component(30, "Bluetooth", radio, (1700, 3600), [0.15, 9.0, 0.15, 0.15, 0.15, 0.15]),
    component(31, "Display", display, (4400, 4800), [0.0, 0.0, 105.0, 90.0, 190.0, 170.0]),
    component(32, "GPS", gps, (1050, 1300), [0.0, 0.0, 0.0, 0.0, 48.0, 22.0]),
    component(33, "Clock", always_on, (1100, 3600), [0.01, 0.01, 0.01, 0.01, 0.01, 0.01]),
    component(34, "Modem", :battery, (3300, 4500), [2.2, 2.2, 26.0, 2.2, 75.0, 2.2]),
  ]
}

fn regulator(
  id: Id,
  name: Str,
  supply: Supply,
  kind: Kind,
  ratings: (Int, Int, Int),
  percents: [Int],
) -> Regulator {
  (voltage, limit, idle) = ratings
  points = List.filled_by(percents.size, index => {
    Point { current: 10.pow(index + 1), efficiency: percents[index] * 100 }
  })

  Regulator {
    id,
    name,
    supply,
    kind,
    voltage,
    limit: limit * 1000,
    idle,
    curve: Curve { points },
    input: InputRange { low: if kind == :linear { 1600 } else { 2500 }, high: 5500 },
  }
}

fn component(id: Id, name: Str, supply: Supply, range: (Int, Int), currents: [F64]) -> Component {
  // A component that's off has its highest current ready, for when someone wakes it.
  highest = currents.max() else 1.0
  draws = currents.map(milliamps => Draw {
    is_awake: milliamps > 0.0,
    current: (1000.0 * if milliamps > 0.0 { milliamps } else { highest }).round().to_int_clamped(),
  })

  Component { id, name, supply, range: VoltageRange { low: range.0, high: range.1 }, draws }
}
