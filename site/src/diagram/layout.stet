// Where everything goes in the diagram. The battery is on the left, each level of regulators has a
// column, and the components line up on the right so that their bars can be compared.
import ../rules/ledger { Ledger }
import ../rules/parts { Id, Part, Supply }
import ../rules/phone { Phone }

// The boxes' widths, the gaps between them, and the height of a regulator's row. A laptop has room
// for two levels of roomy regulators, or four of tight ones, whose names have a line to themselves.
pub table Spacing | battery: F64 | first_gap: F64 | regulator: F64 | gap: F64 | component: F64
    | row: F64 {
  roomy | 96.0 | 72.0 | 172.0 | 32.0 | 334.0 | 52.0
  tight | 92.0 | 40.0 | 122.0 | 20.0 | 300.0 | 64.0
}

const component_row = 35.0
const branch_padding = 2.0
const least_height = 220.0

// A name wraps, and each row has room for two lines. This many of the widest letters fit on one.
const letters_a_line = 8
const line_height = 14.0

// `y` is the middle of the box. The page stretches the widths to fit, but not the heights.
pub data Spot { x: F64, y: F64, width: F64 }

pub data Place { key id: Id, part: Part, depth: Int, spot: Spot }

// `places` is in reading order, so each regulator is followed by what it feeds.
pub data Layout { spacing: Spacing, width: F64, height: F64, battery: Spot, places: List<Place> }

pub fn lay_out(phone: Phone) -> Layout {
  levels = max(levels_below(phone, :battery), 1)
  spacing = if levels <= 2 { Spacing.roomy } else { :tight }
  needed = spacing.height_below(phone, :battery)
  height = max(needed, least_height)
  var layout = Layout {
    spacing,
    width: spacing.column_x(levels + 1) + spacing.component,
    height,
    battery: Spot { x: 0.0, y: height / 2.0, width: spacing.battery },
    places: [],
  }

  layout.place_below(phone, :battery, 1, (height - needed) / 2.0)
  layout
}

fn Spacing.column_x(self, depth: Int) -> F64 {
  @battery + @first_gap + F64(depth - 1) * (@regulator + @gap)
}

fn levels_below(phone: Phone, supply: Supply) -> Int {
  levels = phone.parts_on(supply).map(part => match part {
    :component(_) => 0
    :regulator(index) => 1 + levels_below(phone, :regulator(index))
  })

  levels.max() else 0
}

fn Spacing.height_below(self, phone: Phone, supply: Supply) -> F64 {
  phone.parts_on(supply).sum(part => @height_of(phone, part))
}

fn Spacing.height_of(self, phone: Phone, part: Part) -> F64 {
  lines = phone.part_name(part).char_count().ceil_div(letters_a_line)
  extra = F64(max(lines - 2, 0)) * line_height
  :regulator(index) = part else return component_row + extra
  max(@height_below(phone, :regulator(index)), @row + extra) + 2.0 * branch_padding
}

fn Layout.place_below(edit self, phone: Phone, supply: Supply, depth: Int, start: F64) {
  var top = start
  for part in phone.parts_on(supply) {
    height = @spacing.height_of(phone, part)
    y = top + height / 2.0
    spot = match part {
      :component(_) => Spot { x: @width - @spacing.component, y, width: @spacing.component }
      :regulator(_) => Spot { x: @spacing.column_x(depth), y, width: @spacing.regulator }
    }

    @places.push(Place { id: phone.id_of(part), part, depth, spot })
    if part is :regulator(index) {
      branch = Supply.regulator(index)
      @place_below(phone, branch, depth + 1, y - @spacing.height_below(phone, branch) / 2.0)
    }

    top += height
  }
}

fn Layout.spot_of(self, supply: Supply) -> Spot {
  :regulator(index) = supply else return @battery
  (@places.first_where(place => place.part == :regulator(index)) else panic("all are placed")).spot
}

// The wire that leads to a part.
pub data Wire { key id: Id, part: Part, path: Text, thickness: F64, is_live: Bool }

pub fn Layout.wires(self, phone: Phone, ledger: Ledger) -> List<Wire> {
  phone.supplies().flat_map(supply => @wires_from(phone, ledger, supply))
}

// The wires leave their supply side by side, squeezed together if there are many.
fn Layout.wires_from(self, phone: Phone, ledger: Ledger, supply: Supply) -> List<Wire> {
  fed = @places.filter(place => phone.supply_of(place.part) == supply)
  (room, bend) = if supply == :battery { (110.0, @spacing.first_gap) } else { (32.0, @spacing.gap) }
  bundle = fed.sum(place => thickness_of(ledger, place.part) + 2.0)
  squeeze = min(1.0, room / bundle)
  from = @spot_of(supply)
  x = from.x + from.width

  var wires = List<Wire>(), edge = from.y - bundle * squeeze / 2.0
  for place in fed {
    thickness = thickness_of(ledger, place.part)
    y = edge + (thickness + 2.0) * squeeze / 2.0
    edge += (thickness + 2.0) * squeeze
    (middle, to) = (x + bend / 2.0, place.spot)
    path =
      "M{x} {y.round_to(1)} C{middle} {y.round_to(1)} {middle} {to.y} {x + bend} {to.y} H{to.x}"
    is_live = ledger.drawn_by(place.part) > 0.0
    wires.push(Wire { id: place.id, part: place.part, path, thickness, is_live })
  }

  wires
}

// The square root keeps microwatts visible beside watts.
fn thickness_of(ledger: Ledger, part: Part) -> F64 {
  power = ledger.drawn_by(part)
  if power == 0.0 { return 1.0 }
  (1.5 + 18.0 * (power / ledger.battery_power()).sqrt()).round_to(1)
}
