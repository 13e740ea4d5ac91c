import ../rules/ledger { ledger_for }
import ../rules/samples { small_phone, standby }
import ../rules/sketches { Sketch }

test "each part follows its supply" {
  phone = small_phone()
  expect lay_out(phone).places.map(place => "{place.depth} {phone.part_name(place.part)}")
    == ["1 Boost", "2 Linear", "3 Sensor", "3 Camera", "1 Buck", "2 Chip", "1 Radio"]
}

test "a wire is thicker for more power, and dead for none" {
  phone = small_phone()
  wires = lay_out(phone).wires(phone, ledger_for(phone, :activity(standby)))
  expect wires.sorted_by(wire => -wire.thickness).map(wire => phone.part_name(wire.part))
    == ["Boost", "Buck", "Radio", "Chip", "Linear", "Sensor", "Camera"]
  expect wires.filter(wire => not wire.is_live).map(wire => phone.part_name(wire.part))
    == ["Camera"]
}

test "every part has one place and one wire from its supply, and none overlap" (sketch: Sketch) {
  phone = sketch.phone()
  layout = lay_out(phone)
  wires = layout.wires(phone, ledger_for(phone, :whole_day))
  for part in phone.parts() {
    [place] = layout.places.filter(it => it.part == part) else panic("not placed once")
    [wire] = wires.filter(it => it.part == part) else panic("not wired once")
    (from, to) = (layout.spot_of(phone.supply_of(part)), place.spot)
    expect wire.path.starts_with("M{from.x + from.width} ")
      and wire.path.ends_with(" {to.y} H{to.x}")
    expect from.x + from.width < to.x and 0.0 < to.y < layout.height
    expect layout.places.count(it => it.spot.x == to.x and (it.spot.y - to.y).abs() < 35.0) == 1
  }
}
