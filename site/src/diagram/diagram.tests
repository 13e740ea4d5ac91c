import test_tabs { css, open_tab, wait }
import ../pages {
  bar, box_named, enter, is_in_view, is_within, laptop_widths, life, node, open_design,
  open_small_phone, outline, sample_names, select,
}
import ../rules/phone { Design }
import ../rules/sketches { Sketch }

with test_tabs

test "the diagram shows the wiring, and what everything costs on standby" {
  tab = open_small_phone()
  expect life(tab) == "49 h 52 min"
  expect outline(tab) == "Battery .Boost ..Linear ...Sensor ...Camera .Buck ..Chip .Radio"
  expect tab.texts(css("#balance dd")) == ["11.7 mW", "4.10 mW", "2.40 mW", "5.20 mW"]
  expect tab.texts(css(".regulator .state")) == ["Loses 4.30 mW", "Loses 1.10 mW", "Loses 2.20 mW"]
  expect tab.texts(css(".component .cost")) == ["5.50 mW", "off", "4.20 mW", "2.00 mW"]
  expect tab.texts(css(".component .markup")) == ["55×", "2.1×", "1.0×"]
  expect tab.texts(css(".battery strong")) == ["52%"]
  expect tab.count(css(".wire")) == 7 and tab.count(css(".wire.live")) == 6
}

test "a bar is split into load, conversion and idle, on the scale of what it's compared with" {
  tab = open_small_phone()

  // The chip is beside the dearest component, the boost beside its own input, and the sensor's toll
  // for the boost beside the sensor's cost.
  expect bar(tab, ".box:nth-of-type(7)") == ["36.36%", "36.36%", "3.64%"]
  expect bar(tab, ".box:nth-of-type(2)") == ["21.82%", "5.45%", "72.73%"]
  expect bar(tab, ".receipt li:nth-child(3)") == ["0%", "5.45%", "72.73%"]
  expect bar(tab, ".balance") == ["35.04%", "20.51%", "44.44%"]
  expect tab.attribute(css(".node.battery"), "style") == "--charge: 51.89%;"
}

test "the wires from the battery are as thick as their power" {
  // They carry 5.5, 4.2 and 2 of its 11.7 mW.
  tab = open_small_phone()
  widths = [1, 2, 3].map(nth => {
    tab.attribute(css(".wire:nth-child({nth}) path:first-child"), "stroke-width") else ""
  })

  expect widths == ["13.8", "12.3", "8.9"]
}

test "the costs stay in view on a laptop, with regulators three and four deep" {
  tab = open_tab("/")
  tab.resize(1366, 768)
  select(tab, "Media boost")
  enter(tab, "Lowest input", "")
  tab.click("Close")
  tab.drag(node("Media boost"), node("Core buck"))
  wait(1s)
  expect is_in_view(tab, node("Motion sensor"), 768.0)
  expect is_in_view(tab, css(".cost", text: "8.59 mW"), 768.0)

  tab.drag(node("Always-on LDO"), node("Camera LDO"))
  tab.scroll_by(node("Camera LDO"), 0.0, -1000.0)
  wait(1s)
  for name in ["Battery", "Core buck", "Media boost", "Camera LDO", "Always-on LDO"] {
    expect is_in_view(tab, box_named(name), 768.0)
  }

  for (name, cost) in [("Clock", "3.27 mW"), ("Motion sensor", "5.45 mW")] {
    box = box_named(name)
    expect is_in_view(tab, box, 768.0) and tab.has_text(box, cost)
  }

  expect not tab.overflows_horizontally(css("#diagram, .node, .node b"))
  expect life(tab) == "36 h 35 min"
}

// A full phone whose regulators are in chains of this length.
fn chained(depth: Int) -> Design {
  var design = Sketch.full(u32(depth)).phone().design()
  for index, edit regulator in design.regulators {
    regulator.supply = if index % depth == 0 { :battery } else { :regulator(index - 1) }
    regulator.name = sample_names[index % sample_names.size]
  }

  for index, edit component in design.components {
    component.name = sample_names[index % sample_names.size]
  }

  design
}

test "up to four deep, every box fits across a laptop, apart from the rest, with all its words" {
  set_time_limit(120s)
  tab = open_design(chained(each(1..=4)))
  for width in laptop_widths {
    tab.resize(width, 768)
    expect not tab.overflows_horizontally(css("html, #diagram, .node, .node b"))

    diagram = tab.bounding_box(css("#diagram"))
    boxes = tab.bounding_boxes(css(".node"))
    for box in boxes {
      expect is_within(box, diagram) and boxes.count(other => other.overlaps(box)) == 1
    }

    // A line of the page's small print is 14 pixels high, so none of these has been shrunk to fit.
    words = tab.bounding_boxes(css(".node :is(b, .volts, .state, .markup, .leaking, .cost)"))
    for word in words {
      expect boxes.any(box => is_within(word, box)) and word.height >= 13.0
      expect words.count(other => other.overlaps(word)) == 1
    }

    pins = tab.bounding_boxes(css(".pin"))
    expect pins.size > 0 and pins.all(pin => not words.any(word => word.overlaps(pin)))
  }
}
