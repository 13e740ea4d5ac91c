import test_tabs { css, open_tab, wait }
import ../pages {
  box_named, enter, is_in_view, is_within, laptop_widths, life, sample_names, node, open_design,
  select,
}
import ../rules/phone { Design }
import ../rules/sketches { Sketch }

with test_tabs

test "the costs stay in view on a laptop, with regulators three and four deep" {
  tab = open_tab("/")
  tab.resize(1366, 768)
  select(tab, "Media boost")
  enter(tab, "Lowest input", "")
  tab.click("Close")
  tab.drag(node("Media boost"), node("Core buck"))
  wait(1s)
  expect is_in_view(tab, node("Motion sensor"), 768.0)
  expect is_in_view(tab, css(".cost", text: "8.59 mW"), 768.0)

  tab.drag(node("Always-on LDO"), node("Camera LDO"))
  tab.scroll_by(node("Camera LDO"), 0.0, -1000.0)
  wait(1s)
  for name in ["Battery", "Core buck", "Media boost", "Camera LDO", "Always-on LDO"] {
    expect is_in_view(tab, box_named(name), 768.0)
  }

  for (name, cost) in [("Clock", "3.27 mW"), ("Motion sensor", "5.45 mW")] {
    box = box_named(name)
    expect is_in_view(tab, box, 768.0) and tab.has_text(box, cost)
  }

  expect not tab.overflows_horizontally(css("#diagram, .node, .node b"))
  expect life(tab) == "36 h 35 min"
}

// A full phone whose regulators are in chains of this length.
fn chained(depth: Int) -> Design {
  var design = Sketch.full(u32(depth)).phone().design()
  for index, edit regulator in design.regulators {
    regulator.supply = if index % depth == 0 { :battery } else { :regulator(index - 1) }
    regulator.name = sample_names[index % sample_names.size]
  }

  for index, edit component in design.components {
    component.name = sample_names[index % sample_names.size]
  }

  design
}

test "up to four deep, every box fits across a laptop, apart from the rest, with all its words" {
  set_time_limit(120s)
  tab = open_design(chained(each(1..=4)))
  for width in laptop_widths {
    tab.resize(width, 768)
    expect not tab.overflows_horizontally(css("html, #diagram, .node, .node b"))

    diagram = tab.bounding_box(css("#diagram"))
    boxes = tab.bounding_boxes(css(".node"))
    for box in boxes {
      expect is_within(box, diagram) and boxes.count(other => other.overlaps(box)) == 1
    }

    // A line of the page's small print is 14 pixels high, so none of these has been shrunk to fit.
    words = tab.bounding_boxes(css(".node :is(b, .volts, .state, .markup, .leaking, .cost)"))
    for word in words {
      expect boxes.any(box => is_within(word, box)) and word.height >= 13.0
      expect words.count(other => other.overlaps(word)) == 1
    }

    pins = tab.bounding_boxes(css(".pin"))
    expect pins.size > 0 and pins.all(pin => not words.any(word => word.overlaps(pin)))
  }
}
