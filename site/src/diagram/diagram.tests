import test_tabs { css, open_tab, wait }
import ../pages { is_in_view, life, node }

with test_tabs

test "the costs stay in view on a laptop, with regulators three and four deep" {
  tab = open_tab("/")
  tab.resize(1366, 768)
  tab.drag(node("Media boost"), node("Core buck"))
  wait(1s)
  expect is_in_view(tab, node("Motion sensor"), 768.0)
  expect is_in_view(tab, css(".cost", text: "8.59 mW"), 768.0)

  tab.drag(node("Always-on LDO"), node("Camera LDO"))
  tab.scroll_by(node("Camera LDO"), 0.0, -1000.0)
  wait(1s)
  for name in ["Battery", "Core buck", "Media boost", "Camera LDO", "Always-on LDO"] {
    expect is_in_view(tab, css(".node", showing: name), 768.0)
  }

  for (name, cost) in [("Clock", "3.27 mW"), ("Motion sensor", "5.45 mW")] {
    box = css(".node", showing: name)
    expect is_in_view(tab, box, 768.0) and tab.has_text(box, cost)
  }

  expect not tab.overflows_horizontally(css("#diagram, .node, .node b"))
  expect life(tab) == "36 h 35 min"
}
