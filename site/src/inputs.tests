import test_tabs
import ./pages { life, open_small_phone, select }

with test_tabs

test "a figure that's still in its field outlasts a reload" {
  tab = open_small_phone()
  select(tab, "Battery")
  tab.type("Capacity", "2000")
  tab.reload()
  expect life(tab) == "99 h 45 min"
}
