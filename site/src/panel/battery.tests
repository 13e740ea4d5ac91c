import test_tabs { css }
import ../pages { enter, life, open_small_phone, select }

with test_tabs

test "the battery's ratings change its life" {
  tab = open_small_phone()
  select(tab, "Battery")
  expect tab.texts(css(".facts dd")) == ["14 d 5 h", "2 h 24 min"]
  enter(tab, "Capacity", "500")
  enter(tab, "Current limit", "1000")
  expect life(tab) == "24 h 56 min"
  expect tab.is_visible("It peaks at 414 mA in Photos, which is 41% of its limit.")
  enter(tab, "Voltage", "3")
  expect tab.texts(css("#balance dd"))[0] == "10.2 mW"
}
