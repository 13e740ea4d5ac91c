import test_tabs { css }
import ../pages { choose_supply, enter, life, open_laptop, open_small_phone, select, toasts }

with test_tabs

test "the battery's ratings change its life" {
  tab = open_small_phone()
  select(tab, "Battery")
  expect tab.texts(css(".facts dd")) == ["14 d 5 h", "2 h 24 min"]
  enter(tab, "Capacity", "500")
  enter(tab, "Current limit", "1000")
  expect life(tab) == "24 h 56 min"
  expect tab.is_visible("It peaks at 414 mA in Photos, which is 41% of its limit.")
  enter(tab, "Voltage", "3")
  expect tab.texts(css("#balance dd"))[0] == "10.2 mW"
}

test "a battery over its limit says so, and only takes a move that's no worse for it" {
  tab = open_laptop()
  select(tab, "Battery")
  enter(tab, "Current limit", "1000")
  expect tab.is_visible("It peaks at 1.28 A in Photos, which is 128% of its limit.")
  expect tab.texts(css("#problems button"))
    == ["Battery carries 1.28 A in Photos, over its limit of 1 A."]
  choose_supply(tab, "Bluetooth", "Camera LDO · 2.8 V")
  expect toasts(tab)
    == ["Not moved. Battery would carry 1.28 A in Photos, over its limit of 1 A. ×"]
  choose_supply(tab, "Bluetooth", "System buck · 1.8 V")
  expect life(tab) == "36 h 35 min"
}
