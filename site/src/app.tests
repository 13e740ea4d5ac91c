import test_tabs { css, open_tab }

test "the page opens on the example's standby" with test_tabs {
  tab = open_tab("/")
  expect tab.texts(css("#life")) == ["36 h 28 min"]
  expect tab.texts(css(".asleep b")) == ["Display boost", "GPS LDO"]
}
