import test_tabs { css, open_tab }
import ./pages { choose }

with test_tabs

test "the explanation opens and closes" {
  tab = open_tab("/")
  choose(tab, "How it's worked out")
  expect tab.is_visible("How the figures are worked out")
  expect tab.has_text(css("dialog"), "A download is the safe copy.")
  tab.click("Got it")
  expect not tab.is_visible("How the figures are worked out")
}
