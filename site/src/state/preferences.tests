import test_tabs { BrowserTab, css, open_blank_tab }
import ../page_helpers { spin_caption }

with test_tabs

fn open_with_saved(key: Str, json: Str) -> BrowserTab {
  tab = open_blank_tab()
  tab.store(:local, key, json)
  tab.visit("/")
  tab
}

test "a saved volume that's out of range opens at the nearer end, with no notice" {
  (saved, shown) = each(("150", "100"), ("-5", "0"))
  tab = open_with_saved("volume", saved)
  expect tab.value("Volume") == shown and tab.count(css(".toast")) == 0
}

test "a saved beat opens as it was, or at 20 seconds if it's unknown, with no notice" {
  (saved, shown, countdown) = each(
    ("brisk", "brisk", "0:05"),
    ("gentle", "gentle", "0:17"),
    ("slow", "slow", "0:57"),
    ("unhurried", "unhurried", "4:57"),
    ("hasty", "gentle", "0:17"),
  )
  tab = open_with_saved("pace", "\"{saved}\"")
  expect tab.value("One beat is") == shown and spin_caption(tab) == "Sun · spins in {countdown}"
  expect tab.count(css(".toast")) == 0
}
