import test_tabs { css, open_tab, wait }

with test_tabs

test "sound can be turned on and off, however quickly" {
  tab = open_tab("/")
  for pause in [0s, 0s, 2s, 2s] {
    tab.click("Listen")
    wait(pause)
    tab.click("Mute")
  }

  expect tab.is_visible("Listen") and tab.count(css(".toast")) == 0
}

test "the volume is remembered" {
  tab = open_tab("/")
  tab.type("Volume", "25")
  tab.reload()
  expect tab.value("Volume") == "25"
}
