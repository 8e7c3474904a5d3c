import test_tabs { css, wait }
import ../page_helpers { gauges, lately, open_with, standstill }

with test_tabs

test "the gutters drip each drop that they've caught, and then stop" {
  tab = open_with(standstill)
  wait(100ms)
  expect gauges(tab) == ["0 drops", "dry", "none", "3 singing"] and tab.count(css(".drip")) == 0

  // Each gutter catches five drops of drizzle a second.
  tab.click("Skip to drizzle")
  wait(2s)
  expect gauges(tab) == ["20 drops", "damp", "none", "2 leaving"]
  expect tab.attribute(css("#roof-gutter .water"), "height") == "1.25"
  expect tab.attribute(css("#porch-gutter .water"), "height") == "2.5"

  tab.click("Skip to sun")
  wait(1m)
  expect gauges(tab) == ["0 drops", "dry", "none", "5 singing"]
  expect tab.count(css(".drip[data-number='9']")) == 2
    and tab.count(css(".drip[data-number='10']")) == 0
}

test "birds come back after a quiet spell, even while the tab is hidden" {
  tab = open_with(standstill)
  tab.click("Skip to storm")
  wait(15_100ms)
  expect gauges(tab)[1..] == ["sodden", "none", "sheltering"]
  tab.click("Skip to snow")
  wait(11s)
  expect gauges(tab)[3] == "still wary" and tab.count(css(".bird.perched")) == 0
  tab.hide()
  wait(6s)
  tab.show()
  expect gauges(tab)[1..] == ["sodden", "a blanket", "2 singing"]
    and tab.count(css(".bird.perched")) == 2
  expect lately(tab) == "Sun Storm Snow"
}

test "each gauge is filled to its own level" {
  tab = open_with(standstill)
  tab.click("Skip to drizzle")
  wait(2100ms)

  // That's 20 drops of 120, a wetness of 70 in 1000, no snow, and two birds of five.
  for i, percent in [16, 7, 0, 40] {
    expect tab.attribute(css(".gauge:nth-child({i + 1})"), "style") == "--filled: {percent}%;"
  }
}

test "a spin or a skip leaves the yard as it was" {
  tab = open_with(standstill)
  tab.click("Skip to snow")
  wait(5100ms)
  tab.click("Skip to drizzle")
  wait(2s)
  for button in ["Spin now", "Skip to wind", "Skip to storm"] {
    expect gauges(tab) == ["36 drops", "damp", "a dusting", "3 leaving"]
    tab.click(button)
  }

  expect gauges(tab) == ["36 drops", "damp", "a dusting", "3 leaving"]
}
