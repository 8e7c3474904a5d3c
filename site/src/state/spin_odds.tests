// Which odds each kind of spin goes by, counted over many spins.
import test_tabs { BrowserTab, css, open_tab, wait }
import ../page_helpers { go_back_to, odds_after, open_with, spin_caption }
import ../rules/weather { Weather }

with test_tabs

// `start` leaves the wheel just starting to turn. Over many such spins, each weather has to come
// within three standard deviations of its odds, which for odds of zero means never. The rules'
// tests count the exact odds.
fn expect_odds(tab: BrowserTab, odds: [Int; 5], start: fn()) {
  spins = 60
  var landings = List<Text>()
  for _ in 0..spins {
    start()
    expect spin_caption(tab) == "Spinning…"
    wait(2900ms)
    expect spin_caption(tab) == "Spinning…"
    wait(100ms)
    landings.push(spin_caption(tab))
  }

  expect landings.all(landing => landing.starts_with("It lands on"))
  for i, weather in Weather.all {
    chance = F64(odds[i]) / F64(odds.sum())
    count = landings.count(landing => landing == "It lands on {weather.name}")
    expect (F64(count) - F64(spins) * chance).abs()
      <= 3.0 * (F64(spins) * chance * (1.0 - chance)).sqrt()
  }
}

test "under Spin now, the other weathers keep their odds relative to one another" {
  set_time_limit(120s)
  tab = open_tab("/")
  tab.type("Climate", "Rainy afternoon")
  expect_odds(tab, [35, 10, 0, 20, 5], () => {
    go_back_to(tab, :drizzle)
    tab.click("Spin now")
  })
}

test "Spin now finds thin wedges in one spin, on the wheel as it was painted" {
  set_time_limit(120s)
  tab = open_with("97.1.2.0.0-0.0.100.0.0-0.0.0.100.0-0.0.0.0.100-100.0.0.0.0")
  painted = tab.attribute(css(".disc [data-weather=sun] > .wedge"), "d") else panic("it has no sun")
  expect_odds(tab, [0, 1, 2, 0, 0], () => {
    go_back_to(tab, :sun)
    tab.click("Spin now")
    expect odds_after(tab, :sun) == "97 1 2 0 0"
    expect tab.attribute(css(".disc [data-weather=sun] > .wedge"), "d") == painted
  })
}

test "a spin that comes by itself can bring the same weather, despite a press as it turns" {
  set_time_limit(120s)
  tab = open_tab("/")
  tab.type("Climate", "Long summer")
  expect_odds(tab, [80, 12, 5, 3, 0], () => {
    go_back_to(tab, :sun)
    wait(17s)
    tab.press_in("Spin now", "enter")
  })
}

test "a spin that's overdue can bring the same weather" {
  set_time_limit(120s)
  tab = open_tab("/")
  tab.type("Climate", "Long summer")
  expect_odds(tab, [80, 12, 5, 3, 0], () => {
    go_back_to(tab, :sun)
    tab.type("Length of sun", "3")
    wait(30s)
    tab.type("Length of sun", "1")
  })
}

test "a Spin now that's called off by a skip leaves the next spin alone" {
  set_time_limit(240s)
  tab = open_tab("/")
  tab.type("Climate", "Two fates")
  expect_odds(tab, [0, 0, 75, 25, 0], () => {
    go_back_to(tab, :sun)
    tab.click("Spin now")
    wait(1s)
    tab.click("Skip to drizzle")
    expect spin_caption(tab) == "Drizzle · spins in 0:17"
    wait(17s)
  })
}
