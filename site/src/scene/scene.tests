import test_tabs { BrowserTab, becomes_true, css, open_tab, wait }
import ../page_helpers { gauges, standstill }

with test_tabs

test "rain leaves puddles, and no leaves blow until the ground has dried" {
  tab = open_tab("/")
  tab.click("Skip to storm")
  wait(10_100ms)
  tab.click("Skip to wind")
  expect tab.name_of(css(".scene")) == "A cottage and its yard in the wind"
  expect tab.count(css(".puddle[transform$='scale(0.8)']")) == 5
  expect tab.count(css(".leaves.shown")) == 0
  tab.type("Wind after wind", "100")
  wait(30s)
  expect tab.count(css(".leaves.shown")) == 1
}

test "snow lies on after it has stopped falling" {
  tab = open_tab("/")
  expect tab.count(css(".snow-cover[opacity='0']")) == 3
  tab.click("Skip to snow")
  wait(10_100ms)
  expect tab.count(css(".flakes.shown")) == 2
  tab.click("Skip to sun")
  expect tab.count(css(".flakes.shown")) == 0 and tab.count(css(".snow-cover[opacity='0.7']")) == 3
}

fn rainbow_opacity(tab: BrowserTab) -> F64 {
  tab.attribute(css(".rainbow"), "opacity")?.to_float() else panic("the rainbow has no opacity")
}

test "a rainbow comes only in sun after rain, and fades as the ground dries" {
  tab = open_tab("/?wheels={standstill}")
  always(
    () => rainbow_opacity(tab) == 0.0,
    () => {
      wait(1s)
      tab.click("Skip to storm")
      wait(15s)
    },
  )

  tab.click("Skip to sun")
  expect rainbow_opacity(tab) >= 0.5
  wait(45s)
  expect rainbow_opacity(tab) == 0.1
  wait(10s)
  expect rainbow_opacity(tab) == 0.0
}

// A storm lasts 20 seconds, and then it's sunny for good.
fn open_in_storm() -> BrowserTab {
  tab = open_tab("/?wheels=100.0.0.0.0-0.100.0.0.0-0.0.100.0.0-100.0.0.0.0-0.0.0.0.100")
  tab.click("Skip to storm")
  tab
}

test "a storm that passed in a hidden tab isn't shown afterward, but the next one is" {
  set_time_limit(120s)
  tab = open_in_storm()
  tab.hide()
  wait(3m)
  tab.show()
  expect tab.name_of(css(".scene")) == "A cottage and its yard in the sun"
  expect gauges(tab)[0] == "0 drops"
  always(() => tab.count(css(".lightning, .drip")) == 0, () => wait(2s))

  tab.type("Storm after storm", "100")
  tab.click("Skip to storm")
  expect becomes_true(2m, () => tab.count(css(".lightning")) == 1)
}

fn drip_number(tab: BrowserTab, selector: Str) -> Int {
  tab.attribute(css(selector), "data-number")?.to_int() else panic("a drip has no number")
}

test "gutters that are still wet after a hidden storm show just their new drips" {
  set_time_limit(120s)
  tab = open_in_storm()
  tab.hide()
  wait(30s)
  tab.show()
  expect tab.count(css(".lightning, .drip")) == 0 and gauges(tab)[0] != "0 drops"

  // From the first drip that's drawn to the last, there's one for each drop that they held.
  drops = gauges(tab)[0].cut(' ').0.to_int() else panic("the gauge has no number")
  ids: List<Text> = ["#roof-gutter", "#porch-gutter"]
  expect becomes_true(2s, () => ids.all(id => tab.count(css("{id} .drip")) > 0))
  firsts = ids.sum(id => drip_number(tab, "{id} .drip:first-of-type"))
  wait(2m)
  lasts = ids.sum(id => drip_number(tab, "{id} .drip:has(+ rect)"))
  expect gauges(tab)[0] == "0 drops" and lasts - firsts + ids.size == drops
  expect tab.count(css(".lightning")) == 0
}
