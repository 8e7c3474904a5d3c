// What the page tests share: ways to open the page, to work it, and to read what it shows.
import test_tabs { BrowserTab, css, open_blank_tab }
import ./rules/weather { Weather }

// Wheels on which each weather stays until the test skips to another.
pub const standstill = "100.0.0.0.0-0.100.0.0.0-0.0.100.0.0-0.0.0.100.0-0.0.0.0.100"

// Opens the page in a browser that has these wheels saved.
pub fn open_with(recipe: Str) -> BrowserTab {
  tab = open_blank_tab()
  tab.store(:local, "wheels", "\"{recipe}\"")
  tab.visit("/")
  tab
}

// The five figures under a wheel, such as "40 18 30 5 7".
pub fn odds_after(tab: BrowserTab, weather: Weather) -> Text {
  tab.texts(css("#after-{weather.name} .slider b")).join(" ")
}

// The five cards' lengths, such as "6 1 1 1 1".
pub fn lengths(tab: BrowserTab) -> Text {
  Weather.all.map(weather => tab.value("Length of {weather.name}")).join(" ")
}

// The lengths are written as `lengths` gives them.
pub fn set_lengths(tab: BrowserTab, chosen: Str) {
  for i, length in chosen.words().list() { tab.type("Length of {Weather.all[i].name}", length) }
}

// The places are fractions of the slider's length.
pub fn drag_slider(tab: BrowserTab, label: Str, places: [F64]) {
  box = tab.bounding_box(label)
  for i, place in places {
    tab.point_at(label, place * box.width, box.height / 2.0)
    if i == 0 { tab.pointer_down() }
  }

  tab.pointer_up()
}

pub fn wheel(weather: Weather) -> Text { css("#after-{weather.name} .wheel") }

// Goes a quarter turn clockwise from the top of a wheel, and leaves the pointer down.
pub fn begin_sweep(tab: BrowserTab, weather: Weather) {
  tab.point_at(wheel(weather), 0.0, -50.0)
  tab.pointer_down()
  tab.point_at(wheel(weather), 50.0, 0.0)
}

// The heading of the wheel that's marked as the current weather's.
pub fn current_wheel(tab: BrowserTab) -> Text {
  tab.texts(css(".wheel-card.current h2")).join(", ")
}

// Skips to a weather, unless it's already the present one.
pub fn go_back_to(tab: BrowserTab, weather: Weather) {
  if current_wheel(tab) != "After {weather.name}" { tab.click("Skip to {weather.name}") }
}

// The slot that the spinner's rotation has put under the pointer.
pub fn slot_on_top(tab: BrowserTab) -> F64? {
  style = try tab.attribute(css(".disc"), "style")
  degrees = try (try style.cut(':').1).cut('d').0.trim().to_float()
  (-degrees).floor_mod(360.0) / 3.6
}

// The words under the spinner, such as "Sun · spins in 0:17".
pub fn spin_caption(tab: BrowserTab) -> Text { tab.texts(css("#spin-caption")).join("") }

// What the gauges say of the gutters, the ground, the snow and the birds, in that order.
pub fn gauges(tab: BrowserTab) -> List<Text> { tab.texts(css(".gauge dd")) }

// The weathers under Lately, such as "Sun Storm Snow".
pub fn lately(tab: BrowserTab) -> Text {
  count = tab.count(css(".lately > span"))
  List.filled_by(count, i => tab.name_of(css(".lately > span:nth-child({i + 1})"))).join(" ")
}

// The forecast's five shares, such as "0% 0% 50.0% 25.0% 25.0%".
pub fn percents(tab: BrowserTab) -> Text { tab.texts(css(".forecast .figure")).join(" ") }
