// Ways for page tests to open the page, and to read what it shows.
import test_tabs { BrowserTab, css, open_blank_tab }
import ./rules/weather { Weather }

// Opens the page in a browser that has these wheels saved.
pub fn open_with(recipe: Str) -> BrowserTab {
  tab = open_blank_tab()
  tab.store(:local, "wheels", "\"{recipe}\"")
  tab.visit("/")
  tab
}

// The five figures under a wheel, such as "40 18 30 5 7".
pub fn odds_after(tab: BrowserTab, weather: Weather) -> Text {
  tab.texts(css("#after-{weather.name} .slider b")).join(" ")
}

// The five cards' lengths, such as "6 1 1 1 1".
pub fn lengths(tab: BrowserTab) -> Text {
  Weather.all.map(weather => tab.value("Length of {weather.name}")).join(" ")
}

// The lengths are written as `lengths` gives them.
pub fn set_lengths(tab: BrowserTab, chosen: Str) {
  for i, length in chosen.words().list() { tab.type("Length of {Weather.all[i].name}", length) }
}

pub fn wheel(weather: Weather) -> Text { css("#after-{weather.name} .wheel") }

// The heading of the wheel that's marked as the current weather's.
pub fn current_wheel(tab: BrowserTab) -> Text {
  tab.texts(css(".wheel-card.current h2")).join(", ")
}
