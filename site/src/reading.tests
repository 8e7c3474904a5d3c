// Ways for page tests to open the page, and to read what it shows.
import test_tabs { BrowserTab, css, open_blank_tab }
import ./rules/weather { Weather }

// Opens the page in a browser that has these wheels saved.
pub fn open_with(recipe: Str) -> BrowserTab {
  tab = open_blank_tab()
  tab.store(:local, "wheels", "\"{recipe}\"")
  tab.visit("/")
  tab
}

// The five figures under a wheel, such as "40 18 30 5 7".
pub fn odds_after(tab: BrowserTab, weather: Weather) -> Text {
  tab.texts(css("#after-{weather.name} .slider b")).join(" ")
}

pub fn wheel(weather: Weather) -> Text { css("#after-{weather.name} .wheel") }

// The heading of the wheel that's marked as the current weather's.
pub fn current_wheel(tab: BrowserTab) -> Text {
  tab.texts(css(".wheel-card.current h2")).join(", ")
}
