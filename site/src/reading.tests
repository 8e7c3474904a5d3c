// Ways for page tests to read what the page shows.
import test_tabs { BrowserTab, css }
import ./rules/weather { Weather }

// The five figures under a wheel, such as "40 18 30 5 7".
pub fn odds_after(tab: BrowserTab, weather: Weather) -> Text {
  tab.texts(css("#after-{weather.name} .slider b")).join(" ")
}

pub fn wheel(weather: Weather) -> Text { css("#after-{weather.name} .wheel") }

// The heading of the wheel that's marked as the current weather's.
pub fn current_wheel(tab: BrowserTab) -> Text {
  tab.texts(css(".wheel-card.current h3")).join(", ")
}
