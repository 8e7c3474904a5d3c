// Whether this tab is in view. Stet's `tab` module says so too, but it also reads whether the page
// is online, which this page has no use for.
import browser

pub var is_visible = Window.is_visible()
var changes = 0

task watch {
  document.on_visibilitychange(_ => {
    @is_visible = Window.is_visible()
    @changes += 1
  })
}

// Returns when the browser next says that the tab has been hidden or shown.
pub fn next_change() {
  seen = copy @changes
  await until @changes != seen
}
