// What the tip for Spin now and the spinner's "No way out" promise.
import test_tabs { BrowserTab, becomes_true, css, open_tab, role, wait }
import ../page_helpers { go_back_to, spin_caption }
import ../rules/weather { Weather }

with test_tabs

fn tip(tab: BrowserTab) -> Text {
  tab.hover(css("h1"))
  tab.hover("Spin now")
  wait(1s)
  tab.texts(role(:tooltip)).join("")
}

fn says_no_way_out(tab: BrowserTab) -> Bool { tab.has_text(css(".spinner-stand"), "No way out") }

test "Spin now has a tip, and keeps its name" {
  tab = open_tab("/")
  if each(true, false) { tab.click("Just the view") }
  tab.hover("Spin now")
  wait(1s)
  expect tab.texts(role(:tooltip)) == ["Spin for a change of weather"]
  expect tab.count(role(:button, "Spin now")) == 1
}

test "the spinner says that there's no way out of endless snow, until there is" {
  tab = open_tab("/")
  tab.type("Climate", "Endless winter")
  tab.click("Skip to snow")
  tab.click("Just the view")
  expect says_no_way_out(tab) and tip(tab) == "This wheel has only snow"
  tab.click("Spin now")
  wait(3s)
  expect spin_caption(tab) == "It lands on snow" and says_no_way_out(tab)
  wait(2s)
  expect spin_caption(tab) == "Snow · spins in 0:15"

  tab.click("Back to the wheels")
  tab.type("Sun after snow", "1")
  expect not says_no_way_out(tab) and tip(tab) == "Spin for a change of weather"
  tab.click("Spin now")
  wait(3s)
  expect spin_caption(tab) == "It lands on sun"
}

test "the spinner promises a change just when a press brings one" {
  set_time_limit(120s)
  tab = open_tab("/")
  present = Weather.all[each(0..5)]
  other = Weather.all[(Int(present) + 1) % 5]
  for (wedge, size) in [(present, 100), (present, 99), (other, 100)] {
    go_back_to(tab, present)
    tab.type("{wedge.label} after {present.name}", "{size}")
    (promise, is_marked) = (tip(tab), says_no_way_out(tab))
    tab.click("Spin now")
    wait(3s)
    if spin_caption(tab) == "It lands on {present.name}" {
      expect is_marked and promise == "This wheel has only {present.name}"
    } else {
      expect not is_marked and promise == "Spin for a change of weather"
    }
  }
}

test "No way out and an open tip follow the weather and the wheel at once" {
  (tab, other) = (open_tab("/"), open_tab("/"))
  tab.type("Snow after sun", "100")
  tab.type("Snow after snow", "100")
  wait(18s)
  expect tip(tab) == "Spin for a change of weather" and not says_no_way_out(tab)
  wait(1s)
  expect spin_caption(tab) == "It lands on snow" and says_no_way_out(tab)
  expect becomes_true(100ms, () => tab.texts(role(:tooltip)) == ["This wheel has only snow"])
  other.type("Wind after snow", "1")
  expect not says_no_way_out(tab)
  expect becomes_true(100ms, () => tab.texts(role(:tooltip)) == ["Spin for a change of weather"])
  tab.click("Undo")
  expect says_no_way_out(tab)
  tab.click("Skip to wind")
  expect not says_no_way_out(tab)
}
