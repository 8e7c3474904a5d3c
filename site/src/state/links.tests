import test_tabs { open_tab }
import ../reading { odds_after }

with test_tabs

test "a link gives a friend the same wheels, which they can go on to change" {
  tab = open_tab("/")
  tab.type("Sun after wind", "84")
  tab.click("Copy a link")
  link = tab.copied() else panic("nothing was copied")
  expect link.starts_with("http")

  friend = open_tab("/?{link.cut('?').1 else ""}", browser: "friend")
  expect odds_after(friend, :wind) == "84 3 5 5 3"
  friend.type("Sun after wind", "100")
  friend.reload()
  expect odds_after(friend, :wind) == "100 0 0 0 0"
}

test "a link asks before it replaces wheels of one's own" {
  (answer, odds) = each(("Keep mine", "84 3 5 5 3"), ("Use the link’s", "20 20 20 20 20"))
  tab = open_tab("/")
  tab.type("Sun after wind", "84")
  tab.visit("/?wheels={["20.20.20.20.20"; 5].join("-")}")
  tab.click(answer)
  expect odds_after(tab, :wind) == odds
}

test "a link that was cut short changes nothing" {
  tab = open_tab("/?wheels=20.20.20.20.20-20.2")
  expect tab.is_visible("That link is damaged, so your wheels are as they were.")
  expect tab.value("Climate") == "changeable"
}
