import test_tabs { BrowserTab, open_tab }
import ../page_helpers { lengths, odds_after, open_with, percents }

with test_tabs

test "a link gives a friend the same wheels, which they can go on to change" {
  tab = open_tab("/")
  tab.type("Sun after wind", "84")
  tab.click("Copy a link")
  link = tab.copied() else panic("nothing was copied")
  expect link.starts_with("http")

  friend = open_tab("/?{link.cut('?').1 else ""}", browser: "friend")
  expect odds_after(friend, :wind) == "84 3 5 5 3"
  friend.type("Sun after wind", "100")
  friend.reload()
  expect odds_after(friend, :wind) == "100 0 0 0 0"
}

test "a link asks before it replaces wheels of one's own" {
  (answer, odds) = each(("Keep mine", "84 3 5 5 3"), ("Use the link’s", "20 20 20 20 20"))
  tab = open_tab("/")
  tab.type("Sun after wind", "84")
  tab.visit("/?wheels={["20.20.20.20.20"; 5].join("-")}")
  tab.click(answer)
  expect odds_after(tab, :wind) == odds
}

test "a link that was cut short changes nothing" {
  tab = open_tab("/?wheels=20.20.20.20.20-20.2")
  expect tab.is_visible("That link is damaged, so your wheels are as they were.")
  expect tab.value("Climate") == "changeable"
}

fn copied_link(tab: BrowserTab) -> Text {
  tab.click("Copy a link")
  link = tab.copied() else panic("nothing was copied")
  "/?{link.cut('?').1 else ""}"
}

test "a link has the lengths, but not the beat" {
  tab = open_tab("/")
  tab.type("Length of sun", "6")
  tab.type("One beat is", "5 minutes")
  friend = open_tab(copied_link(tab), browser: "friend")
  expect lengths(friend) == "6 1 1 1 1" and friend.value("One beat is") == "gentle"
}

test "a link that differs only in its lengths asks before it replaces one's own" {
  tab = open_tab("/")
  tab.type("Length of sun", "6")
  link = copied_link(tab)
  tab.type("Length of sun", "7")
  tab.visit(link)
  tab.click("Keep mine")
  expect lengths(tab) == "7 1 1 1 1"
}

test "a link with a bad length is refused whole" {
  tab = open_tab("/")
  tab.type("Length of sun", "6")
  tab.type("Sun after wind", "84")
  bad = each("0_1_1_1_1", "31_1_1_1_1", "2.5_1_1_1_1", "6_1_1_1")
  friend = open_tab(copied_link(tab).replace("6_1_1_1_1", bad), browser: "friend")
  expect friend.is_visible("That link is damaged, so your wheels are as they were.")
  expect friend.value("Climate") == "changeable" and friend.stored(:local, "wheels") is none
}

test "wheels that were linked or saved before there were lengths have every length 1" {
  recipe = "50.50.0.0.0-40.20.0.30.10-0.0.75.25.0-0.0.50.50.0-0.0.0.0.100"
  is_linked = each(true, false)
  tab = if is_linked { open_tab("/") } else { open_with(recipe) }
  if is_linked {
    tab.type("Climate", "Rainy afternoon")
    tab.visit("/?wheels={recipe}")
  }

  expect tab.value("Climate") == "fates" and lengths(tab) == "1 1 1 1 1"
  expect percents(tab) == "0% 0% 50.0% 25.0% 25.0%"
}
