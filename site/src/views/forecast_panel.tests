import test_tabs { BrowserTab, css, open_tab }
import ../page_helpers { open_with, percents, set_lengths }

with test_tabs

fn shares(tab: BrowserTab) -> List<Text> { tab.texts(css(".forecast .share")) }

fn stays(tab: BrowserTab) -> List<Text> { tab.texts(css(".forecast .stays")) }

fn warnings(tab: BrowserTab) -> List<Text> { tab.texts(css(".warnings p")) }

test "five wheels that are alike give their own odds as the shares" {
  tab = open_with(["40.30.15.10.5"; 5].join("-"))
  expect shares(tab) == ["Sun 40.0%", "Wind 30.0%", "Drizzle 15.0%", "Storm 10.0%", "Snow 5.0%"]
  expect tab.attribute(css(".forecast [data-weather=drizzle] rect"), "width") == "15%"
  expect warnings(tab) == ["Nothing gets stuck. Every weather comes round again."]
}

test "filling a wheel with its own weather brings a warning, and a way out clears it" {
  tab = open_tab("/")
  tab.type("Snow after snow", "100")
  expect shares(tab) == [
    "Sun dies out 0%",
    "Wind dies out 0%",
    "Drizzle dies out 0%",
    "Storm dies out 0%",
    "Snow 100%",
  ]
  expect warnings(tab) == ["The wheels can never leave snow. Sooner or later they’ll end there."]
  expect tab.texts(css("#after-snow .no-way-out")) == ["No way out"]
  tab.type("Snow after snow", "99")
  expect tab.count(css(".no-way-out")) == 0
  expect warnings(tab) == ["Nothing gets stuck. Every weather comes round again."]
}

// From wind, the odds are 30 to 10 that rain wins. Drizzle is then twice as hard to leave as storm.
test "with two traps, the forecast depends on the weather now" {
  tab = open_with("50.50.0.0.0-40.20.0.30.10-0.0.75.25.0-0.0.50.50.0-0.0.0.0.100")
  expect shares(tab)
    == ["Sun dies out 0%", "Wind dies out 0%", "Drizzle 50.0%", "Storm 25.0%", "Snow 25.0%"]
  expect tab.texts(css(".basis"))
    == ["Shares of the time, starting from sun, averaged over 2 possible endings"]
  expect warnings(tab) == [
    "The wheels can never leave the round of drizzle and storm. The chance of ending there is 75.0%.",
    "The wheels can never leave snow. The chance of ending there is 25.0%.",
  ]

  tab.click("Skip to storm")
  expect shares(tab) == [
    "Sun can’t be reached 0%",
    "Wind can’t be reached 0%",
    "Drizzle 66.7%",
    "Storm 33.3%",
    "Snow can’t be reached 0%",
  ]
  expect tab.texts(css(".basis")) == ["Shares of the time, starting from storm"]
  expect warnings(tab) == [
    "The wheels can never leave the round of drizzle and storm. They’re caught there now.",
    "The wheels can never leave snow. They can’t get there from storm.",
  ]
}

test "a weather that no wheel leads to isn't said to come round again" {
  tab = open_with(["25.25.25.25.0"; 5].join("-"))
  tab.click("Skip to snow")
  expect shares(tab)[4] == "Snow dies out 0%"
  expect warnings(tab) == [
    "The wheels can never leave the round of sun, wind, drizzle and storm. Sooner or later they’ll end there.",
  ]
}

test "the shares follow the lengths at once, and not the beat" {
  tab = open_tab("/")
  expect percents(tab) == "32.6% 14.5% 29.1% 13.0% 10.8%"
  tab.type("One beat is", "5 minutes")
  expect percents(tab) == "32.6% 14.5% 29.1% 13.0% 10.8%"
  tab.type("Length of sun", "6")
  expect percents(tab) == "74.4% 5.5% 11.1% 5.0% 4.1%"
  expect tab.attribute(css(".forecast [data-weather=sun] rect"), "width") == "74.4%"
  tab.reload()
  expect percents(tab) == "74.4% 5.5% 11.1% 5.0% 4.1%"
}

test "lengths change the shares within an ending, but not its chance or the warnings" {
  tab = open_tab("/")
  tab.type("Climate", "Two fates")
  before = warnings(tab)
  set_lengths(tab, "30 1 4 1 30")
  expect percents(tab) == "0% 0% 66.7% 8.3% 25.0%"
  expect warnings(tab) == before and before[0].ends_with("75.0%.") and before[1].ends_with("25.0%.")
  tab.click("Skip to drizzle")
  expect percents(tab) == "0% 0% 88.9% 11.1% 0%"
  expect shares(tab)[4] == "Snow can’t be reached 0%"
}

test "each weather says how often it comes and how long it stays, at this beat" {
  tab = open_tab("/")
  expect stays(tab) == [
    "35.2 times an hour · stays 0:33",
    "22.2 times an hour · stays 0:24",
    "36.6 times an hour · stays 0:29",
    "19.9 times an hour · stays 0:24",
    "10.6 times an hour · stays 0:36",
  ]
  tab.type("One beat is", "5 minutes")
  expect stays(tab)[3] == "1.3 times an hour · stays 5:53"
}

test "in a fixed round, each weather comes as often as the others, whatever its share" {
  tab = open_tab("/")
  tab.type("Climate", "Clockwork")
  tab.type("One beat is", "8 seconds")
  set_lengths(tab, "1 2 3 1 3")
  expect percents(tab) == "10.0% 20.0% 30.0% 10.0% 30.0%"
  expect stays(tab)
    == ["0:08", "0:16", "0:24", "0:08", "0:24"].map(time => "45.0 times an hour · stays {time}")
}

test "times an hour are averaged over the endings, and weather with no share has none" {
  tab = open_tab("/")
  tab.type("Climate", "Two fates")
  set_lengths(tab, "30 1 4 1 30")
  expect tab.texts(css(".forecast li")) == [
    "Sun dies out 0%",
    "Wind dies out 0%",
    "Drizzle 66.7% 7.5 times an hour · stays 5:20",
    "Storm 8.3% 7.5 times an hour · stays 0:40",
    "Snow 25.0% stays for good",
  ]
  tab.click("Skip to drizzle")
  expect tab.texts(css(".forecast li")) == [
    "Sun can’t be reached 0%",
    "Wind can’t be reached 0%",
    "Drizzle 88.9% 10.0 times an hour · stays 5:20",
    "Storm 11.1% 10.0 times an hour · stays 0:40",
    "Snow can’t be reached 0%",
  ]
}

test "the longest stay is given in hours, and the rarest weather isn't said never to come" {
  tab = open_tab("/")
  tab.type("Climate", "Clockwork")
  tab.type("Sun after sun", "99")
  tab.type("Length of sun", "30")
  tab.type("One beat is", "5 minutes")
  expect percents(tab) == "99.9% <0.1% <0.1% <0.1% <0.1%"
  expect stays(tab) == ["250:00:00", "5:00", "5:00", "5:00", "5:00"].map(
    time => "<0.1 times an hour · stays {time}"
  )
}
