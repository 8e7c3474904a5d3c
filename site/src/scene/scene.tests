import test_tabs { css, open_tab, wait }

with test_tabs

test "rain leaves puddles, and no leaves blow until the ground has dried" {
  tab = open_tab("/")
  tab.click("Skip to storm")
  wait(10_100ms)
  tab.click("Skip to wind")
  expect tab.name_of(css(".scene")) == "A cottage and its yard in the wind"
  expect tab.count(css(".puddle[transform$='scale(0.8)']")) == 5
  expect tab.count(css(".leaves.shown")) == 0
  tab.type("Wind after wind", "100")
  wait(30s)
  expect tab.count(css(".leaves.shown")) == 1
}

test "snow lies on after it has stopped falling" {
  tab = open_tab("/")
  expect tab.count(css(".snow-cover[opacity='0']")) == 3
  tab.click("Skip to snow")
  wait(10_100ms)
  expect tab.count(css(".flakes.shown")) == 2
  tab.click("Skip to sun")
  expect tab.count(css(".flakes.shown")) == 0 and tab.count(css(".snow-cover[opacity='0.7']")) == 3
}
