// All of a browser's tabs share one climate, and each has its own Undo.
import random
import test_tabs { open_tab }
import ../page_helpers { begin_sweep, lengths, odds_after, wheel }

with test_tabs

// The sun's length stands for the climate. It has few values, so that tabs often come back to one.
type Deed = slide_to(Int) | undo | redo | reload

table deed_for(roll: Int) -> Deed {
  0..=7   => :slide_to(1 + roll % 4)
  8..=13  => :undo
  14..=18 => :redo
  else    => :reload
}

// One tab's Undo, as README.md gives it.
data Model {
  earlier: List<Int> = [],
  later: List<Int> = [],
  is_sliding: Bool = false,
  // While the latest step is other tabs', this has what could be redone before it.
  later_before_others: List<Int>? = none,
}

fn Model.add_step(edit self, before: Int) {
  @earlier.push(before)
  @later = []
}

// Returns the length that the deed leaves.
fn Model.act(edit self, deed: Deed, length: Int) -> Int {
  match deed {
    :slide_to(next) => {
      if next == length { return length }
      if not @is_sliding { @add_step(length) }
      @is_sliding = true
      @later_before_others = none
      next
    }
    :undo => {
      @is_sliding = false
      next = @earlier.pop() else return length
      @later.push(length)
      @later_before_others = none
      next
    }
    :redo => {
      @is_sliding = false
      next = @later.pop() else return length
      @earlier.push(length)
      next
    }
    :reload => {
      self = Model {}
      length
    }
  }
}

fn Model.hear_of(edit self, before: Int, after: Int) {
  @is_sliding = false
  match @later_before_others {
    none => {
      @later_before_others = @later
      @add_step(before)
    }
    some(later) => if @earlier.last() == after {
      _ = @earlier.pop()
      @later = later
      @later_before_others = none
    }
  }
}

test "whatever three tabs do in turn, each one's Undo and Redo match a model" {
  set_time_limit(120s)
  tabs = [open_tab("/"), open_tab("/"), open_tab("/")]
  var models = List.filled(3, Model {}), length = 1, rng = random.new(each(1, 2, 3, 4))
  for _ in 0..100 {
    (actor, deed) = (rng.below(3), deed_for(rng.below(20)))
    match deed {
      :slide_to(next) => tabs[actor].type("Length of sun", "{next}")
      :undo => tabs[actor].press("ctrl+z")
      :redo => tabs[actor].press("ctrl+shift+z")
      :reload => tabs[actor].reload()
    }

    before = length
    length = models[actor].act(deed, before)
    for i, tab in tabs {
      if i != actor and length != before { models[i].hear_of(before, length) }
      expect tab.value("Length of sun") == "{length}"
      expect tab.is_disabled("Undo") == models[i].earlier.is_empty()
      expect tab.is_disabled("Redo") == models[i].later.is_empty()
    }
  }

  for earlier in models[0].earlier.reversed() {
    tabs[0].press("ctrl+z")
    expect tabs[0].value("Length of sun") == "{earlier}"
  }
}

test "however another tab replaces the wheels that a visit began with, Undo brings them back" {
  other = open_tab("/")
  other.type("Sun after wind", "84")
  other.type("Length of snow", "9")
  tab = open_tab("/")
  if each(true, false) { tab.hide() }
  match each("slider", "undo", "climate", "damage", "erasure") {
    "slider" => other.type("Sun after wind", "100")
    "undo" => other.click("Undo")
    "climate" => {
      other.type("Climate", "Clockwork")
      other.click("Replace them")
    }
    "damage" => tab.store(:local, "wheels", "\"1.2.3\"")
    else => tab.store(:local, "wheels", none)
  }

  tab.show()
  theirs = (odds_after(tab, :wind), lengths(tab))

  // With nothing to redo, this does nothing.
  tab.press("ctrl+shift+z")
  tab.press("ctrl+z")
  expect odds_after(tab, :wind) == "84 3 5 5 3" and lengths(tab) == "1 1 1 1 9"
  expect tab.is_disabled("Undo")
  tab.click("Redo")
  expect (odds_after(tab, :wind), lengths(tab)) == theirs
}

test "Undo brings back wheels that a link replaced in another tab" {
  tab = open_tab("/")
  tab.type("Storm after sun", "50")
  other = open_tab("/?wheels=50.50.0.0.0-40.20.0.30.10-0.0.75.25.0-0.0.50.50.0-0.0.0.0.100")
  other.click("Use the link’s")
  other.type("Climate", "Clockwork")
  other.close()
  expect tab.value("Climate") == "clockwork" and tab.is_enabled("Undo")
  tab.click("Undo")
  expect odds_after(tab, :sun) == "21 9 16 50 4"
  tab.click("Undo")
  expect tab.value("Climate") == "changeable" and tab.is_disabled("Undo")
  for _ in 0..2 { tab.click("Redo") }
  expect tab.value("Climate") == "clockwork" and tab.is_disabled("Redo")
}

test "another tab's wheels aren't lost to this one's slider" {
  (tab, other) = (open_tab("/"), open_tab("/"))
  tab.type("Sun after wind", "84")
  other.type("Climate", "Clockwork")
  other.click("Replace them")
  tab.type("Sun after wind", "10")
  expect odds_after(other, :wind) == "10 0 90 0 0"
  for odds in ["0 0 100 0 0", "84 3 5 5 3"] {
    tab.click("Undo")
    expect odds_after(other, :wind) == odds
  }
}

test "another tab's lengths aren't lost to this one's slider, and are a step of their own" {
  (tab, other) = (open_tab("/"), open_tab("/"))
  tab.type("Length of sun", "6")
  other.type("Length of snow", "9")
  tab.type("Length of sun", "7")
  expect lengths(other) == "7 1 1 1 9"
  tab.click("Undo")
  expect lengths(other) == "6 1 1 1 9"
  tab.click("Undo")
  expect lengths(other) == "6 1 1 1 1"
}

test "another tab's change takes back a stroke that's under way, and is the only step" {
  (tab, other) = (open_tab("/"), open_tab("/"))
  begin_sweep(tab, :sun)
  expect odds_after(tab, :sun) == "15 18 30 5 32"
  other.type("Length of snow", "9")
  always(
    () => odds_after(tab, :sun) == "40 18 30 5 7",
    () => {
      tab.point_at(wheel(:sun), 0.0, 50.0)
      tab.pointer_up()
    },
  )

  expect lengths(tab) == "1 1 1 1 9"
  tab.click("Undo")
  expect lengths(tab) == "1 1 1 1 1" and tab.is_disabled("Undo")
}
