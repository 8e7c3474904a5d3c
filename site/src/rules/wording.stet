// How the forecast and its times are put into words.
import ./climate { Climate, Group }
import ./spell_shares { SpellShares }
import ./time_shares { Stays }
import ./weather { Weather }

// Rounds to a tenth, but never so that something possible reads as 0% or something unsure as 100%.
pub fn percent_text(part: Int, whole: Int) -> Text {
  if part == 0 { return "0%" }
  if part == whole { return "100%" }
  match (2000 * part + whole) / (2 * whole) {
    0 => "<0.1%"
    1000 => ">99.9%"
    tenths => "{tenths / 10}.{tenths % 10}%"
  }
}

expect percent_text(2, 3) == "66.7%" and percent_text(1, 3) == "33.3%"
expect percent_text(1, 9999) == "<0.1%" and percent_text(9998, 9999) == ">99.9%"

pub fn time_text(seconds: Int) -> Text {
  last = (seconds % 60).zero_pad(2)
  if seconds < 3600 { return "{seconds / 60}:{last}" }
  "{seconds / 3600}:{(seconds / 60 % 60).zero_pad(2)}:{last}"
}

expect time_text(0) == "0:00" and time_text(320) == "5:20" and time_text(3599) == "59:59"
expect time_text(3600) == "1:00:00" and time_text(900_000) == "250:00:00"

pub fn stays_text(stays: Stays?) -> Text {
  Stays { tenths_an_hour: tenths, seconds_each } = stays else return "stays for good"
  times = if tenths == 0 { "<0.1" } else { "{tenths / 10}.{tenths % 10}" }
  "{times} times an hour · stays {time_text(seconds_each)}"
}

pub fn trap_warning(trap: Group) -> Text {
  names = trap.members().map(weather => Text(weather.name))
  last = names.size - 1
  if last == 0 { return "The wheels can never leave {names[0]}." }
  "The wheels can never leave the round of {names[..last].join(", ")} and {names[last]}."
}

pub fn trap_outlook(trap: Group, spells: SpellShares, now: Weather) -> Text {
  part = spells.part_in(trap)
  if trap.has(now) { return "They’re caught there now." }
  if part == 0 { return "They can’t get there from {now.name}." }
  if part == spells.whole() { return "Sooner or later they’ll end there." }
  "The chance of ending there is {percent_text(part, spells.whole())}."
}

// Says why a weather has no share.
pub fn absence(climate: Climate, now: Weather, weather: Weather) -> Text {
  if climate.reach(now).has(weather) { "dies out" } else { "can’t be reached" }
}
