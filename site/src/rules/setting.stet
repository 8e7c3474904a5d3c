// A setting is the part of a climate that one slider sets.
import ./climate { Climate }
import ./weather { Weather }

pub type Setting = wedge(from: Weather, to: Weather) | length(Weather)

pub fn Setting.level_in(self, climate: Climate) -> Int {
  match self {
    :wedge(from, to) => climate.odds(from, to)
    :length(weather) => climate.length(weather)
  }
}

// The level has to be in the slider's range, which is a Percent or a Length.
pub fn Setting.set_in(self, climate: Climate, level: Int) -> Climate {
  match self {
    :wedge(from, to) => climate.with_wheel(from, climate.wheel(from).resized(to, level))
    :length(weather) => climate.with_length(weather, level)
  }
}
