// Ways for tests to make wheels and climates.
import ./climate { Climate, Length }
import ./weather { Weather }
import ./wheel { Percent, Wheel }

pub fn wheel_of(wedges: [Percent; 5]) -> Wheel {
  Wheel.from_wedges(wedges) else panic("a test's wedges have to total a hundred")
}

// Any four cuts make a wheel, so that a test can generate one.
pub fn wheel_cut_at(cuts: [Percent; 4]) -> Wheel {
  at = cuts.sorted()
  wheel_of([at[0], at[1] - at[0], at[2] - at[1], at[3] - at[2], 100 - at[3]])
}

pub fn climate_of(rows: [[Percent; 5]; 5]) -> Climate {
  Climate {
    wheels: [
      wheel_of(rows[0]),
      wheel_of(rows[1]),
      wheel_of(rows[2]),
      wheel_of(rows[3]),
      wheel_of(rows[4]),
    ],
  }
}

// A sketch starts with five wheels that never leave their own weather, and resizes some wedges. So
// a short one has many zeros and traps, which wheels that were cut at random would seldom have.
pub data Sketch { resizes: List<(Weather, Weather, Percent)>, lengths: [Length; 5] }

pub fn climate_from(sketch: Sketch) -> Climate {
  var climate = climate_of([
    [100, 0, 0, 0, 0],
    [0, 100, 0, 0, 0],
    [0, 0, 100, 0, 0],
    [0, 0, 0, 100, 0],
    [0, 0, 0, 0, 100],
  ])
  for (from, to, size) in sketch.resizes {
    climate = climate.with_wheel(from, climate.wheel(from).resized(to, size))
  }

  Climate { ..climate, lengths: sketch.lengths }
}
