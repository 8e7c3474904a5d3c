// Ways for tests to make wheels.
import ./wheel { Percent, Wheel }

pub fn wheel_of(wedges: [Percent; 5]) -> Wheel {
  Wheel.from_wedges(wedges) else panic("a test's wedges have to total a hundred")
}

// Any four cuts make a wheel, so that a test can generate one.
pub fn wheel_cut_at(cuts: [Percent; 4]) -> Wheel {
  at = cuts.sorted()
  wheel_of([at[0], at[1] - at[0], at[2] - at[1], at[3] - at[2], 100 - at[3]])
}
