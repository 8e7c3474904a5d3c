// A wheel has a hundred equal slots round its rim, which are shared among five wedges.
import ./weather { Weather }

pub type Percent = Int where 0 <= it <= 100

// Slots are counted clockwise from the top.
pub type Slot = Int where 0 <= it < 100

// A draw is a random fraction, out of this many. It's so fine that it divides almost evenly among
// any number of slots, so it can be drawn before that number is known.
pub const draws = 1_000_000_000_000

pub type Draw = Int where 0 <= it < draws

pub type Wheel { pub readonly wedges: [Percent; 5] }
  claim @wedges.sum() == 100

pub fn Wheel.from_wedges(wedges: [Percent; 5]) -> Wheel? {
  claim (result is none) == (wedges.sum() != 100)
  claim if result is some(wheel) { wheel.wedges == wedges }

  if wedges.sum() == 100 { Wheel { wedges } } else { none }
}

pub fn Wheel.wedge(self, weather: Weather) -> Percent { @wedges[Int(weather)] }

// The weather that's chosen when the wheel stops at this slot.
pub fn Wheel.weather_at(self, slot: Slot) -> Weather {
  claim @wedge(result) > 0
  claim @wedges[..Int(result)].sum() <= slot < @wedges[..Int(result) + 1].sum()

  [sun, wind, drizzle, storm, _] = @wedges
  if slot < sun { return :sun }
  if slot < sun + wind { return :wind }
  if slot < sun + wind + drizzle { return :drizzle }
  if slot < sun + wind + drizzle + storm { return :storm }
  :snow
}

// Where the wheel stops if it passes over the present weather's wedge. If that wedge fills the
// wheel, it has to stop there all the same, since the others are zero.
pub fn Wheel.slot_for_change(self, present: Weather, draw: Draw) -> Slot {
  claim (@weather_at(result) == present) == (@wedge(present) == 100)

  // The other wedges, laid end to end, share all the draws in proportion to their sizes.
  spec total = 100 - @wedge(present)
  claim every next: Weather {
    start = start_without(self, present, next)
    if next != present {
      (@weather_at(result) == next)
        == (start * draws <= draw * total < (start + @wedge(next)) * draws)
    }
  }

  ways_out = 100 - @wedge(present)
  if ways_out == 0 { return draw * 100 / draws }
  way = draw * ways_out / draws
  if way < @wedges[..Int(present)].sum() { way } else { way + @wedge(present) }
}

// Where a weather's wedge would start if another's were cut out of the wheel.
spec fn start_without(wheel: Wheel, cut: Weather, weather: Weather) -> Int {
  Weather.all.sum(other => if other != cut and Int(other) < Int(weather) {
    wheel.wedge(other)
  } else {
    0
  })
}

// A part is ahead of another by no more than rounding explains. With half a slot less, it has no
// more for its weight than the other has with half a slot more.
spec fn is_in_proportion(part: Int, weight: Int, other_part: Int, other_weight: Int) -> Bool {
  (2 * part - 1) * other_weight <= (2 * other_part + 1) * weight
}

// Gives one wedge a new size. The others share what's left in the proportions that they had, or
// evenly if they had nothing.
pub fn Wheel.resized(self, weather: Weather, size: Percent) -> Wheel {
  claim result.wedge(weather) == size
  claim every other: Weather {
    if other != weather and @wedge(other) == 0 and @wedge(weather) < 100 {
      result.wedge(other) == 0
    }
  }

  claim every a: Weather {
    every b: Weather {
      if a != weather and b != weather {
        is_in_proportion(result.wedge(a), @wedge(a), result.wedge(b), @wedge(b))
      }
    }
  }

  // A weather that was rarer than another never becomes likelier than it.
  claim every a: Weather {
    every b: Weather {
      if a != weather and b != weather and @wedge(a) < @wedge(b) {
        result.wedge(a) <= result.wedge(b)
      }
    }
  }

  var weights: [Percent; 5] = if @wedge(weather) == 100 { [1; 5] } else { @wedges }
  weights[Int(weather)] = 0
  var wedges = share_out(100 - size, weights)
  wedges[Int(weather)] = size
  Wheel { wedges }
}

// Hands out the slots one at a time, each to the part that's furthest behind (Sainte-Laguë's
// method). So a larger amount never gives any part less.
fn share_out(amount: Percent, weights: [Percent; 5]) -> [Percent; 5] {
  proved require weights.sum() > 0
  claim result.sum() == amount
  claim every i in 0..5 {
    if weights[i] == 0 { result[i] == 0 }
  }

  var parts: [Percent; 5] = [0; 5]
  for given in 0..amount {
    invariant parts.sum() == given

    // A slot for the part that's furthest behind never takes it out of proportion with another.
    invariant every a in 0..5 {
      every b in 0..5 { is_in_proportion(parts[a], weights[a], parts[b], weights[b]) }
    }

    parts[furthest_behind(parts, weights)] += 1
  }

  parts
}

// The part that would have the least for its weight, if each had half a slot more.
fn furthest_behind(parts: [Percent; 5], weights: [Percent; 5]) -> Size {
  claim result < 5 and every i in 0..5 {
    is_in_proportion(parts[result] + 1, weights[result], parts[i], weights[i])
  }

  var found: Size = 0
  for i in 1..5 {
    if (2 * parts[i] + 1) * weights[found] < (2 * parts[found] + 1) * weights[i] { found = i }
  }

  found
}
