// Each weather's long-run share of the spells, as an exact fraction. timing.stet goes on from there
// to its share of the time.
//
// This uses the Markov chain tree theorem (Leighton and Rivest, 1983). Draw an arrow from each
// weather to another, or leave it as a root. If no arrows go round in a circle, that's a forest,
// and its weight is the product of its arrows' odds. Of the forests that have some weight, keep
// those with the fewest roots. A weather's share is the part of their weight in which the arrows
// lead to it from the starting weather.
//
// There are only 3,125 ways to draw the arrows. Trying them all needs no division, and no special
// case for traps, for cycles or for weather that can't be reached.
//
// The theorem isn't proved here. Instead each answer is checked, with the help of the forests that
// have one root more (Chebotarev and Agaev, 2002), and long_run.stet proves that only the true
// shares pass that check.
import ./climate { Climate, Group }
import ./long_run { Ledger, are_long_run_shares, balanced_parts_are_the_shares }
import ./weather { Weather }

const ways_to_draw_arrows = 5.pow(5)

// A weather's share is its part divided by the whole.
pub type Forecast { parts: [Size; 5] }
  claim @parts.sum() > 0

pub fn Forecast.part(self, weather: Weather) -> Size { @parts[Int(weather)] }

pub fn Forecast.part_in(self, group: Group) -> Int {
  group.members().sum(weather => @part(weather))
}

pub fn Forecast.whole(self) -> Int { @parts.sum() }

// If the wheels could end in one trap or another, each trap's shares add up to the chance of that.
pub fn Forecast.new(climate: Climate, start: Weather) -> Forecast {
  claim every weather: Weather {
    if not climate.reach(start).has(weather) { result.part(weather) == 0 }
  }

  claim result.is_steady(climate)
  claim are_long_run_shares(climate, start, result.parts)

  forests = weigh_forests(climate)
  (parts, spins) = (forests.parts[Int(start)], forests.spins[Int(start)])
  forecast = Forecast { parts }
  if not forecast.is_steady(climate) { panic("the forecast doesn't fit the wheels") }
  if not forecast.follows_from(climate, start, spins) {
    panic("the forecast doesn't fit its start")
  }

  proof balanced_parts_are_the_shares(Ledger { climate, start, parts, spins })
  forecast
}

// The weight that leads from each start to each weather. `parts` has that of the forests with the
// fewest roots, and `spins` of those with one more.
pub data Forests { parts: [[Size; 5]; 5], spins: [[Size; 5]; 5] }

pub fn weigh_forests(climate: Climate) -> Forests {
  claim every start: Weather { result.parts[Int(start)].sum() > 0 }
  claim keeps_within_reach(climate, result.parts)

  // The forests' weights, by their number of roots and by where they lead from and to. With five
  // roots there are no arrows, and the weather stays as it starts.
  var fewest_roots = 5, weights: [[[Size; 5]; 5]; 7] = [[[0; 5]; 5]; 7]
  weights[5] = [[1, 0, 0, 0, 0], [0, 1, 0, 0, 0], [0, 0, 1, 0, 0], [0, 0, 0, 1, 0], [0, 0, 0, 0, 1]]

  for number in 0..ways_to_draw_arrows {
    invariant 1 <= fewest_roots <= 5
    invariant every start: Weather { weights[fewest_roots][Int(start)].sum() > 0 }
    invariant every rows in weights { keeps_within_reach(climate, rows) }

    arrows = Arrows.numbered(number)
    roots = arrows.root_count()
    if roots is 0 | 5 or roots > fewest_roots + 1 { continue }
    weight = arrows.weight(climate)
    if weight == 0 or not arrows.is_forest() { continue }
    fewest_roots = min(fewest_roots, roots)
    prove every start: Weather { climate.reach(start).has(arrows.end_from(start)) }
    add_forest(edit weights[roots], arrows, weight)
  }

  Forests { parts: weights[fewest_roots], spins: weights[fewest_roots + 1] }
}

fn add_forest(edit weights: [[Size; 5]; 5], arrows: Arrows, weight: Size) {
  claim every start: Weather {
    every weather: Weather {
      added = if weather == arrows.end_from(start) { weight } else { 0 }
      weights[Int(start)][Int(weather)] == (old weights)[Int(start)][Int(weather)] + added
    }
  }

  for start in Weather.all { weights[Int(start)][Int(arrows.end_from(start))] += weight }
}

spec fn keeps_within_reach(climate: Climate, weights: [[Size; 5]; 5]) -> Bool {
  every start: Weather {
    every weather: Weather {
      climate.reach(start).has(weather) or weights[Int(start)][Int(weather)] == 0
    }
  }
}

// Whether one more spin would leave every share as it is.
fn Forecast.is_steady(self, climate: Climate) -> Bool {
  Weather.all.all(
    to => Weather.all.sum(from => @part(from) * climate.odds(from, to)) == 100 * @part(to)
  )
}

// Any split between two traps is steady. The true one is what's left if the whole begins at the
// start, and each wheel moves some of it on: a hundred for each of that wheel's `spins`.
fn Forecast.follows_from(self, climate: Climate, start: Weather, spins: [Size; 5]) -> Bool {
  Weather.all.all(to => {
    at_first = if to == start { @whole() } else { 0 }
    arrived = Weather.all.sum(from => spins[Int(from)] * climate.odds(from, to))
    @part(to) == at_first + arrived - 100 * spins[Int(to)]
  })
}

// A root is written as an arrow from a weather to itself.
data Arrows { targets: [Weather; 5] }

// Reads the arrows from a number's digits in base five.
fn Arrows.numbered(number: Size) -> Arrows {
  var targets = [Weather.sun; 5], rest = number
  for edit target in targets {
    target = Weather.all[rest % 5]
    rest /= 5
  }

  Arrows { targets }
}

fn Arrows.next(self, from: Weather) -> Weather { @targets[Int(from)] }

fn Arrows.is_root(self, weather: Weather) -> Bool { @next(weather) == weather }

fn Arrows.root_count(self) -> Int { Weather.all.count(weather => @is_root(weather)) }

// No path through five weathers has more than four arrows, unless it goes round in a circle.
fn Arrows.end_from(self, start: Weather) -> Weather { @next(@next(@next(@next(start)))) }

fn Arrows.is_forest(self) -> Bool { Weather.all.all(weather => @is_root(@end_from(weather))) }

fn Arrows.weight(self, climate: Climate) -> Size {
  claim every from: Weather {
    result == 0 or @is_root(from) or climate.odds(from, @next(from)) > 0
  }

  var product: Size = 1
  for from in Weather.all {
    if not @is_root(from) { product *= climate.odds(from, @next(from)) }
  }

  product
}
