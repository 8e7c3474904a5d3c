// The weights that each long-run share is made from, whether of the spells or of the time.
//
// This uses the Markov chain tree theorem (Leighton and Rivest, 1983). Draw an arrow from each
// weather to another, or leave it as a root. If no arrows go round in a circle, that's a forest,
// and its weight is the product of its arrows' odds. Of the forests that have some weight, keep
// those with the fewest roots. A weather's share of the spells is the part of their weight in which
// the arrows lead to it from the starting weather.
//
// There are only 3,125 ways to draw the arrows. Trying them all needs no division, and no special
// case for traps, for cycles or for weather that can't be reached.
//
// The theorem isn't proved here. Instead spell_shares.stet and time_shares.stet check each answer,
// with the help of the forests that have one root more (Chebotarev and Agaev, 2002).
import ./climate { Climate }
import ./weather { Weather }

const ways_to_draw_arrows = 5.pow(5)

// The weight that leads from each start to each weather, in two sets of forests. The first says how
// the spells are shared in the long run. The second says how many spells of each weather a start
// brings on the way there, give or take some that are shared as in the long run.
pub data Forests { fewest_roots: [[Size; 5]; 5], one_more_root: [[Size; 5]; 5] }

pub fn weigh_forests(climate: Climate) -> Forests {
  claim every start: Weather { result.fewest_roots[Int(start)].sum() > 0 }
  claim keeps_within_reach(climate, result.fewest_roots)

  // The forests' weights, by their number of roots and by where they lead from and to. With five
  // roots there are no arrows, and the weather stays as it starts.
  var fewest_roots = 5, weights: [[[Size; 5]; 5]; 7] = [[[0; 5]; 5]; 7]
  weights[5] = [[1, 0, 0, 0, 0], [0, 1, 0, 0, 0], [0, 0, 1, 0, 0], [0, 0, 0, 1, 0], [0, 0, 0, 0, 1]]

  for number in 0..ways_to_draw_arrows {
    invariant 1 <= fewest_roots <= 5
    invariant every start: Weather { weights[fewest_roots][Int(start)].sum() > 0 }
    invariant every rows in weights { keeps_within_reach(climate, rows) }

    arrows = Arrows.numbered(number)
    roots = arrows.root_count()
    if roots is 0 | 5 or roots > fewest_roots + 1 { continue }
    weight = arrows.weight(climate)
    if weight == 0 or not arrows.is_forest() { continue }
    fewest_roots = min(fewest_roots, roots)
    prove every start: Weather { climate.reach(start).has(arrows.end_from(start)) }
    add_forest(edit weights[roots], arrows, weight)
  }

  Forests { fewest_roots: weights[fewest_roots], one_more_root: weights[fewest_roots + 1] }
}

fn add_forest(edit weights: [[Size; 5]; 5], arrows: Arrows, weight: Size) {
  claim every start: Weather {
    every weather: Weather {
      added = if weather == arrows.end_from(start) { weight } else { 0 }
      weights[Int(start)][Int(weather)] == (old weights)[Int(start)][Int(weather)] + added
    }
  }

  for start in Weather.all { weights[Int(start)][Int(arrows.end_from(start))] += weight }
}

spec fn keeps_within_reach(climate: Climate, weights: [[Size; 5]; 5]) -> Bool {
  every start: Weather {
    every weather: Weather {
      climate.reach(start).has(weather) or weights[Int(start)][Int(weather)] == 0
    }
  }
}

// A root is written as an arrow from a weather to itself.
data Arrows { targets: [Weather; 5] }

// Reads the arrows from a number's digits in base five.
fn Arrows.numbered(number: Size) -> Arrows {
  var targets = [Weather.sun; 5], rest = number
  for edit target in targets {
    target = Weather.all[rest % 5]
    rest /= 5
  }

  Arrows { targets }
}

fn Arrows.next(self, from: Weather) -> Weather { @targets[Int(from)] }

fn Arrows.is_root(self, weather: Weather) -> Bool { @next(weather) == weather }

fn Arrows.root_count(self) -> Int { Weather.all.count(weather => @is_root(weather)) }

// No path through five weathers has more than four arrows, unless it goes round in a circle.
fn Arrows.end_from(self, start: Weather) -> Weather { @next(@next(@next(@next(start)))) }

fn Arrows.is_forest(self) -> Bool { Weather.all.all(weather => @is_root(@end_from(weather))) }

fn Arrows.weight(self, climate: Climate) -> Size {
  claim every from: Weather {
    result == 0 or @is_root(from) or climate.odds(from, @next(from)) > 0
  }

  var product: Size = 1
  for from in Weather.all {
    if not @is_root(from) { product *= climate.odds(from, @next(from)) }
  }

  product
}
