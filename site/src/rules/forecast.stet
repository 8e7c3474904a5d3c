// Each weather's long-run share of the time, as an exact fraction.
//
// This uses the Markov chain tree theorem (Leighton and Rivest, 1983). Draw an arrow from each
// weather to another, or leave it as a root. If no arrows go round in a circle, that's a forest,
// and its weight is the product of its arrows' odds. Of the forests that have some weight, keep
// those with the fewest roots. A weather's share is the part of their weight in which the arrows
// lead to it from the starting weather.
//
// There are only 3,125 ways to draw the arrows. Trying them all needs no division, and no special
// case for traps, for cycles or for weather that can't be reached.
import ./climate { Climate, Group }
import ./weather { Weather }

const ways_to_draw_arrows = 5.pow(5)

// A weather's share is its part divided by the whole.
pub type Forecast { parts: [Size; 5] }
  claim @parts.sum() > 0

pub fn Forecast.part(self, weather: Weather) -> Size { @parts[Int(weather)] }

pub fn Forecast.part_in(self, group: Group) -> Int {
  group.members().sum(weather => @part(weather))
}

pub fn Forecast.whole(self) -> Int { @parts.sum() }

// If the wheels could end in one trap or another, each trap's shares add up to the chance of that.
pub fn Forecast.new(climate: Climate, start: Weather) -> Forecast {
  claim every weather: Weather {
    if not climate.reach(start).has(weather) { result.part(weather) == 0 }
  }

  claim result.is_steady(climate)

  // With five roots there are no arrows, and the weather stays as it starts.
  var fewest_roots = 5, parts: [Size; 5] = [0; 5]
  parts[Int(start)] = 1

  for number in 0..ways_to_draw_arrows {
    arrows = Arrows.numbered(number)
    roots = arrows.root_count()
    if roots > fewest_roots { continue }
    weight = arrows.weight(climate)
    if weight == 0 or not arrows.is_forest() { continue }
    if roots < fewest_roots {
      fewest_roots = roots
      parts = [0; 5]
    }

    parts[Int(arrows.end_from(start))] += weight
  }

  forecast = Forecast { parts }
  if not forecast.is_steady(climate) { panic("the forecast doesn't fit the wheels") }
  forecast
}

// Whether one more spin would leave every share as it is, which is what makes them long-run shares.
fn Forecast.is_steady(self, climate: Climate) -> Bool {
  Weather.all.all(
    to => Weather.all.sum(from => @part(from) * climate.odds(from, to)) == 100 * @part(to)
  )
}

// A root is written as an arrow from a weather to itself.
data Arrows { targets: [Weather; 5] }

// Reads the arrows from a number's digits in base five.
fn Arrows.numbered(number: Size) -> Arrows {
  var targets = [Weather.sun; 5], rest = number
  for edit target in targets {
    target = Weather.all[rest % 5]
    rest /= 5
  }

  Arrows { targets }
}

fn Arrows.next(self, from: Weather) -> Weather { @targets[Int(from)] }

fn Arrows.is_root(self, weather: Weather) -> Bool { @next(weather) == weather }

fn Arrows.root_count(self) -> Int { Weather.all.count(weather => @is_root(weather)) }

// No path through five weathers has more than four arrows, unless it goes round in a circle.
fn Arrows.end_from(self, start: Weather) -> Weather { @next(@next(@next(@next(start)))) }

fn Arrows.is_forest(self) -> Bool { Weather.all.all(weather => @is_root(@end_from(weather))) }

fn Arrows.weight(self, climate: Climate) -> Size {
  claim every from: Weather {
    result == 0 or @is_root(from) or climate.odds(from, @next(from)) > 0
  }

  var product: Size = 1
  for from in Weather.all {
    if not @is_root(from) { product *= climate.odds(from, @next(from)) }
  }

  product
}
