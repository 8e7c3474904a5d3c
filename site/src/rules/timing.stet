// Each weather's long-run share of the time, which allows for its length.
import ./climate { Climate }
import ./forecast { Forests, weigh_forests }
import ./weather { Weather }

pub data Share { part: Size, whole: Size } where whole > 0

// The five weathers' shares, in order.
pub fn shares_of_time(climate: Climate, start: Weather) -> List<Share> {
  forests = weigh_forests(climate)
  Weather.all.map(weather => share_of_time(climate, forests, start, weather))
}

// A weather that lasts is in one ending, which is the only one that can follow from it. So its own
// row of parts gives that ending's beats. The start's part for it is the same as its own, but for
// being scaled by the chance of that ending.
fn share_of_time(climate: Climate, forests: Forests, start: Weather, weather: Weather) -> Share {
  beats = Weather.all.sum(other => forests.parts[Int(weather)][Int(other)] * climate.length(other))
  Share { part: forests.parts[Int(start)][Int(weather)] * climate.length(weather), whole: beats }
}
