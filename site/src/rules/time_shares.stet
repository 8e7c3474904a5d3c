// Each weather's long-run share of the time, how often it comes and how long it stays. These are
// the figures that the forecast shows.
//
// Each share is checked, and long_run_time.stet proves that only the true one passes.
import ./climate { Climate }
import ./forests { Forests }
import ./long_run_time { Tally, balanced_tally_has_the_share, is_share_of_time }
import ./weather { Weather }
import ./world { Beat, spell_seconds }

pub data Share { part: Size, whole: Size } where whole > 0

pub fn share_of_time(
  climate: Climate,
  forests: Forests,
  start: Weather,
  weather: Weather,
) -> Share {
  claim is_share_of_time(climate, start, weather, result.part, result.whole)
  claim if forests.fewest_roots[Int(start)][Int(weather)] == 0 { result.part == 0 }

  tally = tally_for(climate, forests, weather)
  if not tally.balances() { panic("the shares of the time don't fit the climate") }

  proof balanced_tally_has_the_share(tally, start)
  Share { part: tally.parts[Int(start)], whole: tally.whole }
}

// A weather that lasts is in one ending, which is the only one that can follow from it. So its own
// row of weights gives that ending's beats. Another start's part for it is the same as its own, but
// for being scaled by the chance of that ending.
fn tally_for(climate: Climate, forests: Forests, weather: Weather) -> Tally {
  own_row = forests.fewest_roots[Int(weather)]
  whole = Weather.all.sum(other => own_row[Int(other)] * climate.length(other))
  var parts: [Size; 5] = [0; 5], leads: [i128; 5] = [0; 5]
  for from in 0..5 {
    parts[from] = forests.fewest_roots[from][Int(weather)] * climate.length(weather)
  }

  // The leads are only for the check. A start's lead is all that the weather will ever gain on its
  // share from there, and each spell of `now` adds its length times one beat's gain. Over spells
  // that are shared as in the long run, those gains cancel. That leaves the spells on the way,
  // which the forests with one more root count.
  for now in Weather.all {
    gain = (if now == weather { whole } else { 0 }) - parts[Int(now)]
    for from in 0..5 {
      leads[from] += i128(forests.one_more_root[from][Int(now)]) * climate.length(now) * gain
    }
  }

  Tally { climate, weather, parts, whole, leads, scale: own_row.sum() }
}

// A stay is all the spells of one weather in a row.
pub data Stays { tenths_an_hour: Int, seconds_each: Int }

// On average, a hundred spells of a weather make as many stays as its wheel has slots that lead
// out. If it has none, the weather stays for good.
pub fn stays_of(climate: Climate, beat: Beat, weather: Weather, share: Share) -> Stays? {
  spec ways_out =
    Weather.all.filter(next => next != weather).sum(next => climate.odds(weather, next))
  spec seconds = 100 * climate.length(weather) * beat.seconds
  claim (result is none) == (climate.odds(weather, weather) == 100)
  claim if result is some(stays) { is_nearest(stays.seconds_each, seconds, ways_out) }

  // Before rounding, an hour's stays fill the weather's share of that hour.
  claim if result is some(stays) {
    is_nearest(stays.tenths_an_hour, 10 * 3600 * share.part * ways_out, share.whole * seconds)
  }

  count = 100 - climate.odds(weather, weather)
  prove count == ways_out
  if count == 0 { return none }
  time = 100 * spell_seconds(climate, beat, weather)
  Stays {
    tenths_an_hour: nearest(10 * 3600 * share.part * count, share.whole * time),
    seconds_each: nearest(time, count),
  }
}

// Halves round up.
spec fn is_nearest(number: Int, top: Int, bottom: Int) -> Bool {
  (2 * number - 1) * bottom <= 2 * top < (2 * number + 1) * bottom
}

fn nearest(top: Int, bottom: Int) -> Int {
  proved require top >= 0 and bottom > 0
  claim is_nearest(result, top, bottom)

  (2 * top + bottom) / (2 * bottom)
}
