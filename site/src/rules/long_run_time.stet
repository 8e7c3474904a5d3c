// What a long-run share of the time is, apart from any way of working one out. Of all this, only
// the check of a Tally runs in the page.
import ./climate { Climate }
import ./weather { Weather }

part proofs/long_run_time

// A number of beats. Unlike an Int, it has no limit.
spec data Beats { count: Int }

// How many of the next `count` beats are of this weather, on average, if the spell of `now` has
// `left` beats to go. To keep to whole numbers, the answer is multiplied by 100 to the power of
// `count`.
spec fn expected_beats(
  climate: Climate,
  now: Weather,
  left: Int,
  count: Int,
  weather: Weather,
) -> Int {
  decreases count

  if count <= 0 { return 0 }
  first = if weather == now { 100.power(count) } else { 0 }
  if left > 1 {
    return first + 100 * expected_beats(climate, now, left - 1, count - 1, weather)
  }

  first + Weather.all.sum(
    next => climate.odds(now, next)
      * expected_beats(climate, next, climate.length(next), count - 1, weather)
  )
}

// However many beats go by, the weather's share of them is never off from that average by more than
// some fixed amount. A share that was wrong, however slightly, would be further and further off.
pub spec fn is_share_of_time(
  climate: Climate,
  start: Weather,
  weather: Weather,
  part: Int,
  whole: Int,
) -> Bool {
  any slack: Beats { stays_within(climate, start, weather, part, whole, slack) }
}

spec fn stays_within(
  climate: Climate,
  start: Weather,
  weather: Weather,
  part: Int,
  whole: Int,
  slack: Beats,
) -> Bool {
  every beats: Beats {
    if beats.count >= 0 {
      expected = expected_beats(climate, start, climate.length(start), beats.count, weather)
      (whole * expected - beats.count * part * 100.power(beats.count)).abs()
        <= slack.count * 100.power(beats.count)
    }
  }
}

// One weather's part of the whole from each start, and how far ahead of that share each start puts
// it in the end. The leads are multiplied by `scale`.
pub data Tally {
  climate: Climate,
  weather: Weather,
  parts: [Size; 5],
  whole: Size,
  leads: [i128; 5],
  scale: Int,
}

// A start's part is the average of the parts after its spin. Its lead is the average of the leads
// after its spin, plus what its own spell gains.
pub fn Tally.balances(self) -> Bool {
  @scale > 0
    and Weather.all.all(
      now => @parts_after_spin(now) == 100 * @parts[Int(now)]
        and @leads_after_spin(now) + @climate.length(now) * @gain(now) == 100 * @leads[Int(now)]
    )
}

fn Tally.parts_after_spin(self, now: Weather) -> Int {
  Weather.all.sum(next => @climate.odds(now, next) * @parts[Int(next)])
}

fn Tally.leads_after_spin(self, now: Weather) -> i128 {
  Weather.all.sum(next => @climate.odds(now, next) * @leads[Int(next)])
}

// What the weather gains on its share in one beat of `now`.
fn Tally.gain(self, now: Weather) -> i128 {
  i128(@scale) * ((if now == @weather { @whole } else { 0 }) - @parts[Int(now)])
}

pub proof fn balanced_tally_has_the_share(tally: Tally, start: Weather) {
  require tally.balances()
  claim is_share_of_time(tally.climate, start, tally.weather, tally.parts[Int(start)], tally.whole)

  stays_within_its_leads(tally, start)
}
