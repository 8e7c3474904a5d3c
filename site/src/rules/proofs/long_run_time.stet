// The idea is that the weather's expected beats are its share plus its lead, but for an error.
// After each beat the error is an average of the errors a beat before, so it can't grow.
part of long_run_time

// The lead partway through a spell.
spec fn Tally.lead(self, now: Weather, left: Int) -> Int {
  100 * @leads[Int(now)] - (@climate.length(now) - left) * @gain(now)
}

// An i128's own `abs` has no answer for its least value.
spec fn magnitude(number: Int) -> Int { number.abs() }

spec fn Tally.largest_lead(self) -> Int {
  opaque
  Weather.all.sum(now => 100 * magnitude(@leads[Int(now)]) + 30 * magnitude(@gain(now)))
}

spec fn Tally.error(self, now: Weather, left: Int, count: Int) -> Int {
  opaque
  @scale * @whole * expected_beats(@climate, now, left, count, @weather)
    - (count * @scale * @parts[Int(now)] + @lead(now, left)) * 100.power(count)
}

spec fn Tally.error_after_spin(self, now: Weather, count: Int) -> Int {
  opaque
  Weather.all.sum(next => @climate.odds(now, next) * @error(next, @climate.length(next), count))
}

proof fn stays_within_its_leads(tally: Tally, start: Weather) {
  require tally.balances()
  claim stays_within(
    tally.climate,
    start,
    tally.weather,
    tally.parts[Int(start)],
    tally.whole,
    Beats { count: 2 * tally.largest_lead() },
  )

  prove every beats: Beats {
    if beats.count >= 0 {
      tally.excess(start, beats.count).abs() <= 2 * tally.largest_lead() * 100.power(beats.count)
    }
  } by {
    excess_is_bounded(tally, start, beats.count)
  }
}

spec fn Tally.excess(self, start: Weather, count: Int) -> Int {
  @whole * expected_beats(@climate, start, @climate.length(start), count, @weather)
    - count * @parts[Int(start)] * 100.power(count)
}

proof fn excess_is_bounded(tally: Tally, start: Weather, count: Int) {
  require tally.balances() and count >= 0
  claim tally.excess(start, count).abs() <= 2 * tally.largest_lead() * 100.power(count)

  length = tally.climate.length(start)
  error_is_bounded(tally, start, length, count)
  lead_is_bounded(tally, start, length)
  mul_monotonic(1, tally.scale, tally.excess(start, count).abs())

  // The excess is made of a lead and an error, and neither can be more than the largest lead.
  prove tally.scale * tally.excess(start, count)
    == tally.error(start, length, count) + tally.lead(start, length) * 100.power(count)
}

proof fn lead_is_bounded(tally: Tally, now: Weather, left: Int) {
  require 1 <= left <= tally.climate.length(now)
  claim tally.lead(now, left).abs() <= tally.largest_lead()

  mul_monotonic(tally.climate.length(now) - left, 30, magnitude(tally.gain(now)))
}

proof fn error_is_bounded(tally: Tally, now: Weather, left: Int, count: Int) {
  require tally.balances() and count >= 0 and 1 <= left <= tally.climate.length(now)
  claim tally.error(now, left, count).abs() <= tally.largest_lead() * 100.power(count)
  decreases count

  if count == 0 {
    lead_is_bounded(tally, now, left)
  } else if left > 1 {
    error_is_bounded(tally, now, left - 1, count - 1)
  } else {
    bound = tally.largest_lead() * 100.power(count - 1)
    prove every next: Weather {
      tally.error(next, tally.climate.length(next), count - 1).abs() <= bound
    } by {
      error_is_bounded(tally, next, tally.climate.length(next), count - 1)
    }

    average_is_bounded(tally, now, count - 1, bound)
    a_spin_averages_the_errors(tally, now, count)
  }
}

proof fn a_spin_averages_the_errors(tally: Tally, now: Weather, count: Int) {
  require tally.balances() and count > 0
  claim tally.error(now, 1, count) == tally.error_after_spin(now, count - 1)

  errors_add_up(tally, now, count - 1)
  power = 100.power(count - 1)
  first = if now == tally.weather { 100 * power } else { 0 }
  prove tally.error(now, 1, count)
    == tally.scale * tally.whole * (first + tally.beats_after_spin(now, count - 1))
      - (count * tally.scale * tally.parts[Int(now)] + tally.lead(now, 1)) * 100 * power
  prove tally.parts_after_spin(now) == 100 * tally.parts[Int(now)]
  prove tally.leads_after_spin(now) == tally.lead(now, 1) - tally.gain(now)
  prove tally.scale * tally.whole * first
    == (tally.gain(now) + tally.scale * tally.parts[Int(now)]) * 100 * power
}

spec fn Tally.beats_after_spin(self, now: Weather, count: Int) -> Int {
  Weather.all.sum(
    next => @climate.odds(now, next)
      * expected_beats(@climate, next, @climate.length(next), count, @weather)
  )
}

proof fn errors_add_up(tally: Tally, now: Weather, count: Int) {
  spec due = count * tally.scale * tally.parts_after_spin(now) + 100 * tally.leads_after_spin(now)
  claim tally.error_after_spin(now, count)
    == tally.scale * tally.whole * tally.beats_after_spin(now, count) - due * 100.power(count)

  prove every next: Weather {
    (odds, length) = (tally.climate.odds(now, next), tally.climate.length(next))
    odds * tally.error(next, length, count)
      == tally.scale * tally.whole * (
        odds * expected_beats(tally.climate, next, length, count, tally.weather)
      )
        - (
          count * tally.scale * (odds * tally.parts[Int(next)])
            + 100 * (odds * tally.leads[Int(next)])
        ) * 100.power(count)
  }
}

proof fn average_is_bounded(tally: Tally, now: Weather, count: Int, bound: Int) {
  require every next: Weather {
    tally.error(next, tally.climate.length(next), count).abs() <= bound
  }

  claim tally.error_after_spin(now, count).abs() <= 100 * bound

  prove every next: Weather {
    odds = tally.climate.odds(now, next)
    -(odds * bound) <= odds * tally.error(next, tally.climate.length(next), count) <= odds * bound
  }

  prove Weather.all.sum(next => tally.climate.odds(now, next) * bound) == 100 * bound
}
