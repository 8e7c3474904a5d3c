// The idea is that each weather's excess, counted from the right mark, moves from weather to
// weather just as chances do. So it's never negative, its total never changes, and it can't grow.
part of long_run_spells

spec fn Ledger.excess_of(self, count: Int, weather: Weather) -> Int {
  excess(@climate, @start, @parts, count, weather)
}

spec fn Ledger.leftover(self, count: Int, weather: Weather) -> Int {
  opaque
  @excess_of(count, weather) + 100 * @spins[Int(weather)] * 100.power(count)
}

spec fn Ledger.all_leftovers(self, count: Int) -> Int { 100 * @spins.sum() * 100.power(count) }

spec fn Ledger.leftover_inflow(self, count: Int, weather: Weather) -> Int {
  opaque
  Weather.all.sum(from => @leftover(count, from) * @climate.odds(from, weather))
}

spec fn Ledger.spell_inflow(self, count: Int, weather: Weather) -> Int {
  Weather.all.sum(
    from => expected_spells(@climate, @start, count, from) * @climate.odds(from, weather)
  )
}

proof fn stays_within_its_spins(ledger: Ledger) {
  require ledger.balances()
  claim stay_within(ledger.climate, ledger.start, ledger.parts, Spells {
    count: 100 * ledger.spins.sum(),
  })

  prove every spells: Spells {
    every weather: Weather {
      if spells.count >= 0 {
        ledger.excess_of(spells.count, weather).abs() <= ledger.all_leftovers(spells.count)
      }
    }
  } by {
    excess_is_bounded(ledger, spells.count, weather)
  }
}

proof fn excess_is_bounded(ledger: Ledger, count: Int, weather: Weather) {
  require ledger.balances() and count >= 0
  claim ledger.excess_of(count, weather).abs() <= ledger.all_leftovers(count)

  leftovers_keep_their_total(ledger, count)
  prove 0 <= ledger.leftover(count, weather) <= ledger.all_leftovers(count)
}

proof fn leftovers_keep_their_total(ledger: Ledger, count: Int) {
  require ledger.balances() and count >= 0
  claim every weather: Weather { ledger.leftover(count, weather) >= 0 }
  claim Weather.all.sum(weather => ledger.leftover(count, weather)) == ledger.all_leftovers(count)

  if count > 0 {
    leftovers_keep_their_total(ledger, count - 1)
    inflows_keep_the_total(ledger, count - 1)
    prove every weather: Weather {
      ledger.leftover(count, weather) == ledger.leftover_inflow(count - 1, weather)
    } by {
      leftovers_follow_the_wheels(ledger, count, weather)
    }
  }
}

proof fn inflows_keep_the_total(ledger: Ledger, count: Int) {
  require every weather: Weather { ledger.leftover(count, weather) >= 0 }
  claim every weather: Weather { ledger.leftover_inflow(count, weather) >= 0 }
  claim Weather.all.sum(weather => ledger.leftover_inflow(count, weather))
    == 100 * Weather.all.sum(weather => ledger.leftover(count, weather))

  prove every from: Weather {
    amount = ledger.leftover(count, from)
    Weather.all.sum(to => amount * ledger.climate.odds(from, to)) == 100 * amount
      and every to: Weather { amount * ledger.climate.odds(from, to) >= 0 }
  } by {
    a_spin_loses_nothing(ledger.climate, from, ledger.leftover(count, from))
  }
}

proof fn a_spin_loses_nothing(climate: Climate, from: Weather, amount: Int) {
  require amount >= 0
  claim every to: Weather { amount * climate.odds(from, to) >= 0 }
  claim Weather.all.sum(to => amount * climate.odds(from, to)) == 100 * amount
}

proof fn leftovers_follow_the_wheels(ledger: Ledger, count: Int, weather: Weather) {
  require ledger.balances() and count > 0
  claim ledger.leftover(count, weather) == ledger.leftover_inflow(count - 1, weather)

  Ledger { climate, start, parts, spins } = ledger
  later = ledger.spell_inflow(count - 1, weather)
  owed = count * parts[Int(weather)] + 100 * spins[Int(weather)] - ledger.at_first(weather)
  prove ledger.leftover(count, weather) == 100.power(count) * owed - parts.sum() * later

  inflows_add_up(ledger, count - 1, weather)
}

proof fn inflows_add_up(ledger: Ledger, count: Int, weather: Weather) {
  spec brought = count * inflow(ledger.climate, ledger.parts, weather)
    + 100 * inflow(ledger.climate, ledger.spins, weather)
  claim ledger.leftover_inflow(count, weather)
    == 100.power(count) * brought - ledger.parts.sum() * ledger.spell_inflow(count, weather)

  prove every from: Weather {
    odds = ledger.climate.odds(from, weather)
    ledger.leftover(count, from) * odds
      == (ledger.excess_of(count, from) + 100 * ledger.spins[Int(from)] * 100.power(count)) * odds
  }
}

// The rest is for `shares_are_unique`.
proof fn is_within_at(
  climate: Climate,
  start: Weather,
  parts: [Size; 5],
  slack: Spells,
  spells: Spells,
  weather: Weather,
) {
  require stay_within(climate, start, parts, slack) and spells.count >= 0
  claim excess(climate, start, parts, spells.count, weather).abs()
    <= slack.count * 100.power(spells.count)
}

proof fn gap_outgrows_the_slack(
  part: Int,
  whole: Int,
  slack: Int,
  other_part: Int,
  other_whole: Int,
  other_slack: Int,
  count: Int,
  scale: Int,
  expected: Int,
) {
  require whole >= 0 and other_whole >= 0 and scale >= 1
  require count > (slack * other_whole + other_slack * whole).abs()
  require (count * part * scale - whole * expected).abs() <= slack * scale
  require (count * other_part * scale - other_whole * expected).abs() <= other_slack * scale
  claim part * other_whole == other_part * whole

  mul_monotonic((count * part * scale - whole * expected).abs(), slack * scale, other_whole)
  mul_monotonic(
    (count * other_part * scale - other_whole * expected).abs(),
    other_slack * scale,
    whole,
  )
}
