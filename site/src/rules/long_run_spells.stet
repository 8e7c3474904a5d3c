// What a long-run share of the spells is, apart from any way of working one out. None of this runs
// in the page.
import ./climate { Climate }
import ./weather { Weather }

part proofs/long_run_spells

// A number of spells. Unlike an Int, it has no limit.
spec data Spells { count: Int }

// How many of the first `count` spells are of this weather, on average. The first spell is `start`,
// and each of the others is one spin on from the spell before it. To keep to whole numbers, the
// answer is multiplied by 100 to the power of `count`.
spec fn expected_spells(climate: Climate, start: Weather, count: Int, weather: Weather) -> Int {
  if count <= 0 { return 0 }
  first = if weather == start { 100.power(count) } else { 0 }
  first + Weather.all.sum(
    from => expected_spells(climate, start, count - 1, from) * climate.odds(from, weather)
  )
}

// By how many spells a weather's share of `count` spells exceeds that average. It's multiplied in
// the same way, and by the sum of the parts.
spec fn excess(
  climate: Climate,
  start: Weather,
  parts: [Size; 5],
  count: Int,
  weather: Weather,
) -> Int {
  count * parts[Int(weather)] * 100.power(count)
    - parts.sum() * expected_spells(climate, start, count, weather)
}

// However many spells go by, no weather's share of them is off by more than some fixed amount. A
// share that was wrong, however slightly, would be further and further off.
pub spec fn are_shares_of_spells(climate: Climate, start: Weather, parts: [Size; 5]) -> Bool {
  any slack: Spells { stay_within(climate, start, parts, slack) }
}

spec fn stay_within(climate: Climate, start: Weather, parts: [Size; 5], slack: Spells) -> Bool {
  every spells: Spells {
    every weather: Weather {
      if spells.count >= 0 {
        excess(climate, start, parts, spells.count, weather).abs()
          <= slack.count * 100.power(spells.count)
      }
    }
  }
}

// How much of these amounts one spin brings to a weather, in hundredths.
pub spec fn inflow(climate: Climate, amounts: [Size; 5], weather: Weather) -> Int {
  Weather.all.sum(from => amounts[Int(from)] * climate.odds(from, weather))
}

// Some parts, and how often each wheel is spun on the way to them.
pub spec data Ledger { climate: Climate, start: Weather, parts: [Size; 5], spins: [Size; 5] }

// One more spin leaves the parts as they are, and the ledger's spins take the whole from the start
// to the parts.
pub spec fn Ledger.balances(self) -> Bool {
  every weather: Weather {
    part = @parts[Int(weather)]
    inflow(@climate, @parts, weather) == 100 * part
      and @at_first(weather) + inflow(@climate, @spins, weather) - 100 * @spins[Int(weather)]
        == part
  }
}

spec fn Ledger.at_first(self, weather: Weather) -> Int {
  if weather == @start { @parts.sum() } else { 0 }
}

pub proof fn balanced_parts_are_the_shares(ledger: Ledger) {
  require ledger.balances()
  claim are_shares_of_spells(ledger.climate, ledger.start, ledger.parts)

  stays_within_its_spins(ledger)
}

// The definition leaves no choice, not even in how the spells are split between two traps.
pub proof fn shares_are_unique(
  climate: Climate,
  start: Weather,
  ours: [Size; 5],
  theirs: [Size; 5],
  weather: Weather,
) {
  require are_shares_of_spells(climate, start, ours)
    and are_shares_of_spells(climate, start, theirs)
  claim ours[Int(weather)] * theirs.sum() == theirs[Int(weather)] * ours.sum()

  prove every our_slack: Spells {
    every their_slack: Spells {
      if stay_within(climate, start, ours, our_slack)
          and stay_within(climate, start, theirs, their_slack) {
        ours[Int(weather)] * theirs.sum() == theirs[Int(weather)] * ours.sum()
      }
    }
  } by {
    count = (our_slack.count * theirs.sum() + their_slack.count * ours.sum()).abs() + 1

    // After that many spells, ours are still near the average.
    is_within_at(climate, start, ours, our_slack, Spells { count }, weather)

    // So are theirs, though any gap between the two would have outgrown both slacks by then.
    is_within_at(climate, start, theirs, their_slack, Spells { count }, weather)
    gap_outgrows_the_slack(
      ours[Int(weather)],
      ours.sum(),
      our_slack.count,
      theirs[Int(weather)],
      theirs.sum(),
      their_slack.count,
      count,
      100.power(count),
      expected_spells(climate, start, count, weather),
    )
  }
}
