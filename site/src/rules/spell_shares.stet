// Each weather's long-run share of the spells, as an exact fraction. Lengths play no part in these,
// and the page uses them only for the chance of ending in each trap.
//
// Each answer is checked, and long_run_spells.stet proves that only the true shares pass.
import ./climate { Climate, Group }
import ./forests { Forests }
import ./long_run_spells { Ledger, are_shares_of_spells, balanced_parts_are_the_shares }
import ./weather { Weather }

// A weather's share is its part divided by the whole.
pub type SpellShares { pub readonly parts: [Size; 5] }
  claim @parts.sum() > 0

pub fn SpellShares.part(self, weather: Weather) -> Size { @parts[Int(weather)] }

pub fn SpellShares.part_in(self, group: Group) -> Int {
  group.members().sum(weather => @part(weather))
}

pub fn SpellShares.whole(self) -> Int { @parts.sum() }

pub fn SpellShares.new(climate: Climate, forests: Forests, start: Weather) -> SpellShares {
  proved require forests.fewest_roots[Int(start)].sum() > 0
  claim result.parts == forests.fewest_roots[Int(start)]
  claim result.is_steady(climate)
  claim are_shares_of_spells(climate, start, result.parts)

  parts = forests.fewest_roots[Int(start)]

  // Each spell on the way to the long run ends in a spin, so these weights serve as the ledger's.
  spins = forests.one_more_root[Int(start)]
  shares = SpellShares { parts }
  if not shares.is_steady(climate) { panic("the shares of the spells don't fit the wheels") }
  if not shares.follows_from(climate, start, spins) {
    panic("the shares of the spells don't fit their start")
  }

  proof balanced_parts_are_the_shares(Ledger { climate, start, parts, spins })
  shares
}

// Whether one more spin would leave every share as it is.
fn SpellShares.is_steady(self, climate: Climate) -> Bool {
  Weather.all.all(
    to => Weather.all.sum(from => @part(from) * climate.odds(from, to)) == 100 * @part(to)
  )
}

// Any split between two traps is steady. The true one is what's left if the whole begins at the
// start, and each wheel moves some of it on: a hundred for each of that wheel's `spins`.
fn SpellShares.follows_from(self, climate: Climate, start: Weather, spins: [Size; 5]) -> Bool {
  Weather.all.all(to => {
    at_first = if to == start { @whole() } else { 0 }
    arrived = Weather.all.sum(from => spins[Int(from)] * climate.odds(from, to))
    @part(to) == at_first + arrived - 100 * spins[Int(to)]
  })
}
