// A gutter counts its water in whole drops, so that each drip can be accounted for.

// How far a bead of water swells at the spout before it falls.
const full_bead = 100

pub type Capacity = Int where 1 <= it <= 100

pub type Gutter {
  pub readonly capacity: Capacity,
  pub readonly water: Int = 0,
  pub readonly collected: Int = 0,
  pub readonly dripped: Int = 0,
  overflowed: Int = 0,
  bead: Int = 0,
}
  claim 0 <= @water <= @capacity and @dripped >= 0 and @overflowed >= 0
  // Every drop that it has collected is still there, or has dripped, or went over the side.
  claim @collected == @water + @dripped + @overflowed
  claim @dripped <= @collected
  claim 0 <= @bead < full_bead

pub fn Gutter.new(capacity: Capacity) -> Gutter {
  claim result.collected == 0 and result.capacity == capacity

  Gutter { capacity }
}

// Collects some drops, and perhaps lets one fall. The fuller it is, the faster it drips.
pub fn Gutter.tick(edit self, drops: Size) {
  claim @collected == old @collected + drops
  claim old @dripped <= @dripped <= old @dripped + 1
  claim if old @water == 0 and drops == 0 { @dripped == old @dripped }

  // Just what doesn't fit goes over the side.
  claim @overflowed == old @overflowed + max(old @water + drops - @capacity, 0)
  claim @capacity == old @capacity

  kept = min(drops, @capacity - @water)
  @collected += drops
  @overflowed += drops - kept
  @water += kept
  if @water == 0 { return }

  @bead += 5 + @water / 2
  if @bead >= full_bead {
    @bead -= full_bead
    @water -= 1
    @dripped += 1
  }
}

// Once no more water comes, all that a gutter holds drips out, in at most twenty ticks a drop.
pub fn drips_dry(start: Gutter) -> Bool {
  claim result

  var gutter = start
  owed = gutter.dripped + gutter.water
  ticks = 20 * gutter.water
  for tick in 0..ticks {
    invariant gutter.water == 0 or full_bead * gutter.water - gutter.bead <= 5 * (ticks - tick)

    gutter.tick(0)
  }

  gutter.water == 0 and gutter.dripped == owed
}
