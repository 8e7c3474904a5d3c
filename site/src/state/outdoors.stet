// The weather as it happens.
import ../rules/weather { Weather }
import ../rules/wheel { draws }
import ../rules/world { World, spin_seconds }
import ../rules/yard { ticks_per_second }
import ./history
import ./preferences
import ./visibility
import ./workshop

const tick_length = 1s / ticks_per_second

// A browser wakes a hidden tab at least once a minute. A much longer gap means that the device has
// slept, and making up all of that would hang the page.
const longest_catch_up = 2m

// Ticks that are later than this went by while the page was asleep.
const longest_delay = 2s

pub var world = World()
var next_tick = Clock.monotonic() + tick_length

// The world's running totals when time last went by unseen. The scene plays only what comes after.
pub data Unseen { thunderclaps: Int = 0, roof_drips: Int = 0, porch_drips: Int = 0 }

pub var unseen = Unseen {}

// How many times that has happened, even if none of those totals changed.
pub var times_unseen = 0

pub live weather = @world.weather

// This runs on a timer and not on frames, so that it goes on while someone reads in another tab.
task pass_time {
  loop {
    await sleep(@next_tick - Clock.monotonic())
    catch_up()
  }
}

// Timers can be very late in a hidden tab, so the clock says how many ticks are due.
pub fn catch_up() {
  now = Clock.monotonic()
  is_unseen = not visibility.is_visible or now - @next_tick > longest_delay
  @next_tick = max(@next_tick, now - longest_catch_up)
  while @next_tick <= now {
    tick()
    @next_tick += tick_length
  }

  if is_unseen { mark_unseen() }
}

fn mark_unseen() {
  @unseen = Unseen {
    thunderclaps: @world.thunderclaps,
    roof_drips: @world.yard.roof_gutter.dripped,
    porch_drips: @world.yard.porch_gutter.dripped,
  }

  @times_unseen += 1
}

// The ticks that are still due when the reader comes back are from the time away too.
task come_back {
  loop {
    await visibility.next_change()
    catch_up()
    mark_unseen()
  }
}

// A wedge's size is its chance only if each spin's slot is drawn afresh from all hundred.
fn tick() {
  claim before World.tick(_, _, _, luck) { last Random.below(100) returned drawn and luck == drawn }

  @world.tick(workshop.climate, preferences.beat, Random.below(100))
}

// A shorter length or beat can make the spin overdue, and it then doesn't wait for the next tick.
task spin_when_overdue {
  run while @world.spin is none
    and @world.seconds_until_spin(workshop.climate, preferences.beat) == 0

  spin_if_due()
}

fn spin_if_due() {
  claim before World.spin_if_due(_, _, _, slot) {
    last Random.below(100) returned drawn and slot == drawn
  }

  @world.spin_if_due(workshop.climate, preferences.beat, Random.below(100))
}

pub fn spin_now() {
  claim before World.start_spin(_, aim) {
    last Random.below(draws) returned drawn and aim == :change(drawn)
  }

  // A press starts a whole spin for a change, unless the wheel is already turning.
  claim if old @world.spin is none {
    @world.spin is some(spin)
      and spin.aim is :change(_)
      and spin.ticks_left == spin_seconds * ticks_per_second
  } else {
    identical(@world, old @world)
  }

  claim identical(@world.yard, old @world.yard)
  claim history.save never called

  @world.start_spin(:change(Random.below(draws)))
}

pub fn skip_to(chosen: Weather) {
  claim @world.weather == chosen and identical(@world.yard, old @world.yard)

  if chosen != @world.weather { @world.begin_spell(chosen) }
}
