// The weather as it happens.
import ../rules/weather { Weather }
import ../rules/world { World }
import ../rules/yard { ticks_per_second }
import ./preferences
import ./workshop

pub var world = World()

pub live weather = @world.weather

// This runs on a timer and not on frames, so that it goes on while someone reads in another tab.
task pass_time {
  loop {
    await sleep(1s / ticks_per_second)
    tick()
  }
}

// A wedge's size is its chance only if each spin's slot is drawn afresh from all hundred.
fn tick() {
  claim before World.tick(_, _, _, luck) { last Random.below(100) returned drawn and luck == drawn }

  @world.tick(workshop.climate, preferences.pace, Random.below(100))
}

pub fn spin_now() {
  claim before World.start_spin(_, slot) { last Random.below(100) returned drawn and slot == drawn }

  @world.start_spin(Random.below(100))
}

pub fn summon(chosen: Weather) {
  if chosen != @world.weather { @world.begin_spell(chosen) }
}
