// The yard is what remembers the weather: the gutters, the ground, the snow and the birds.
import ./gutter { Gutter }
import ./weather { Weather }

pub const ticks_per_second = 5
pub const full_level = 1000
pub const whole_flock = 5

const first_bird_wait = 12 * ticks_per_second
const next_bird_wait = 4 * ticks_per_second
const bird_patience = 2 * ticks_per_second
const snow_per_drop = 5

pub type Level = Int where 0 <= it <= full_level
pub type Flock = Int where 0 <= it <= whole_flock

// These tables say what each weather does in one tick.
table raindrops(weather: Weather) -> Size {
  :drizzle => 1
  :storm   => 3
  else     => 0
}

table wetting(weather: Weather) -> Int {
  :sun     => -2
  :wind    => -3
  :drizzle => 7
  :storm   => 16
  :snow    => 0
}

table snowfall(weather: Weather) -> Int {
  :sun     => -3
  :wind    => -1
  :drizzle => -4
  :storm   => -6
  :snow    => 7
}

pub fn is_quiet(weather: Weather) -> Bool { weather is :sun | :snow }

pub type Yard {
  pub readonly roof_gutter: Gutter = Gutter(80),
  pub readonly porch_gutter: Gutter = Gutter(40),
  pub readonly wetness: Level = 0,
  pub readonly snow: Level = 0,
  pub readonly birds: Flock = 3,
  // How long it has been quiet, or noisy, without a break. The page opens on a quiet morning.
  quiet_ticks: Int = first_bird_wait,
  noisy_ticks: Int = 0,
}
  // After twelve quiet seconds a bird is back, and then one more every four, until all five are.
  claim @quiet_ticks >= 0
  claim every count in 1..=5 {
    if @quiet_ticks >= (8 + 4 * count) * ticks_per_second { @birds >= count }
  }

pub fn Yard.new() -> Yard {
  claim result.roof_gutter.collected == 0
    and result.porch_gutter.collected == 0
    and result.snow == 0

  Yard {}
}

// The whole drops that some snow holds for each gutter.
spec fn drops_in(snow: Level) -> Int { snow / 5 }

spec fn runoff(weather: Weather, snow_before: Level, snow_after: Level) -> Int {
  thaw = drops_in(snow_before) - drops_in(snow_after)
  match weather {
    :sun => thaw
    :drizzle => thaw + 1
    :storm => thaw + 3
    :wind | :snow => 0
  }
}

pub fn Yard.tick(edit self, weather: Weather) {
  claim if @snow > old @snow { weather == :snow }

  // Each gutter gets just the rain that fell and the water that the snow lost, unless the wind took
  // that.
  claim @roof_gutter.collected == old @roof_gutter.collected + runoff(weather, old @snow, @snow)
  claim @porch_gutter.collected == old @porch_gutter.collected + runoff(weather, old @snow, @snow)

  // Whatever the weather, each gets its turn to drip.
  claim identical(@roof_gutter, ticked(old @roof_gutter, runoff(weather, old @snow, @snow)))
  claim identical(@porch_gutter, ticked(old @porch_gutter, runoff(weather, old @snow, @snow)))

  // A bird returns only after twelve seconds on end of sun or snow, and none stays out in a storm.
  claim @quiet_ticks == if weather is :sun | :snow { old @quiet_ticks + 1 } else { 0 }
  claim if @birds > old @birds { @quiet_ticks >= 12 * ticks_per_second }
  claim if weather == :storm { @birds == 0 }

  // While it's quiet, none leaves, and they come one at a time.
  claim if weather is :sun | :snow { old @birds <= @birds <= old @birds + 1 }

  snow: Level = (@snow + snowfall(weather)).clamp(0, full_level)

  // The wind carries snow off without melting it.
  is_thawing = snow < @snow and weather != :wind
  meltwater = if is_thawing { @snow / snow_per_drop - snow / snow_per_drop } else { 0 }
  soaking = if is_thawing { max(wetting(weather), @snow - snow) } else { wetting(weather) }

  @snow = snow
  @wetness = (@wetness + soaking).clamp(0, full_level)
  @roof_gutter.tick(raindrops(weather) + meltwater)
  @porch_gutter.tick(raindrops(weather) + meltwater)
  @move_birds(weather)
}

// A claim can't call a method that edits, so `tick`'s claims call this.
fn ticked(before: Gutter, drops: Size) -> Gutter {
  var gutter = before
  gutter.tick(drops)
  gutter
}

fn Yard.move_birds(edit self, weather: Weather) {
  if is_quiet(weather) {
    @noisy_ticks = 0
    @quiet_ticks += 1
    overdue = @quiet_ticks - first_bird_wait
    if overdue >= 0 and overdue % next_bird_wait == 0 { @birds = min(@birds + 1, whole_flock) }
  } else {
    @quiet_ticks = 0
    @noisy_ticks += 1
    if weather == :storm { @birds = 0 }
    if @noisy_ticks % bird_patience == 0 { @birds = max(@birds - 1, 0) }
  }
}

pub fn Yard.gutter_water(self) -> Int { @roof_gutter.water + @porch_gutter.water }

// A level as a number from 0 to 1.
pub fn fraction(level: Level) -> F64 { F64(level) / F64(full_level) }

// However sun and wind take turns, a thaw gives no more water than the snow held.
pub fn thaws_within_the_snow(start: Yard, ticks: [Weather]) -> Bool {
  proved require every weather in ticks { weather is :sun | :wind }
  claim result

  var yard = start
  for weather in ticks {
    invariant yard.roof_gutter.collected - start.roof_gutter.collected
      == yard.porch_gutter.collected - start.porch_gutter.collected
    invariant yard.roof_gutter.collected - start.roof_gutter.collected
      <= drops_in(start.snow) - drops_in(yard.snow)

    yard.tick(weather)
  }

  5 * (yard.roof_gutter.collected - start.roof_gutter.collected) <= start.snow
    and 5 * (yard.porch_gutter.collected - start.porch_gutter.collected) <= start.snow
}
