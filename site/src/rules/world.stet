// The world runs on ticks. Each spell of weather ends with a spin of its wheel, which picks the
// next.
import ./climate { Climate }
import ./weather { Weather }
import ./wheel { Slot, Wheel }
import ./yard { Yard, ticks_per_second }

pub const spin_seconds = 3

const spin_ticks = spin_seconds * ticks_per_second
const remembered_spells = 12
const thunder_gap = 3 * ticks_per_second

// Every spell is as long as every other, so a share of the spins is also a share of the time.
pub table Pace | label: Str   | spell_seconds: Int {
  brisk        | "8 seconds"  | 8
  gentle       | "20 seconds" | 20
  slow         | "1 minute"   | 60
  unhurried    | "5 minutes"  | 300
}

// A spin knows where it will stop, but not what will be there, since the wheel may be repainted as
// it turns.
pub data Spin { slot: Slot, ticks_left: Int }

// A spin that's over, with its wheel as it was then.
pub data Landing { from: Weather, wheel: Wheel, slot: Slot }

pub type World {
  pub readonly weather: Weather = :sun,
  // The ticks since this spell began.
  pub readonly age: Int = 0,
  pub readonly spin: Spin? = none,
  // The spin that brought this spell, unless it was chosen by hand.
  pub readonly landing: Landing? = none,
  pub readonly past: List<Weather> = [],
  pub readonly thunderclaps: Int = 0,
  pub readonly yard: Yard = Yard(),
}

pub fn World.new() -> World { World {} }

// `luck` is a new random number for each tick.
pub fn World.tick(edit self, climate: Climate, pace: Pace, luck: Slot) {
  // A new spell, even of the same weather, is always one that the last spell's wheel has a wedge
  // for.
  claim (@weather == old @weather and @age == old @age + 1)
    or climate.odds(old @weather, @weather) > 0

  @yard.tick(@weather)
  @age += 1
  if @weather == :storm and @age % thunder_gap == 0 and luck < 35 { @thunderclaps += 1 }

  match @spin {
    some(spin) if spin.ticks_left > 1 => @spin = Spin { ..spin, ticks_left: spin.ticks_left - 1 }
    some(spin) => @land(climate.wheel(@weather), spin.slot)
    none => if @seconds_until_spin(pace) == 0 { @start_spin(luck) }
  }
}

pub fn World.seconds_until_spin(self, pace: Pace) -> Int {
  max(pace.spell_seconds - spin_seconds - @age / ticks_per_second, 0)
}

pub fn World.start_spin(edit self, slot: Slot) {
  if @spin is none { @spin = Spin { slot, ticks_left: spin_ticks } }
}

fn World.land(edit self, wheel: Wheel, slot: Slot) {
  landing = Landing { from: @weather, wheel, slot }
  @begin_spell(wheel.weather_at(slot))
  @landing = landing
}

pub fn World.begin_spell(edit self, weather: Weather) {
  @past.push(@weather)
  if @past.size > remembered_spells { _ = @past.remove(0) }
  @weather = weather
  @age = 0
  @spin = none
  @landing = none
}
