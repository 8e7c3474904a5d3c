// The world runs on ticks. Each spell of weather ends with a spin of its wheel, which picks the
// next.
import ./climate { Climate, Length }
import ./weather { Weather }
import ./wheel { Draw, Slot, Wheel }
import ./yard { Yard, ticks_per_second }

pub const spin_seconds = 3

const spin_ticks = spin_seconds * ticks_per_second
const remembered_spells = 12
const thunder_gap = 3 * ticks_per_second

// How long one beat is.
pub table Beat | label: Str   | seconds: Int {
  brisk        | "8 seconds"  | 8
  gentle       | "20 seconds" | 20
  slow         | "1 minute"   | 60
  unhurried    | "5 minutes"  | 300
}

// A whole spell of this weather, including the spin that ends it.
pub fn spell_seconds(climate: Climate, beat: Beat, weather: Weather) -> Int {
  climate.length(weather) * beat.seconds
}

// The wheel may be repainted as it turns, so a spin keeps its luck and not its result. One that
// comes by itself stops at its slot, whatever is there by then. One for a change keeps a draw,
// since any slot might become the present weather's.
pub type Aim = slot(Slot) | change(Draw)

pub data Spin { aim: Aim, ticks_left: Int }

// Where the pointer stops. The spinner on show goes by this too.
pub fn Spin.slot(self, climate: Climate, present: Weather) -> Slot {
  claim if @aim is :slot(slot) { result == slot }
  claim if @aim is :change(draw) {
    result == climate.wheel(present).slot_for_change(present, draw)
  }

  match @aim {
    :slot(slot) => slot
    :change(draw) => climate.wheel(present).slot_for_change(present, draw)
  }
}

// A spin that's over, with its wheel as it was then.
pub data Landing { from: Weather, wheel: Wheel, slot: Slot }

pub type World {
  pub readonly weather: Weather = :sun,
  // The ticks since this spell began.
  pub readonly age: Int = 0,
  pub readonly spin: Spin? = none,
  // The spin that brought this spell, unless a skip did.
  pub readonly landing: Landing? = none,
  pub readonly past: List<Weather> = [],
  pub readonly thunderclaps: Int = 0,
  pub readonly yard: Yard = Yard(),
}
  claim @age >= 0
  claim if @spin is some(spin) { 1 <= spin.ticks_left <= spin_ticks }
  // The landing that's on show is the one that gave this weather.
  claim if @landing is some(landing) { @weather == landing.wheel.weather_at(landing.slot) }
  // Only time changes the yard. A spin or a skip leaves it as it was.
  claim every method except [tick] { identical(@yard, old @yard) }

pub fn World.new() -> World { World {} }

// `luck` is a new random number for each tick.
pub fn World.tick(edit self, climate: Climate, beat: Beat, luck: Slot) {
  // A new spell, even of the same weather, is always one that the last spell's wheel has a wedge
  // for.
  claim (@weather == old @weather and @age == old @age + 1)
    or climate.odds(old @weather, @weather) > 0

  // A spin starts on time, at the slot that luck gives, and any spin keeps its aim as it turns.
  spec is_due =
    old @age + 1 + spin_ticks >= climate.length(old @weather) * beat.seconds * ticks_per_second
  claim @spin == match old @spin {
    none if is_due => some(Spin { aim: :slot(luck), ticks_left: spin_ticks })
    some(spin) if spin.ticks_left > 1 => Spin { ..spin, ticks_left: spin.ticks_left - 1 }
    else => none
  }

  // When it stops, it brings the weather under the pointer of the current wheel. Nothing else ends
  // a spell.
  spec wheel = climate.wheel(old @weather)
  claim if old @spin is some(spin) and spin.ticks_left == 1 {
    slot = spin.slot(climate, old @weather)
    @weather == wheel.weather_at(slot)
      and @age == 0
      and @landing == Landing { from: old @weather, wheel, slot }
  } else {
    @weather == old @weather and @age == old @age + 1
  }

  // Someone who asked for a change never gets the same weather again if the wheel has any other,
  // however it was repainted on the way.
  claim if old @spin is some(spin) and spin.ticks_left == 1 and spin.aim is :change(_) {
    @weather != old @weather or wheel.wedge(old @weather) == 100
  }

  // The yard gets one tick of the weather that it was under, even as a spin starts or stops.
  claim identical(@yard, ticked(old @yard, old @weather))

  @yard.tick(@weather)
  @age += 1
  if @weather == :storm and @age % thunder_gap == 0 and luck < 35 { @thunderclaps += 1 }

  match @spin {
    some(spin) if spin.ticks_left > 1 => @spin = Spin { ..spin, ticks_left: spin.ticks_left - 1 }
    some(spin) => @land(climate.wheel(@weather), spin.slot(climate, @weather))
    none => @spin_if_due(climate, beat, luck)
  }
}

// A claim can't call a method that edits, so `tick`'s claim calls this.
fn ticked(before: Yard, weather: Weather) -> Yard {
  var yard = before
  yard.tick(weather)
  yard
}

pub fn World.seconds_until_spin(self, climate: Climate, beat: Beat) -> Int {
  max(spell_seconds(climate, beat, @weather) - spin_seconds - @age / ticks_per_second, 0)
}

pub fn World.spin_if_due(edit self, climate: Climate, beat: Beat, slot: Slot) {
  // The time that has passed counts, and a spin that's already turning is left as it is.
  spec is_due =
    old @age + spin_ticks >= climate.length(old @weather) * beat.seconds * ticks_per_second
  claim @weather == old @weather and @age == old @age
  claim @spin == match old @spin {
    none if is_due => some(Spin { aim: :slot(slot), ticks_left: spin_ticks })
    else => old @spin
  }

  if @seconds_until_spin(climate, beat) == 0 { @start_spin(:slot(slot)) }
}

pub fn World.start_spin(edit self, aim: Aim) {
  claim @weather == old @weather and @age == old @age
  claim @spin == (old @spin else Spin { aim, ticks_left: spin_ticks })

  if @spin is none { @spin = Spin { aim, ticks_left: spin_ticks } }
}

fn World.land(edit self, wheel: Wheel, slot: Slot) {
  landing = Landing { from: @weather, wheel, slot }
  @begin_spell(wheel.weather_at(slot))
  @landing = landing
}

pub fn World.begin_spell(edit self, weather: Weather) {
  claim @weather == weather and @age == 0 and @spin is none

  @past.push(@weather)
  if @past.size > remembered_spells { _ = @past.remove(0) }
  @weather = weather
  @age = 0
  @spin = none
  @landing = none
}

// A spell that's left alone lasts exactly its weather's length times the beat, whatever the luck,
// the wheels and the other weathers' lengths are at each tick.
pub fn spell_lasts_its_length(
  start: World,
  beats: Length,
  beat: Beat,
  ticks: [(Climate, Slot)],
) -> Bool {
  proved require start.age == 0 and start.spin is none
  proved require every tick in ticks { tick.0.length(start.weather) == beats }
  proved require ticks.size <= beats * beat.seconds * ticks_per_second
  claim result

  length = beats * beat.seconds * ticks_per_second
  var world = copy start
  for at, (climate, luck) in ticks {
    invariant if at < length {
      world.weather == start.weather and world.age == at
    } else {
      world.age == 0
    }

    invariant if length - spin_ticks <= at < length {
      world.spin?.ticks_left == length - at
    } else {
      world.spin is none
    }

    world.tick(climate, beat, luck)
  }

  if ticks.size < length {
    world.weather == start.weather and world.age == ticks.size
  } else {
    world.age == 0 and world.spin is none
  }
}
