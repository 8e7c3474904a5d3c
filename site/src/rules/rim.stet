// A rim is a wheel laid out slot by slot, which is how it's drawn and painted.
import ./weather { Weather }
import ./wheel { Percent, Slot, Wheel }

pub data Rim { slots: [Weather; 100] }

// Some slots in a row that have the same weather.
pub data Arc { key start: Slot, size: Int, weather: Weather }

pub fn Rim.new(wheel: Wheel) -> Rim {
  // Each slot has the weather that a spin would bring if it stopped there.
  claim every slot: Slot { result.slots[slot] == wheel.weather_at(slot) }

  var slots = [Weather.sun; 100]
  for slot in 0..100 { slots[slot] = wheel.weather_at(slot) }
  Rim { slots }
}

// The arcs go from the first slot to the last, with no gap or overlap, each over its own weather.
spec fn covers(arcs: [Arc], slots: [Weather]) -> Bool {
  end_of(arcs, arcs.size) == slots.size and every at, arc in arcs {
    arc.start == end_of(arcs, at)
      and 0 < arc.size <= slots.size - arc.start
      and every slot in arc.start..arc.start + arc.size { slots[slot] == arc.weather }
  }
}

// Where the first `count` arcs end.
spec fn end_of(arcs: [Arc], count: Int) -> Int {
  last = arcs.get(count - 1) else return 0
  last.start + last.size
}

pub fn Rim.arcs(self) -> List<Arc> {
  claim covers(result, @slots)

  var arcs = List<Arc>()
  for slot, weather in @slots {
    invariant covers(arcs, @slots[..slot])

    if arcs.last()?.weather != weather { arcs.push(Arc { start: slot, size: 0, weather }) }
    arcs[arcs.size - 1].size += 1
  }

  arcs
}

// The rim is a circle, so a slot may be numbered past either end.
pub fn Rim.at(self, slot: Int) -> Weather { @slots[slot.floor_mod(100)] }

// There's a peg at the start of each slot whose weather differs from the one before.
pub fn Rim.pegs(self) -> List<Int> {
  List.filled_by(100, slot => Int(slot)).filter(slot => @at(slot) != @at(slot - 1))
}

// Gathers each weather's slots into one wedge.
pub fn Rim.wheel(self) -> Wheel {
  claim every weather: Weather { result.wedge(weather) == @slots.count(it => it == weather) }
  claim never panics

  var wedges: [Percent; 5] = [0; 5]
  for weather in Weather.all { wedges[Int(weather)] = @slots.count(it => it == weather) }
  Wheel.from_wedges(wedges) else panic("each of the hundred slots has one weather")
}
