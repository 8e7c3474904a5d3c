// A rim is a wheel laid out slot by slot, which is how it's drawn.
import ./weather { Weather }
import ./wheel { Slot, Wheel }

pub data Rim { slots: [Weather; 100] }

// Some slots in a row that have the same weather.
pub data Arc { key start: Slot, size: Int, weather: Weather }

pub fn Rim.new(wheel: Wheel) -> Rim {
  var slots = [Weather.sun; 100]
  for slot in 0..100 { slots[slot] = wheel.weather_at(slot) }
  Rim { slots }
}

pub fn Rim.arcs(self) -> List<Arc> {
  var arcs = List<Arc>()
  for slot, weather in @slots {
    if arcs.last()?.weather != weather { arcs.push(Arc { start: slot, size: 0, weather }) }
    arcs[arcs.size - 1].size += 1
  }

  arcs
}
