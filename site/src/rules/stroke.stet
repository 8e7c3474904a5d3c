// A stroke is one drag round a wheel. Its positions are in slots, clockwise from the top.
import ./rim { Rim }
import ./weather { Weather }
import ./wheel { Wheel }

// Moving a peg is painting too, with the wedge that's behind it.
type Tool = brush(Weather) | peg(Int)

pub type Stroke { before: Rim, tool: Tool, start: F64, latest: F64, travel: F64 = 0.0 }

// With no brush, a stroke takes hold of the nearest peg. A wheel of one weather has none.
pub fn Stroke.begin(wheel: Wheel, brush: Weather?, position: F64) -> Stroke? {
  before = Rim(wheel)
  tool: Tool = match brush {
    some(weather) => :brush(weather)
    none => :peg(try before.pegs().min_by(peg => shortest_turn(position, F64(peg)).abs()))
  }

  Stroke { before, tool, start: position, latest: position }
}

pub fn Stroke.move_to(edit self, position: F64) {
  @travel += shortest_turn(@latest, position)
  @latest = position
}

// The rim with the stroke on it. Going back over a stroke takes its paint off again.
pub fn Stroke.rim(self) -> Rim {
  match @tool {
    :brush(weather) => {
      (first, last) = (slot_at(@start), slot_at(@start + @travel))
      painted(@before, min(first, last), max(first, last) + 1, weather)
    }
    :peg(peg) => {
      end = peg + @travel.round().to_int_clamped()
      behind = @before.at(if end > peg { peg - 1 } else { peg })
      painted(@before, min(peg, end), max(peg, end), behind)
    }
  }
}

fn painted(take rim: Rim, from: Int, to: Int, weather: Weather) -> Rim {
  for slot in from..to { rim.slots[slot.floor_mod(100)] = weather }
  rim
}

fn slot_at(position: F64) -> Int { position.floor().to_int_clamped() }

fn shortest_turn(from: F64, to: F64) -> F64 { (to - from + 50.0).floor_mod(100.0) - 50.0 }
