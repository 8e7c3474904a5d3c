import ./samples { wheel_of }
import ./wheel { Percent }

// The wedges after a drag through these positions, on a wheel whose pegs are at 0, 40, 70 and 90.
fn dragged(brush: Weather?, positions: [F64]) -> [Percent; 5] {
  var stroke =
    Stroke.begin(wheel_of([40, 30, 0, 20, 10]), brush, positions[0]) else panic("it has pegs")
  for position in positions { stroke.move_to(position) }
  stroke.rim().wheel().wedges
}

test "a peg trades slots between its neighbors, and can run over them" {
  expect dragged(none, [41.0, 51.0]) == [50, 20, 0, 20, 10]
  expect dragged(none, [41.0, 31.0]) == [30, 40, 0, 20, 10]
  expect dragged(none, [40.0, 75.0]) == [75, 0, 0, 15, 10]
  expect dragged(none, [40.0, 75.0, 40.0]) == [40, 30, 0, 20, 10]
}

test "a stroke can cross the top of the wheel either way" {
  expect dragged(none, [99.0, 4.0]) == [35, 30, 0, 20, 15]
  expect dragged(none, [1.0, 96.0]) == [45, 30, 0, 20, 5]
  expect dragged(:drizzle, [4.5, 95.5]) == [35, 30, 10, 20, 5]
}

test "a dab paints one slot, and a whole turn paints them all" {
  expect dragged(:drizzle, [50.5]) == [40, 29, 1, 20, 10]
  expect dragged(:snow, [0.0, 40.0, 80.0, 20.0, 60.0]) == [0, 0, 0, 0, 100]
}

test "a wheel of one weather has no peg to hold" {
  expect Stroke.begin(wheel_of([0, 100, 0, 0, 0]), none, 0.0) is none
}

test "going back takes all the paint off, even after more than a whole turn" {
  there_and_back = [40.0, 70.0, 0.0, 30.0, 60.0, 30.0, 0.0, 70.0, 40.0]
  expect dragged(none, there_and_back) == [40, 30, 0, 20, 10]
}

// One move of the pointer, in slots. Half a turn or more couldn't be told from going the other way.
type Move = Int where -49 <= it <= 49

test "a stroke paints from its start to the pointer, however it got there" (
  brush: Weather?,
  moves: List<Move>,
) {
  wheel = wheel_of([40, 30, 0, 20, 10])
  var stroke = Stroke.begin(wheel, brush, 40.5) else panic("it has pegs")
  var end = 40
  for move in moves {
    end += move
    stroke.move_to(F64(end.floor_mod(100)) + 0.5)
  }

  // A brush paints the slot that it's on. A peg drags sun forward, or wind back.
  paint = brush else if end > 40 { Weather.sun } else { Weather.wind }
  length = (end - 40).abs() + (if brush is none { 0 } else { 1 })
  for slot, weather in stroke.rim().slots {
    is_painted = (slot - min(40, end)).floor_mod(100) < length
    expect weather == if is_painted { paint } else { wheel.weather_at(slot) }
  }
}
