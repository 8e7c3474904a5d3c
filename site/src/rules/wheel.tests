import ./samples { wheel_cut_at, wheel_of }

test "wedges that don't total a hundred make no wheel" {
  expect Wheel.from_wedges([20, 20, 20, 20, each(0, 19, 21)]) is none
}

test "each weather is chosen by as many slots as its wedge says" (cuts: [Percent; 4]) {
  wheel = wheel_cut_at(cuts)
  chosen = List.filled_by(100, slot => wheel.weather_at(slot))
  for weather in Weather.all {
    expect chosen.count(it => it == weather) == wheel.wedge(weather)
  }
}

// How often a change brings each weather, out of `count` draws that are evenly spread.
fn changes(wheel: Wheel, present: Weather, count: Int) -> List<Int> {
  slots =
    List.filled_by(count, i => wheel.slot_for_change(present, (2 * i + 1) * draws / (2 * count)))
  Weather.all.map(weather => slots.count(slot => wheel.weather_at(slot) == weather))
}

test "a change passes over the present weather, and the others keep their odds" {
  expect changes(wheel_of([40, 18, 30, 5, 7]), :sun, 60) == [0, 18, 30, 5, 7]
  expect changes(wheel_of([35, 10, 30, 20, 5]), :drizzle, 70) == [35, 10, 0, 20, 5]
  expect changes(wheel_of([97, 1, 2, 0, 0]), :sun, 3000) == [0, 1000, 2000, 0, 0]
  expect changes(wheel_of([30, 15, 10, 0, 45]), :snow, 55) == [30, 15, 10, 0, 0]
  expect changes(wheel_of([40, 0, 50, 10, 0]), :wind, 100) == [40, 0, 50, 10, 0]
}

test "a change stops on each slot of the other wedges equally often" (
  cuts: [Percent; 4],
  present: Weather,
) {
  wheel = wheel_cut_at(cuts)
  others = List.filled_by(100, slot => Int(slot)).filter(slot => wheel.weather_at(slot) != present)
  for i, slot in others {
    (first, next) = ((i * draws).ceil_div(others.size), ((i + 1) * draws).ceil_div(others.size))
    expect wheel.slot_for_change(present, first) == slot
    expect wheel.slot_for_change(present, next - 1) == slot
  }
}

test "with no way out, a change can't choose a wedge of zero" {
  expect changes(wheel_of([0, 0, 100, 0, 0]), :drizzle, 100) == [0, 0, 100, 0, 0]
}

test "the other wedges make room in proportion" {
  wheel = wheel_of([40, 30, 0, 20, 10])
  expect wheel.resized(:sun, 70).wedges == [70, 15, 0, 10, 5]
  expect wheel.resized(:drizzle, 50).wedges == [20, 15, 50, 10, 5]
  expect wheel.resized(:snow, 100).wedges == [0, 0, 0, 0, 100]
}

test "a wedge that filled the wheel gives way to all the others" {
  expect wheel_of([0, 0, 100, 0, 0]).resized(:drizzle, 60).wedges == [10, 10, 60, 10, 10]
}

test "giving a wedge the size that it has changes nothing" (cuts: [Percent; 4], weather: Weather) {
  wheel = wheel_cut_at(cuts)
  expect wheel.resized(weather, wheel.wedge(weather)) == wheel
}

// Drizzle is due 0.98 of a slot here.
test "a nudge to one wedge doesn't wipe out a rare weather" {
  expect wheel_of([50, 25, 1, 24, 0]).resized(:sun, 51).wedges == [51, 24, 1, 24, 0]
}

test "a wedge that has been squeezed out doesn't come back as the squeeze goes on" {
  wheel = wheel_of([40, 18, 30, 5, 7])
  expect wheel.resized(:sun, 95).wedge(:storm) == 0
  expect wheel.resized(:sun, 96).wedge(:storm) == 0
}

test "as one wedge grows, no other ever does" (cuts: [Percent; 4], weather: Weather) {
  wheel = wheel_cut_at(cuts)
  for size in 0..100 {
    (before, after) = (wheel.resized(weather, size), wheel.resized(weather, size + 1))
    expect Weather.all.filter(it => after.wedge(it) > before.wedge(it)) == [weather]
  }
}
