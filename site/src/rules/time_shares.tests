import ./climate { Length }
import ./forecast { Forecast }
import ./forests { weigh_forests }
import ./samples { Sketch, climate_from, climate_of, wheel_cut_at }
import ./slow_model { chances_after_ages }
import ./wheel { Percent }

fn fractions(climate: Climate, start: Weather) -> List<F64> {
  Forecast(climate, start).time.map(share => F64(share.part) / F64(share.whole))
}

test "each ending keeps its chance, and shares out its own time" {
  fork = climate_of([
    [0, 0, 75, 0, 25],
    [0, 100, 0, 0, 0],
    [0, 0, 0, 100, 0],
    [0, 0, 100, 0, 0],
    [0, 0, 0, 0, 100],
  ])
  expect fractions(Climate { ..fork, lengths: [7, 9, 2, 1, 30] }, :sun)
    == [0.0, 0.0, 0.5, 0.25, 0.25]
}

test "with every length 1, the shares of the time are those of the spells" (
  sketch: Sketch,
  start: Weather,
) {
  climate = Climate { ..climate_from(sketch), lengths: [1; 5] }
  forecast = Forecast(climate, start)
  spells = forecast.spells
  expect forecast.time
    == Weather.all.map(weather => Share { part: spells.part(weather), whole: spells.whole() })
}

test "wheels with the largest weights have room for the longest lengths" {
  climate = climate_of([
    [0, 25, 25, 25, 25],
    [25, 0, 25, 25, 25],
    [25, 25, 0, 25, 25],
    [25, 25, 25, 0, 25],
    [25, 25, 25, 25, 0],
  ])
  longest = Climate { ..climate, lengths: [30; 5] }
  expect fractions(longest, :sun) == [0.2; 5]
  expect stays_of(longest, :unhurried, :sun, Forecast(longest, :sun).time[0])
    == Stays { tenths_an_hour: 1, seconds_each: 9000 }
}

// A stay is 8 / 0.64 = 12.5 seconds, so all the time would make 288 an hour, and this share 0.25.
test "halves round up" {
  climate = climate_of([[36, 64, 0, 0, 0]; 5])
  expect stays_of(climate, :brisk, :sun, Share { part: 1, whole: 1152 })
    == Stays { tenths_an_hour: 3, seconds_each: 13 }
}

// Each turn ends the spell with a chance of one in twice its length. So on average a spell lasts in
// proportion to its length, and no cycle stays in step.
fn chances_in_one_turn(climate: Climate) -> List<List<F64>> {
  Weather.all.map(from => {
    ending = 0.5 / F64(climate.length(from))
    Weather.all.map(
      to => ending * F64(climate.odds(from, to)) / 100.0
        + (if from == to { 1.0 - ending } else { 0.0 })
    )
  })
}

test "the shares of the time match a slow model that waits for ages" (
  sketch: Sketch,
  start: Weather,
) {
  climate = climate_from(sketch)
  expected = chances_after_ages(chances_in_one_turn(climate))[Int(start)]
  for i, fraction in fractions(climate, start) { expect fraction.is_near(expected[i], 0.00000001) }
}

// Such wheels have few zeros, and so the largest numbers.
test "wheels that are cut at random pass the check, and share out all the time" (
  cuts: [[Percent; 4]; 5],
  lengths: [Length; 5],
  start: Weather,
) {
  var climate = Climate { ..climate_of([[20; 5]; 5]), lengths }
  for i, weather in Weather.all { climate = climate.with_wheel(weather, wheel_cut_at(cuts[i])) }
  expect fractions(climate, start).sum().is_near(1.0, 0.000000001)
}

test "a tally that leaves out the lengths fails the check" {
  climate = climate_of([[20; 5]; 5])
  tally = tally_for(climate, weigh_forests(climate), :sun)
  expect tally.balances()
  expect not Tally { ..tally, climate: climate.with_length(:wind, 2) }.balances()
}
