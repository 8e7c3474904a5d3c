import ./forecast { Forecast }
import ./samples { Sketch, climate_from, climate_of }
import ./slow_model { chances_after_ages }

fn percents(climate: Climate, start: Weather) -> List<F64> {
  shares = Forecast(climate, start).spells
  Weather.all.map(weather => F64(100 * shares.part(weather)) / F64(shares.whole()))
}

test "two weathers share the spells by how hard each is to leave" {
  climate = climate_of([
    [90, 10, 0, 0, 0],
    [30, 70, 0, 0, 0],
    [20, 20, 20, 20, 20],
    [0, 0, 0, 100, 0],
    [0, 0, 0, 0, 100],
  ])
  expect percents(climate, :sun) == [75.0, 25.0, 0.0, 0.0, 0.0]
  expect percents(climate, :snow) == [0.0, 0.0, 0.0, 0.0, 100.0]

  // From drizzle, half of the ways out lead to that pair, and a quarter to each of the other traps.
  expect percents(climate, :drizzle) == [37.5, 12.5, 0.0, 25.0, 25.0]
}

test "a fixed cycle, which never settles, still has shares" {
  climate = climate_of([
    [0, 100, 0, 0, 0],
    [0, 0, 100, 0, 0],
    [0, 0, 0, 100, 0],
    [100, 0, 0, 0, 0],
    [100, 0, 0, 0, 0],
  ])
  expect percents(climate, each(Weather.sun, Weather.snow)) == [25.0, 25.0, 25.0, 25.0, 0.0]
}

test "a trap takes all the spells in the end, however hard it is to reach" {
  climate = climate_of([
    [99, 1, 0, 0, 0],
    [99, 0, 1, 0, 0],
    [99, 0, 0, 1, 0],
    [99, 0, 0, 0, 1],
    [0, 0, 0, 0, 100],
  ])
  expect percents(climate, :sun) == [0.0, 0.0, 0.0, 0.0, 100.0]
  expect not SpellShares { parts: [99, 1, 0, 0, 0] }.is_steady(climate)
}

// On each turn, a coin decides whether to spin. That breaks up cycles, and doesn't change the
// shares.
fn chances_in_one_turn(climate: Climate) -> List<List<F64>> {
  Weather.all.map(
    from => Weather.all.map(
      to => F64(climate.odds(from, to)) / 200.0 + (if from == to { 0.5 } else { 0.0 })
    )
  )
}

test "the shares of the spells match a slow model that spins for ages" (
  sketch: Sketch,
  start: Weather,
) {
  climate = climate_from(sketch)
  expected = chances_after_ages(chances_in_one_turn(climate))[Int(start)]
  for i, percent in percents(climate, start) {
    expect percent.is_near(100.0 * expected[i], 0.000001)
  }
}

test "just the weather that can be reached and always returns has a share" (
  sketch: Sketch,
  start: Weather,
) {
  climate = climate_from(sketch)
  shares = Forecast(climate, start).spells
  for weather in Weather.all {
    is_lasting = climate.reach(start).has(weather) and climate.always_returns(weather)
    expect (shares.part(weather) > 0) == is_lasting
  }
}

test "a steady split between two traps fails the check, unless it's the true one" {
  fork = climate_of([
    [0, 0, 0, 75, 25],
    [0, 100, 0, 0, 0],
    [0, 0, 100, 0, 0],
    [0, 0, 0, 100, 0],
    [0, 0, 0, 0, 100],
  ])
  for storm in 0..=100 {
    split = SpellShares { parts: [0, 0, 0, storm, 100 - storm] }
    expect split.is_steady(fork)
    expect split.follows_from(fork, :sun, [1, 0, 0, 0, 0]) == (storm == 75)
  }
}
