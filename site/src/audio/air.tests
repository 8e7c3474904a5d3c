import ./meters { brightness, loudness, record }

fn wind_over(dryness: F64) -> List<F32> {
  var wind = Wind { noise: Noise { state: 1 } }
  record(1, (edit block) => wind.add_to(edit block, 0, 0.7, dryness))
}

fn rain_on(amount: F64, wetness: F64) -> List<F32> {
  var rain = Rain { noise: Noise { state: 1 } }
  record(1, (edit block) => rain.add_to(edit block, 0, amount, wetness))
}

test "leaves rustle on dry ground" {
  expect brightness(wind_over(1.0)) > 2.0 * brightness(wind_over(0.0))
}

test "rain is louder when it's heavy, and brighter on wet ground" {
  expect loudness(rain_on(0.0, 1.0)) == 0.0
  expect loudness(rain_on(1.0, 1.0)) > 2.0 * loudness(rain_on(0.3, 1.0))
  expect brightness(rain_on(0.3, 1.0)) > 1.2 * brightness(rain_on(0.3, 0.0))
}

test "thunder waits for a strike, and then dies away" {
  var thunder = Thunder { roll: Drift { noise: Noise { state: 1 } } }
  expect loudness(record(1, (edit block) => thunder.add_to(edit block))) == 0.0
  thunder.strike()
  expect loudness(record(15, (edit block) => thunder.add_to(edit block))) > 0.01
  expect loudness(record(1, (edit block) => thunder.add_to(edit block))) == 0.0
}
