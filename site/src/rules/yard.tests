fn Yard.spend(edit self, weather: Weather, seconds: Int) {
  for _ in 0..seconds * ticks_per_second { @tick(weather) }
}

fn Yard.drips(self) -> Int { @roof_gutter.dripped + @porch_gutter.dripped }

test "gutters that have had no water never drip" {
  var yard = Yard()
  yard.spend(each(Weather.sun, Weather.wind, Weather.snow), 300)
  expect yard.drips() == 0
}

test "after rain the gutters drip out just what they held, more and more slowly" {
  var yard = Yard()
  yard.spend(:storm, 20)
  (held, before) = (yard.gutter_water(), yard.drips())
  expect 118 <= held <= 120

  yard.spend(:sun, 20)
  early = yard.drips() - before
  yard.spend(:sun, 20)
  expect 0 < yard.drips() - before - early < early

  yard.spend(:sun, 120)
  expect yard.gutter_water() == 0 and yard.drips() == before + held
}

test "the ground stays wet after rain, and then dries" {
  var yard = Yard()
  yard.spend(:drizzle, 20)
  expect yard.wetness == 700
  yard.spend(:sun, 30)
  expect yard.wetness == 400
  yard.spend(:wind, 30)
  expect yard.wetness == 0
}

test "snow melts into the gutters in the sun, and not in the wind" {
  var yard = Yard()
  yard.spend(:snow, 20)
  yard.spend(:wind, 20)
  expect yard.snow == 600 and yard.roof_gutter.collected == 0 and yard.wetness == 0
  yard.spend(:sun, 40)
  expect yard.snow == 0 and yard.roof_gutter.collected == 120 and yard.wetness == 600
}

test "birds flee a storm, and return one by one after twelve quiet seconds" {
  var yard = Yard()
  yard.tick(:storm)
  yard.spend(:snow, 11)
  expect yard.birds == 0
  yard.spend(:sun, 1)
  expect yard.birds == 1
  yard.spend(:sun, 4)
  expect yard.birds == 2
  yard.spend(:sun, 100)
  expect yard.birds == 5
}

test "wind sends the birds off one by one, and their wait starts again" {
  var yard = Yard()
  yard.spend(:wind, 2)
  expect yard.birds == 2
  yard.spend(:sun, 11)
  yard.tick(:wind)
  yard.spend(:sun, 11)
  expect yard.birds == 2
}

test "rain on snow gives both gutters the rain and the thaw" {
  (weather, rain) = each((Weather.drizzle, 100), (Weather.storm, 300))
  var yard = Yard()
  yard.spend(:snow, 10)
  yard.spend(weather, 20)
  expect yard.snow == 0
  expect yard.roof_gutter.collected == rain + 70 and yard.porch_gutter.collected == rain + 70
}
