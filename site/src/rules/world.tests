import random
import ./samples { climate_of, wheel_of }
import ./timing { shares_of_time, stays_of }

fn even_climate() -> Climate { climate_of([[20; 5]; 5]) }

fn World.run(edit self, climate: Climate, ticks: Int, luck: Slot) {
  for _ in 0..ticks { @tick(climate, :brisk, luck) }
}

test "a spell lasts as long as the pace says, and ends with a spin" {
  var world = World()
  world.run(even_climate(), 24, 50)
  expect world.spin is none
  world.run(even_climate(), 15, 50)
  expect world.spin is not none and world.weather == :sun
  world.run(even_climate(), 1, 0)
  expect world.spin is none and world.weather == :drizzle and world.past == [:sun]
}

fn even_climate_with(lengths: [Length; 5]) -> Climate { Climate { ..even_climate(), lengths } }

test "every spell lasts its weather's length times the beat, even if it repeats" (
  lengths: [Length; 5],
  slots: [Slot; 3],
) {
  climate = even_climate_with(lengths)
  var world = World()
  for spells, slot in slots {
    world.run(climate, 40 * lengths[Int(world.weather)] - 16, slot)
    expect world.spin is none
    world.run(climate, 15, slot)
    expect world.spin?.ticks_left == 1 and world.past.size == spells
    world.run(climate, 1, slot)
    expect world.age == 0 and world.weather == Weather.all[slot / 20]
  }
}

test "a push cuts a long spell short" {
  var world = World()
  world.start_spin(50)
  world.run(even_climate_with([30; 5]), 15, 0)
  expect world.weather == :drizzle and world.age == 0
}

test "a wedge that's painted out while the wheel turns isn't chosen" {
  var world = World()
  world.start_spin(50)
  world.run(even_climate(), 14, 0)
  world.run(even_climate().with_wheel(:sun, wheel_of([20, 20, 0, 0, 60])), 1, 0)
  expect world.weather == :snow
}

test "a second push doesn't change a spin, and choosing a weather calls it off" {
  var world = World()
  world.start_spin(50)
  world.start_spin(99)
  expect world.spin?.slot == 50
  world.begin_spell(:wind)
  world.run(even_climate(), 20, 0)
  expect world.weather == :wind
}

test "only a storm thunders" {
  weather = each(Weather.sun, Weather.wind, Weather.drizzle, Weather.storm, Weather.snow)
  var world = World()
  world.begin_spell(weather)
  world.run(even_climate(), 35, 0)
  expect world.thunderclaps == if weather == :storm { 2 } else { 0 }
}

test "a long day spends its time as the forecast says" {
  wheels = climate_of([
    [60, 30, 10, 0, 0],
    [10, 20, 40, 30, 0],
    [50, 0, 30, 20, 0],
    [0, 10, 80, 10, 0],
    [20; 5],
  ])
  climate = each(wheels, Climate { ..wheels, lengths: [1, 2, 4, 1, 30] })
  ticks = 400_000
  var world = World(), rng = random.new(1), spent = [0; 5], arrivals = [0; 5]
  for _ in 0..ticks {
    before = copy world.weather
    world.tick(climate, :brisk, rng.below(100))
    spent[Int(world.weather)] += 1
    if world.weather != before { arrivals[Int(world.weather)] += 1 }
  }

  for i, share in shares_of_time(climate, :sun) {
    expect (F64(spent[i]) / F64(ticks)).is_near(F64(share.part) / F64(share.whole), 0.02)
    if share.part == 0 { continue }

    stays = stays_of(climate, :brisk, Weather.all[i], share) else panic("each wheel has a way out")
    hours = F64(ticks) / F64(3600 * ticks_per_second)
    seconds = F64(spent[i]) / F64(ticks_per_second)
    expect (F64(arrivals[i]) / hours / (F64(stays.tenths_an_hour) / 10.0)).is_near(1.0, 0.1)
    expect (seconds / F64(arrivals[i]) / F64(stays.seconds_each)).is_near(1.0, 0.1)
  }

  expect spent[Int(Weather.snow)] == 0 and world.past.size == 12
}
