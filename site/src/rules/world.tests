import random
import ./forecast { Forecast }
import ./samples { climate_of, wheel_of }
import ./time_shares { stays_of }
import ./wheel { draws }

fn even_climate() -> Climate { climate_of([[20; 5]; 5]) }

fn World.run(edit self, climate: Climate, ticks: Int, luck: Slot) {
  for _ in 0..ticks { @tick(climate, :brisk, luck) }
}

test "a spell lasts as long as the beat says, and ends with a spin" {
  var world = World()
  world.run(even_climate(), 24, 50)
  expect world.spin is none
  world.run(even_climate(), 15, 50)
  expect world.spin is not none and world.weather == :sun
  world.run(even_climate(), 1, 0)
  expect world.spin is none and world.weather == :drizzle and world.past == [:sun]
}

fn even_climate_with(lengths: [Length; 5]) -> Climate { Climate { ..even_climate(), lengths } }

test "every spell lasts its weather's length times the beat, even if it repeats" (
  lengths: [Length; 5],
  slots: [Slot; 3],
) {
  climate = even_climate_with(lengths)
  var world = World()
  for spells, slot in slots {
    world.run(climate, 40 * lengths[Int(world.weather)] - 16, slot)
    expect world.spin is none
    world.run(climate, 15, slot)
    expect world.spin?.ticks_left == 1 and world.past.size == spells
    world.run(climate, 1, slot)
    expect world.age == 0 and world.weather == Weather.all[slot / 20]
  }
}

test "Spin now cuts a long spell short" {
  var world = World()
  world.start_spin(:slot(50))
  world.run(even_climate_with([30; 5]), 15, 0)
  expect world.weather == :drizzle and world.age == 0
}

test "a wedge that's painted out while the wheel turns isn't chosen" {
  var world = World()
  world.start_spin(:slot(50))
  world.run(even_climate(), 14, 0)
  world.run(even_climate().with_wheel(:sun, wheel_of([20, 20, 0, 0, 60])), 1, 0)
  expect world.weather == :snow
}

test "a second Spin now doesn't change a spin, and a skip calls it off" {
  var world = World()
  world.start_spin(:slot(50))
  world.start_spin(each(Aim.slot(99), Aim.change(0)))
  expect world.spin?.aim == :slot(50)
  world.begin_spell(:wind)
  world.run(even_climate(), 20, 0)
  expect world.weather == :wind
}

// How often each weather comes, out of `count` spins for a change whose draws are evenly spread.
// The sun's wheel is repainted just before each stops.
fn changes_from_sun(before: Wheel, after: Wheel, count: Int) -> [Int; 5] {
  var arrivals = [0; 5]
  for i in 0..count {
    var world = World()
    world.start_spin(:change((2 * i + 1) * draws / (2 * count)))
    world.run(even_climate().with_wheel(:sun, before), 14, 0)
    world.run(even_climate().with_wheel(:sun, after), 1, 0)
    expect world.past == [:sun] and world.age == 0
    arrivals[Int(world.weather)] += 1
  }

  arrivals
}

test "a spin for a change has the odds of the wheel as it is when it stops" {
  before =
    wheel_of(each([40, 18, 30, 5, 7], [97, 1, 2, 0, 0], [0, 100, 0, 0, 0], [100, 0, 0, 0, 0]))
  expect changes_from_sun(before, wheel_of([40, 18, 30, 5, 7]), 60) == [0, 18, 30, 5, 7]
  expect changes_from_sun(before, wheel_of([97, 1, 2, 0, 0]), 30) == [0, 10, 20, 0, 0]
  expect changes_from_sun(before, wheel_of([100, 0, 0, 0, 0]), 10) == [10, 0, 0, 0, 0]
}

test "a spin that comes by itself has the whole wheel's odds, even after a change or if overdue" {
  history = each("left alone", "changed", "called off", "overdue")
  summer = even_climate().with_wheel(:sun, wheel_of([80, 12, 5, 3, 0]))
  var arrivals = [0; 5]
  for luck in 0..100 {
    var world = World()
    match history {
      "changed" => {
        world.begin_spell(:wind)
        world.start_spin(:change(0))
        world.run(summer, 15, 0)
      }
      "called off" => {
        world.start_spin(:change(0))
        world.begin_spell(:sun)
      }
      "overdue" => {
        world.run(summer.with_length(:sun, 3), 60, 0)
        world.spin_if_due(summer, :brisk, luck)
      }
      else => {}
    }

    if history != "overdue" { world.run(summer, 25, luck) }
    world.run(summer, 15, 0)
    expect world.landing?.from == :sun and world.age == 0
    arrivals[Int(world.weather)] += 1
  }

  expect arrivals == [80, 12, 5, 3, 0]
}

test "only a storm thunders" {
  weather = each(Weather.sun, Weather.wind, Weather.drizzle, Weather.storm, Weather.snow)
  var world = World()
  world.begin_spell(weather)
  world.run(even_climate(), 35, 0)
  expect world.thunderclaps == if weather == :storm { 2 } else { 0 }
}

test "a long day spends its time as the forecast says" {
  wheels = climate_of([
    [60, 30, 10, 0, 0],
    [10, 20, 40, 30, 0],
    [50, 0, 30, 20, 0],
    [0, 10, 80, 10, 0],
    [20; 5],
  ])
  climate = each(wheels, Climate { ..wheels, lengths: [1, 2, 4, 1, 30] })
  ticks = 400_000
  var world = World(), rng = random.new(1), spent = [0; 5], arrivals = [0; 5]
  for _ in 0..ticks {
    before = copy world.weather
    world.tick(climate, :brisk, rng.below(100))
    spent[Int(world.weather)] += 1
    if world.weather != before { arrivals[Int(world.weather)] += 1 }
  }

  for i, share in Forecast(climate, :sun).time {
    expect (F64(spent[i]) / F64(ticks)).is_near(F64(share.part) / F64(share.whole), 0.02)
    if share.part == 0 { continue }

    stays = stays_of(climate, :brisk, Weather.all[i], share) else panic("each wheel has a way out")
    hours = F64(ticks) / F64(3600 * ticks_per_second)
    seconds = F64(spent[i]) / F64(ticks_per_second)
    expect (F64(arrivals[i]) / hours / (F64(stays.tenths_an_hour) / 10.0)).is_near(1.0, 0.1)
    expect (seconds / F64(arrivals[i]) / F64(stays.seconds_each)).is_near(1.0, 0.1)
  }

  expect spent[Int(Weather.snow)] == 0 and world.past.size == 12
}
