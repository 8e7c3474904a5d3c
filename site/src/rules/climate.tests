import ./samples { Sketch, climate_from, climate_of }

fn trapped(climate: Climate) -> List<List<Weather>> { climate.traps().map(trap => trap.members()) }

test "a ring of all five has no trap" {
  ring = climate_of([
    [0, 100, 0, 0, 0],
    [0, 0, 100, 0, 0],
    [0, 0, 0, 100, 0],
    [0, 0, 0, 0, 100],
    [1, 0, 0, 0, 99],
  ])
  expect ring.traps().is_empty()
  expect ring.reach(:sun).members() == [:sun, :wind, :drizzle, :storm, :snow]
}

test "each trap is found once, without the weather that only leads into it" {
  fork = climate_of([
    [50, 50, 0, 0, 0],
    [50, 0, 25, 0, 25],
    [0, 0, 50, 50, 0],
    [0, 0, 100, 0, 0],
    [0, 0, 0, 0, 100],
  ])
  expect trapped(fork) == [[:drizzle, :storm], [:snow]]
  expect fork.reach(:storm).members() == [:drizzle, :storm]
}

test "any group that can't be left has a trap in it" (sketch: Sketch) {
  climate = climate_from(sketch)
  for bits in 1..31 {
    group = Weather.all.filter(weather => (bits >> Int(weather)) % 2 == 1)
    if group.all(from => group.sum(to => climate.odds(from, to)) == 100) {
      expect trapped(climate).any(trap => trap.all(weather => group.has(weather)))
    }
  }
}
