// A climate is the five wheels, and a length for each weather. This file also works out where the
// wheels can lead, and where they can't.
import ./weather { Weather }
import ./wheel { Percent, Wheel }

pub const longest_length = 30

// How many beats a spell of some weather lasts.
pub type Length = Int where 1 <= it <= longest_length

pub data Climate { wheels: [Wheel; 5], lengths: [Length; 5] = [1; 5] }

pub fn Climate.wheel(self, weather: Weather) -> Wheel { @wheels[Int(weather)] }

pub fn Climate.odds(self, from: Weather, to: Weather) -> Percent { @wheel(from).wedge(to) }

pub fn Climate.length(self, weather: Weather) -> Length { @lengths[Int(weather)] }

// Whether the weather fills its own wheel.
pub fn Climate.has_no_way_out(self, weather: Weather) -> Bool { @odds(weather, weather) == 100 }

pub fn Climate.with_wheel(self, weather: Weather, wheel: Wheel) -> Climate {
  claim every other: Weather {
    result.wheel(other) == if other == weather { wheel } else { @wheel(other) }
  }

  claim result.lengths == @lengths

  var wheels = @wheels
  wheels[Int(weather)] = wheel
  Climate { ..self, wheels }
}

pub fn Climate.with_length(self, weather: Weather, length: Length) -> Climate {
  claim every other: Weather {
    result.length(other) == if other == weather { length } else { @length(other) }
  }

  claim result.wheels == @wheels

  var lengths = @lengths
  lengths[Int(weather)] = length
  Climate { ..self, lengths }
}

// Some of the five weathers.
pub data Group { flags: [Bool; 5] }

fn Group.only(weather: Weather) -> Group {
  var flags = [false; 5]
  flags[Int(weather)] = true
  Group { flags }
}

pub fn Group.has(self, weather: Weather) -> Bool { @flags[Int(weather)] }

pub fn Group.members(self) -> List<Weather> { Weather.all.filter(weather => @has(weather)) }

// No wheel in the group has a wedge for any weather outside it.
pub spec fn is_closed(climate: Climate, group: Group) -> Bool {
  every from: Weather {
    every to: Weather {
      if group.has(from) and climate.odds(from, to) > 0 { group.has(to) }
    }
  }
}

pub spec fn is_within(inner: Group, outer: Group) -> Bool {
  every weather: Weather {
    if inner.has(weather) { outer.has(weather) }
  }
}

// All the weather that any number of spins can lead to from `start`, including `start` itself.
pub fn Climate.reach(self, start: Weather) -> Group {
  // It's the smallest group that has the start in it and can't be left.
  claim result.has(start) and is_closed(self, result)
  claim every other: Group {
    if other.has(start) and is_closed(self, other) {
      every weather: Weather {
        if result.has(weather) { other.has(weather) }
      }
    }
  }

  claim terminates
  claim never panics

  var group = Group.only(start)
  loop {
    decreases group.flags.count(flag => not flag)

    next = @way_out(group) else return group
    group.flags[Int(next)] = true
  }
}

// A weather outside the group that one of its wheels can choose.
fn Climate.way_out(self, group: Group) -> Weather? {
  Weather.all.first_where(
    to => not group.has(to) and Weather.all.any(from => group.has(from) and @odds(from, to) > 0)
  )
}

// Whether this weather is sure to come again once it has come, because all that it leads to leads
// back.
pub fn Climate.always_returns(self, weather: Weather) -> Bool {
  reach = @reach(weather)
  Weather.all.all(other => not reach.has(other) or @reach(other).has(weather))
}

// A trap is a weather that the wheels can never leave, or several that only lead to one another.
pub fn Climate.traps(self) -> List<Group> {
  // There are no false alarms.
  claim every trap in result {
    is_closed(self, trap) and trap.flags.has(true) and trap.flags.has(false)
  }

  // A weather that fills its own wheel is always reported, by itself.
  claim every stuck: Weather {
    if @odds(stuck, stuck) == 100 { result.has(Group.only(stuck)) }
  }

  // None is missed: if some weathers can't be left, and they aren't all five, a trap among them is
  // reported.
  claim every group: Group {
    if is_closed(self, group) and group.flags.has(true) and group.flags.has(false) {
      any trap in result { is_within(trap, group) }
    }
  }

  // So there's nothing to report just when every weather leads to every other.
  claim result.is_empty() == every from: Weather {
    every to: Weather { @reach(from).has(to) }
  }

  // A trap has no weather that only leads into it, and none is reported twice.
  claim every trap in result {
    every member: Weather {
      if trap.has(member) { @reach(member) == trap }
    }
  }

  claim every later in 0..result.size { not result[..later].has(result[later]) }

  var traps = List<Group>()
  for at, weather in Weather.all {
    invariant every lasting: Weather {
      if Int(lasting) < at and @always_returns(lasting) and @reach(lasting).flags.has(false) {
        traps.has(@reach(lasting))
      }
    }

    invariant every trap in traps {
      every member: Weather {
        if trap.has(member) { @reach(member) == trap }
      }
    }

    // A weather that fills its own wheel is a trap by itself.
    proof reaches_only_itself(self, weather)

    group = @reach(weather)
    if @always_returns(weather) and group.flags.has(false) and not traps.has(group) {
      traps.push(group)
    }
  }

  prove every group: Group {
    if is_closed(self, group) and group.flags.has(true) and group.flags.has(false) {
      any trap in traps { is_within(trap, group) }
    }
  } by {
    if Weather.all.first_where(weather => group.has(weather)) is some(member) {
      // Any member leads to a weather that always returns.
      spec lasting = lasting_weather_after(self, member)

      // That weather's trap is inside the group, and has been reported.
      prove traps.has(@reach(lasting))
    }
  }

  traps
}

proof fn reaches_only_itself(climate: Climate, stuck: Weather) {
  claim if climate.odds(stuck, stuck) == 100 { climate.reach(stuck) == Group.only(stuck) }
}

proof fn reaches_no_more(climate: Climate, first: Weather, later: Weather) {
  claim if climate.reach(first).has(later) { is_within(climate.reach(later), climate.reach(first)) }
}

// Every weather leads to one that always returns, since each step of no return leaves less in
// reach.
spec fn lasting_weather_after(climate: Climate, start: Weather) -> Weather {
  claim climate.reach(start).has(result) and climate.always_returns(result)
  decreases climate.reach(start).flags.count(flag => flag)

  next = Weather.all.first_where(
    other => climate.reach(start).has(other) and not climate.reach(other).has(start)
  ) else return start
  proof reaches_no_more(climate, start, next)
  lasting_weather_after(climate, next)
}
