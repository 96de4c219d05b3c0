fn trapezoid() -> Profile {
  var profile = Profile.new()
  profile.ramp(2000, 500)
  profile.hold(4000)
  profile.ramp(1000, 0)
  profile
}

test "a profile knows its length and how far it travels" {
  expect trapezoid().length == 7000
  expect trapezoid().travel * 100 == 275 * travel_per_unit  // 0.5 m + 2 m + 0.25 m
}

test "a boundary belongs to the segment that starts there" {
  found = [-1, 0, 1999, 2000, 5999, 6000, 6999, 7000].map(time => trapezoid().find(time))
  expect found == [none, 0, 0, 1, 1, 2, 2, none]
  expect Profile.new().find(0) is none
}

type Brief = Int where 1 <= it <= 5

test "every millisecond is found in its own segment" (durations: List<Brief>) {
  var profile = Profile.new(), owners = List<Int>()
  for index, duration in durations {
    profile.hold(duration)
    owners.grow_by(duration, index)
  }

  expect profile.length == owners.size
  for time, owner in owners { expect profile.find(time) == owner }
}

test "the longest and fastest profile fits, and a longer one is refused" {
  var profile = Profile.new()
  profile.ramp(1, max_thousandths)
  profile.hold(max_ms - 1)
  expect profile.hold(1) fails TooLong {}
  expect profile.length == max_ms
}
