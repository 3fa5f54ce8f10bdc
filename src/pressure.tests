const limits = Limits { keep_free: 100, budget: 500 }

expect not is_short(Reading { available: 100, used: 500 }, limits)
expect is_short(Reading { available: 99, used: 0 }, limits)
expect is_short(Reading { available: 1000, used: 501 }, limits)
expect is_short(Reading { available: 100, expected: 1 }, limits)
expect is_short(Reading { available: 1000, used: 500, expected: 1 }, limits)
expect not is_short(Reading { available: 100, used: 9000 }, Limits { keep_free: 100, budget: none })

fn at(time: Duration) -> MonotonicTime { MonotonicTime.distant_past() + time }

expect choose([], at(1m)) is none
expect choose([none, none], at(1m)) is none
expect choose([none, at(9s), at(3s), at(3s)], at(1m)) == 2
expect choose([at(59.5s)], at(1m)) is none

expect has_room(Reading { available: 400, used: 100, expected: 100 }, 200, limits)
expect not has_room(Reading { available: 399, used: 100, expected: 100 }, 200, limits)
expect has_room(Reading { available: 1000, used: 200, expected: 100 }, 200, limits)
expect not has_room(Reading { available: 1000, used: 200, expected: 100 }, 201, limits)
expect not has_room(Reading { available: 99 }, 0, limits)
