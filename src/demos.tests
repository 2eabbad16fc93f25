import ./samples { demo_at, on, usage_with }

fn named(name: Name, start: Minute, length: Size) -> Demo {
  Demo { ..demo_at(start, length), name }
}

test "reservations may touch, and are kept in order of time" {
  early = named("early", on(2, 9), 60)
  late = named("late", on(2, 10), 60)
  var schedule = Schedule { demos: [late] }
  expect schedule.reserve(early, usage_with(180, on(1, 9)), on(1, 9), 15) succeeds
  expect schedule.demos == [early, late]
}

test "a spent month doesn't stop a reservation that it won't pay for" {
  (now, start) = each((on(31, 9), on(32, 0, 3)), (on(32, 0), on(31, 23, 50)))
  var schedule = Schedule {}
  expect schedule.reserve(named("viva", start, 30), usage_with(0, now), now, 15) succeeds
}

test "canceling leaves an earlier demonstration that had the same name" {
  past = named("lab", on(1, 10), 30)
  other = named("viva", on(9, 10), 30)
  var schedule = Schedule { demos: [past, named("lab", on(8, 10), 30), other] }
  schedule.cancel("lab", on(1, 10, 30))
  expect schedule.demos == [past, other]
}
