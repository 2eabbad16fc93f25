import ./samples { demo_at, on, usage_with }

fn named(name: Name, start: Minute, length: Size) -> Demo {
  Demo { ..demo_at(start, length), name }
}

test "reservations may touch, and are kept in order of time" {
  early = named("early", on(2, 9), 60)
  late = named("late", on(2, 10), 60)
  var schedule = Schedule { demos: [late] }
  expect schedule.reserve(early, usage_with(180, on(1, 9)), on(1, 9), 15) succeeds
  expect schedule.demos == [early, late]
}

test "a spent month doesn't stop a reservation that it won't pay for" {
  (now, start) = each((on(31, 9), on(32, 0, 3)), (on(32, 0), on(31, 23, 50)))
  var schedule = Schedule {}
  expect schedule.reserve(named("viva", start, 30), usage_with(0, now), now, 15) succeeds
}

test "canceling leaves an earlier demonstration that had the same name" {
  past = named("lab", on(1, 10), 30)
  other = named("viva", on(9, 10), 30)
  var schedule = Schedule { demos: [past, named("lab", on(8, 10), 30), other] }
  schedule.cancel("lab", on(1, 10, 30))
  expect schedule.demos == [past, other]
}

test "a demonstration can be extended until it's over, and an earlier one of that name stays" {
  past = named("lab", on(1, 10), 30)
  var schedule = Schedule { demos: [past, named("lab", on(8, 10), 30)] }
  expect schedule.extend("lab", 15, none, on(8, 10, 30), 15) fails :unknown_name

  now = each(on(1, 10, 30), on(8, 10), on(8, 10, 29))
  expect schedule.extend("lab", 15, none, now, 15) == Span { start: on(8, 10), end: on(8, 10, 45) }
  expect schedule.demos == [past, named("lab", on(8, 10), 45)]
}

test "an extension may touch the next demonstration, but not run into it or over it" {
  next = named("pitch", on(2, 10), 5)
  var schedule = Schedule { demos: [named("viva", on(2, 9), 45), next] }
  expect schedule.extend("viva", each(16, 600), none, on(1, 9), 15) fails :clashes("pitch")
  expect schedule.extend("viva", 15, none, on(1, 9), 15) succeeds
  expect schedule.demos == [named("viva", on(2, 9), 60), next]
}

test "a demonstration that's running only needs the minutes that it has left, beside the others" {
  now = on(1, 9, 40)
  var schedule = Schedule { demos: [named("viva", on(1, 9), 45), named("fair", on(20, 9), 30)] }
  report = usage_with((5 + 15 + 18) + (3 + 30 + 18), now)
  expect schedule.extend("viva", 16, report, now, 15) fails :does_not_fit(1, 0)
  expect schedule.extend("viva", 15, report, now, 15) succeeds
}

test "a spent month only stops an extension of a demonstration that it has to wake the app for" {
  now = on(31, 9)
  var schedule = Schedule { demos: [named("viva", on(32, 0, 2), 1), named("fair", on(32, 9), 30)] }
  expect schedule.extend("viva", 1, usage_with(0, now), now, 15) fails :does_not_fit(_, _)
  expect schedule.extend("fair", 1, usage_with(0, now), now, 15) succeeds
}

test "being too long is the first reason given" {
  now = on(1, 9)
  var schedule = Schedule { demos: [named("viva", now, 30), named("fair", on(20, 9), 30)] }
  expect schedule.extend("viva", 44_611, usage_with(0, now), now, 15) fails :too_long
}
