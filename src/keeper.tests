import ./demos { Schedule }
import ./samples { demo_at, entry, on, usage_with }

// The plan is to be awake from 10:00 to 11:00.
fn at(now: Minute, left: u32 = 1000, scheduled: [Demo] = []) -> Situation {
  Situation {
    now,
    sleep_after: 15,
    usage: usage_with(left, now),
    plan: Plan { slots: [Span { start: on(1, 10), end: on(1, 11) }] },
    scheduled,
    hours: Hours {},
    zone: Zone.new_utc(),
    last_visitor: none,
    last_answered: none,
  }
}

test "the app is woken three minutes early, and only for the plan or a demonstration" {
  expect decide(at(on(1, 9, 56))) == :not_needed
  expect decide(at(on(1, 9, 57))) == :send_for_plan
  expect decide(at(on(1, 11))) == :not_needed
  expect decide(at(on(1, 13, 57), scheduled: [demo_at(on(1, 14), 30)])) == :send_for_demo(0)
}

test "a visitor or an answered request puts off the next one" {
  expect decide(Situation { ..at(on(1, 10, 21)), last_visitor: on(1, 10, 10) }) == :not_needed
  expect decide(Situation { ..at(on(1, 10, 21)), last_answered: on(1, 10, 10) }) == :not_needed
  expect decide(Situation { ..at(on(1, 10, 22)), last_visitor: on(1, 10, 10) }) == :send_for_plan
}

test "nothing is sent if the app will stay awake to the end of the period anyway" {
  expect decide(Situation { ..at(on(1, 10, 58)), last_visitor: on(1, 10, 45) }) == :not_needed
}

test "a plan that was made before a reservation can't spend its minutes" {
  viva = demo_at(on(20, 14), 60)
  expect decide(at(on(1, 10), 99, [viva])) == :send_for_plan
  expect decide(at(on(1, 10), 98, [viva])) == :cannot_pay
}

test "a demonstration may spend its own minutes, but not another's, nor any that aren't there" {
  viva = demo_at(on(1, 14), 60)
  pitch = demo_at(on(2, 14), 9)
  expect decide(at(on(1, 14), 18, [viva])) == :send_for_demo(0)
  expect decide(at(on(1, 14), 17, [viva])) == :cannot_pay
  expect decide(at(on(1, 14), 48, [pitch, viva])) == :send_for_demo(1)
  expect decide(at(on(1, 14), 47, [pitch, viva])) == :cannot_pay
}

test "only a demonstration may run over into next month" {
  midnight = Span { start: on(31, 23, 30), end: on(32, 0, 30) }
  late = at(on(31, 23, 50))
  expect decide(Situation { ..late, plan: Plan { slots: [midnight] } }) == :cannot_pay
  expect decide(Situation { ..late, scheduled: [demo_at(midnight.start, 60)] }) == :send_for_demo(0)
}

test "the minutes held for a demonstration keep the app awake for all of it" (length: u8) {
  demo = demo_at(on(1, 14), length)
  var left = u32(demo.hold(15).length()), last_answered: Minute? = none
  for now in on(1, 13)..on(1, 20) {
    if decide(Situation { ..at(now, left, [demo]), last_answered }) is :send_for_demo(_) {
      last_answered = now
    }

    is_running = last_answered is some(sent) and now - sent < 15
    expect is_running or not demo.span.has(now)
    if is_running { left -= 1 }
  }
}

test "the minutes held at the month's end pay for the request" {
  viva = demo_at(on(31, 23, 55), 4)
  now = on(31, 23, 52)
  held = u32(usage_with(0, now).reserved([viva.hold(15)], now, 15))
  expect decide(at(now, held, [viva])) == :send_for_demo(0)
}

// The second demonstration may run over into next month, which isn't this report's to pay for.
test "the least allowance that `reserve` accepts keeps two demonstrations awake" (
  lengths: (u8, u8),
  gap: u8,
  before_month_end: u8,
  report_age: u8,
  sleep_after: SleepAfter,
) {
  second = Demo { ..demo_at(on(32, 0) - before_month_end, Int(lengths.1) + 1), name: "second" }
  first = demo_at(second.span.start - gap - lengths.0 - 1, Int(lengths.0) + 1)
  began = first.span.start - 3
  var schedule = Schedule { demos: [first] }, left: u32 = 0
  loop {
    schedule.reserve(
      second,
      usage_with(left, began - report_age),
      began,
      sleep_after,
    ) catch :does_not_fit(_, _) {
      left += 1
      continue
    }

    break
  }

  // The host's reports always lag by `report_age` minutes.
  var ran = List<Minute>(), last_answered: Minute? = none
  for now in began..on(32, 0) {
    as_of = now - report_age
    usage = Usage { ..usage_with(left, as_of), used: u32(ran.count(minute => minute < as_of)) }
    situation = Situation { ..at(now, left, schedule.demos), usage, sleep_after, last_answered }
    if decide(situation) is :send_for_demo(_) { last_answered = now }

    is_running = last_answered is some(sent) and now - sent < sleep_after
    expect is_running or not (first.span.has(now) or second.span.has(now))
    if is_running { ran.push(now) }
  }
}

fn Situation.quiet(self, from: Str, to: Str) -> Situation {
  Situation { ..self, hours: Hours { entries: [entry(:quiet, "mon", from, to)] } }
}

test "a period that begins as quiet hours end is woken in its first minute" {
  expect decide(at(on(1, 9, 59)).quiet("07:00", "10:00")) == :not_needed
  expect decide(at(on(1, 10)).quiet("07:00", "10:00")) == :send_for_plan
}

test "a plan that's older than the quiet hours gets no request in them, or for them" {
  expect decide(at(on(1, 9, 57)).quiet("10:00", "10:30")) == :not_needed
  expect decide(at(on(1, 10, 29)).quiet("10:00", "10:30")) == :not_needed
}

test "the app may idle on into quiet hours" {
  expect decide(at(on(1, 10, 29)).quiet("10:30", "12:00")) == :send_for_plan
}

test "a demonstration in quiet hours is woken early, as usual" {
  viva = demo_at(on(1, 14), 30)
  expect decide(at(on(1, 13, 57), 1000, [viva]).quiet("00:00", "00:00")) == :send_for_demo(0)
}
