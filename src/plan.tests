import zone { Zone }
import ./samples { demo_at, history_of, march, on, usage_with }

// Someone comes at 18:05 every day, and at 09:05 every other day.
fn habits() -> Pattern {
  var visits = List<Minute>()
  for day in -27..=0 {
    visits.push(on(day, 18, 5))
    if day % 2 == 0 { visits.push(on(day, 9, 5)) }
  }

  pattern.learn(history_of(visits, march), Zone.new_utc())
}

fn last_day(left: u32, scheduled: [Demo] = []) -> Plan {
  make(habits(), usage_with(left, on(31, 0)), scheduled, on(31, 0), 15)
}

fn starts(plan: Plan) -> List<Minute> { plan.slots.map(slot => slot.start).sorted() }

test "as the hours disappear, the likeliest times are the last to go" {
  expect starts(last_day(5000))
    == [on(31, 8, 30), on(31, 9), on(31, 9, 30), on(31, 17, 30), on(31, 18), on(31, 18, 30)]
  expect starts(last_day(130)) == [on(31, 9), on(31, 18)]
  expect starts(last_day(75)) == [on(31, 18)]
  expect starts(last_day(50)) == []
}

test "a demonstration's minutes come out of the plan, unless it's next month" {
  expect starts(last_day(210, [demo_at(on(31, 12), 60)])) == [on(31, 18)]
  expect last_day(210, [demo_at(on(33, 12), 60)]) == last_day(210)
}

test "no slot is planned over a demonstration" {
  plan = last_day(5000, [demo_at(on(31, 18, 29), 1)])
  expect not plan.has(on(31, 18)) and plan.has(on(31, 18, 30))
}

test "nothing is planned if visitors will use all that's left by themselves" {
  plan = make(habits(), usage_with(700, march), [], march, 15)
  expect plan.slots.is_empty() and plan.for_visitors > 700
}

test "a plan begins now, and there's none once the month is over" {
  now = on(31, 18, 10)
  expect starts(make(habits(), usage_with(5000, now), [], now, 15)) == [now, on(31, 18, 30)]
  expect make(habits(), usage_with(5000, now), [], on(32, 1), 15) == Plan {}
}

test "the minutes that are too few for the best time aren't spent on the end of a poor one" {
  now = on(31, 8, 59)
  expect starts(make(habits(), usage_with(55, now), [], now, 15)) == []
}

type MinuteOfDay = Int where 0 <= it < 1440
type Tight = u32 where it <= 300

test "the rest of a half hour is only planned if every likelier one is" (
  left: Tight,
  minute: MinuteOfDay,
) {
  learned = habits()
  for now in on(31, 0, minute)..on(32, 0) by 37 {
    plan = make(learned, usage_with(left, now), [], now, 15)
    if now % 30 == 0 or not plan.has(now) { continue }

    for later in now..on(31, 23, 30) by 30 {
      expect plan.has(later) or learned.at(later).arrivals <= learned.at(now).arrivals
    }
  }
}

type Left = u32 where it <= 1500

test "the plan fits, with the time to wake and to fall asleep" (left: Left, demo_hour: u8) {
  now = on(26, 0)
  demo = demo_at(on(26, demo_hour), 40)
  plan = make(habits(), usage_with(left, now), [demo], now, 15)

  var running = Set<Int>()
  for span in plan.slots + [demo.span] {
    for minute in span.start - 3..min(span.end + 18, on(32, 0)) { running.add(minute) }
  }

  expect plan.slots.is_empty() or running.size + plan.for_visitors <= left
}
