import zone { Zone }
import ./samples {
  Place, Sketch, demo_at, entry, history_of, hours_of, march, model_has, on, usage_with,
}
import ./weekly { Entry }

// Someone comes at 18:05 every day, and at 09:05 every other day.
fn habits(place: Place = :utc) -> Pattern {
  var visits = List<Minute>()
  for day in -27..=0 {
    visits.push(on(day, 18, 5))
    if day % 2 == 0 { visits.push(on(day, 9, 5)) }
  }

  pattern.learn(history_of(visits, march), place.zone())
}

const no_hours = Hours {}
const no_promise = Promise { sleep_after: 15 }

// There's a new report with `left` minutes, and nothing is reserved, asked for or promised.
fn at(now: Minute, left: u32, traffic: Pattern) -> Inputs {
  Inputs {
    now,
    sleep_after: 15,
    usage: usage_with(left, now),
    scheduled: [],
    traffic,
    hours: no_hours,
    promised: no_promise,
    last_own: none,
  }
}

fn last_day(left: u32, scheduled: [Demo] = []) -> Plan {
  make(Inputs { ..at(on(31, 0), left, habits()), scheduled })
}

fn starts(plan: Plan) -> List<Minute> { plan.slots.map(slot => slot.start).sorted() }

test "as the hours disappear, the likeliest times are the last to go" {
  expect starts(last_day(5000))
    == [on(31, 8, 30), on(31, 9), on(31, 9, 30), on(31, 17, 30), on(31, 18), on(31, 18, 30)]
  expect starts(last_day(130)) == [on(31, 9), on(31, 18)]
  expect starts(last_day(75)) == [on(31, 18)]
  expect starts(last_day(50)) == []
}

test "a demonstration's minutes come out of the plan, unless it's next month" {
  expect starts(last_day(210, [demo_at(on(31, 12), 60)])) == [on(31, 18)]
  expect last_day(210, [demo_at(on(33, 12), 60)]) == last_day(210)
}

test "no slot is planned over a demonstration" {
  plan = last_day(5000, [demo_at(on(31, 18, 29), 1)])
  expect not plan.has(on(31, 18)) and plan.has(on(31, 18, 30))
}

test "nothing is planned if visitors will use all that's left by themselves" {
  plan = make(at(march, 700, habits()))
  expect plan.slots.is_empty() and plan.for_visitors > 700
}

test "a plan begins now, and there's none once the month is over" {
  now = on(31, 18, 10)
  expect starts(make(at(now, 5000, habits()))) == [now, on(31, 18, 30)]
  expect make(Inputs { ..at(now, 5000, habits()), now: on(32, 1) }) == Plan {}
}

test "the minutes that are too few for the best time aren't spent on the end of a poor one" {
  now = on(31, 8, 59)
  expect starts(make(at(now, 55, habits()))) == []
}

type MinuteOfDay = Int where 0 <= it < 1440
type Tight = u32 where it <= 300

test "the rest of a half hour is only newly planned if every likelier one is" (
  left: Tight,
  minute: MinuteOfDay,
) {
  traffic = habits()
  for now in on(31, 0, minute)..on(32, 0) by 37 {
    plan = make(at(now, left, traffic))
    if now % 30 == 0 or not plan.has(now) { continue }

    for later in now..on(31, 23, 30) by 30 {
      expect plan.has(later) or traffic.at(later).arrivals <= traffic.at(now).arrivals
    }
  }
}

type Left = u32 where it <= 1500

test "the plan fits, with the time to wake and to fall asleep" (left: Left, demo_hour: u8) {
  now = on(26, 0)
  demo = demo_at(on(26, demo_hour), 40)
  plan = make(Inputs { ..at(now, left, habits()), scheduled: [demo] })

  var running = Set<Int>()
  for span in plan.slots + [demo.span] {
    for minute in span.start - 3..min(span.end + 18, on(32, 0)) { running.add(minute) }
  }

  expect plan.slots.is_empty() or running.size + plan.for_visitors <= left
}

// ## Weekly hours

fn last_day_with(traffic: Pattern, left: u32, entries: [Entry], scheduled: [Demo] = []) -> Plan {
  make(Inputs { ..at(on(31, 0), left, traffic), scheduled, hours: Hours { entries } })
}

fn unvisited() -> Pattern { pattern.learn(history_of([], march), Zone.new_utc()) }

test "with no visitors, wanted half hours are taken earliest first, and each run pays to wake" {
  entries = [entry(:awake, "wed", "14:00", "14:30"), entry(:awake, "wed", "11:00", "12:00")]
  (left, planned, first_unplanned) = each(
    (132, 90, none),
    (131, 60, some(on(31, 14))),
    (80, 30, some(on(31, 11, 30))),
    (50, 0, some(on(31, 11))),
  )
  plan = last_day_with(unvisited(), u32(left), entries)
  expect plan.wanted == 90 and plan.wanted_planned == planned and plan.total() == planned
  expect plan.first_unplanned == first_unplanned
}

test "both sides of a demonstration are taken together, and nothing after a half hour that's left" {
  entries = [entry(:awake, "wed", "11:00", "12:00")]
  scheduled = [demo_at(on(31, 11, 10), 10), demo_at(on(31, 11, 30), 29)]

  // The demonstrations take 81 minutes, and three surprise visits take 54.
  short = last_day_with(unvisited(), 135 + 61, entries, scheduled)
  expect short.slots == [] and short.wanted == 21 and short.first_unplanned == on(31, 11)

  plan = last_day_with(unvisited(), 135 + 62, entries, scheduled)
  expect starts(plan) == [on(31, 11), on(31, 11, 20)] and plan.first_unplanned == on(31, 11, 59)
}

test "awake hours come before the likeliest times, and quiet hours before both" {
  night = entry(:awake, "wed", "03:00", "04:00")
  expect starts(last_day_with(habits(), 130, [night])) == [on(31, 3), on(31, 3, 30)]

  plan = last_day_with(habits(), 5000, [night, entry(:quiet, "wed", "03:30", "18:30")])
  expect starts(plan) == [on(31, 3), on(31, 18, 30)]
}

test "room is left for the visitors who come in quiet hours" {
  plan = last_day_with(habits(), 5000, weekly.always_quiet().entries)
  expect plan.slots == [] and plan.for_visitors == last_day(0).for_visitors > 0
}

// What NOTES.md says that it costs to keep just these minutes awake, leaving out any rounding.
fn model_cost(awake: Set<Minute>, traffic: Pattern, rest: Span) -> F64 {
  var cost = 0.0
  for minute in rest.start..rest.end {
    cost += if awake.has(minute) { 1.0 } else { min(traffic.at(minute).busy * 1.25 / 30.0, 1.0) }
    if awake.has(minute) and not awake.has(minute - 1) { cost += 21.0 }
  }

  cost
}

type Roomy = u32 where it <= 6000

test "the plan has the wanted minutes that a model pays for, and no quiet one" (
  sketches: [Sketch; 3],
  place: Place,
  left: Roomy,
  began: MinuteOfDay,
  demo_times: [(MinuteOfDay, u8); 2],
) {
  now = on(27, 0, began)
  rest = Span { start: now, end: on(32, 0) - 18 }
  hours = hours_of(sketches)
  traffic = habits(place)
  scheduled = demo_times.map(((start, length)) => demo_at(on(29, 0, start), length / 4 + 1))
  plan = make(Inputs { ..at(now, left, traffic), scheduled, hours })

  var wanted = List<Minute>(), planned = Set<Minute>()
  for minute in rest.start..rest.end {
    if plan.has(minute) { planned.add(minute) }
    if model_has(:quiet, hours, traffic.zone, minute)
        or scheduled.any(demo => demo.span.has(minute)) {
      expect not plan.has(minute)
    } else if model_has(:awake, hours, traffic.zone, minute) {
      wanted.push(minute)
    }
  }

  budget = F64(Int(left) - scheduled.sum(demo => demo.span.length() + 21) - 3 * 18)
  expect planned.size == plan.total() and plan.wanted == wanted.size
  expect planned.is_empty() or model_cost(planned, traffic, rest) < budget + 0.001
  expect plan.wanted_planned == wanted.count(minute => planned.has(minute))
  expect plan.first_unplanned == wanted.first_where(minute => not planned.has(minute))

  first = plan.first_unplanned else return
  half_hour = first - first % 30
  expect planned == Set.of(wanted.filter(minute => minute < half_hour))

  // The plan rounds the visitors' time up, by under two minutes in all.
  with_next = Set.of(wanted.filter(minute => minute < half_hour + 30))
  expect model_cost(with_next, traffic, rest) + 2.0 > budget
}

// ## Promises

test "the running time of the worker's last request isn't promised again" {
  hours = Hours { entries: [entry(:awake, "wed", "14:00", "14:30")] }
  now = on(31, 12)
  (last_own, least) = each((now - 18, 51), (now - 17, 52), (now, 69), (now + 500, 69))
  for left in [least - 1, least] {
    plan = make(Inputs { ..at(now, u32(left), unvisited()), hours, last_own })
    expect (plan.first_unplanned is none) == (left == least)
  }
}

test "a half hour that has begun is kept though a likelier one would fit, but only under its setting" {
  now = on(31, 9, 10)
  slot = Span { start: on(31, 9), end: on(31, 9, 30) }
  (sleep_after, expected) = each((15, [now]), (16, [on(31, 18)]))
  promised = Promise { sleep_after, begun: [slot], learned: [slot] }.under(15)
  expect starts(make(Inputs { ..at(now, 75, habits()), promised })) == expected
}

test "a later half hour is kept too, if the one that has begun only fits with it" {
  now = on(31, 8, 40)
  hours = Hours { entries: [entry(:awake, "wed", "09:30", "10:00")] }
  learned = [on(31, 8, 30), on(31, 9)].map(start => Span { start, end: start + 30 })
  promised = Promise { sleep_after: 60, begun: [learned[0]], learned }
  plan = make(Inputs { ..at(now, 80 + 63, unvisited()), sleep_after: 60, hours, promised })
  expect starts(plan) == [now, on(31, 9), on(31, 9, 30)]
}
