// Replans in every minute of an afternoon with no visitors, as the worker does, and holds each plan
// to the ones before.
import ./bare_worker { BareWorker }
import ./demos { Demo }
import ./samples { Place, Sketch, demo_at, history_of, hours_of, on, usage_with }
import ./weekly { Hours, Time }

const afternoon = 150

// The allowance is the least that covers the awake hours, plus `spare`.
fn live_through_afternoon(
  began: Minute,
  visits: [Minute],
  hours: Hours,
  place: Place,
  scheduled: [Demo],
  sleep_after: SleepAfter,
  spare: Int,
) {
  past = history_of(visits, began, sleep_after)
  var worker = BareWorker(past, place.zone(), scheduled, hours)
  var low = 0, high = 50_000
  while low < high {
    middle = (low + high) / 2
    first = worker.next_plan(usage_with(u32(middle), began), began)
    if first.first_unplanned is none { high = middle } else { low = middle + 1 }
  }

  var left = max(low + spare, 0), woken_for = List<Span>(), was_covered = false
  for now in began..min(began + afternoon, on(32, 0)) {
    usage = usage_with(u32(left), now)
    worker.forget_old(now)
    worker.learn()
    worker.replan(usage, now)
    _ = worker.take_turn(usage, now, is_visited: false)

    current = worker.current
    expect current.first_unplanned is none or not was_covered
    was_covered = current.first_unplanned is none
    woken_for.extend(current.slots.filter(slot => slot.start - 3 <= now))
    for slot in woken_for.filter(each => each.end > now) { expect current.has(slot.end - 1) }

    idle = now - (worker.last_answered else began - 2 * minutes.day)
    if woken_for.any(slot => slot.has(now)) { expect current.has(now) and idle < sleep_after }
    if idle <= sleep_after { left -= 1 }
    expect left >= 0
  }
}

test "awake hours are kept when a visit of five weeks ago is forgotten" {
  began = on(24, 12)
  visits: List<Minute> = [began - 5 * minutes.week + 30, on(22, 18), on(23, 18)]
  hours = Hours { entries: [samples.entry(:awake, "wed", "14:00", "14:30")] }
  live_through_afternoon(began, visits, hours, :utc, [], 15, 0)
}

type Start = Int where 0 <= it < 8 * 24 * 60  // minutes before the month's end
type Soon = Int where 0 <= it < afternoon
type Idle = Int where 5 <= it <= 120
type Spare = Int where -60 <= it <= 240

test "with no visitors, whatever was promised or woken for is kept, within the allowance" (
  start: Start,
  forgotten_after: Soon,
  habits: [(Soon, u8); 3],  // how soon after the start's time of day, and on which earlier day
  sketches: [Sketch?; 2],
  is_wanted: [Bool; 4],  // each of the next half hours
  place: Place,
  demo_times: [(Soon, Soon)?; 2],
  sleep_after: Idle,
  spare: Spare,
) {
  set_time_limit(120s)
  began = on(31, 23, 30) - start
  var visits: List<Minute> = [began - 5 * minutes.week + 30 + forgotten_after]
  for (later, day) in habits { visits.push(began + later - (1 + day % 28) * minutes.day) }

  var hours = hours_of(sketches.filter_map(sketch => sketch))
  wall = place.zone().to_local(minutes.moment(began))
  for at in 0..4 {
    from = (wall.time.hour * 2 + wall.time.minute / 30 + at + 1) % 48
    times = [from, (from + 1) % 48].map(half_hours => "{Time { half_hours }}")
    if is_wanted[at] {
      hours.entries.push(samples.entry(:awake, "mon-sun", times[0], times[1]))
    }
  }

  scheduled = demo_times
    .filter_map(times => times)
    .map(((later, length)) => demo_at(began + later, length / 4 + 1))
  live_through_afternoon(began, visits, hours, place, scheduled, sleep_after, spare)
}
