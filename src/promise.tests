// Replans in every minute of an afternoon with no visitors, as the worker does, and holds each plan
// to the ones before.
import ./allowance { Usage }
import ./demos { Demo }
import ./history { Count }
import ./keeper { Situation }
import ./pattern
import ./plan
import ./samples { Place, Sketch, demo_at, history_of, hours_of, on, usage_with }
import ./weekly { Hours }

const afternoon = 150

// The allowance is the least that covers the awake hours, plus `spare`.
fn live_through_afternoon(
  began: Minute,
  visits: [Minute],
  hours: Hours,
  place: Place,
  scheduled: [Demo],
  sleep_after: SleepAfter,
  spare: Int,
) {
  local = place.zone()
  var past = history.History.new()
  past.add(
    visits.map(minute => Count { minute, user_agent: "Firefox", requests: 1 }),
    began,
    sleep_after,
  )

  at_first = pattern.learn(past, local)
  var low = 0, high = 50_000
  while low < high {
    middle = (low + high) / 2
    first =
      plan.make(at_first, usage_with(u32(middle), began), scheduled, began, sleep_after, hours)
    if first.first_unplanned is none { high = middle } else { low = middle + 1 }
  }

  var left = max(low + spare, 0), last_answered: Minute? = none, promised: Promise? = none
  var woken_for = List<Span>(), was_covered = false
  for now in began..min(began + afternoon, on(32, 0)) {
    past.forget_old(now)
    usage = usage_with(u32(left), now)
    learned = pattern.learn(past, local)
    current = plan.make(learned, usage, scheduled, now, sleep_after, hours, promised, past.last_own)
    promised = current.promise(now, sleep_after)

    expect current.first_unplanned is none or not was_covered
    was_covered = current.first_unplanned is none
    woken_for.extend(current.slots.filter(slot => slot.start - 3 <= now))
    for slot in woken_for.filter(each => each.end > now) { expect current.has(slot.end - 1) }

    situation = Situation {
      now,
      sleep_after,
      usage,
      plan: current,
      scheduled,
      hours,
      zone: local,
      last_visitor: past.visitors.last,
      last_answered,
    }

    var counts = List<Count>()
    if keeper.decide(situation) is :send_for_plan | :send_for_demo(_) {
      last_answered = now
      counts.push(Count { minute: now, user_agent: history.own_agent, requests: 1 })
    }

    idle = now - (last_answered else began - 2 * minutes.day)
    if woken_for.any(slot => slot.has(now)) { expect current.has(now) and idle < sleep_after }
    if idle <= sleep_after { left -= 1 }
    expect left >= 0
    past.add(counts, now + 1, sleep_after)
  }
}

test "awake hours are kept when a visit of five weeks ago is forgotten" {
  began = on(24, 12)
  visits: List<Minute> = [began - 5 * minutes.week + 30, on(22, 18), on(23, 18)]
  hours = Hours { entries: [samples.entry(:awake, "wed", "14:00", "14:30")] }
  live_through_afternoon(began, visits, hours, :utc, [], 15, 0)
}
