// Runs the history, the pattern, the plan and the keeper together for all of March, against a model
// of a host that knows what really happened.
import random
import zone { Zone }
import ./allowance { Usage }
import ./bare_worker { BareWorker }
import ./demos { Demo }
import ./minutes { Minute }
import ./samples { demo_at, march, on, usage_with }
import ./weekly { Hours }

data Outcome {
  used: u32 = 0,
  requests: Int = 0,
  off_peak_requests: Int = 0,
  slow_starts: Int = 0,
  reported_avoided: Int = 0,
  // avoided in the app's last minute awake, which the history can't be sure of
  close_calls: Int = 0,
  demo_minutes_asleep: Int = 0,
}

// About four visits on a weekday evening, and one every other day at any time.
fn has_visitor(edit rng: random.Rng, minute: Minute) -> Bool {
  is_weekday = (minute - march).floor_mod(minutes.week) < 5 * minutes.day
  is_evening = is_weekday and 18 * 60 <= minute.floor_mod(minutes.day) < 20 * 60
  rng.below(if is_evening { 30 } else { 2880 }) == 0
}

fn live_through_march(seed: u64, hours: u32, scheduled: [Demo], replan_every: Int = 60) -> Outcome {
  var rng = random.new(seed), earlier = List<Minute>()
  for minute in on(-27, 0)..march {
    if has_visitor(edit rng, minute) { earlier.push(minute) }
  }

  var worker = BareWorker(samples.history_of(earlier, march), Zone.new_utc(), scheduled, Hours {})
  var outcome = Outcome {}, asleep_at = march
  for now in march..on(32, 0) {
    usage = Usage { ..usage_with(hours * 60, now), used: outcome.used }

    // The worker does both of these every minute, which would make this test slow.
    if now % minutes.day == 0 { worker.learn() }
    if (now - 45) % replan_every == 0 { worker.replan(usage, now) }

    last_visitor = worker.past.visitors.last
    is_visited = has_visitor(edit rng, now)
    is_sent = worker.take_turn(usage, now, is_visited)
    if is_sent {
      expect outcome.used + 16 <= hours * 60
      outcome.requests += 1
      if not 18 * 60 - 3 <= now % minutes.day < 20 * 60 { outcome.off_peak_requests += 1 }
    }

    if is_visited {
      if now > asleep_at { outcome.slow_starts += 1 }
      if now == asleep_at and last_visitor != now - 15 { outcome.close_calls += 1 }
    }

    if now > asleep_at and scheduled.any(demo => demo.span.has(now)) {
      outcome.demo_minutes_asleep += 1
    }

    if is_sent or is_visited { asleep_at = now + 15 }
    if now <= asleep_at { outcome.used += 1 }
  }

  Outcome { ..outcome, reported_avoided: worker.past.avoided.values().sum(count => Int(count)) }
}

test "sixty hours avoid most slow starts, and last until a demonstration on the final day" {
  set_time_limit(120s)
  seed = u64(each(1..=60))
  unaided = live_through_march(seed, 0, [])
  aided = live_through_march(seed, 60, [demo_at(on(10, 11), 45), demo_at(on(31, 21), 90)])
  expect unaided.requests == 0 and unaided.reported_avoided == 0
  expect aided.demo_minutes_asleep == 0 and 55 * 60 <= aided.used <= 60 * 60
  expect aided.slow_starts < unaided.slow_starts / 2
  expect aided.reported_avoided + aided.close_calls == unaided.slow_starts - aided.slow_starts
}

test "replanning every minute doesn't fritter a tight allowance away outside the evenings" {
  set_time_limit(120s)
  aided = live_through_march(u64(each(1..=3)), 28, [], replan_every: 1)
  expect aided.requests >= 10 and aided.off_peak_requests * 10 <= aided.requests
}
