// Runs the history, the pattern, the plan and the keeper together for all of March, against a model
// of a host that knows what really happened.
import random
import zone { Zone }
import ./allowance { Usage }
import ./demos { Demo }
import ./history { Count, History }
import ./keeper { Situation }
import ./minutes { Minute }
import ./pattern
import ./plan { Plan }
import ./promise { Promise }
import ./samples { demo_at, march, on, usage_with }
import ./weekly { Hours }

data Outcome {
  used: u32 = 0,
  requests: Int = 0,
  off_peak_requests: Int = 0,
  slow_starts: Int = 0,
  reported_avoided: Int = 0,
  // avoided in the app's last minute awake, which the history can't be sure of
  close_calls: Int = 0,
  demo_minutes_asleep: Int = 0,
}

// About four visits on a weekday evening, and one every other day at any time.
fn has_visitor(edit rng: random.Rng, minute: Minute) -> Bool {
  is_weekday = (minute - march).floor_mod(minutes.week) < 5 * minutes.day
  is_evening = is_weekday and 18 * 60 <= minute.floor_mod(minutes.day) < 20 * 60
  rng.below(if is_evening { 30 } else { 2880 }) == 0
}

fn live_through_march(seed: u64, hours: u32, scheduled: [Demo], replan_every: Int = 60) -> Outcome {
  var rng = random.new(seed), earlier = List<Minute>()
  for minute in on(-27, 0)..march {
    if has_visitor(edit rng, minute) { earlier.push(minute) }
  }

  var past = samples.history_of(earlier, march), outcome = Outcome {}, current = Plan {}
  var learned = pattern.learn(past, Zone.new_utc())
  var asleep_at = march
  var last_answered: Minute? = none, promised: Promise? = none
  for now in march..on(32, 0) {
    usage = Usage { ..usage_with(hours * 60, now), used: outcome.used }

    // The worker does both of these every minute, which would make this test slow.
    if now % minutes.day == 0 { learned = pattern.learn(past, Zone.new_utc()) }
    if (now - 45) % replan_every == 0 {
      current = plan.make(learned, usage, scheduled, now, 15, Hours {}, promised, past.last_own)
      promised = current.promise(now, 15)
    }

    var counts = List<Count>()
    last_visitor = past.visitors.last
    situation = Situation {
      now,
      sleep_after: 15,
      usage,
      plan: current,
      scheduled,
      hours: Hours {},
      zone: Zone.new_utc(),
      last_visitor,
      last_answered,
    }

    if keeper.decide(situation) is :send_for_plan | :send_for_demo(_) {
      expect outcome.used + 16 <= hours * 60
      counts.push(Count { minute: now, user_agent: history.own_agent, requests: 1 })
      last_answered = now
      outcome.requests += 1
      if not 18 * 60 - 3 <= now % minutes.day < 20 * 60 { outcome.off_peak_requests += 1 }
    }

    if has_visitor(edit rng, now) {
      counts.push(Count { minute: now, user_agent: "Firefox", requests: 4 })
      if now > asleep_at { outcome.slow_starts += 1 }
      if now == asleep_at and last_visitor != now - 15 { outcome.close_calls += 1 }
    }

    if now > asleep_at and scheduled.any(demo => demo.span.has(now)) {
      outcome.demo_minutes_asleep += 1
    }

    if not counts.is_empty() { asleep_at = now + 15 }
    if now <= asleep_at { outcome.used += 1 }
    past.add(counts, now + 1, 15)
  }

  Outcome { ..outcome, reported_avoided: past.avoided.values().sum(count => Int(count)) }
}

test "sixty hours avoid most slow starts, and last until a demonstration on the final day" {
  set_time_limit(120s)
  seed = u64(each(1..=60))
  unaided = live_through_march(seed, 0, [])
  aided = live_through_march(seed, 60, [demo_at(on(10, 11), 45), demo_at(on(31, 21), 90)])
  expect unaided.requests == 0 and unaided.reported_avoided == 0
  expect aided.demo_minutes_asleep == 0 and 55 * 60 <= aided.used <= 60 * 60
  expect aided.slow_starts < unaided.slow_starts / 2
  expect aided.reported_avoided + aided.close_calls == unaided.slow_starts - aided.slow_starts
}

test "replanning every minute doesn't fritter a tight allowance away outside the evenings" {
  set_time_limit(120s)
  aided = live_through_march(u64(each(1..=3)), 28, [], replan_every: 1)
  expect aided.requests >= 10 and aided.off_peak_requests * 10 <= aided.requests
}
