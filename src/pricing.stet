// What a plan may spend, and how much running time its slots cost.
import ./allowance { SleepAfter, Usage }
import ./candidates { Candidate }
import ./demos { Demo }
import ./minutes { Minute, Span }
import ./terms

// Beyond the room for expected visitors, a demonstration is protected from this many other visits.
const surprise_visits = 3

pub type Budget {
  pub readonly limit: Int,  // the minutes that are left once the demonstrations have theirs
  per_run: Size,            // to wake the app before an unbroken run, and let it fall asleep after
  running: Running?,
}

// `last_request` is when the worker last sent one.
pub fn Budget.new(
  usage: Usage,
  scheduled: [Demo],
  now: Minute,
  sleep_after: SleepAfter,
  last_request: Minute?,
) -> Budget {
  claim result.limit + terms.held(scheduled, usage, now, sleep_after) <= terms.left(usage, now)

  request_minutes = allowance.request_minutes(sleep_after)
  holds = demos.holds(scheduled, sleep_after)
  reserved = usage.reserved(holds, now, sleep_after)
  cushion = if reserved > 0 { surprise_visits * request_minutes } else { 0 }
  Budget {
    limit: usage.left(now) - reserved - cushion,
    per_run: allowance.lead + request_minutes,
    running: Running.after(last_request, now, request_minutes, holds),
  }
}

pub fn Budget.covers(self, cost: Cost) -> Bool {
  claim if result { cost.planned <= @limit }

  around_runs: Size = cost.runs * @per_run + (@running?.cost_before(cost.first) else 0)
  cost.planned + around_runs + cost.for_visitors() <= @limit
}

// The app is running at `now` because of the worker's last request. It will for `unheld` more
// minutes, apart from those that demonstrations pay for.
data Running { now: Minute, unheld: Size }

fn Running.after(request: Minute?, now: Minute, request_minutes: Size, holds: [Span]) -> Running? {
  asleep = min(try request, now) + request_minutes
  if asleep <= now { return none }

  var unheld: Size = 0
  for minute in now..asleep {
    if not holds.any(hold => hold.has(minute)) { unheld += 1 }
  }

  Running { now, unheld }
}

// What that adds to the cost of a plan that starts at `first`. It's negative once some of the
// minutes for waking the app have passed, since those have already been paid for.
fn Running.cost_before(self, first: Minute?) -> Int {
  if first is some(start) { min(@unheld, start - allowance.lead - @now) } else { @unheld }
}

// All that decides how long the app runs for, if some of the slots are chosen.
pub type Cost {
  pub readonly planned: Int = 0,  // the chosen slots' own minutes
  runs: Size = 0,
  first: Minute? = none,  // when the earliest starts
  visitor_seconds: Size,  // what visitors are expected to use in the other slots
}

// The cost of choosing none of these.
pub fn Cost.new(slots: [Candidate]) -> Cost {
  Cost { visitor_seconds: slots.sum(slot => slot.visitor_seconds) }
}

// The cost once this slot is chosen too. It's a new run if none of its neighbors has been chosen,
// and it makes one run of two if both have.
pub fn Cost.plus(self, slot: Candidate, chosen_neighbors: Size) -> Cost {
  Cost {
    planned: @planned + slot.span.length(),
    runs: @runs + 1 - chosen_neighbors,
    first: min(@first else slot.span.start, slot.span.start),
    visitor_seconds: @visitor_seconds - slot.visitor_seconds,
  }
}

pub fn Cost.for_visitors(self) -> Size { @visitor_seconds.ceil_div(60) }
