// Chooses when to keep the app awake for the rest of the month, apart from demonstrations.
import ./allowance { SleepAfter, Usage }
import ./candidates { Candidate }
import ./demos { Demo }
import ./minutes { Minute, Span }
import ./pattern { Pattern }
import ./promise { Promise }
import ./terms
import ./weekly { Hours }

// Beyond the room for expected visitors, a demonstration is protected from this many other visits.
const surprise_visits = 3

pub data Plan {
  slots: List<Span> = [],       // the wanted ones, any that were promised, and then the best first
  learned: List<Span> = [],     // those that aren't wanted
  for_visitors: Size = 0,       // the minutes left for visitors who come at other times
  expected_avoided: F64 = 0.0,  // the slow starts that the slots should avoid
  wanted: Int = 0,              // the minutes that the awake hours ask for
  wanted_planned: Int = 0,
  first_unplanned: Minute? = none,  // the first of those that the allowance can't cover
}

pub fn Plan.has(self, minute: Int) -> Bool { @slots.any(slot => slot.has(minute)) }

pub fn Plan.total(self) -> Int { @slots.sum(slot => slot.length()) }

// The worker can still act on this plan in the minute after `now`, until it has made the next.
pub fn Plan.promise(self, now: Minute, sleep_after: SleepAfter) -> Promise {
  begun = @slots.filter(slot => minutes.slot_start(slot.start) - allowance.lead <= now + 1)
  Promise { sleep_after, begun, learned: @learned }
}

spec fn minutes_in(slots: [Span]) -> Int { slots.sum(slot => slot.end - slot.start) }

// The hours are in the pattern's zone. `last_own` is the worker's last request that was counted.
pub fn make(
  traffic: Pattern,
  usage: Usage,
  scheduled: [Demo],
  now: Minute,
  sleep_after: SleepAfter,
  hours: Hours = Hours {},
  earlier: Promise? = none,
  last_own: Minute? = none,
) -> Plan {
  // No planned minute is one of a demonstration's.
  claim every slot in result.slots {
    every demo in scheduled {
      every minute in slot.start..slot.end { not demo.span.has(minute) }
    }
  }

  // The plan only spends what's left once every demonstration has its minutes.
  claim result.slots.is_empty()
    or minutes_in(result.slots) + terms.held(scheduled, usage, now, sleep_after)
      <= terms.left(usage, now)

  // No quiet minute is planned.
  claim every slot in result.slots {
    every minute in slot.start..slot.end { not terms.is_quiet(hours, traffic.zone, minute) }
  }

  // Every wanted minute is planned, or the plan says that one isn't.
  claim if result.first_unplanned is none {
    every minute in max(now, usage.month.start)..usage.month.end - (sleep_after + 3) {
      if terms.is_wanted(hours, traffic.zone, scheduled, minute) { result.has(minute) }
    }
  }

  cost = allowance.request_minutes(sleep_after)
  holds = demos.holds(scheduled, sleep_after)
  reserved = usage.reserved(holds, now, sleep_after)
  cushion = if reserved > 0 { surprise_visits * cost } else { 0 }

  promised = if earlier is some(made) and made.sleep_after == sleep_after {
    made
  } else {
    Promise { sleep_after }
  }

  last_request = if promised.is_under_way(now) { now } else { last_own }
  running = Running.after(last_request, now, cost, holds)

  // The plan stops in time for the app to be asleep before next month's allowance begins.
  start = max(now, usage.month.start)
  rest = Span { start, end: max(start, usage.month.end - cost) }
  slots = candidates.within(rest, traffic, hours, scheduled)
  budget = usage.left(now) - reserved - cushion
  choose(slots, scheduled, promised, budget, allowance.lead + cost, running)
}

// The app is running at `now` because of the worker's last request. It will for `unheld` more
// minutes, apart from those that demonstrations pay for.
data Running { now: Minute, unheld: Size }

fn Running.after(request: Minute?, now: Minute, cost: Size, holds: [Span]) -> Running? {
  asleep = min(try request, now) + cost
  if asleep <= now { return none }

  var unheld: Size = 0
  for minute in now..asleep {
    if not holds.any(hold => hold.has(minute)) { unheld += 1 }
  }

  Running { now, unheld }
}

// What that adds to the cost of a plan that starts at `first`. It's negative once some of the
// minutes for waking the app have passed, since those have already been paid for.
fn Running.cost_before(self, first: Minute?) -> Int {
  if first is some(start) { min(@unheld, start - allowance.lead - @now) } else { @unheld }
}

// Takes the slots that fit in `budget` minutes. Each unbroken run of slots also costs `overhead`
// minutes, to wake the app beforehand and to let it fall asleep afterward.
fn choose(
  slots: [Candidate],
  scheduled: [Demo],
  promised: Promise,
  budget: Int,
  overhead: Size,
  running: Running?,
) -> Plan {
  claim result.slots.is_empty() or minutes_in(result.slots) <= budget
  claim every span in result.slots {
    slots.any(
      slot => slot.span == span
        and (slot.kind == :awake or (slot.kind is none and is_clear(span, scheduled)))
    )
  }

  claim if result.first_unplanned is none {
    every slot in slots {
      if slot.kind == :awake { result.slots.has(slot.span) }
    }
  }

  var draft = Draft {
    budget,
    overhead,
    running,
    is_chosen: List.filled(slots.size, false),
    visitor_seconds: slots.sum(slot => slot.visitor_seconds),
  }

  wanted = slots.filter(slot => slot.kind == :awake)
  others = slots.filter(
    slot => slot.kind is none and not scheduled.any(demo => demo.span.overlaps(slot.span))
  )

  is_kept = draft.add_promised(wanted, others, promised)
  first_unplanned = if is_kept { none } else { draft.add_earliest(wanted) }
  if first_unplanned is none {
    draft.add_best(others.filter(slot => slot.arrivals > 0.0 and not draft.has(slot)))
  }

  Plan {
    slots: draft.slots,
    learned: others.filter(slot => draft.has(slot)).map(slot => slot.span),
    for_visitors: draft.visitor_seconds.ceil_div(60),
    expected_avoided: draft.expected_avoided,
    wanted: wanted.sum(slot => slot.span.length()),
    wanted_planned: wanted.filter(slot => draft.has(slot)).sum(slot => slot.span.length()),
    first_unplanned,
  }
}

spec fn is_clear(span: Span, scheduled: [Demo]) -> Bool {
  every demo in scheduled { not demo.span.overlaps(span) }
}

// The slots that have been chosen so far, and what they cost.
type Draft {
  budget: Int,
  overhead: Size,
  running: Running?,
  is_chosen: List<Bool>,
  visitor_seconds: Size,
  slots: List<Span> = [],
  first: Minute? = none,  // when the earliest starts
  planned: Int = 0,
  runs: Size = 0,
  expected_avoided: F64 = 0.0,
}

spec fn Draft.is_within_budget(self) -> Bool {
  @planned == minutes_in(@slots) and (@slots.is_empty() or @planned <= @budget)
}

fn Draft.has(self, slot: Candidate) -> Bool { @is_chosen[slot.index] }

// Adds every wanted slot and the learned ones that have begun. Returns false if they don't all fit.
fn Draft.add_promised(
  edit self,
  wanted: [Candidate],
  others: [Candidate],
  promised: Promise,
) -> Bool {
  proved require @is_within_budget()
  claim @is_within_budget()
  claim every span in @slots {
    (old @slots).has(span)
      or wanted.any(slot => slot.span == span)
      or others.any(slot => slot.span == span)
  }

  claim if result {
    every slot in wanted { @slots.has(slot.span) }
  }

  // The later ones may have to stay too, since joining two runs can save more than it costs.
  learned = others.filter(slot => promised.has_learned(slot.span))
  @add_together(wanted + learned.filter(slot => promised.has_begun(slot.span)))
    or @add_together(wanted + learned)
}

// Adds all of the slots and returns true, or adds none.
fn Draft.add_together(edit self, more: [Candidate]) -> Bool {
  proved require @is_within_budget()
  claim @is_within_budget()
  claim @slots == if result { old @slots + more.map(slot => slot.span) } else { old @slots }

  var larger = copy self
  larger.add(more)
  if not larger.has_room_for([]) { return false }
  self = larger
  true
}

// Stops at the first half hour whose wanted minutes don't fit, and returns the first of those.
fn Draft.add_earliest(edit self, wanted: [Candidate]) -> Minute? {
  proved require @is_within_budget()
  claim @is_within_budget()
  claim every span in @slots {
    (old @slots).has(span) or wanted.any(slot => slot.span == span)
  }

  claim if result is none {
    every slot in wanted { @slots.has(slot.span) }
  }

  half_hours = wanted.chunks_by(slot => slot.span.start.floor_div(minutes.slot))
  proof each_is_in_a_half_hour(wanted)
  for at, half_hour in half_hours {
    invariant @is_within_budget()
    invariant every done in half_hours[..at] {
      every slot in done { @slots.has(slot.span) }
    }

    if not @has_room_for(half_hour) { return half_hour[0].span.start }
    @add(half_hour)
  }

  none
}

proof fn each_is_in_a_half_hour(slots: [Candidate]) {
  decreases slots.size

  spec half_hours = slots.chunks_by(slot => slot.span.start.floor_div(minutes.slot))
  claim every slot in slots {
    half_hours.any(half_hour => half_hour.any(each => each.span == slot.span))
  }

  if half_hours.first() is some(first) { each_is_in_a_half_hour(slots[first.size..]) }
}

// Adds the most valuable slots that fit.
fn Draft.add_best(edit self, slots: [Candidate]) {
  proved require @is_within_budget()
  claim @is_within_budget()
  claim every span in old @slots { @slots.has(span) }
  claim every span in @slots {
    (old @slots).has(span) or slots.any(slot => slot.span == span)
  }

  var is_saving_up = false  // for a better slot that didn't fit
  for slot in slots.sorted_by(each => -each.value()) {
    if not @has_room_for([slot]) {
      is_saving_up = true
      continue
    }

    // The current slot shrinks until it fits any remainder, which would then never buy a better
    // one.
    if is_saving_up and slot.span.length() < minutes.slot { continue }

    @add([slot])
  }
}

// Whether these slots fit too. No two of them are neighbors.
fn Draft.has_room_for(self, more: [Candidate]) -> Bool {
  claim if result {
    @planned + more.sum(slot => slot.span.end - slot.span.start) <= @budget
  }

  planned = @planned + more.sum(slot => slot.span.length())
  runs: Size = @runs + more.sum(slot => @runs_added_by(slot))
  visitor_seconds: Size = @visitor_seconds - more.sum(slot => slot.visitor_seconds)
  around_runs: Size = runs * @overhead + (@running?.cost_before(@first_with(more)) else 0)
  planned + around_runs + visitor_seconds.ceil_div(60) <= @budget
}

fn Draft.first_with(self, more: [Candidate]) -> Minute? {
  var first = @first
  for slot in more { first = min(first else slot.span.start, slot.span.start) }
  first
}

// It's -1 for a slot that joins two runs.
fn Draft.runs_added_by(self, slot: Candidate) -> Int {
  1 - [slot.index - 1, slot.index + 1].count(index => @is_chosen.get(index) == true)
}

fn Draft.add(edit self, more: [Candidate]) {
  claim @slots == old @slots + more.map(slot => slot.span)
  claim @planned == old @planned + more.sum(slot => slot.span.end - slot.span.start)
  claim @planned - minutes_in(@slots) == old @planned - minutes_in(old @slots)

  @first = @first_with(more)
  for slot in more {
    @slots.push(slot.span)
    @expected_avoided += slot.arrivals
    @planned += slot.span.length()
    @runs += @runs_added_by(slot)
    @visitor_seconds -= slot.visitor_seconds
    @is_chosen[slot.index] = true
  }
}
