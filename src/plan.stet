// Chooses when to keep the app awake for the rest of the month, apart from demonstrations.
import zone { Zone }
import ./allowance { SleepAfter, Usage }
import ./demos { Demo }
import ./minutes { Minute, Span }
import ./pattern { Expected, Pattern }
import ./promise { Promise }
import ./terms
import ./weekly { Hours, Kind }

// Visitors wake the app whatever the plan says, so room is left for them, with this much over.
const visitor_margin = 1.25

// On top of that, a demonstration is protected from this many visits that nobody expected.
const surprise_visits = 3

pub data Plan {
  slots: List<Span> = [],       // the wanted ones, any that were promised, and then the best first
  learned: List<Span> = [],     // those that aren't wanted
  for_visitors: Size = 0,       // the minutes left for visitors who come at other times
  expected_avoided: F64 = 0.0,  // the slow starts that the slots should avoid
  wanted: Int = 0,              // the minutes that the awake hours ask for
  wanted_planned: Int = 0,
  first_unplanned: Minute? = none,  // the first of those that the allowance can't cover
}

pub fn Plan.has(self, minute: Int) -> Bool { @slots.any(slot => slot.has(minute)) }

pub fn Plan.total(self) -> Int { @slots.sum(slot => slot.length()) }

// The worker can still act on this plan in the minute after `now`, until it has made the next.
pub fn Plan.promise(self, now: Minute, sleep_after: SleepAfter) -> Promise {
  begun = @slots.filter(slot => minutes.slot_start(slot.start) - allowance.lead <= now + 1)
  Promise { sleep_after, begun, learned: @learned }
}

spec fn minutes_in(slots: [Span]) -> Int { slots.sum(slot => slot.end - slot.start) }

// `index` is the slot's place in time, and `visitor_seconds` is what it costs if it isn't chosen.
data Candidate { index: Size, span: Span, kind: Kind?, arrivals: F64, visitor_seconds: Size }

fn Candidate.new(index: Size, span: Span, kind: Kind?, expected: Expected) -> Candidate {
  share = F64(span.length()) / F64(minutes.slot)
  seconds = (expected.busy * share * visitor_margin * 60.0).ceil().to_int()
    else panic("a slot's busy minutes are a small number")
  Candidate {
    index,
    span,
    kind,
    arrivals: expected.arrivals * share,
    visitor_seconds: min(seconds, span.length() * 60),
  }
}

// The slow starts avoided for each second that choosing this slot adds. Even the busiest slot is
// taken to add a minute, so that none is free.
fn Candidate.value(self) -> F64 {
  @arrivals / F64(max(@span.length() * 60 - @visitor_seconds, 60))
}

// Minutes that are all wanted (`:awake`), all quiet, or all neither.
data Stretch { span: Span, kind: Kind? }

// Divides the rest of the month into stretches, in order.
fn divide(rest: Span, hours: Hours, local: Zone, scheduled: [Demo]) -> List<Stretch> {
  claim every minute in rest.start..rest.end { result.any(stretch => stretch.span.has(minute)) }
  claim every stretch in result {
    every minute in stretch.span.start..stretch.span.end {
      (stretch.kind == :quiet) == terms.is_quiet(hours, local, minute)
        and (stretch.kind == :awake) == terms.is_wanted(hours, local, scheduled, minute)
    }
  }

  if hours.entries.is_empty() { return [Stretch { span: rest, kind: none }] }

  var kinds = hours.kinds(local, rest)
  leave_out_demos(edit kinds, rest, scheduled)
  stretches_of(kinds, rest)
}

// A demonstration's own minutes aren't wanted. `kinds` has one item for each minute of `rest`.
fn leave_out_demos(edit kinds: List<Kind?>, rest: Span, scheduled: [Demo]) {
  require kinds.size == rest.length()
  claim kinds.size == rest.length()
  claim every at in 0..kinds.size {
    kinds[at] == without_demos((old kinds)[at], scheduled, rest.start + at)
  }

  for demo in scheduled {
    for minute in max(demo.span.start, rest.start)..min(demo.span.end, rest.end) {
      if kinds[minute - rest.start] == :awake { kinds[minute - rest.start] = none }
    }
  }
}

spec fn without_demos(kind: Kind?, scheduled: [Demo], minute: Int) -> Kind? {
  if kind == :awake and scheduled.any(demo => demo.span.start <= minute < demo.span.end) {
    none
  } else {
    kind
  }
}

fn stretches_of(kinds: [Kind?], rest: Span) -> List<Stretch> {
  require kinds.size == rest.length()
  claim every minute in rest.start..rest.end { result.any(stretch => stretch.span.has(minute)) }
  claim every stretch in result { stretch.agrees_with(kinds, rest) }

  var found = List<Stretch>(), start = rest.start
  while start < rest.end {
    kind = kinds[start - rest.start]
    var end = start + 1
    while end < rest.end and kinds[end - rest.start] == kind { end += 1 }

    found.push(Stretch { span: Span { start, end }, kind })
    start = end
  }

  found
}

spec fn Stretch.agrees_with(self, kinds: [Kind?], rest: Span) -> Bool {
  every minute in @span.start..@span.end {
    0 <= minute - rest.start < kinds.size and kinds[minute - rest.start] == @kind
  }
}

// The slots of each stretch, of which the first and the last may be partial.
fn candidates(learned: Pattern, stretches: [Stretch]) -> List<Candidate> {
  claim every stretch in stretches {
    every minute in stretch.span.start..stretch.span.end {
      result.any(slot => slot.kind == stretch.kind and slot.span.has(minute))
    }
  }

  claim every slot in result {
    stretches.any(
      stretch => stretch.kind == slot.kind
        and stretch.span.start <= slot.span.start
        and slot.span.end <= stretch.span.end
    )
  }

  var found = List<Candidate>()
  for stretch in stretches {
    var start = stretch.span.start
    while start < stretch.span.end {
      end = min(minutes.slot_start(start) + minutes.slot, stretch.span.end)
      found.push(Candidate.new(found.size, Span { start, end }, stretch.kind, learned.at(start)))
      start = end
    }
  }

  found
}

// The hours are in the pattern's zone. `last_own` is the worker's last request that was counted.
pub fn make(
  learned: Pattern,
  usage: Usage,
  scheduled: [Demo],
  now: Minute,
  sleep_after: SleepAfter,
  hours: Hours = Hours {},
  earlier: Promise? = none,
  last_own: Minute? = none,
) -> Plan {
  // No planned minute is one of a demonstration's.
  claim every slot in result.slots {
    every demo in scheduled {
      every minute in slot.start..slot.end { not demo.span.has(minute) }
    }
  }

  // The plan only spends what's left once every demonstration has its minutes.
  claim result.slots.is_empty()
    or minutes_in(result.slots) + terms.held(scheduled, usage, now, sleep_after)
      <= terms.left(usage, now)

  // No quiet minute is planned.
  claim every slot in result.slots {
    every minute in slot.start..slot.end { not terms.is_quiet(hours, learned.zone, minute) }
  }

  // Every wanted minute is planned, or the plan says that one isn't.
  claim if result.first_unplanned is none {
    every minute in max(now, usage.month.start)..usage.month.end - (sleep_after + 3) {
      if terms.is_wanted(hours, learned.zone, scheduled, minute) { result.has(minute) }
    }
  }

  cost = allowance.request_minutes(sleep_after)
  holds = demos.holds(scheduled, sleep_after)
  reserved = usage.reserved(holds, now, sleep_after)
  cushion = if reserved > 0 { surprise_visits * cost } else { 0 }

  promised = if earlier is some(made) and made.sleep_after == sleep_after {
    made
  } else {
    Promise { sleep_after }
  }

  last_request = if promised.is_under_way(now) { now } else { last_own }
  running = Running.after(last_request, now, cost, holds)

  // The plan stops in time for the app to be asleep before next month's allowance begins.
  start = max(now, usage.month.start)
  rest = Span { start, end: max(start, usage.month.end - cost) }
  slots = candidates(learned, divide(rest, hours, learned.zone, scheduled))
  budget = usage.left(now) - reserved - cushion
  choose(slots, scheduled, promised, budget, allowance.lead + cost, running)
}

// The app is running at `now` because of the worker's last request. It will for `unheld` more
// minutes, apart from those that demonstrations pay for.
data Running { now: Minute, unheld: Size }

fn Running.after(request: Minute?, now: Minute, cost: Size, holds: [Span]) -> Running? {
  asleep = min(try request, now) + cost
  if asleep <= now { return none }

  var unheld: Size = 0
  for minute in now..asleep {
    if not holds.any(hold => hold.has(minute)) { unheld += 1 }
  }

  Running { now, unheld }
}

// What that adds to the cost of a plan that starts at `first`. It's negative once some of the
// minutes for waking the app have passed, since those have already been paid for.
fn Running.cost_before(self, first: Minute?) -> Int {
  if first is some(start) { min(@unheld, start - allowance.lead - @now) } else { @unheld }
}

// Takes the slots that fit in `budget` minutes. Each unbroken run of slots also costs `overhead`
// minutes, to wake the app beforehand and to let it fall asleep afterward.
fn choose(
  slots: [Candidate],
  scheduled: [Demo],
  promised: Promise,
  budget: Int,
  overhead: Size,
  running: Running?,
) -> Plan {
  claim result.slots.is_empty() or minutes_in(result.slots) <= budget
  claim every span in result.slots {
    slots.any(
      slot => slot.span == span
        and (slot.kind == :awake or (slot.kind is none and is_clear(span, scheduled)))
    )
  }

  claim if result.first_unplanned is none {
    every slot in slots {
      if slot.kind == :awake { result.slots.has(slot.span) }
    }
  }

  var draft = Draft {
    budget,
    overhead,
    running,
    is_chosen: List.filled(slots.size, false),
    visitor_seconds: slots.sum(slot => slot.visitor_seconds),
  }

  wanted = slots.filter(slot => slot.kind == :awake)
  others = slots.filter(
    slot => slot.kind is none and not scheduled.any(demo => demo.span.overlaps(slot.span))
  )

  is_kept = draft.add_promised(wanted, others, promised)
  first_unplanned = if is_kept { none } else { draft.add_earliest(wanted) }
  if first_unplanned is none {
    draft.add_best(others.filter(slot => slot.arrivals > 0.0 and not draft.has(slot)))
  }

  Plan {
    slots: draft.slots,
    learned: others.filter(slot => draft.has(slot)).map(slot => slot.span),
    for_visitors: draft.visitor_seconds.ceil_div(60),
    expected_avoided: draft.expected_avoided,
    wanted: wanted.sum(slot => slot.span.length()),
    wanted_planned: wanted.filter(slot => draft.has(slot)).sum(slot => slot.span.length()),
    first_unplanned,
  }
}

spec fn is_clear(span: Span, scheduled: [Demo]) -> Bool {
  every demo in scheduled { not demo.span.overlaps(span) }
}

// The slots that have been chosen so far, and what they cost.
type Draft {
  budget: Int,
  overhead: Size,
  running: Running?,
  is_chosen: List<Bool>,
  visitor_seconds: Size,
  slots: List<Span> = [],
  first: Minute? = none,  // when the earliest starts
  planned: Int = 0,
  runs: Size = 0,
  expected_avoided: F64 = 0.0,
}

spec fn Draft.is_within_budget(self) -> Bool {
  @planned == minutes_in(@slots) and (@slots.is_empty() or @planned <= @budget)
}

fn Draft.has(self, slot: Candidate) -> Bool { @is_chosen[slot.index] }

// Adds every wanted slot and the learned ones that have begun. Returns false if they don't all fit.
fn Draft.add_promised(
  edit self,
  wanted: [Candidate],
  others: [Candidate],
  promised: Promise,
) -> Bool {
  proved require @is_within_budget()
  claim @is_within_budget()
  claim every span in @slots {
    (old @slots).has(span)
      or wanted.any(slot => slot.span == span)
      or others.any(slot => slot.span == span)
  }

  claim if result {
    every slot in wanted { @slots.has(slot.span) }
  }

  // The later ones may have to stay too, since joining two runs can save more than it costs.
  learned = others.filter(slot => promised.has_learned(slot.span))
  @add_together(wanted + learned.filter(slot => promised.has_begun(slot.span)))
    or @add_together(wanted + learned)
}

// Adds all of the slots and returns true, or adds none.
fn Draft.add_together(edit self, more: [Candidate]) -> Bool {
  proved require @is_within_budget()
  claim @is_within_budget()
  claim @slots == if result { old @slots + more.map(slot => slot.span) } else { old @slots }

  var larger = copy self
  larger.add(more)
  if not larger.has_room_for([]) { return false }
  self = larger
  true
}

// Stops at the first half hour whose wanted minutes don't fit, and returns the first of those.
fn Draft.add_earliest(edit self, wanted: [Candidate]) -> Minute? {
  proved require @is_within_budget()
  claim @is_within_budget()
  claim every span in @slots {
    (old @slots).has(span) or wanted.any(slot => slot.span == span)
  }

  claim if result is none {
    every slot in wanted { @slots.has(slot.span) }
  }

  half_hours = wanted.chunks_by(slot => slot.span.start.floor_div(minutes.slot))
  proof each_is_in_a_half_hour(wanted)
  for at, half_hour in half_hours {
    invariant @is_within_budget()
    invariant every done in half_hours[..at] {
      every slot in done { @slots.has(slot.span) }
    }

    if not @has_room_for(half_hour) { return half_hour[0].span.start }
    @add(half_hour)
  }

  none
}

proof fn each_is_in_a_half_hour(slots: [Candidate]) {
  decreases slots.size

  spec half_hours = slots.chunks_by(slot => slot.span.start.floor_div(minutes.slot))
  claim every slot in slots {
    half_hours.any(half_hour => half_hour.any(each => each.span == slot.span))
  }

  if half_hours.first() is some(first) { each_is_in_a_half_hour(slots[first.size..]) }
}

// Adds the most valuable slots that fit.
fn Draft.add_best(edit self, slots: [Candidate]) {
  proved require @is_within_budget()
  claim @is_within_budget()
  claim every span in old @slots { @slots.has(span) }
  claim every span in @slots {
    (old @slots).has(span) or slots.any(slot => slot.span == span)
  }

  var is_saving_up = false  // for a better slot that didn't fit
  for slot in slots.sorted_by(each => -each.value()) {
    if not @has_room_for([slot]) {
      is_saving_up = true
      continue
    }

    // The current slot shrinks until it fits any remainder, which would then never buy a better
    // one.
    if is_saving_up and slot.span.length() < minutes.slot { continue }

    @add([slot])
  }
}

// Whether these slots fit too. No two of them are neighbors.
fn Draft.has_room_for(self, more: [Candidate]) -> Bool {
  claim if result {
    @planned + more.sum(slot => slot.span.end - slot.span.start) <= @budget
  }

  planned = @planned + more.sum(slot => slot.span.length())
  runs: Size = @runs + more.sum(slot => @runs_added_by(slot))
  visitor_seconds: Size = @visitor_seconds - more.sum(slot => slot.visitor_seconds)
  around_runs: Size = runs * @overhead + (@running?.cost_before(@first_with(more)) else 0)
  planned + around_runs + visitor_seconds.ceil_div(60) <= @budget
}

fn Draft.first_with(self, more: [Candidate]) -> Minute? {
  var first = @first
  for slot in more { first = min(first else slot.span.start, slot.span.start) }
  first
}

// It's -1 for a slot that joins two runs.
fn Draft.runs_added_by(self, slot: Candidate) -> Int {
  1 - [slot.index - 1, slot.index + 1].count(index => @is_chosen.get(index) == true)
}

fn Draft.add(edit self, more: [Candidate]) {
  claim @slots == old @slots + more.map(slot => slot.span)
  claim @planned == old @planned + more.sum(slot => slot.span.end - slot.span.start)
  claim @planned - minutes_in(@slots) == old @planned - minutes_in(old @slots)

  @first = @first_with(more)
  for slot in more {
    @slots.push(slot.span)
    @expected_avoided += slot.arrivals
    @planned += slot.span.length()
    @runs += @runs_added_by(slot)
    @visitor_seconds -= slot.visitor_seconds
    @is_chosen[slot.index] = true
  }
}
