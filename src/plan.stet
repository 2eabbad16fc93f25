// Chooses when to keep the app awake for the rest of the month, apart from demonstrations.
import ./allowance { SleepAfter, Usage }
import ./demos { Demo }
import ./minutes { Minute, Span }
import ./pattern { Expected, Pattern }
import ./terms

// Visitors wake the app whatever the plan says, so room is left for them, with this much over.
const visitor_margin = 1.25

// On top of that, a demonstration is protected from this many visits that nobody expected.
const surprise_visits = 3

pub data Plan {
  slots: List<Span> = [],       // best first
  for_visitors: Size = 0,       // the minutes left for visitors who come at other times
  expected_avoided: F64 = 0.0,  // the slow starts that the slots should avoid
}

pub fn Plan.has(self, minute: Int) -> Bool { @slots.any(slot => slot.has(minute)) }

pub fn Plan.total(self) -> Int { @slots.sum(slot => slot.length()) }

spec fn minutes_in(slots: [Span]) -> Int { slots.sum(slot => slot.end - slot.start) }

// `index` is the slot's place in time, and `visitor_seconds` is what it costs if it isn't chosen.
data Candidate { index: Size, span: Span, arrivals: F64, visitor_seconds: Size }

fn Candidate.new(index: Size, span: Span, expected: Expected) -> Candidate {
  share = F64(span.length()) / F64(minutes.slot)
  seconds = (expected.busy * share * visitor_margin * 60.0).ceil().to_int()
    else panic("a slot's busy minutes are a small number")
  Candidate {
    index,
    span,
    arrivals: expected.arrivals * share,
    visitor_seconds: min(seconds, span.length() * 60),
  }
}

// The slow starts avoided for each second that choosing this slot adds. Even the busiest slot is
// taken to add a minute, so that none is free.
fn Candidate.value(self) -> F64 {
  @arrivals / F64(max(@span.length() * 60 - @visitor_seconds, 60))
}

// The slots from `from` to `to`, of which the first and the last may be partial.
fn candidates(learned: Pattern, from: Minute, to: Minute) -> List<Candidate> {
  var found = List<Candidate>(), start = from
  while start < to {
    end = min(minutes.slot_start(start) + minutes.slot, to)
    found.push(Candidate.new(found.size, Span { start, end }, learned.at(start)))
    start = end
  }

  found
}

pub fn make(
  learned: Pattern,
  usage: Usage,
  scheduled: [Demo],
  now: Minute,
  sleep_after: SleepAfter,
) -> Plan {
  // No planned minute is one of a demonstration's.
  claim every slot in result.slots {
    every demo in scheduled {
      every minute in slot.start..slot.end { not demo.span.has(minute) }
    }
  }

  // The plan only spends what's left once every demonstration has its minutes.
  claim result.slots.is_empty()
    or minutes_in(result.slots) + terms.held(scheduled, usage, now, sleep_after)
      <= terms.left(usage, now)

  cost = allowance.request_minutes(sleep_after)
  reserved = usage.reserved(demos.holds(scheduled, sleep_after), now, sleep_after)
  cushion = if reserved > 0 { surprise_visits * cost } else { 0 }

  // The plan stops in time for the app to be asleep before next month's allowance begins.
  slots = candidates(learned, max(now, usage.month.start), usage.month.end - cost)
  choose(slots, scheduled, usage.left(now) - reserved - cushion, allowance.lead + cost)
}

// Takes the most valuable slots that fit in `budget` minutes. Each unbroken run of slots also costs
// `overhead` minutes, to wake the app beforehand and to let it fall asleep afterward.
fn choose(slots: [Candidate], scheduled: [Demo], budget: Int, overhead: Size) -> Plan {
  claim result.slots.is_empty() or minutes_in(result.slots) <= budget

  var plan = Plan {}, is_chosen = List.filled(slots.size, false), planned = 0
  var is_saving_up = false  // for a better slot that didn't fit
  var runs: Size = 0, visitor_seconds: Size = slots.sum(slot => slot.visitor_seconds)

  for slot in slots.filter(each => each.arrivals > 0.0).sorted_by(each => -each.value()) {
    invariant planned == minutes_in(plan.slots) and (plan.slots.is_empty() or planned <= budget)

    if scheduled.any(demo => demo.span.overlaps(slot.span)) { continue }

    neighbors = [slot.index - 1, slot.index + 1].count(index => is_chosen.get(index) == true)
    new_runs: Size = runs + 1 - neighbors
    new_seconds: Size = visitor_seconds - slot.visitor_seconds
    if planned + slot.span.length() + new_runs * overhead + new_seconds.ceil_div(60) > budget {
      is_saving_up = true
      continue
    }

    // The current slot shrinks until it fits any remainder, which would then never buy a better
    // one.
    if is_saving_up and slot.span.length() < minutes.slot { continue }

    plan.slots.push(slot.span)
    plan.expected_avoided += slot.arrivals
    is_chosen[slot.index] = true
    planned += slot.span.length()
    runs = new_runs
    visitor_seconds = new_seconds
  }

  plan.for_visitors = visitor_seconds.ceil_div(60)
  plan
}
