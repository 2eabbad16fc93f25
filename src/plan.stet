// Chooses when to keep the app awake for the rest of the month, apart from demonstrations.
import ./allowance { SleepAfter, Usage }
import ./candidates { Candidate }
import ./demos { Demo }
import ./minutes { Minute, Span }
import ./pattern { Pattern }
import ./pricing { Budget, Cost }
import ./promise { Promise }
import ./terms
import ./weekly { Hours }

pub data Plan {
  slots: List<Span> = [],       // the wanted ones, any that were promised, and then the best first
  learned: List<Span> = [],     // those that aren't wanted
  for_visitors: Size = 0,       // the minutes left for visitors who come at other times
  expected_avoided: F64 = 0.0,  // the slow starts that the slots should avoid
  wanted: Int = 0,              // the minutes that the awake hours ask for
  wanted_planned: Int = 0,
  first_unplanned: Minute? = none,  // the first of those that the allowance can't cover
}

pub fn Plan.has(self, minute: Int) -> Bool { @slots.any(slot => slot.has(minute)) }

pub fn Plan.total(self) -> Int { @slots.sum(slot => slot.length()) }

// The worker can still act on this plan in the minute after `now`, until it has made the next.
pub fn Plan.promise(self, now: Minute, sleep_after: SleepAfter) -> Promise {
  begun = @slots.filter(slot => minutes.slot_start(slot.start) - allowance.lead <= now + 1)
  Promise { sleep_after, begun, learned: @learned }
}

spec fn minutes_in(slots: [Span]) -> Int { slots.sum(slot => slot.end - slot.start) }

// All that a plan is made from.
pub data Inputs {
  now: Minute,
  sleep_after: SleepAfter,
  usage: Usage,
  scheduled: [Demo],
  traffic: read Pattern,
  hours: read Hours,       // in the pattern's zone
  promised: read Promise,  // what the last plan passed on
  last_own: Minute?,       // the worker's last request that the host has counted
} where promised.sleep_after == sleep_after

pub fn make(given: Inputs) -> Plan {
  // No planned minute is one of a demonstration's.
  claim every slot in result.slots {
    every demo in given.scheduled {
      every minute in slot.start..slot.end { not demo.span.has(minute) }
    }
  }

  // The plan only spends what's left once every demonstration has its minutes.
  claim result.slots.is_empty()
    or minutes_in(result.slots)
        + terms.held(given.scheduled, given.usage, given.now, given.sleep_after)
      <= terms.left(given.usage, given.now)

  // No quiet minute is planned.
  claim every slot in result.slots {
    every minute in slot.start..slot.end {
      not terms.is_quiet(given.hours, given.traffic.zone, minute)
    }
  }

  // Every wanted minute is planned, or the plan says that one isn't.
  claim if result.first_unplanned is none {
    every minute in max(given.now, given.usage.month.start)
        ..given.usage.month.end - (given.sleep_after + 3) {
      if terms.is_wanted(given.hours, given.traffic.zone, given.scheduled, minute) {
        result.has(minute)
      }
    }
  }

  slots = candidates.within(given.rest_of_month(), given.traffic, given.hours, given.scheduled)
  budget = Budget(given.usage, given.scheduled, given.now, given.sleep_after, given.last_request())
  choose(slots, given.scheduled, given.promised, budget)
}

// The plan stops in time for the app to be asleep before next month's allowance begins.
fn Inputs.rest_of_month(self) -> Span {
  start = max(@now, @usage.month.start)
  Span { start, end: max(start, @usage.month.end - allowance.request_minutes(@sleep_after)) }
}

// During a promised slot, the worker may have just sent one that the host hasn't counted yet.
fn Inputs.last_request(self) -> Minute? {
  if @promised.is_under_way(@now) { @now } else { @last_own }
}

// Chooses as far as the budget goes: first the wanted slots, along with the learned ones that a
// promise keeps, and then, unless a wanted one is left out, the best of the others. The budget also
// pays for waking and falling asleep, and for a request that the app is still running for, which is
// `Running` in pricing.stet.
fn choose(slots: [Candidate], scheduled: [Demo], promised: Promise, budget: Budget) -> Plan {
  claim result.slots.is_empty() or minutes_in(result.slots) <= budget.limit
  claim every span in result.slots {
    slots.any(
      slot => slot.span == span
        and (slot.kind == :awake or (slot.kind is none and is_clear(span, scheduled)))
    )
  }

  claim if result.first_unplanned is none {
    every slot in slots {
      if slot.kind == :awake { result.slots.has(slot.span) }
    }
  }

  var draft = Draft { budget, cost: Cost(slots), is_chosen: List.filled(slots.size, false) }
  wanted = slots.filter(slot => slot.kind == :awake)
  others = slots.filter(
    slot => slot.kind is none and not scheduled.any(demo => demo.span.overlaps(slot.span))
  )

  kept = draft.promised_to_keep(wanted, others, promised)
  affordable = wanted[..draft.count_affordable(wanted, kept)]
  draft.add(affordable)
  draft.add(kept)

  first_unplanned = wanted.get(affordable.size)?.span.start
  if first_unplanned is none {
    draft.add_best(others.filter(slot => slot.arrivals > 0.0 and not draft.has(slot)))
  }

  Plan {
    slots: draft.slots,
    learned: others.filter(slot => draft.has(slot)).map(slot => slot.span),
    for_visitors: draft.cost.for_visitors(),
    expected_avoided: draft.expected_avoided,
    wanted: minutes_of(wanted),
    wanted_planned: minutes_of(affordable),
    first_unplanned,
  }
}

fn minutes_of(slots: [Candidate]) -> Int { slots.sum(slot => slot.span.length()) }

spec fn is_clear(span: Span, scheduled: [Demo]) -> Bool {
  every demo in scheduled { not demo.span.overlaps(span) }
}

// The slots that have been chosen so far, and what they cost.
type Draft {
  budget: Budget,
  cost: Cost,
  is_chosen: List<Bool>,
  slots: List<Span> = [],
  expected_avoided: F64 = 0.0,
}

spec fn Draft.is_within_budget(self) -> Bool {
  @cost.planned == minutes_in(@slots) and (@slots.is_empty() or @cost.planned <= @budget.limit)
}

spec fn Draft.has_minutes_for(self, more: [Candidate]) -> Bool {
  @cost.planned + more.sum(slot => slot.span.end - slot.span.start) <= @budget.limit
}

fn Draft.has(self, slot: Candidate) -> Bool { @is_chosen[slot.index] }

// Returns the learned slots that have begun, if they fit beside all of the wanted ones. The later
// ones that were promised may have to stay too, since joining two runs can save more than it costs.
fn Draft.promised_to_keep(
  self,
  wanted: [Candidate],
  others: [Candidate],
  promised: Promise,
) -> List<Candidate> {
  claim every slot in result { others.any(other => other.span == slot.span) }
  claim result.is_empty() or @has_minutes_for(result)

  learned = others.filter(slot => promised.has_learned(slot.span))
  if learned.is_empty() { return [] }

  begun = learned.filter(slot => promised.has_begun(slot.span))
  if @with_added(wanted + begun).fits() { return begun }
  if @with_added(wanted + learned).fits() { learned } else { [] }
}

// Returns how many of the earliest wanted slots fit beside the kept ones, by whole half hours. It
// goes on past one that doesn't fit, since a later one may join a run to a kept slot.
fn Draft.count_affordable(self, wanted: [Candidate], kept: [Candidate]) -> Size {
  claim result <= wanted.size
  claim result == 0 or @has_minutes_for(wanted[..result] + kept)

  var trial = @with_added(kept), count: Size = 0
  for at, slot in wanted {
    trial.add([slot])
    ends_half_hour = wanted.get(at + 1)?.half_hour() != slot.half_hour()
    if ends_half_hour and trial.fits() { count = at + 1 }
  }

  count
}

// Adds the most valuable slots that fit.
fn Draft.add_best(edit self, slots: [Candidate]) {
  proved require @is_within_budget()
  claim @is_within_budget()
  claim every span in old @slots { @slots.has(span) }
  claim every span in @slots {
    (old @slots).has(span) or slots.any(slot => slot.span == span)
  }

  var is_saving_up = false  // for a better slot that didn't fit
  for slot in slots.sorted_by(each => -each.value()) {
    if not @budget.covers(@cost_with(slot)) {
      is_saving_up = true
      continue
    }

    // The current slot shrinks until it fits any remainder, which would then never buy a better
    // one.
    if is_saving_up and slot.span.length() < minutes.slot { continue }

    @add([slot])
  }
}

fn Draft.fits(self) -> Bool { @budget.covers(@cost) }

fn Draft.cost_with(self, slot: Candidate) -> Cost {
  @cost.plus(slot, [slot.index - 1, slot.index + 1].count(index => @is_chosen.get(index) == true))
}

fn Draft.with_added(self, more: [Candidate]) -> Draft {
  var larger = copy self
  larger.add(more)
  larger
}

fn Draft.add(edit self, more: [Candidate]) {
  claim @slots == old @slots + more.map(slot => slot.span)
  claim @cost.planned == old @cost.planned + more.sum(slot => slot.span.end - slot.span.start)
  claim @cost.planned - minutes_in(@slots) == old @cost.planned - minutes_in(old @slots)

  for slot in more {
    @cost = @cost_with(slot)
    @slots.push(slot.span)
    @expected_avoided += slot.arrivals
    @is_chosen[slot.index] = true
  }
}
