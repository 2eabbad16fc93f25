// Decides, each minute, whether to send a keep-awake request.
import zone { Zone }
import ./allowance { SleepAfter, Usage }
import ./demos { Demo }
import ./minutes { Minute, Span }
import ./plan { Plan }
import ./terms
import ./weekly { Hours }

pub data Situation {
  now: Minute,
  sleep_after: SleepAfter,
  usage: Usage,
  plan: Plan,
  scheduled: List<Demo>,
  hours: Hours,
  zone: Zone,
  last_visitor: Minute?,
  last_answered: Minute?,  // when the worker last sent a request that the app answered with a 2xx
}

pub type Decision = not_needed | cannot_pay | send_for_plan | send_for_demo(index: Size)

pub fn decide(situation: Situation) -> Decision {
  // The request's running time fits in the allowance, however much the app has run since the
  // host's report.
  claim if result is :send_for_plan | :send_for_demo(_) {
    situation.usage.month.has(situation.now) and situation.left_afterward() >= 0
  }

  // A request for the plan leaves every demonstration its minutes, next month's included.
  claim if result is :send_for_plan {
    situation.left_afterward() >= situation.still_held(situation.scheduled)
      and situation.runs_until() <= situation.usage.month.end
  }

  // A request for one demonstration is made at its time, and leaves the others their minutes.
  claim if result is :send_for_demo(index) {
    index < situation.scheduled.size
      and situation.scheduled[index].span.start - 3 <= situation.now
      and situation.now < situation.scheduled[index].span.end
      and situation.left_afterward()
        >= situation.still_held(situation.scheduled[..index])
          + situation.still_held(situation.scheduled[index + 1..])
  }

  // Nothing is sent while a visitor has left the app more than three minutes from sleep.
  claim if situation.last_visitor is some(visit)
      and visit + situation.sleep_after > situation.now + 3 {
    result is :not_needed
  }

  // In quiet hours, nothing is sent except for a demonstration.
  claim if terms.is_quiet(situation.hours, situation.zone, situation.now) {
    result is not :send_for_plan
  }

  // While the demonstrations fit, each gets every request that it needs, whatever the hours are.
  claim if situation.has_demo_in_need()
      and terms.all_fit(
        situation.scheduled, situation.usage, situation.now, situation.sleep_after,
      ) {
    result is :send_for_demo(_)
  }

  // So does the plan, if the request ends this month and takes none of their minutes.
  claim if situation.has_slot_in_need()
      and situation.usage.month.start <= situation.now
      and situation.runs_until() <= situation.usage.month.end
      and situation.left_afterward() >= situation.still_held(situation.scheduled) {
    result is :send_for_plan | :send_for_demo(_)
  }

  // Nothing else is sent, and a request that's needed is never skipped in silence.
  claim (result is not :not_needed)
    == (situation.has_demo_in_need() or situation.has_slot_in_need())

  Situation { now, sleep_after, usage, scheduled, .. } = situation
  at_risk = situation.at_risk() else return :not_needed

  if scheduled.find_where(demo => demo.span.overlaps(at_risk)) is some(index) {
    others = demos.holds(scheduled[..index], sleep_after)
      + demos.holds(scheduled[index + 1..], sleep_after)
    return if usage.can_pay(now, sleep_after, others) { :send_for_demo(index) } else { :cannot_pay }
  }

  if not situation.plan.slots.any(slot => slot.overlaps(at_risk)) { return :not_needed }
  if situation.must_keep_quiet(at_risk) { return :not_needed }

  // Next month's minutes may all be reserved, so the plan never runs over into them.
  ends_this_month = now + allowance.request_minutes(sleep_after) <= usage.month.end
  if ends_this_month and usage.can_pay(now, sleep_after, demos.holds(scheduled, sleep_after)) {
    :send_for_plan
  } else {
    :cannot_pay
  }
}

// The minutes just ahead in which the app may be asleep unless a request is sent now.
fn Situation.at_risk(self) -> Span? {
  claim every span: Span {
    @needs_request(span) == (result is some(risky) and span.overlaps(risky))
  } by {
    prove if result is some(risky) and span.overlaps(risky) {
      @may_sleep_in(span, max(span.start, risky.start))
    }
  }

  var start = @now
  if @last_visitor is some(visit) { start = max(start, visit + @sleep_after) }
  if @last_answered is some(sent) { start = max(start, sent + @sleep_after) }

  end = @now + allowance.lead + 1
  if start < end { Span { start, end } } else { none }
}

// The plan may be older than the quiet hours, so the minutes that it asks for are checked too.
fn Situation.must_keep_quiet(self, at_risk: Span) -> Bool {
  if @hours.kind_at(@zone, @now) == :quiet { return true }
  for minute in at_risk.start..at_risk.end {
    if @plan.has(minute) and @hours.kind_at(@zone, minute) != :quiet { return false }
  }

  true
}

// If the demonstrations fit once it's time to wake the app for one, that one is kept awake to its
// end or the month's. It needs no further report, and survives any that bills no more than the time
// that has passed, whatever the plan and the visitors do.
pub proof fn demo_is_seen_through(demo: Demo, usage: Usage, since: Minute, later: Situation) {
  require later.scheduled.has(demo)
  require terms.all_fit(later.scheduled, usage, since, later.sleep_after)
  require demo.span.start - 3 <= since <= later.now < usage.month.end
  require later.usage == usage
    or (later.usage.month == usage.month
      and terms.left(later.usage, later.now) >= terms.left(usage, since) - (later.now - since))

  claim if later.needs_request(demo.span) and decide(later) returns decision {
    decision is :send_for_demo(_)
  }
}

spec fn Situation.may_sleep_in(self, span: Span, minute: Int) -> Bool {
  span.start <= minute < span.end
    and not (@last_visitor is some(visit) and minute < visit + @sleep_after)
    and not (@last_answered is some(sent) and minute < sent + @sleep_after)
}

// Whether the app may be asleep during the span, in this minute or the next three.
spec fn Situation.needs_request(self, span: Span) -> Bool {
  any minute in @now..=@now + 3 { @may_sleep_in(span, minute) }
}

spec fn Situation.has_demo_in_need(self) -> Bool {
  @scheduled.any(demo => @needs_request(demo.span))
}

// The plan needs no request in a quiet minute, or for one.
spec fn Situation.has_slot_in_need(self) -> Bool {
  not terms.is_quiet(@hours, @zone, @now) and any minute in @now..=@now + 3 {
    @plan.slots.any(slot => @may_sleep_in(slot, minute))
      and not terms.is_quiet(@hours, @zone, minute)
  }
}

spec fn Situation.runs_until(self) -> Int { @now + @sleep_after + 3 }

spec fn Situation.left_afterward(self) -> Int { terms.left(@usage, @now) - (@sleep_after + 3) }

// The minutes that these demonstrations need this month, once a request sent now has run out.
spec fn Situation.still_held(self, scheduled: [Demo]) -> Int {
  terms.held(scheduled, @usage, @runs_until(), @sleep_after)
}
