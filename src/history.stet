// What the host's request counts say about visitors, in half-hour slots.
import json { Json }
import ./allowance { SleepAfter }
import ./minutes { Minute, Span }

// The user agent of every request that the worker sends, which is how it knows its own.
pub const own_agent = "wakeful-keep-awake"

// How far back the history goes, which is enough to show any whole month.
pub const weeks_kept = 5

// The requests that the app got from one user agent in one minute.
pub data Count { minute: Minute, user_agent: Text, requests: u64 }

// What visitors did in one slot, as if the worker had never sent a request. That keeps the worker's
// successes from hiding the need for them.
pub data Tally {
  arrivals: u32 = 0,  // the visits that would have found the app asleep
  busy: u32 = 0,      // the minutes that visitors would have kept it running
}

// Each tally's key is the start of its slot. A slot with no tally was quiet.
pub data Visitors {
  last: Minute? = none,
  tallies: Map<Minute, Tally> = Map(),
  first_forgotten: Minute? = none,  // the oldest tally that has been forgotten since the last visit
}

pub data History {
  sleep_after: SleepAfter,  // the setting that the visits are counted under
  counted_until: Minute,
  visitors: Visitors = Visitors {},
  last_own: Minute? = none,
  avoided: Map<Minute, u32> = Map(),  // each slot's arrivals that found the app awake after all
}

// It takes nothing from the clock, which may be wrong until the host has confirmed a date.
pub fn History.new(sleep_after: SleepAfter) -> History { History { sleep_after, counted_until: 0 } }

// A History as it is in its file. Older files don't give their setting.
pub data SavedHistory {
  counted_until: Minute,
  visitors: Visitors = Visitors {},
  last_own: Minute? = none,
  avoided: Map<Minute, u32> = Map(),
  sleep_after: SleepAfter? = none,
}

pub SavedHistory is Json { is_saved = true }

pub fn History.to_saved(take self) -> SavedHistory {
  History { sleep_after, counted_until, visitors, last_own, avoided } = take self
  SavedHistory { counted_until, visitors, last_own, avoided, sleep_after }
}

// Arrivals and busy minutes depend on the setting, so those of another are as good as none.
pub fn SavedHistory.under(take self, sleep_after: SleepAfter) -> History {
  spec saved = old self
  claim result.sleep_after == sleep_after
  claim if saved.sleep_after is some(counted_under) and counted_under != sleep_after {
    result.counted_until == 0 and result.visitors.tallies.is_empty() and result.avoided.is_empty()
  } else {
    result.counted_until == saved.counted_until
      and identical(result.visitors, saved.visitors)
      and result.last_own == saved.last_own
      and identical(result.avoided, saved.avoided)
  }

  if @sleep_after is some(other) and other != sleep_after { return History(sleep_after) }

  SavedHistory { counted_until, visitors, last_own, avoided, .. } = take self
  History { sleep_after, counted_until, visitors, last_own, avoided }
}

// The first whole slot that the host still has to have.
fn oldest_slot(now: Minute) -> Minute {
  minutes.slot_start(now - weeks_kept * minutes.week) + minutes.slot
}

// A proxy may add to a user agent, so the worker's can be anywhere in it.
fn Count.is_own(self) -> Bool { @user_agent.contains(own_agent) }

// Returns the minutes of the span in which there was a real visitor, in order.
fn visitor_minutes(counts: [Count], span: Span) -> List<Minute> {
  claim every minute in result {
    counts.any(
      count => count.minute == minute
        and count.requests > 0
        and not count.user_agent.contains(own_agent)
    )
  }

  claim every count in counts {
    if span.has(count.minute) and count.requests > 0 and not count.user_agent.contains(own_agent) {
      result.has(count.minute)
    }
  }

  claim result == visits_in(counts, span.start, span.end)

  minutes_with_requests(counts.filter(count => not count.is_own()), span)
}

// The same for claims, which mustn't share the code's helpers.
spec fn visits_in(counts: [Count], from: Int, until: Int) -> [Minute] {
  counts
    .filter(count => not count.user_agent.contains(own_agent))
    .filter(count => count.requests > 0 and from <= count.minute < until)
    .map(count => count.minute)
    .sorted()
}

fn minutes_with_requests(counts: [Count], span: Span) -> List<Minute> {
  counts
    .filter(count => count.requests > 0 and span.has(count.minute))
    .map(count => count.minute)
    .sorted()
}

// Adds the counts from `counted_until` up to `until`, in any order. Those of other minutes are left
// out, so no minute is ever counted twice. The worker's requests in the `failed` minutes get no
// credit.
pub fn History.add(edit self, counts: [Count], until: Minute, failed: Set<Minute> = Set()) {
  // The worker's own requests change nothing that's known about visitors.
  claim if counts.all(count => count.user_agent.contains(own_agent)) {
    identical(@visitors, old @visitors) and identical(@avoided, old @avoided)
  }

  // In a poll that has both, what's learned about visitors depends on their own counts alone.
  spec visits = visits_in(counts, old @counted_until, until)
  claim if (old @visitors).after(visits, old @sleep_after) returns unaided {
    identical(@visitors, unaided)
  }

  // The last visitor is the latest real one, whatever the worker sent before or after.
  claim @visitors.last == (visits.last() else old @visitors.last)

  // The worker can only take credit in a slot that had a real visitor.
  claim every slot: Minute {
    @avoided.get(slot) == (old @avoided).get(slot) or visits.any(visit => slot <= visit < slot + 30)
  }

  if until <= @counted_until { return }
  span = Span { start: @counted_until, end: until }
  own = minutes_with_requests(counts.filter(count => count.is_own()), span)
    .filter(sent => not failed.has(sent))

  for minute in @visitors.add_all(visitor_minutes(counts, span), @sleep_after) {
    invariant if visits.is_empty() { identical(@avoided, old @avoided) }

    // A request in the visitor's own minute may have come second, so it gets no credit.
    earlier = own.last_where(sent => sent < minute) else @last_own

    // A slow request may have failed since it was counted.
    if earlier is some(sent) and minute - sent < @sleep_after and not failed.has(sent) {
      @avoided.get_or_insert(minutes.slot_start(minute), 0) += 1
    }
  }

  @last_own = own.last() else @last_own
  @counted_until = until
}

// Returns true if this visit would have found the app asleep.
fn Visitors.add(edit self, minute: Minute, sleep_after: SleepAfter) -> Bool {
  is_arrival = if @last is some(last) { minute - last > sleep_after } else { true }
  if is_arrival { @tally(minute).arrivals += 1 }

  first_new = if @last is some(last) { max(minute, last + sleep_after) } else { minute }
  for running in first_new..minute + sleep_after { @tally(running).busy += 1 }
  @last = minute
  @first_forgotten = none
  is_arrival
}

// A claim can't call `add_all`, which edits.
fn Visitors.after(self, visits: [Minute], sleep_after: SleepAfter) -> Visitors {
  var visitors = copy self
  _ = visitors.add_all(visits, sleep_after)
  visitors
}

// Returns the visits that would have found the app asleep.
fn Visitors.add_all(edit self, visits: [Minute], sleep_after: SleepAfter) -> List<Minute> {
  claim @last == (visits.last() else old @last)
  claim every minute in result { visits.has(minute) }
  claim if visits.is_empty() { identical(self, old self) and result.is_empty() }

  var arrivals = List<Minute>()
  for minute in visits {
    if @add(minute, sleep_after) { arrivals.push(minute) }
  }

  arrivals
}

fn Visitors.tally(edit self, minute: Minute) -> edit Tally {
  @tallies.get_or_insert(minutes.slot_start(minute), Tally {})
}

// Forgets what's too old to be of use. After a long stop, that also skips minutes not yet counted.
pub fn History.forget_old(edit self, now: Minute) {
  // What's left to count is within the host's five weeks, and less than an hour of those is
  // skipped.
  claim @counted_until > now - 35 * 24 * 60
  claim @counted_until == old @counted_until
    or old @counted_until < @counted_until < now - 35 * 24 * 60 + 60

  @counted_until = max(@counted_until, oldest_slot(now))

  // Age is measured from what the host has counted, since the clock may be ahead.
  oldest = oldest_slot(@counted_until)
  @visitors.first_forgotten =
    @visitors.first_forgotten else @visitors.tallies.keys().filter(slot => slot < oldest).min()
  @visitors.tallies.retain((slot, _) => slot >= oldest)
  @avoided.retain((slot, _) => slot >= oldest)
}
