// The claims' own terms, which share nothing with the code that they judge. The numbers are
// NOTES.md's: the app is woken 3 minutes early, and a request costs `sleep_after` plus 3.
import time
import zone { Zone }
import ./allowance { Usage }
import ./demos { Demo }
import ./minutes { Minute }
import ./weekly { Hours, Kind, Periods }

// What's left at `now`, if the app has run nonstop since the report.
pub spec fn left(usage: Usage, now: Int) -> Int {
  usage.allowance - usage.used - (now - min(usage.as_of, now))
}

// The minutes that a demonstration needs of this month's allowance, from `from` on.
pub spec fn held_for(demo: Demo, usage: Usage, from: Int, sleep_after: Int) -> Int {
  if demo.span.start - 3 >= usage.month.end { return 0 }
  max(min(demo.span.end, usage.month.end) + sleep_after + 3 - max(demo.span.start - 3, from), 0)
}

pub spec fn held(scheduled: [Demo], usage: Usage, from: Int, sleep_after: Int) -> Int {
  scheduled.sum(demo => held_for(demo, usage, from, sleep_after))
}

// The report is on this month, and what's left of it is enough for all of its demonstrations.
pub spec fn all_fit(scheduled: [Demo], usage: Usage, now: Int, sleep_after: Int) -> Bool {
  usage.month.start <= now < usage.month.end
    and held(scheduled, usage, now, sleep_after) <= max(left(usage, now), 0)
}

// The demonstrations have their minutes for as long as a request sent now keeps the app running.
pub spec fn outlast_a_request(scheduled: [Demo], usage: Usage, now: Int, sleep_after: Int) -> Bool {
  every later in now..=now + sleep_after + 3 {
    held(scheduled, usage, later, sleep_after) <= left(usage, later)
  }
}

// What `reserve` and the calendar promise when they give no warning. The demonstrations fit now,
// and if the report is over an hour old, they'll still fit without a newer one as each is woken.
pub spec fn are_covered(scheduled: [Demo], usage: Usage, now: Int, sleep_after: Int) -> Bool {
  all_fit(scheduled, usage, now, sleep_after) and every demo in scheduled {
    if now - usage.as_of > 60 and now < demo.span.start - 3 < usage.month.end {
      all_fit(scheduled, usage, demo.span.start - 3, sleep_after)
    }
  }
}

pub spec fn share_a_minute(a: Demo, b: Demo) -> Bool {
  max(a.span.start, b.span.start) < min(a.span.end, b.span.end)
}

pub spec fn are_apart(scheduled: [Demo]) -> Bool {
  every later in 0..scheduled.size {
    every earlier in 0..later { not share_a_minute(scheduled[earlier], scheduled[later]) }
  }
}

// A time outside the years 0 to 9999 would be printed as the nearest one inside them.
pub spec fn can_be_printed(minute: Int) -> Bool {
  time.min_millis <= minute * 60_000 <= time.max_millis
}

pub const counts_warning =
  "Warning: the visit counts are over an hour behind, so the plan and the slow starts may be wrong."

// The summary has that warning exactly when the counts are over an hour behind.
pub spec fn is_frank_about_counts(summary: [Text], counted_until: Int, now: Int) -> Bool {
  summary.any(line => line == counts_warning) == (now - counted_until > 60)
}

// Whether a period starts on this day, and has the second that the clock shows. Both are counted
// from Thursday 1 January 1970.
spec fn is_in_period(periods: Periods, day: Int, shown: Int) -> Bool {
  last_day = if periods.to.half_hours > periods.from.half_hours { day } else { day + 1 }
  periods.days.chosen[(day + 3).floor_mod(7)]
    and (if periods.until is some(date) { day <= date.day_number() })
    and day * 86_400 + periods.from.half_hours * 1800 <= shown
    and shown < last_day * 86_400 + periods.to.half_hours * 1800
}

// Whether that second is in a period that started that day or the day before.
pub spec fn is_in_periods(periods: Periods, shown: Int) -> Bool {
  opaque
  today = shown.floor_div(86_400)
  is_in_period(periods, today, shown) or is_in_period(periods, today - 1, shown)
}

spec fn is_in(kind: Kind, hours: Hours, shown: Int) -> Bool {
  hours.entries.any(entry => entry.kind == kind and is_in_periods(entry.periods, shown))
}

// It's quiet if any quiet entry has that second, and otherwise awake if any awake entry does.
pub spec fn kind_shown(hours: Hours, shown: Int) -> Kind? {
  opaque
  if is_in(:quiet, hours, shown) { return :quiet }
  if is_in(:awake, hours, shown) { :awake } else { none }
}

// The second that the local clock shows as the minute begins.
pub spec fn shown_at(local: Zone, minute: Minute) -> Int {
  minute * 60 + local.offset_at(Moment.from_seconds(minute * 60)).seconds
}

pub spec fn kind_at(hours: Hours, local: Zone, minute: Minute) -> Kind? {
  kind_shown(hours, shown_at(local, minute))
}

pub spec fn is_quiet(hours: Hours, local: Zone, minute: Minute) -> Bool {
  kind_at(hours, local, minute) == :quiet
}

// Whether it's an awake minute that's neither quiet nor a demonstration's.
pub spec fn is_wanted(hours: Hours, local: Zone, scheduled: [Demo], minute: Minute) -> Bool {
  kind_at(hours, local, minute) == :awake
    and not scheduled.any(demo => demo.span.start <= minute < demo.span.end)
}

// How the warning about unplanned awake hours begins.
pub const uncovered_warning = "Warning: the allowance can't cover the awake hours from "

// And the one about hours that can't be read.
pub const unreadable_warning = "Warning: the saved hours can't be read"

pub spec fn is_about_hours(line: Str) -> Bool {
  line.starts_with(uncovered_warning) or line.starts_with(unreadable_warning)
}
