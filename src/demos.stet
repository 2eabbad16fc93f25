// The demonstrations that the student has scheduled.
import json { Json }
import ./allowance { SleepAfter, Usage }
import ./minutes { Minute, Span }
import ./terms

pub type Name = Text
  where not it.is_blank() and not it.char_list().any(c => c.is_unsafe_to_print()),
    "must be printable and not blank"

const longest = 44_640  // No month has more minutes.

pub type Length = Int where 1 <= it <= longest

pub data Demo { name: Name, span: Span } where minutes.is_dated(span)

// In order of time.
pub data Schedule { demos: List<Demo> = [] }
pub Schedule is Json { is_saved = true }

pub type Refusal =
  | already_over
  | name_taken
  | clashes(Text)
  | does_not_fit(missing: Int, report_age: Int)
  | unknown_name
  | too_long
  | outside_years

pub Refusal is Shown {
  fn text(self) -> LogLine {
    match self {
      :already_over => "that time has already passed"
      :name_taken => "there's already a demonstration with that name"
      :clashes(other) => "those minutes are already reserved for {other}"
      :does_not_fit(missing, 0) =>
        "this month's allowance is {missing} min short of that, if the app is awake now"
      :does_not_fit(missing, age) => "this month's allowance is {missing} min short of that, if the app has run for the {age} min since the host's last report and is awake now"
      :unknown_name => "there's no demonstration with that name"
      :too_long => "no demonstration can last over {longest} minutes"
      :outside_years => "that time is outside the years 0 to 9999"
    }
  }
}

// The minutes that the app may run for this demonstration: from when it's woken until it falls
// asleep after the last request.
pub fn Demo.hold(self, sleep_after: SleepAfter) -> Span {
  claim result.start == @span.start - 3 and result.end == @span.end + sleep_after + 3

  Span {
    start: @span.start - allowance.lead,
    end: @span.end + allowance.request_minutes(sleep_after),
  }
}

pub fn holds(demos: [Demo], sleep_after: SleepAfter) -> List<Span> {
  demos.map(demo => demo.hold(sleep_after))
}

// How many more minutes this month's demonstrations need than the worker can be sure are left.
fn Schedule.shortfall(self, usage: Usage, now: Minute, sleep_after: SleepAfter) -> Size {
  claim result
    == max(terms.held(@demos, usage, now, sleep_after) - max(terms.left(usage, now), 0), 0)

  left = max(usage.left(now), 0)
  max(usage.reserved(holds(@demos, sleep_after), now, sleep_after) - left, 0)
}

// The app may have just had a request, whose running time isn't in any report yet.
fn Schedule.shortfall_if_awake(self, usage: Usage, now: Minute, sleep_after: SleepAfter) -> Size {
  claim (result == 0) == every later in now..=now + sleep_after + 3 {
    terms.held(@demos, usage, later, sleep_after) <= max(terms.left(usage, later), 0)
  }

  var missing: Size = 0
  for later in now..=now + allowance.request_minutes(sleep_after) {
    missing = max(missing, @shortfall(usage, later, sleep_after))
  }

  missing
}

// Once a report is more than this many minutes old, a newer one can't be counted on.
const report_overdue_after = 60

// Whether the worker will pay for this month's demonstrations.
pub type Outlook = covered | needs_newer_report | short(missing: Size) | month_unknown

pub fn Schedule.outlook(self, usage: Usage, now: Minute, sleep_after: SleepAfter) -> Outlook {
  claim (result is :covered | :needs_newer_report) == terms.all_fit(@demos, usage, now, sleep_after)
  claim (result is :covered) == terms.are_covered(@demos, usage, now, sleep_after)

  if not usage.month.has(now) { return :month_unknown }
  missing = @shortfall(usage, now, sleep_after)
  if missing > 0 { return :short(missing) }
  if usage.age(now) <= report_overdue_after { return :covered }

  for demo in @demos {
    woken = demo.hold(sleep_after).start
    if now < woken < usage.month.end and @shortfall(usage, woken, sleep_after) > 0 {
      return :needs_newer_report
    }
  }

  :covered
}

// A demonstration that's over gives up its name, so a weekly one can use the same name each time.
pub fn Schedule.reserve(
  edit self,
  demo: Demo,
  report: Usage?,
  now: Minute,
  sleep_after: SleepAfter,
) {
  // It's accepted exactly when it isn't over, its name and its minutes are free, and it fits beside
  // the others in any current report that has to pay for it, even if a request was just sent.
  claim succeeds
    == (now < demo.span.end
      and not (old @demos).any(other => other.name == demo.name and now < other.span.end)
      and not (old @demos).any(other => terms.share_a_minute(other, demo))
      and if report is some(usage) and max(now, demo.span.start - 3) < usage.month.end {
        terms.outlast_a_request(old @demos + [demo], usage, now, sleep_after)
      })

  // No minute is given to two demonstrations.
  claim if succeeds {
    every other in old @demos {
      every minute in demo.span.start..demo.span.end {
        not other.span.start <= minute < other.span.end
      }
    }
  }

  // The others are left as they were.
  claim if succeeds { is_permutation(@demos, old @demos + [demo]) } else { @demos == old @demos }

  if demo.span.end <= now { fail Refusal.already_over }
  for other in @demos {
    if other.name == demo.name and other.span.end > now { fail Refusal.name_taken }
    if other.span.overlaps(demo.span) { fail Refusal.clashes(other.name) }
  }

  proposed = Schedule { demos: @demos + [demo] }
  proposed.check_fit(demo, report, now, sleep_after)
  @demos = proposed.demos.sorted_by(each => each.span.start)
}

// Fails if the report has to pay for `demo`, which is in this schedule, and can't pay for them all.
fn Schedule.check_fit(self, demo: Demo, report: Usage?, now: Minute, sleep_after: SleepAfter) {
  if report is some(usage) and max(now, demo.hold(sleep_after).start) < usage.month.end {
    missing = @shortfall_if_awake(usage, now, sleep_after)
    if missing > 0 { fail Refusal.does_not_fit(missing, usage.age(now)) }
  }
}

// Moves a demonstration's end later, and returns its new span.
pub fn Schedule.extend(
  edit self,
  name: Str,
  extra: Length,
  report: Usage?,
  now: Minute,
  sleep_after: SleepAfter,
) -> Span {
  // It's accepted exactly when the name is that of a demonstration that isn't over, and the longer
  // one is within the limits, has its minutes to itself, and fits as a reservation has to.
  claim succeeds
    == ((old @demos).find_where(demo => demo.name == name and now < demo.span.end) is some(named)
      and may_extend(old @demos, named, extra, report, now, sleep_after))

  // That one keeps its name and its start, and ends `extra` minutes later. No other is changed.
  claim if succeeds {
    @demos.size == (old @demos).size and any named in 0..@demos.size {
      (old @demos)[named].name == name
        and now < (old @demos)[named].span.end
        and result.start == (old @demos)[named].span.start
        and result.end == (old @demos)[named].span.end + extra
        and @demos[named].name == name
        and @demos[named].span == result
        and every other in 0..@demos.size { other == named or @demos[other] == (old @demos)[other] }
    }
  } else {
    @demos == old @demos
  }

  claim if succeeds { terms.can_be_printed(result.end) }

  // It never gives a minute to two demonstrations.
  claim if terms.are_apart(old @demos) { terms.are_apart(@demos) }

  // Nor does it leave this month's demonstrations short, if they weren't.
  claim if report is some(usage) and terms.all_fit(old @demos, usage, now, sleep_after) {
    terms.all_fit(@demos, usage, now, sleep_after)
  }

  at = @position_of(name, now)
  span = Span { start: @demos[at].span.start, end: @demos[at].span.end + extra }
  if span.length() > longest { fail Refusal.too_long }
  if span.end > minutes.last_dated { fail Refusal.outside_years }
  for index, other in @demos {
    if index != at and other.span.overlaps(span) { fail Refusal.clashes(other.name) }
  }

  var proposed = copy self
  proposed.demos[at] = Demo { ..@demos[at], span }
  proposed.check_fit(proposed.demos[at], report, now, sleep_after)
  @demos = proposed.demos
  span
}

spec fn may_extend(
  scheduled: [Demo],
  at: Int,
  extra: Length,
  report: Usage?,
  now: Int,
  sleep_after: Int,
) -> Bool {
  require 0 <= at < scheduled.size

  demo = scheduled[at]
  end = demo.span.end + extra
  if end - demo.span.start > 44_640 or not terms.can_be_printed(end) { return false }

  longer = Demo { ..demo, span: Span { ..demo.span, end } }
  (every other in 0..scheduled.size {
    other == at or not terms.share_a_minute(scheduled[other], longer)
  })
    and if report is some(usage) and max(now, demo.span.start - 3) < usage.month.end {
      terms.outlast_a_request(
        scheduled[..at] + [longer] + scheduled[at + 1..],
        usage,
        now,
        sleep_after,
      )
    }
}

pub fn Schedule.cancel(edit self, name: Str, now: Minute) {
  claim succeeds == (old @demos).any(demo => demo.name == name and now < demo.span.end)

  // It removes one demonstration, which has that name and isn't over, and changes no other.
  claim if succeeds {
    any at in 0..(old @demos).size {
      (old @demos)[at].name == name
        and now < (old @demos)[at].span.end
        and @demos == (old @demos).without(at)
    }
  } else {
    @demos == old @demos
  }

  at = @position_of(name, now)
  _ = @demos.remove(at)
}

// Only a demonstration that isn't over can be named.
fn Schedule.position_of(self, name: Str, now: Minute) -> Size {
  @demos.find_where(demo => demo.name == name and demo.span.end > now)
    else fail Refusal.unknown_name
}
