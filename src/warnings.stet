// The warnings that end a calendar's summary: which are due, and how they're worded.
import ./history { History }
import ./minutes { Minute, length_text, time_text }
import ./planner { Facts }
import ./terms

pub type Warning =
  | late_counts
  | uncovered_hours(from: Text)
  | unreadable_hours(problem: Text)
  | month_not_begun
  | month_unreported
  | demos_short(missing: Int, report_age: Int)
  | old_report(age: Int)
  | visitors_may_overspend
  | no_plan(reason: Text)

pub fn Warning.line(self) -> Text {
  // No warning reads like one on another subject.
  claim result.starts_with("Warning: ")
  claim (result == terms.counts_warning) == (self is :late_counts)
  claim terms.is_about_hours(result) == (self is :uncovered_hours(_) | :unreadable_hours(_))
  claim if self is :uncovered_hours(_) { result.starts_with(terms.uncovered_warning) }

  line = match self {
    :late_counts => "Warning: the visit counts are over an hour behind, so the plan and the slow starts may be wrong."
    :uncovered_hours(from) => "Warning: the allowance can't cover the awake hours from {from}."
    :unreadable_hours(problem) =>
      "Warning: the saved hours can't be read, so nothing is sent for the plan: {problem}."
    :month_not_begun => "Warning: the host's report is on a month that hasn't begun."
    :month_unreported => "Warning: the host hasn't reported on the new month."
    :demos_short(missing, 0) =>
      "Warning: the demonstrations need {length_text(missing)} more than is left."
    :demos_short(missing, age) => "Warning: the demonstrations need {length_text(missing)} more than is left, if the app has run for the {length_text(age)} since the host's last report."
    :old_report(age) => "Warning: the host's last report is {length_text(age)} old, and the demonstrations need a newer one."
    :visitors_may_overspend =>
      "Warning: visitors alone may use up the unreserved hours before the month ends."
    :no_plan(reason) => "Warning: the app isn't being kept awake: {reason}."
  }

  proof opening_shows_subject(self, line)
  line
}

// Enough of its line to show what it's about.
spec fn Warning.opening(self) -> Str {
  match self {
    :late_counts => "Warning: the visit counts"
    :uncovered_hours(_) => "Warning: the allowance"
    :unreadable_hours(_) => "Warning: the saved hours"
    :month_not_begun | :month_unreported | :old_report(_) => "Warning: the host"
    :demos_short(_, _) => "Warning: the demonstrations"
    :visitors_may_overspend => "Warning: visitors"
    :no_plan(_) => "Warning: the app"
  }
}

proof fn opening_shows_subject(warning: Warning, line: Str) {
  require line.starts_with(warning.opening())
  claim if line == terms.counts_warning { warning is :late_counts }
  claim if line.starts_with(terms.uncovered_warning) { warning is :uncovered_hours(_) }
  claim if line.starts_with(terms.unreadable_warning) { warning is :unreadable_hours(_) }

  opening = warning.opening()
  prove warning is :late_counts or diverge(opening, terms.counts_warning)
  prove warning is :uncovered_hours(_) or diverge(opening, terms.uncovered_warning)
  prove warning is :unreadable_hours(_) or diverge(opening, terms.unreadable_warning)
}

// Neither text begins with the other.
spec fn diverge(a: [u8], b: [u8]) -> Bool {
  any at in 0..min(a.size, b.size) { a[at] != b[at] }
}

// Each subject has its own line, so that none hides another.
pub fn lines(counts: Warning?, hours: Warning?, verdict: Warning?) -> List<Text> {
  var found = List<Text>()
  if counts is some(warning) { found.push(warning.line()) }
  if hours is some(warning) { found.push(warning.line()) }
  if verdict is some(warning) { found.push(warning.line()) }
  found
}

pub fn about_counts(past: History, now: Minute) -> Warning? {
  if now - past.counted_until > 60 { :late_counts } else { none }
}

pub fn about_hours(facts: Facts) -> Warning? {
  if facts.plan.first_unplanned is some(first) {
    return :uncovered_hours(time_text(first, facts.zone))
  }

  :unreadable_hours(try facts.hours_problem)
}

pub fn about_allowance(facts: Facts) -> Warning? {
  Facts { now, usage, .. } = facts
  match facts.schedule.outlook(usage, now, facts.past.sleep_after) {
    :month_unknown if now < usage.month.start => :month_not_begun
    :month_unknown => :month_unreported
    :short(missing) => :demos_short(missing, usage.age(now))
    :needs_newer_report => :old_report(usage.age(now))
    :covered if facts.reserved() + facts.plan.for_visitors > max(usage.left(now), 0) =>
      :visitors_may_overspend
    :covered => none
  }
}
