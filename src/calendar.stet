// The billing month as a grid, with a row for each local day and a cell for each half hour.
import time { Date }
import zone { Zone }
import ./demos
import ./history { History }
import ./minutes { Minute, Span }
import ./planner { Facts }
import ./terms

// If several apply to a cell, it shows the last.
pub table Mark | symbol: Str | meaning: Str {
  outside      | " "         | "another month"
  past         | "_"         | "past"
  asleep       | "."         | "left to sleep"
  quiet        | "q"         | "quiet"
  planned      | "#"         | "planned awake"
  avoided      | "+"         | "slow start avoided"
  slow         | "!"         | "slow start"
  demo         | "D"         | "demonstration"
}

pub data Day { date: Date, cells: [Mark; 48] = [:outside; 48], avoided: Int = 0, slow: Int = 0 }

pub data Calendar { summary: List<Text>, days: List<Day>, has_quiet_hours: Bool = false }

pub fn make(facts: Facts) -> Calendar {
  // It warns unless the worker will pay for this month's demonstrations, and the warnings about
  // counts and hours can't stand in for that.
  claim terms.are_covered(facts.schedule.demos, facts.usage, facts.now, facts.past.sleep_after)
    or (result.summary.last() is some(line)
      and line.starts_with("Warning: ")
      and line != terms.counts_warning
      and not terms.is_about_hours(line))

  // It warns if the plan leaves out a wanted minute.
  claim if facts.plan.first_unplanned is not none {
    result.summary.any(line => line.starts_with(terms.uncovered_warning))
  }

  claim terms.is_frank_about_counts(result.summary, facts.past.counted_until, facts.now)

  days = grid(facts)
  Calendar { summary: summarize(facts, days), days, has_quiet_hours: facts.hours.has(:quiet) }
}

// What's shown in place of a calendar while the worker can't plan.
pub fn without_plan(reason: Str, hours_problem: Text?, past: History, now: Minute) -> Calendar {
  about_hours = hours_problem.map(problem => unreadable_warning(problem))
  Calendar {
    summary: warnings(past, now, about_hours, "the app isn't being kept awake: {reason}"),
    days: [],
  }
}

fn grid(facts: Facts) -> List<Day> {
  var days = Map<Date, Day>()
  for start in minutes.slot_start(facts.usage.month.start)..facts.usage.month.end by minutes.slot {
    avoided = Int(facts.past.avoided.get(start) else 0)
    slow = Int(facts.past.visitors.tallies.get(start)?.arrivals else 0) - avoided
    mark = mark_of(facts, Span { start, end: start + minutes.slot }, avoided, slow)

    wall = facts.zone.to_local(minutes.moment(start))
    edit day = days.get_or_insert(wall.date, Day { date: wall.date })
    day.avoided += avoided
    day.slow += slow

    // When the clocks go back, two slots share a cell.
    edit cell = day.cells[(wall.time.hour * 60 + wall.time.minute) / minutes.slot]
    if Int(mark) > Int(cell) { cell = mark }
  }

  days.values()
}

fn mark_of(facts: Facts, slot: Span, avoided: Int, slow: Int) -> Mark {
  if facts.schedule.demos.any(demo => demo.span.overlaps(slot)) { return :demo }
  if slow > 0 { return :slow }
  if avoided > 0 { return :avoided }
  if facts.plan.slots.any(planned => planned.overlaps(slot)) { return :planned }
  if slot.end <= facts.now { return :past }
  if facts.hours.kind_at(facts.zone, slot.start) == :quiet { :quiet } else { :asleep }
}

fn summarize(facts: Facts, days: [Day]) -> List<Text> {
  sleep_after = facts.past.sleep_after
  reserved =
    facts.usage.reserved(demos.holds(facts.schedule.demos, sleep_after), facts.now, sleep_after)
  var lines: List<Text> = [
    "Used: {hours(facts.usage.used)} of {hours(facts.usage.allowance)}, as of {when(facts.zone, facts.usage.as_of)}",
    "Slow starts this month: {days.sum(day => day.avoided)} avoided, {days.sum(day => day.slow)} not",
    "Planned awake: {hours(facts.plan.total())}, to avoid about {facts.plan.expected_avoided.to_fixed(0)} more",
    "Left for visitors at other times: {hours(facts.plan.for_visitors)}",
    "Reserved for demonstrations: {hours(reserved)}",
  ]

  if facts.hours.has(:awake) {
    lines.push(
      "Awake hours: {hours(facts.plan.wanted_planned)} planned of {hours(facts.plan.wanted)}"
    )
  }

  for demo in facts.schedule.demos.filter(each => each.span.end > facts.now) {
    is_in_month = demo.span.end <= facts.usage.month.end
    note = if is_in_month { "" } else { " (needs the host's report on a later month)" }
    lines.push(
      "Demonstration {demo.name}: {when(facts.zone, demo.span.start)}, for {hours(demo.span.length())}{note}"
    )
  }

  lines + warnings(facts.past, facts.now, hours_warning(facts), allowance_warning(facts, reserved))
}

// The lines that end every summary.
fn warnings(past: History, now: Minute, about_hours: Text?, other: Text?) -> List<Text> {
  claim if about_hours is some(line) and terms.is_about_hours(line) { line != terms.counts_warning }
  claim if other is some(text) and is_about_allowance(text) {
    result.last() is some(line)
      and line.starts_with("Warning: ")
      and line != terms.counts_warning
      and not terms.is_about_hours(line)
  }

  // The letter after "Warning: the " tells them apart.
  prove terms.counts_warning[13] == 'v'
  prove if about_hours is some(line) and terms.is_about_hours(line) { line[13] is 'a' | 's' }

  var lines = List<Text>()
  if now - past.counted_until > 60 {
    lines.push(
      "Warning: the visit counts are over an hour behind, so the plan and the slow starts may be wrong."
    )
  }

  if about_hours is some(line) { lines.push(line) }
  if other is some(warning) {
    line = "Warning: {warning}."
    prove if is_about_allowance(warning) { line[13] is 'h' | 'd' | 't' }
    lines.push(line)
  }

  lines
}

// The whole line, which `awake` prints too.
pub fn hours_warning(facts: Facts) -> Text? {
  claim if result is some(line) { terms.is_about_hours(line) }
  claim if facts.plan.first_unplanned is not none {
    result is some(line) and line.starts_with(terms.uncovered_warning)
  }

  first = facts.plan.first_unplanned else return unreadable_warning(try facts.hours_problem)
  "Warning: the allowance can't cover the awake hours from {when(facts.zone, first)}."
}

fn unreadable_warning(problem: Str) -> Text {
  claim terms.is_about_hours(result)

  "Warning: the saved hours can't be read, so nothing is sent for the plan: {problem}."
}

spec fn is_about_allowance(text: Str) -> Bool {
  text.starts_with("the host")
    or text.starts_with("the demonstrations")
    or text.starts_with("visitors")
}

fn allowance_warning(facts: Facts, reserved: Int) -> Text? {
  claim if result is some(text) { is_about_allowance(text) }

  age = facts.usage.age(facts.now)
  match facts.schedule.outlook(facts.usage, facts.now, facts.past.sleep_after) {
    :month_unknown if facts.now < facts.usage.month.start =>
      "the host's report is on a month that hasn't begun"
    :month_unknown => "the host hasn't reported on the new month"
    :short(missing) if age == 0 => "the demonstrations need {hours(missing)} more than is left"
    :short(missing) => "the demonstrations need {hours(missing)} more than is left, if the app has run for the {hours(age)} since the host's last report"
    :needs_newer_report =>
      "the host's last report is {hours(age)} old, and the demonstrations need a newer one"
    :covered if reserved + facts.plan.for_visitors > max(facts.usage.left(facts.now), 0) =>
      "visitors alone may use up the unreserved hours before the month ends"
    :covered => none
  }
}

fn when(local: Zone, minute: Minute) -> Text {
  local.format("%a %-d %b %H:%M %Z", minutes.moment(minute))
}

fn hours(count: Int) -> Text {
  if count < 60 { return "{count} min" }
  if count % 60 == 0 { "{count / 60} h" } else { "{count / 60} h {count % 60} min" }
}

pub fn Day.label(self) -> Text { zone.format("%a %e %b", @date.start_of_day()) }

// How many of the day's would-be slow starts were avoided.
pub fn Day.score(self) -> Text {
  if @avoided + @slow > 0 { "{@avoided} of {@avoided + @slow}" } else { "" }
}

pub fn Calendar.legend(self) -> List<Mark> {
  var marks = Mark.all.filter(mark => mark is not :outside | :quiet)
  if @has_quiet_hours { marks.push(:quiet) }
  marks
}

pub fn Calendar.text(self) -> Text {
  var lines =
    @summary + ["", "            0     3     6     9     12    15    18    21      avoided"]
  for day in @days {
    lines.push(
      "{day.label()}  {day.cells.map(mark => mark.symbol).join("")}  {day.score()}".trim_end()
    )
  }

  lines.push("")
  lines.push(@legend().map(mark => "{mark.symbol} {mark.meaning}").join("   "))
  lines.join("\n")
}
