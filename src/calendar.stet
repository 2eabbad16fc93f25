// The billing month as a grid, with a row for each local day and a cell for each half hour.
import time { Date }
import zone
import ./history { History }
import ./minutes { Minute, Span, length_text, time_text }
import ./planner { Facts }
import ./terms
import ./warnings { Warning }

// If several apply to a cell, it shows the last.
pub table Mark | symbol: Str | meaning: Str {
  outside      | " "         | "another month"
  past         | "_"         | "past"
  asleep       | "."         | "left to sleep"
  quiet        | "q"         | "quiet"
  planned      | "#"         | "planned awake"
  avoided      | "+"         | "slow start avoided"
  slow         | "!"         | "slow start"
  demo         | "D"         | "demonstration"
}

pub data Day { date: Date, cells: [Mark; 48] = [:outside; 48], avoided: Int = 0, slow: Int = 0 }

pub data Calendar { summary: List<Text>, days: List<Day>, has_quiet_hours: Bool = false }

pub fn make(facts: Facts) -> Calendar {
  // It warns unless the worker will pay for this month's demonstrations, and the warnings about
  // counts and hours can't stand in for that.
  claim terms.are_covered(facts.schedule.demos, facts.usage, facts.now, facts.past.sleep_after)
    or (result.summary.last() is some(line)
      and line.starts_with("Warning: ")
      and line != terms.counts_warning
      and not terms.is_about_hours(line))

  // It warns if the plan leaves out a wanted minute.
  claim if facts.plan.first_unplanned is not none {
    result.summary.any(line => line.starts_with(terms.uncovered_warning))
  }

  claim terms.is_frank_about_counts(result.summary, facts.past.counted_until, facts.now)

  days = grid(facts)
  Calendar { summary: summarize(facts, days), days, has_quiet_hours: facts.hours.has(:quiet) }
}

// What's shown in place of a calendar while the worker can't plan.
pub fn without_plan(reason: Str, hours_problem: Text?, past: History, now: Minute) -> Calendar {
  about_hours = hours_problem.map(problem => Warning.unreadable_hours(problem))
  summary = warnings.lines(warnings.about_counts(past, now), about_hours, :no_plan(reason))
  Calendar { summary, days: [] }
}

fn grid(facts: Facts) -> List<Day> {
  var days = Map<Date, Day>()
  for start in minutes.slot_start(facts.usage.month.start)..facts.usage.month.end by minutes.slot {
    avoided = Int(facts.past.avoided.get(start) else 0)
    slow = Int(facts.past.visitors.tallies.get(start)?.arrivals else 0) - avoided
    mark = mark_of(facts, Span { start, end: start + minutes.slot }, avoided, slow)

    wall = facts.zone.to_local(minutes.moment(start))
    edit day = days.get_or_insert(wall.date, Day { date: wall.date })
    day.avoided += avoided
    day.slow += slow

    // When the clocks go back, two slots share a cell.
    edit cell = day.cells[(wall.time.hour * 60 + wall.time.minute) / minutes.slot]
    if Int(mark) > Int(cell) { cell = mark }
  }

  days.values()
}

fn mark_of(facts: Facts, slot: Span, avoided: Int, slow: Int) -> Mark {
  if facts.schedule.demos.any(demo => demo.span.overlaps(slot)) { return :demo }
  if slow > 0 { return :slow }
  if avoided > 0 { return :avoided }
  if facts.plan.slots.any(planned => planned.overlaps(slot)) { return :planned }
  if slot.end <= facts.now { return :past }
  if facts.hours.kind_at(facts.zone, slot.start) == :quiet { :quiet } else { :asleep }
}

fn summarize(facts: Facts, days: [Day]) -> List<Text> {
  Facts { now, usage, plan, .. } = facts
  var lines: List<Text> = [
    "Used: {length_text(usage.used)} of {length_text(usage.allowance)}, as of {time_text(usage.as_of, facts.zone)}",
    "Slow starts this month: {days.sum(day => day.avoided)} avoided, {days.sum(day => day.slow)} not",
    "Planned awake: {length_text(plan.total())}, to avoid about {plan.expected_avoided.to_fixed(0)} more",
    "Left for visitors at other times: {length_text(plan.for_visitors)}",
    "Reserved for demonstrations: {length_text(facts.reserved())}",
  ]

  if facts.hours.has(:awake) {
    lines.push(
      "Awake hours: {length_text(plan.wanted_planned)} planned of {length_text(plan.wanted)}"
    )
  }

  for demo in facts.schedule.demos.filter(each => each.span.end > now) {
    start = time_text(demo.span.start, facts.zone)
    is_in_month = demo.span.end <= usage.month.end
    note = if is_in_month { "" } else { " (needs the host's report on a later month)" }
    lines.push("Demonstration {demo.name}: {start}, for {length_text(demo.span.length())}{note}")
  }

  lines + warnings.lines(
    warnings.about_counts(facts.past, now),
    warnings.about_hours(facts),
    warnings.about_allowance(facts),
  )
}

pub fn Day.label(self) -> Text { zone.format("%a %e %b", @date.start_of_day()) }

// How many of the day's would-be slow starts were avoided.
pub fn Day.score(self) -> Text {
  if @avoided + @slow > 0 { "{@avoided} of {@avoided + @slow}" } else { "" }
}

pub fn Calendar.legend(self) -> List<Mark> {
  var marks = Mark.all.filter(mark => mark is not :outside | :quiet)
  if @has_quiet_hours { marks.push(:quiet) }
  marks
}

pub fn Calendar.text(self) -> Text {
  var lines =
    @summary + ["", "            0     3     6     9     12    15    18    21      avoided"]
  for day in @days {
    lines.push(
      "{day.label()}  {day.cells.map(mark => mark.symbol).join("")}  {day.score()}".trim_end()
    )
  }

  lines.push("")
  lines.push(@legend().map(mark => "{mark.symbol} {mark.meaning}").join("   "))
  lines.join("\n")
}
