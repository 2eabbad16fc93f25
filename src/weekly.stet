// The weekly hours in which the student wants the app kept awake, or left alone.
import cli
import json { Json }
import time { Date }
import zone { Zone }
import ./demos { Name }
import ./minutes { Minute, Span }
import ./terms

const half_hours_a_day = 48

table Weekday | title: Str {
  mon         | "Mon"
  tue         | "Tue"
  wed         | "Wed"
  thu         | "Thu"
  fri         | "Fri"
  sat         | "Sat"
  sun         | "Sun"
}

// Some days of the week, from Monday.
pub data Days { chosen: [Bool; 7] }

fn Days.list(self) -> List<Weekday> { Weekday.all.filter(day => @chosen[Int(day)]) }

pub Days is Shown {
  fn text(self) -> Text { @list().map(day => day.name).join(",") }
}

pub Days is FromText {
  misfit = "must be days or ranges, such as mon,wed or sat-mon"

  fn read(text: Str) -> Days? {
    var chosen = [false; 7]
    for item in text.split(',') {
      (first_name, last_name) = item.cut('-')
      first = Int(try Weekday.from_name(first_name))
      last = Int(try Weekday.from_name(last_name else first_name))
      for later in 0..=(last - first).floor_mod(7) { chosen[(first + later) % 7] = true }
    }

    Days { chosen }
  }
}

type HalfHours = Int where 0 <= it < half_hours_a_day

// A whole or half hour on the clock.
pub data Time { half_hours: HalfHours }

pub Time is Shown {
  fn text(self) -> Text {
    "{(@half_hours / 2).zero_pad(2)}:{(@half_hours % 2 * 30).zero_pad(2)}"
  }
}

pub Time is FromText {
  misfit = "must be a whole or half hour, from 00:00 to 23:30"

  fn read(text: Str) -> Time? {
    for half_hours in 0..half_hours_a_day {
      if "{Time { half_hours }}" == text { return Time { half_hours } }
    }

    none
  }
}

// A period starts on each of the days, through `until`.
pub data Periods {
  days: Days,    // the days on which a period starts, such as mon-fri or sat,sun
  from: Time,    // when it starts, as a whole or half hour
  to: Time,      // when it ends, which is the next day unless it's after --from
  until: Date?,  // the last date on which one may start
}

pub Periods is cli.Cli {
  days as "--days DAYS", from as "--from HH:MM", to as "--to HH:MM", until as "--until YYYY-MM-DD"
}

pub type Kind = awake | quiet

pub data Entry { name: Name, kind: Kind, periods: Periods }

pub fn Entry.line(self) -> Text {
  days = @periods.days.list().map(day => day.title).join(",")
  ending = if @periods.until is some(date) { ", until {date}" } else { "" }
  "{@name}: {@kind.name} {days} {@periods.from} to {@periods.to}{ending}"
}

// In the order saved. Those that are over stay, so that a spell with the wrong date erases none.
pub data Hours { entries: List<Entry> = [] }
pub Hours is Json { is_saved = true }

pub fn Hours.has(self, kind: Kind) -> Bool { @entries.any(entry => entry.kind == kind) }

// What stands in for hours that can't be read, so that only demonstrations get requests.
pub fn always_quiet() -> Hours {
  midnight = Time { half_hours: 0 }
  periods = Periods { days: Days { chosen: [true; 7] }, from: midnight, to: midnight, until: none }
  Hours { entries: [Entry { name: "always", kind: :quiet, periods }] }
}

// The half hour that the local clock shows as the minute begins, counted from its start of 1970.
fn clock_half_hour(local: Zone, minute: Minute) -> Int {
  (minute * 60 + local.offset_at(minutes.moment(minute)).seconds).floor_div(30 * 60)
}

fn Periods.has(self, half_hour: Int) -> Bool {
  claim every shown: Int {
    if shown.floor_div(1800) == half_hour { result == terms.is_in_periods(self, shown) }
  }

  // No period is longer than a day, so only the latest start can reach this half hour.
  since_start = half_hour - @from.half_hours
  day = since_start.floor_div(half_hours_a_day)
  length = (@to.half_hours - @from.half_hours - 1).floor_mod(half_hours_a_day) + 1
  since_start.floor_mod(half_hours_a_day) < length
    and @days.chosen[(day + 3).floor_mod(7)]  // 1970 began on a Thursday.
    and not (@until is some(last) and day > last.day_number())
}

// Quiet hours outrank awake ones. Returns none for a minute that's in neither.
pub fn Hours.kind_at(self, local: Zone, minute: Minute) -> Kind? {
  claim result == terms.kind_at(self, local, minute)

  @kind_of(clock_half_hour(local, minute))
}

// The kind of each minute in the span.
pub fn Hours.kinds(self, local: Zone, span: Span) -> List<Kind?> {
  claim result.size == span.length()
  claim every minute in span.start..span.end {
    result[minute - span.start] == terms.kind_at(self, local, minute)
  }

  // The entries are only searched when the clock shows a new half hour.
  var kinds = List<Kind?>(), shown = clock_half_hour(local, span.start), kind = @kind_of(shown)
  for minute in span.start..span.end {
    invariant kinds.size == minute - span.start
    invariant every second: Int {
      if second.floor_div(1800) == shown { kind == terms.kind_shown(self, second) }
    }

    invariant every done in span.start..minute {
      kinds[done - span.start] == terms.kind_at(self, local, done)
    }

    half_hour = clock_half_hour(local, minute)
    if half_hour != shown {
      shown = half_hour
      kind = @kind_of(shown)
    }

    kinds.push(kind)
  }

  kinds
}

fn Hours.kind_of(self, half_hour: Int) -> Kind? {
  claim every shown: Int {
    if shown.floor_div(1800) == half_hour { result == terms.kind_shown(self, shown) }
  }

  if @entries.any(entry => entry.kind == :quiet and entry.periods.has(half_hour)) { return :quiet }
  if @entries.any(entry => entry.kind == :awake and entry.periods.has(half_hour)) { return :awake }
  none
}

// The half hours that the clock will show in the next three weeks. An entry with any period left
// has one of them, even if a clock change skips its next.
fn half_hours_ahead(local: Zone, now: Minute) -> List<Int> {
  var shown = List.filled_by(3 * minutes.week, later => clock_half_hour(local, now + later))
  shown.dedup()
  shown
}

fn Entry.has_any(self, half_hours: [Int]) -> Bool {
  half_hours.any(half_hour => @periods.has(half_hour))
}

// Leaves out the entries whose last period has ended.
pub fn Hours.current(self, local: Zone, now: Minute) -> Hours {
  if @entries.is_empty() { return Hours {} }
  ahead = half_hours_ahead(local, now)
  Hours { entries: @entries.filter(entry => entry.has_any(ahead)) }
}

pub type Refusal = no_period_left | name_taken | unknown_name

pub Refusal is Shown {
  fn text(self) -> LogLine {
    match self {
      :no_period_left => "those hours have no period left"
      :name_taken => "there are already hours with that name"
      :unknown_name => "there are no hours with that name"
    }
  }
}

pub fn Hours.add(edit self, entry: Entry, local: Zone, now: Minute) {
  // The others are left as they were.
  claim @entries == if succeeds { old @entries + [entry] } else { old @entries }

  ahead = half_hours_ahead(local, now)
  if not entry.has_any(ahead) { fail Refusal.no_period_left }
  if @find(entry.name, ahead) is not none { fail Refusal.name_taken }
  @entries.push(entry)
}

pub fn Hours.remove(edit self, name: Str, local: Zone, now: Minute) {
  // It removes one entry, which has that name, and changes no other.
  claim if succeeds {
    any at in 0..(old @entries).size {
      (old @entries)[at].name == name and @entries == (old @entries).without(at)
    }
  } else {
    @entries == old @entries
  }

  at = @find(name, half_hours_ahead(local, now)) else fail Refusal.unknown_name
  _ = @entries.remove(at)
}

fn Hours.find(self, name: Str, ahead: [Int]) -> Size? {
  @entries.find_where(entry => entry.name == name and entry.has_any(ahead))
}
