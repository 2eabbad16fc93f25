// Values that several modules' tests share.
import time { Date }
import zone { Zone }
import ./allowance { SleepAfter, Usage }
import ./demos { Demo }
import ./history { Count, History }
import ./minutes { Minute, Span }
import ./weekly { Days, Entry, Hours, Kind, Periods, Time }

// Monday 2027-03-01, at midnight in UTC.
pub const march: Minute = 30_064_320

// Returns a time in UTC. Day 1 is the first of March, and days before that are in February.
pub fn on(day: Int, hour: Int, minute: Int = 0) -> Minute {
  march + (day - 1) * minutes.day + hour * 60 + minute
}

pub fn berlin() -> Zone {
  zone.parse_posix("CET-1CEST,M3.5.0,M10.5.0/3") else panic("that's a zone")
}

pub fn history_of(visits: [Minute], now: Minute, sleep_after: SleepAfter = 15) -> History {
  var past = History(sleep_after)
  past.add(visits.map(minute => Count { minute, user_agent: "Firefox", requests: 1 }), now)
  past
}

expect time.format(minutes.moment(march)) == "2027-03-01T00:00:00.000Z"

// A report on March, made at `now`.
pub fn usage_with(left: u32, now: Minute) -> Usage {
  Usage { month: Span { start: march, end: on(32, 0) }, as_of: now, allowance: left, used: 0 }
}

pub fn demo_at(start: Minute, length: Size) -> Demo {
  Demo { name: "demo", span: Span { start, end: start + length } }
}

// An entry from its options, as they're typed.
pub fn entry(kind: Kind, days: Str, from: Str, to: Str, until: Str = "") -> Entry {
  periods = Periods {
    days: Days.read(days) else panic("those are days"),
    from: Time.read(from) else panic("that's a time"),
    to: Time.read(to) else panic("that's a time"),
    until: Date.parse(until),
  }

  Entry { name: kind.name, kind, periods }
}

// Where the clocks change, it's on 28 March.
pub table Place      | rule: Str {
  utc                | "UTC0"
  nepal              | "NPT-5:45"
  odd_seconds        | "MMT0:44:30"
  forward            | "CET-1CEST,M3.5.0,M10.5.0/3"
  back               | "AAA-12:45BBB,M9.5.0/2:45,M3.5.0/3:45"
  back_over_midnight | "AAA3:30BBB,M9.5.0/0:01,M3.5.0/0:01"
}

pub fn Place.zone(self) -> Zone { zone.parse_posix(@rule) else panic("that's a zone") }

type LateMarch = Int where 24 <= it <= 31
type DayBits = Int where 1 <= it <= 127

// What's generated for an entry, so that any last date is near the clock changes.
pub data Sketch { kind: Kind, days: DayBits, from: Time, to: Time, until: LateMarch? }

pub fn hours_of(sketches: [Sketch]) -> Hours {
  entries = sketches.map(sketch => {
    var chosen = [false; 7]
    for day in 0..7 { chosen[day] = (sketch.days >> day) % 2 == 1 }
    until = if sketch.until is some(day) { Date.of(2027, 3, day) } else { none }
    periods = Periods { days: Days { chosen }, from: sketch.from, to: sketch.to, until }
    Entry { name: sketch.kind.name, kind: sketch.kind, periods }
  })

  Hours { entries }
}

// A slow model of which minutes the entries of one kind have, which reads the date and the clock.
pub fn model_has(kind: Kind, hours: Hours, local: Zone, minute: Minute) -> Bool {
  wall = local.to_local(minutes.moment(minute))
  shown = wall.date.at(wall.time)
  yesterday = wall.date.plus_days(-1) else panic("it isn't the year 0")
  hours.entries.any(
    saved => saved.kind == kind and [yesterday, wall.date].any(date => {
      start = date.start_of_day() + 30m * saved.periods.from.half_hours
      var end = date.start_of_day() + 30m * saved.periods.to.half_hours
      if end <= start { end = end + 24h }
      saved.periods.days.chosen[date.weekday() - 1]
        and date <= (saved.periods.until else date)
        and start <= shown < end
    })
  )
}
