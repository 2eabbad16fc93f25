// Values that several modules' tests share.
import time
import zone { Zone }
import ./allowance { Usage }
import ./demos { Demo }
import ./history { Count, History }
import ./minutes { Minute, Span }

// Monday 2027-03-01, at midnight in UTC.
pub const march: Minute = 30_064_320

// Returns a time in UTC. Day 1 is the first of March, and days before that are in February.
pub fn on(day: Int, hour: Int, minute: Int = 0) -> Minute {
  march + (day - 1) * minutes.day + hour * 60 + minute
}

pub fn berlin() -> Zone {
  zone.parse_posix("CET-1CEST,M3.5.0,M10.5.0/3") else panic("that's a zone")
}

pub fn history_of(visits: [Minute], now: Minute) -> History {
  var past = History.new()
  past.add(visits.map(minute => Count { minute, user_agent: "Firefox", requests: 1 }), now, 15)
  past
}

expect time.format(minutes.moment(march)) == "2027-03-01T00:00:00.000Z"

// A report on March, made at `now`.
pub fn usage_with(left: u32, now: Minute) -> Usage {
  Usage { month: Span { start: march, end: on(32, 0) }, as_of: now, allowance: left, used: 0 }
}

pub fn demo_at(start: Minute, length: Size) -> Demo {
  Demo { name: "demo", span: Span { start, end: start + length } }
}
