// Hosting is paid for by the minute, so the planner counts all time in whole minutes.
import zone { Zone }

// A minute, counted from the start of 1970 in UTC. The range has room to spare on each side of
// the years 0 to 9999.
pub type Minute = Int where -2_000_000_000 <= it <= 5_000_000_000

// The minutes from `start` up to, but not including, `end`.
pub data Span { start: Minute, end: Minute } where start <= end

// Traffic is learned and planned for in slots of this many minutes.
pub const slot = 30
pub const day = 24 * 60
pub const week = 7 * day

// Returns the minute that the moment is in.
pub fn of(moment: Moment) -> Minute { moment.seconds().floor_div(60) }

pub fn moment(minute: Minute) -> Moment { Moment.from_seconds(minute * 60) }

pub fn slot_start(minute: Minute) -> Minute { minute - minute.floor_mod(slot) }

// 00:00 UTC on 1 January of the year 0, and 23:59 UTC on 31 December 9999.
const first_dated: Minute = -1_036_120_320
pub const last_dated: Minute = 4_223_371_679

// Whether the span is within the years 0 to 9999, as one that comes from outside has to be.
pub fn is_dated(span: Span) -> Bool { first_dated <= span.start and span.end <= last_dated + 1 }

pub fn Span.length(self) -> Size { @end - @start }

pub fn Span.has(self, minute: Int) -> Bool { @start <= minute < @end }

// Returns how many minutes are in both this span and `from..to`.
pub fn Span.minutes_within(self, from: Minute, to: Minute) -> Size {
  max(min(@end, to) - max(@start, from), 0)
}

pub fn Span.overlaps(self, other: Span) -> Bool { @minutes_within(other.start, other.end) > 0 }

// Such as "1 h 30 min".
pub fn length_text(count: Int) -> Text {
  if count < 60 { return "{count} min" }
  if count % 60 == 0 { "{count / 60} h" } else { "{count / 60} h {count % 60} min" }
}

// Such as "Thu 4 Mar 14:00 CET".
pub fn time_text(minute: Minute, local: Zone) -> Text {
  local.format("%a %-d %b %H:%M %Z", moment(minute))
}

expect of(Moment.from_seconds(119)) == 1 and of(Moment.from_seconds(-1)) == -1
expect not Span { start: 0, end: 10 }.overlaps(Span { start: 10, end: 20 })

test "minutes_within counts the shared minutes" (start: u8, length: u8, from: u8, to: u8) {
  span = Span { start, end: Int(start) + length }
  var shared = 0
  for minute in from..to {
    if span.has(minute) { shared += 1 }
  }

  expect span.minutes_within(from, to) == shared
}
