// What a keep-awake request costs, and whether the month's allowance can pay for it.
import json { Json }
import ./minutes { Minute, Span }

// How many idle minutes the host allows before it puts the app to sleep. With fewer than five, a
// request would be due again almost as soon as it was answered.
pub type SleepAfter = Int where 5 <= it <= minutes.day

// How many minutes early a request is sent, which is enough to wake the database and then the app.
pub const lead = 3

// A request is sent partway through a minute, the app may take another to answer, and the host
// may round its bill up by a third.
const slack = 3

// A month that's billed in local time can be a little over 31 days.
pub const longest_month = 32 * minutes.day

// The host's report on one billing month. `used` covers the minutes before `as_of`.
pub data Usage { month: Span, as_of: Minute, allowance: u32, used: u32 }
  where minutes.is_dated(month) and month.length() <= longest_month

pub Usage is Json { is_saved = true }

// The most minutes that the app runs for because of one request.
pub fn request_minutes(sleep_after: SleepAfter) -> Size { sleep_after + slack }

// The minutes that have passed since the report.
pub fn Usage.age(self, now: Minute) -> Size { max(now - @as_of, 0) }

// A report that's dated after `now` shows that the clock is behind, so its age can't be told.
pub fn Usage.is_ahead_of(self, now: Minute) -> Bool { @as_of > now + 1 }

// The fewest minutes that can be left at `now`, which is negative if they may be overspent. The app
// is taken to have run ever since the report, so this needs no record of the requests since then,
// and is still safe after a restart or while the host isn't answering.
pub fn Usage.left(self, now: Minute) -> Int { Int(@allowance) - @used - @age(now) }

// The minutes from `from` on that this month must save for these holds. It pays in full for a
// request in its last minute, so a hold that begins in it counts for that long past its end.
pub fn Usage.reserved(self, holds: [Span], from: Minute, sleep_after: SleepAfter) -> Int {
  until = @month.end + request_minutes(sleep_after)
  holds.sum(hold => if hold.start < @month.end { hold.minutes_within(from, until) } else { 0 })
}

// Whether a request at `now` fits in the allowance, and still leaves enough for the holds.
pub fn Usage.can_pay(self, now: Minute, sleep_after: SleepAfter, holds: [Span]) -> Bool {
  // However much the app has run since the report, the request doesn't overspend the allowance.
  claim if result {
    every unreported in 0..=max(now - @as_of, 0) {
      @used + unreported + sleep_after + 3 <= @allowance
    }
  }

  // What it leaves is enough for all that's held of the rest of the month.
  claim if result {
    @allowance - @used - max(now - @as_of, 0) - (sleep_after + 3)
      >= holds.sum(hold => if hold.start >= @month.end {
        0
      } else {
        hold.minutes_within(now + sleep_after + 3, @month.end + sleep_after + 3)
      })
  }

  // A report on one month never pays for a request in another.
  claim if result { @month.start <= now < @month.end }

  cost = request_minutes(sleep_after)
  @month.has(now) and cost + @reserved(holds, now + cost, sleep_after) <= @left(now)
}
