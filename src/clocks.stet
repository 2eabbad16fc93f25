// Notices when this machine's clock falls behind, so that a usage report never seems newer than it
// is.
import ./allowance { Usage }
import ./minutes { Minute }

// What both clocks read at one time. The monotonic clock alone would miss a laptop's time asleep.
pub data Clocks { date: Moment, tick: MonotonicTime }

pub fn Clocks.read() -> Clocks { Clocks { date: Clock.now(), tick: Clock.monotonic() } }

// How far the clock has been set back since then, in whole seconds rounded up to minutes.
pub fn Clocks.set_back_since(self, then: Clocks) -> Size {
  spec lost = max(((@tick - then.tick) - (@date - then.date)).seconds(), 0)
  claim lost <= result * 60 < lost + 60

  set_back = (@tick - then.tick) - (@date - then.date)
  max(set_back.seconds(), 0).ceil_div(60)
}

// Whether the minute of this reading has run out, however the clock has been set since.
pub fn Clocks.is_minute_over(self) -> Bool {
  @date + (Clock.monotonic() - @tick) >= @date.round_down(1m) + 1m
}

// A usage report, and when the worker got it. `missed` is the time since the report that neither
// clock saw pass, as when a machine starts again with the time when it stopped.
pub data Received { usage: Usage, at: Clocks, missed: Size = 0 }

pub fn Received.new(usage: Usage) -> Received { Received { usage, at: Clocks.read() } }

// Dates the report earlier by as much as the clock has since fallen behind, so that none of the
// time since then goes uncounted.
pub fn Received.corrected(self, now: Clocks) -> Usage {
  claim result == Usage { ..@usage, as_of: result.as_of }
  claim result.as_of == @usage.as_of - now.set_back_since(@at) - @missed

  Usage { ..@usage, as_of: @usage.as_of - now.set_back_since(@at) - @missed }
}

// The same report, once the host has said that the time is at least `host_time`.
pub fn Received.aged_to(self, host_time: Minute, now: Clocks) -> Received {
  claim result.usage == @usage and result.missed >= @missed

  // Its date is corrected by as much as the clock is behind. No month can bill more than 32 days.
  claim now.set_back_since(result.at) + result.missed
    >= min(host_time - now.date.seconds().floor_div(60), 32 * 24 * 60)

  behind = min(host_time - minutes.of(now.date), allowance.longest_month)
  Received { ..self, missed: max(@missed, behind - now.set_back_since(@at)) }
}
