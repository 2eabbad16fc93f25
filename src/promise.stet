// What one plan passes on to the next, so that a period that the app was woken for is kept.
import json { Json }
import ./allowance { SleepAfter }
import ./minutes { Minute, Span }

pub data Promise {
  sleep_after: SleepAfter,
  begun: List<Span> = [],    // the planned slots that it's time to wake the app for
  learned: List<Span> = [],  // all of the planned slots that aren't awake hours
}

pub Promise is Json { is_saved = true }

// What a slot costs depends on the setting, so a promise that was made under another is as good as
// none.
pub fn Promise.under(take self, sleep_after: SleepAfter) -> Promise {
  claim result
    == if (old self).sleep_after == sleep_after { old self } else { Promise { sleep_after } }

  if @sleep_after == sleep_after { self } else { Promise { sleep_after } }
}

// Whether the worker may be sending requests for a slot, before the host has counted any.
pub fn Promise.is_under_way(self, now: Minute) -> Bool {
  @begun.any(slot => slot.start - allowance.lead <= now < slot.end)
}

pub fn Promise.has_begun(self, span: Span) -> Bool { @begun.any(slot => slot.overlaps(span)) }

pub fn Promise.has_learned(self, span: Span) -> Bool { @learned.any(slot => slot.overlaps(span)) }
