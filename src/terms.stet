// The claims' own terms, which share nothing with the code that they judge. The numbers are
// NOTES.md's: the app is woken 3 minutes early, and a request costs `sleep_after` plus 3.
import ./allowance { Usage }
import ./demos { Demo }

// What's left at `now`, if the app has run nonstop since the report.
pub spec fn left(usage: Usage, now: Int) -> Int {
  usage.allowance - usage.used - (now - min(usage.as_of, now))
}

// The minutes that a demonstration needs of this month's allowance, from `from` on.
pub spec fn held_for(demo: Demo, usage: Usage, from: Int, sleep_after: Int) -> Int {
  if demo.span.start - 3 >= usage.month.end { return 0 }
  max(min(demo.span.end, usage.month.end) + sleep_after + 3 - max(demo.span.start - 3, from), 0)
}

pub spec fn held(scheduled: [Demo], usage: Usage, from: Int, sleep_after: Int) -> Int {
  scheduled.sum(demo => held_for(demo, usage, from, sleep_after))
}
