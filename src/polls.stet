// Asks the host for the usage and the visit counts, puts them on the board and saves them.
import error
import ./allowance { Usage }
import ./board { Board }
import ./clocks { Clocks, Received }
import ./config { Config }
import ./hosting { Hosting }
import ./jobs { log_problem }
import ./minutes { Span }

// It saves even if the host is silent, so that the other commands and the next run learn of a clock
// that has fallen behind.
pub fn poll_usage(config: Config, host: Hosting) {
  claim before take_report(fresh) { last Hosting.usage returned usage and fresh == usage }
  claim after Hosting.usage(_) returned _ { take_report called }

  take_report(host.usage()) catch e { log_problem("can't use the host's usage report: {e}") }
  usage = Board.usage()?.corrected(Clocks.read()) else return
  config.store.save_usage(usage) catch e { log_problem("can't save the usage: {e}") }
}

fn take_report(fresh: Usage) {
  claim last Clock.now returned date
    and succeeds == (fresh.as_of <= date.seconds().floor_div(60) + 1)

  claim if succeeds {
    last Board.set_usage(received) returned _ and received.usage == fresh
  }

  // A report that's refused only makes the one that the worker has older.
  claim if fails {
    Board.set_usage never called
      or (last Board.usage returned some(held)
        and last Board.set_usage(received) returned _
        and received.usage == held.usage
        and received.missed >= held.missed)
  }

  clocks = Clocks.read()
  if fresh.is_ahead_of(minutes.of(clocks.date)) {
    if Board.usage() is some(held) { Board.set_usage(held.aged_to(fresh.as_of, clocks)) }
    fail error.other("it's ahead of this machine's clock")
  }

  Board.set_usage(Received { usage: fresh, at: clocks })
}

pub fn poll_visits(config: Config, host: Hosting) {
  catch_up(host) catch e { log_problem("can't count the visits: {e}") }
  config.store.save_history(Board.history()) catch e { log_problem("can't save the visits: {e}") }
}

// Asking for too much can cost a timeout, so it's only risked again after this many good replies.
const replies_before_growing = 20

// Asks for a day at a time, or for less while replies have lately been too large or too slow.
fn catch_up(host: Hosting) {
  now = minutes.of(Clock.now())
  var past = Board.history(), longest = minutes.day, good_replies = 0
  past.forget_old(now)

  while past.counted_until < now {
    asked = Span { start: past.counted_until, end: min(past.counted_until + longest, now) }
    (counts, until) = host.counts(asked) catch e {
      if asked.length() == 1 or e.cause is not :too_large | :timed_out { fail e }
      longest = asked.length() / 2
      good_replies = 0
      continue
    }

    good_replies += 1
    if good_replies >= replies_before_growing { longest = min(2 * longest, minutes.day) }

    if until > asked.start {
      past.add(counts, until, Board.failures())
      Board.set_history(past)
    }

    if until < asked.end { return }  // The host is still counting the rest.
  }
}
