// The worker's tasks. Each runs by itself, so one that's waiting for a slow service doesn't hold up
// the others. A failure is logged, and the task tries again a minute later.
import tasks
import ./allowance { Usage }
import ./config { Config }
import ./history { History }
import ./hosting { Hosting }
import ./minutes { Span }

// What the tasks share. Each field is written by just one of them.
type Latest { report: Usage?, past: History }

shared port Board = Latest { set_usage, history, set_history }

fn Latest.set_usage(edit self, usage: Usage) { @report = usage }

fn Latest.history(self) -> History { @past }

fn Latest.set_history(edit self, take past: History) { @past = past }

// Runs until it's canceled.
pub fn run(config: Config) {
  host = hosting.connect()
  _lock = config.store.lock_for_worker()
  past = config.store.history() else History.new(minutes.of(Clock.now()))

  with Board = Latest { report: config.store.usage(), past } {
    _ = tasks.all(() => poll_usage(config, host), () => poll_visits(config, host))
    _ = tasks.all(
      () => while wait_for_second(2) { poll_usage(config, host) },
      () => while wait_for_second(2) { poll_visits(config, host) },
    )
  }
}

// Waits until the clock is next this many seconds past a minute. Returns false if it's canceled.
fn wait_for_second(second: Int) -> Bool {
  now = Clock.now()
  next = (now - 1s * second).round_down(1m) + 1m + 1s * second
  tasks.sleep(next - now) is :woke
}

// Stopping the worker makes its calls fail, which isn't worth reporting.
fn report(problem: LogLine) {
  if not tasks.is_canceled() { Log.line(problem) }
}

fn poll_usage(config: Config, host: Hosting) {
  usage = host.usage() catch e { return report("can't use the host's usage report: {e}") }
  Board.set_usage(usage)
  config.store.save_usage(usage) catch e { report("can't save the usage: {e}") }
}

fn poll_visits(config: Config, host: Hosting) {
  catch_up(config, host) catch e { report("can't count the visits: {e}") }
  config.store.save_history(Board.history()) catch e { report("can't save the visits: {e}") }
}

// Asks for a day at a time, so that no reply is large, even on the first run.
fn catch_up(config: Config, host: Hosting) {
  now = minutes.of(Clock.now())
  var past = Board.history()
  past.forget_old(now)

  while past.counted_until < now {
    asked = Span { start: past.counted_until, end: min(past.counted_until + minutes.day, now) }
    (counts, until) = host.counts(asked)
    if until > asked.start {
      past.add(counts, until, config.sleep_after)
      Board.set_history(past)
    }

    if until < asked.end { return }  // The host is still counting the rest.
  }
}
