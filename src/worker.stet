// The worker's tasks. Each runs by itself, so one that's waiting for a slow service doesn't hold up
// the others. A failure is logged, and the task tries again a minute later.
import error
import tasks
import ./allowance { Usage }
import ./calendar
import ./config { Config }
import ./history { History }
import ./hosting { Hosting }
import ./keeper { Situation }
import ./minutes { Minute, Span }
import ./page
import ./plan { Plan }
import ./sleepers { Sleepers }

// A usage report, and what both clocks read when the worker got it.
data Received { usage: Usage, date: Moment, tick: MonotonicTime }

fn Received.new(usage: Usage) -> Received {
  Received { usage, date: Clock.now(), tick: Clock.monotonic() }
}

// Dates the report earlier by as much as the clock has since been set back, so that none of the
// time since then goes uncounted. The monotonic clock alone would miss a laptop's time asleep.
fn Received.corrected(self) -> Usage {
  set_back = (Clock.monotonic() - @tick) - (Clock.now() - @date)
  Usage { ..@usage, as_of: @usage.as_of - max(set_back.seconds(), 0).ceil_div(60) }
}

// What the tasks share. Each field is written by just one of them.
type Latest { report: Received?, past: History, current: Plan = Plan {} }

shared port Board = Latest { usage, set_usage, history, set_history, plan, set_plan }

fn Latest.usage(self) -> Received? { @report }

fn Latest.set_usage(edit self, received: Received) { @report = received }

fn Latest.history(self) -> History { @past }

fn Latest.set_history(edit self, take past: History) { @past = past }

fn Latest.plan(self) -> Plan { @current }

fn Latest.set_plan(edit self, take current: Plan) { @current = current }

// Runs until it's canceled.
pub fn run(config: Config) {
  host = hosting.connect()
  targets = sleepers.connect()
  _lock = config.store.lock_for_worker()
  past = config.store.history() else History.new(minutes.of(Clock.now()))

  with Board = Latest { report: config.store.usage().map(usage => Received(usage)), past } {
    _ = tasks.all(() => poll_usage(config, host), () => poll_visits(config, host))
    replan(config)

    // In each minute the polls come first, so that the others have the latest news.
    _ = tasks.all(
      () => keep_awake(config, targets),
      () => while wait_for_second(13) { replan(config) },
      () => while wait_for_second(2) { poll_usage(config, host) },
      () => while wait_for_second(2) { poll_visits(config, host) },
    )
  }
}

// Waits until the clock is next this many seconds past a minute. Returns false if it's canceled.
fn wait_for_second(second: Int) -> Bool {
  now = Clock.now()
  next = (now - 1s * second).round_down(1m) + 1m + 1s * second
  tasks.sleep(next - now) is :woke
}

// Stopping the worker makes its calls fail, which isn't worth reporting.
fn report(problem: LogLine) {
  if not tasks.is_canceled() { Log.line(problem) }
}

// It saves even if the host is silent, so that the other commands and the next run learn of a clock
// that has been set back.
fn poll_usage(config: Config, host: Hosting) {
  Board.set_usage(Received(host.usage())) catch e {
    report("can't use the host's usage report: {e}")
  }

  usage = Board.usage()?.corrected() else return
  config.store.save_usage(usage) catch e { report("can't save the usage: {e}") }
}

fn poll_visits(config: Config, host: Hosting) {
  catch_up(config, host) catch e { report("can't count the visits: {e}") }
  config.store.save_history(Board.history()) catch e { report("can't save the visits: {e}") }
}

// Asks for a day at a time, so that no reply is large, even on the first run.
fn catch_up(config: Config, host: Hosting) {
  now = minutes.of(Clock.now())
  var past = Board.history()
  past.forget_old(now)

  while past.counted_until < now {
    asked = Span { start: past.counted_until, end: min(past.counted_until + minutes.day, now) }
    (counts, until) = host.counts(asked)
    if until > asked.start {
      past.add(counts, until, config.sleep_after)
      Board.set_history(past)
    }

    if until < asked.end { return }  // The host is still counting the rest.
  }
}

fn replan(config: Config) {
  usage = Board.usage()?.corrected() else return
  facts = calendar.gather(config, usage, Board.history()) catch e {
    return report("can't plan: {e}")
  }

  Board.set_plan(facts.plan)
  config.store.save_page(page.render(calendar.make(facts))) catch e {
    report("can't save the calendar: {e}")
  }
}

// The first turn comes at once, since the worker may have been restarted during a demonstration.
fn keep_awake(config: Config, targets: Sleepers) {
  var last_answered: Minute? = none
  loop {
    sent = wake_if_due(config, targets, last_answered) catch e {
      report("can't keep the app awake: {e}")
      none
    }

    last_answered = sent else last_answered
    if not wait_for_second(15) { return }
  }
}

// Returns the minute in which the app was sent a request, or none if it wasn't.
pub fn wake_if_due(config: Config, targets: Sleepers, last_answered: Minute?) -> Minute? {
  claim before Sleepers.wake_database(_) {
    keeper.decide.calls.size == 1 and last keeper.decide returned :send_for_plan | :send_for_demo(_)
  }

  // The app gets at most one request, after the database has answered and a second decision.
  claim before Sleepers.wake_app(_) {
    last Sleepers.wake_database returned _
      and keeper.decide.calls.size == 2
      and last keeper.decide returned :send_for_plan | :send_for_demo(_)
  }

  claim Sleepers.wake_app.calls.size <= 1

  _ = try reason_to_send(try look(config, last_answered))
  targets.wake_database()

  // That may have taken a minute, in which a visitor came or the allowance ran low.
  situation = try look(config, last_answered)
  reason = try reason_to_send(situation)
  targets.wake_app()
  Log.line("kept the app awake for {reason}")
  situation.now
}

// Returns none until the host has reported the usage. The schedule is read afresh, so a reservation
// is respected even before the plan has caught up with it.
fn look(config: Config, last_answered: Minute?) -> Situation? {
  scheduled = config.store.schedule().demos
  Situation {
    now: minutes.of(Clock.now()),
    sleep_after: config.sleep_after,
    usage: try Board.usage()?.corrected(),
    plan: Board.plan(),
    scheduled,
    last_visitor: Board.history().visitors.last,
    last_answered,
  }
}

fn reason_to_send(situation: Situation) -> LogLine? {
  match keeper.decide(situation) {
    :not_needed => none
    :cannot_pay => fail error.other("the allowance isn't known to have enough unreserved minutes")
    :send_for_plan => "likely visitors"
    :send_for_demo(index) => "the demonstration {situation.scheduled[index].name}"
  }
}
