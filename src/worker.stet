// Starts the worker's tasks, and replans. Each task runs by itself, so one that's waiting for a
// slow service doesn't hold up the others. A failure is logged, and the task goes on at its next
// turn. That's its second of the next minute, or at once if a try at waking has run into another
// minute.
import error
import tasks
import ./allowance { Usage }
import ./board { Board, Latest }
import ./calendar { Calendar }
import ./clocks { Clocks, Received }
import ./config { Config }
import ./hosting { Hosting }
import ./jobs { log_problem }
import ./keeper { Situation }
import ./minutes { Minute, Span }
import ./page
import ./planner { Facts }
import ./sleepers { Sleepers }
import ./store { Store }
import ./terms
import ./weekly { Hours }

// How long the first turn waits for weeks of counts. The next poll goes on from where this one got.
const first_count_limit = 10s

// Runs until it's canceled.
pub fn run(config: Config) {
  host = hosting.connect()
  targets = sleepers.connect()
  _lock = config.store.lock_for_worker()
  past = config.store.history(config.sleep_after)
  received = config.store.usage().map(usage => Received(usage))
  promised = config.store.promise(config.sleep_after)

  with Board = Latest(received, past, promised) {
    _ = tasks.all(
      () => poll_usage(config, host),
      () => tasks.limit_waits(first_count_limit, () => poll_visits(config, host)),
    )
    replan(config)

    _ = tasks.all(
      () => keep_awake(config, targets),
      () => while jobs.wait_for(:replan) { replan(config) },
      () => while jobs.wait_for(:poll) { poll_usage(config, host) },
      () => while jobs.wait_for(:poll) { poll_visits(config, host) },
    )
  }
}

// It saves even if the host is silent, so that the other commands and the next run learn of a clock
// that has fallen behind.
fn poll_usage(config: Config, host: Hosting) {
  claim before take_report(fresh) { last Hosting.usage returned usage and fresh == usage }
  claim after Hosting.usage(_) returned _ { take_report called }

  take_report(host.usage()) catch e { log_problem("can't use the host's usage report: {e}") }
  usage = Board.usage()?.corrected(Clocks.read()) else return
  config.store.save_usage(usage) catch e { log_problem("can't save the usage: {e}") }
}

fn take_report(fresh: Usage) {
  claim last Clock.now returned date
    and succeeds == (fresh.as_of <= date.seconds().floor_div(60) + 1)

  claim if succeeds {
    last Board.set_usage(received) returned _ and received.usage == fresh
  }

  // A report that's refused only makes the one that the worker has older.
  claim if fails {
    Board.set_usage never called
      or (last Board.usage returned some(held)
        and last Board.set_usage(received) returned _
        and received.usage == held.usage
        and received.missed >= held.missed)
  }

  clocks = Clocks.read()
  if fresh.is_ahead_of(minutes.of(clocks.date)) {
    if Board.usage() is some(held) { Board.set_usage(held.aged_to(fresh.as_of, clocks)) }
    fail error.other("it's ahead of this machine's clock")
  }

  Board.set_usage(Received { usage: fresh, at: clocks })
}

fn poll_visits(config: Config, host: Hosting) {
  catch_up(host) catch e { log_problem("can't count the visits: {e}") }
  config.store.save_history(Board.history()) catch e { log_problem("can't save the visits: {e}") }
}

// Asking for too much can cost a timeout, so it's only risked again after this many good replies.
const replies_before_growing = 20

// Asks for a day at a time, or for less while replies have lately been too large or too slow.
fn catch_up(host: Hosting) {
  now = minutes.of(Clock.now())
  var past = Board.history(), longest = minutes.day, good_replies = 0
  past.forget_old(now)

  while past.counted_until < now {
    asked = Span { start: past.counted_until, end: min(past.counted_until + longest, now) }
    (counts, until) = host.counts(asked) catch e {
      if asked.length() == 1 or e.cause is not :too_large | :timed_out { fail e }
      longest = asked.length() / 2
      good_replies = 0
      continue
    }

    good_replies += 1
    if good_replies >= replies_before_growing { longest = min(2 * longest, minutes.day) }

    if until > asked.start {
      past.add(counts, until, Board.failures())
      Board.set_history(past)
    }

    if until < asked.end { return }  // The host is still counting the rest.
  }
}

fn replan(config: Config) {
  // An old page could promise what the worker has stopped doing.
  claim Store.save_page called

  // Every page says if the counts are behind, even one that has no plan.
  claim before page.render(drawn) {
    last Board.history returned past
      and last Clock.now returned date
      and terms.is_frank_about_counts(
        drawn.summary,
        past.counted_until,
        date.seconds().floor_div(60),
      )
  }

  // Demonstrations go on without the hours, so the page still shows them and their warnings.
  var hours_problem: Text? = none
  hours = config.store.hours() catch e {
    log_problem("can't read the saved hours: {e}")
    hours_problem = "{e}"
    weekly.always_quiet()
  }

  shown = renew_plan(config, hours, hours_problem) catch e {
    log_problem("can't plan: {e}")
    calendar.without_plan("{e}", hours_problem, Board.history(), minutes.of(Clock.now()))
  }

  config.store.save_page(page.render(shown)) catch e { log_problem("can't save the calendar: {e}") }
}

fn renew_plan(config: Config, hours: Hours, hours_problem: Text?) -> Calendar {
  usage = Board.usage()?.corrected(Clocks.read())
    else fail error.other("there's no usage report from the host")
  facts = planner.plan_month(config, usage, Board.history(), hours, Board.promise())
  promised = facts.plan.promise(facts.now, config.sleep_after)
  Board.set_plan(facts.plan, promised)
  config.store.save_promise(promised) catch e { log_problem("can't save the promise: {e}") }
  calendar.make(Facts { ..facts, hours_problem })
}

// The first turn comes at once, since the worker may have been restarted during a demonstration.
fn keep_awake(config: Config, targets: Sleepers) {
  // A turn is never told of a later request than one that was answered.
  claim before wake_if_due(_, _, told) {
    if told is some(minute) {
      any wake_if_due(_, _, _) returned some(sent) { minute <= sent }
    }
  }

  var answered: (Minute, Clocks)? = none
  loop {
    invariant if answered is some(pair) {
      any wake_if_due(_, _, _) returned some(sent) { pair.0 == sent }
    }

    // Setting the clock back doesn't keep the app awake any longer.
    clocks = Clocks.read()
    last_answered = answered.map(((minute, then)) => Minute(minute - clocks.set_back_since(then)))
    sent = wake_if_due(config, targets, last_answered) catch e {
      log_problem("can't keep the app awake: {e}")
      none
    }

    if sent is some(minute) { answered = (minute, clocks) }

    // A turn that ran into the next minute may have missed that minute's.
    if clocks.is_minute_over() and not tasks.is_canceled() { continue }
    if not jobs.wait_for(:wake) { return }
  }
}

// Returns the minute in which the app was sent a request, or none if it wasn't.
pub fn wake_if_due(config: Config, targets: Sleepers, last_answered: Minute?) -> Minute? {
  claim before Sleepers.wake_database(_) {
    keeper.decide.calls.size == 1 and last keeper.decide returned :send_for_plan | :send_for_demo(_)
  }

  // The app gets at most one request, after the database has answered and a second decision.
  claim before Sleepers.wake_app(_) {
    last Sleepers.wake_database returned _
      and keeper.decide.calls.size == 2
      and last keeper.decide returned :send_for_plan | :send_for_demo(_)
  }

  claim Sleepers.wake_app.calls.size <= 1

  // Each decision is given the latest look, and there's a new one once the database has answered.
  claim before keeper.decide(situation) {
    last look returned some(seen)
      and identical(situation, seen)
      and after Sleepers.wake_database(_) returned _ { look called }
  }

  claim before look(settings, answered) {
    identical(settings, config) and answered == last_answered
  }

  // The app is woken unless there's no report or no need, or one of these stops it.
  claim if fails {
    last keeper.decide returned :cannot_pay
      or Store.schedule failed _
      or Sleepers.wake_database failed _
      or Sleepers.wake_app failed _
  }

  claim if succeeds and result is none {
    last look returned none or last keeper.decide returned :not_needed
  }

  // The next request is only put off by one that the app answered, and it's dated by its decision.
  claim if succeeds and result is some(minute) {
    Sleepers.wake_app returned _
      and last keeper.decide(situation) returned _
      and minute == situation.now
  }

  // The log only says that the app is awake once it is.
  claim before Log.line(_) { Sleepers.wake_app returned _ }

  _ = try reason_to_send(try look(config, last_answered))
  targets.wake_database()

  // That may have taken a minute, in which a visitor came or the allowance ran low.
  situation = try look(config, last_answered)
  reason = try reason_to_send(situation)
  targets.wake_app() catch e {
    Board.record_request(situation.now, has_failed: true)
    fail e
  }

  Board.record_request(situation.now, has_failed: false)
  Log.line("kept the app awake for {reason}")
  situation.now
}

// Returns none until the host has reported the usage. The schedule and the hours are read afresh,
// so reservations and quiet hours are respected even before the plan has caught up with them.
fn look(config: Config, last_answered: Minute?) -> Situation? {
  claim if succeeds and result is none { last Board.usage returned none }

  // The time is the clock's, and the usage is the latest report, corrected for that same time.
  claim if succeeds and result is some(seen) {
    last Clock.now returned date
      and seen.now == date.seconds().floor_div(60)
      and last Clock.monotonic returned tick
      and last Board.usage returned some(received)
      and seen.usage == received.corrected(Clocks { date, tick })
  }

  claim if succeeds and result is some(seen) {
    last Store.schedule(source) returned schedule
      and identical(source, config.store)
      and seen.scheduled == schedule.demos
  }

  claim if succeeds and result is some(seen) {
    last Board.plan returned current
      and identical(seen.plan, current)
      and last Board.history returned past
      and seen.last_visitor == past.visitors.last
      and seen.last_answered == last_answered
      and seen.sleep_after == config.sleep_after
  }

  // The hours are the saved ones. If those can't be read, it's a quiet minute.
  claim if succeeds and result is some(seen) {
    identical(seen.zone, config.zone)
      and ((last Store.hours(source) returned saved
          and identical(source, config.store)
          and seen.hours == saved)
        or (Store.hours failed _ and terms.is_quiet(seen.hours, seen.zone, seen.now)))
  }

  scheduled = config.store.schedule().demos
  hours = config.store.hours() catch _ { weekly.always_quiet() }
  clocks = Clocks.read()
  Situation {
    now: minutes.of(clocks.date),
    sleep_after: config.sleep_after,
    usage: try Board.usage()?.corrected(clocks),
    plan: Board.plan(),
    scheduled,
    hours,
    zone: config.zone,
    last_visitor: Board.history().visitors.last,
    last_answered,
  }
}

fn reason_to_send(situation: Situation) -> LogLine? {
  match keeper.decide(situation) {
    :not_needed => none
    :cannot_pay => fail error.other("the allowance isn't known to have enough unreserved minutes")
    :send_for_plan => "likely visitors"
    :send_for_demo(index) => "the demonstration {situation.scheduled[index].name}"
  }
}
