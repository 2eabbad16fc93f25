// Takes a turn each minute, and wakes the database and then the app if the keeper decides to.
import error
import tasks
import ./board { Board }
import ./clocks { Clocks }
import ./config { Config }
import ./jobs { log_problem }
import ./keeper { Situation }
import ./minutes { Minute }
import ./sleepers { Sleepers }
import ./store { Store }
import ./terms
import ./weekly

// The first turn comes at once, since the worker may have been restarted during a demonstration.
pub fn keep_awake(config: Config, targets: Sleepers) {
  // A turn is never told of a later request than one that was answered.
  claim before wake_if_due(_, _, told) {
    if told is some(minute) {
      any wake_if_due(_, _, _) returned some(sent) { minute <= sent }
    }
  }

  var answered: (Minute, Clocks)? = none
  loop {
    invariant if answered is some(pair) {
      any wake_if_due(_, _, _) returned some(sent) { pair.0 == sent }
    }

    // Setting the clock back doesn't keep the app awake any longer.
    clocks = Clocks.read()
    last_answered = answered.map(((minute, then)) => Minute(minute - clocks.set_back_since(then)))
    sent = wake_if_due(config, targets, last_answered) catch e {
      log_problem("can't keep the app awake: {e}")
      none
    }

    if sent is some(minute) { answered = (minute, clocks) }

    // A turn that ran into the next minute may have missed that minute's.
    if clocks.is_minute_over() and not tasks.is_canceled() { continue }
    if not jobs.wait_for(:wake) { return }
  }
}

// Returns the minute in which the app was sent a request, or none if it wasn't.
pub fn wake_if_due(config: Config, targets: Sleepers, last_answered: Minute?) -> Minute? {
  claim before Sleepers.wake_database(_) {
    keeper.decide.calls.size == 1 and last keeper.decide returned :send_for_plan | :send_for_demo(_)
  }

  // The app gets at most one request, after the database has answered and a second decision.
  claim before Sleepers.wake_app(_) {
    last Sleepers.wake_database returned _
      and keeper.decide.calls.size == 2
      and last keeper.decide returned :send_for_plan | :send_for_demo(_)
  }

  claim Sleepers.wake_app.calls.size <= 1

  // Each decision is given the latest look, and there's a new one once the database has answered.
  claim before keeper.decide(situation) {
    last look returned some(seen)
      and identical(situation, seen)
      and after Sleepers.wake_database(_) returned _ { look called }
  }

  claim before look(settings, answered) {
    identical(settings, config) and answered == last_answered
  }

  // The app is woken unless there's no report or no need, or one of these stops it.
  claim if fails {
    last keeper.decide returned :cannot_pay
      or Store.schedule failed _
      or Sleepers.wake_database failed _
      or Sleepers.wake_app failed _
  }

  claim if succeeds and result is none {
    last look returned none or last keeper.decide returned :not_needed
  }

  // The next request is only put off by one that the app answered, and it's dated by its decision.
  claim if succeeds and result is some(minute) {
    Sleepers.wake_app returned _
      and last keeper.decide(situation) returned _
      and minute == situation.now
  }

  // The log only says that the app is awake once it is.
  claim before Log.line(_) { Sleepers.wake_app returned _ }

  _ = try reason_to_send(try look(config, last_answered))
  targets.wake_database()

  // That may have taken a minute, in which a visitor came or the allowance ran low.
  situation = try look(config, last_answered)
  reason = try reason_to_send(situation)
  targets.wake_app() catch e {
    Board.record_request(situation.now, has_failed: true)
    fail e
  }

  Board.record_request(situation.now, has_failed: false)
  Log.line("kept the app awake for {reason}")
  situation.now
}

// Returns none until the host has reported the usage. The schedule and the hours are read afresh,
// so reservations and quiet hours are respected even before the plan has caught up with them.
fn look(config: Config, last_answered: Minute?) -> Situation? {
  claim if succeeds and result is none { last Board.usage returned none }

  // The time is the clock's, and the usage is the latest report, corrected for that same time.
  claim if succeeds and result is some(seen) {
    last Clock.now returned date
      and seen.now == date.seconds().floor_div(60)
      and last Clock.monotonic returned tick
      and last Board.usage returned some(received)
      and seen.usage == received.corrected(Clocks { date, tick })
  }

  claim if succeeds and result is some(seen) {
    last Store.schedule(source) returned schedule
      and identical(source, config.store)
      and seen.scheduled == schedule.demos
  }

  claim if succeeds and result is some(seen) {
    last Board.plan returned current
      and identical(seen.plan, current)
      and last Board.history returned past
      and seen.last_visitor == past.visitors.last
      and seen.last_answered == last_answered
      and seen.sleep_after == config.sleep_after
  }

  // The hours are the saved ones. If those can't be read, it's a quiet minute.
  claim if succeeds and result is some(seen) {
    identical(seen.zone, config.zone)
      and ((last Store.hours(source) returned saved
          and identical(source, config.store)
          and seen.hours == saved)
        or (Store.hours failed _ and terms.is_quiet(seen.hours, seen.zone, seen.now)))
  }

  scheduled = config.store.schedule().demos
  hours = config.store.hours() catch _ { weekly.always_quiet() }
  clocks = Clocks.read()
  Situation {
    now: minutes.of(clocks.date),
    sleep_after: config.sleep_after,
    usage: try Board.usage()?.corrected(clocks),
    plan: Board.plan(),
    scheduled,
    hours,
    zone: config.zone,
    last_visitor: Board.history().visitors.last,
    last_answered,
  }
}

fn reason_to_send(situation: Situation) -> LogLine? {
  match keeper.decide(situation) {
    :not_needed => none
    :cannot_pay => fail error.other("the allowance isn't known to have enough unreserved minutes")
    :send_for_plan => "likely visitors"
    :send_for_demo(index) => "the demonstration {situation.scheduled[index].name}"
  }
}
