// Starts the worker's tasks, and replans. Each task runs by itself, so one that's waiting for a
// slow service doesn't hold up the others. A failure is logged, and the task tries again at its
// second in jobs.stet, or at once if a try at waking has run into another minute.
import error
import tasks
import ./board { Board, Latest }
import ./calendar { Calendar }
import ./clocks { Clocks, Received }
import ./config { Config }
import ./hosting
import ./jobs { log_problem }
import ./minutes
import ./page
import ./planner { Facts }
import ./polls
import ./sleepers
import ./store { Store }
import ./terms
import ./waking
import ./weekly { Hours }

// How long the first turn waits for weeks of counts. The next poll goes on from where this one got.
const first_count_limit = 10s

// Runs until it's canceled.
pub fn run(config: Config) {
  host = hosting.connect()
  targets = sleepers.connect()
  _lock = config.store.lock_for_worker()
  past = config.store.history(config.sleep_after)
  received = config.store.usage().map(usage => Received(usage))
  promised = config.store.promise(config.sleep_after)

  with Board = Latest(received, past, promised) {
    _ = tasks.all(
      () => polls.poll_usage(config, host),
      () => tasks.limit_waits(first_count_limit, () => polls.poll_visits(config, host)),
    )
    replan(config)

    _ = tasks.all(
      () => waking.keep_awake(config, targets),
      () => while jobs.wait_for(:replan) { replan(config) },
      () => while jobs.wait_for(:poll) { polls.poll_usage(config, host) },
      () => while jobs.wait_for(:poll) { polls.poll_visits(config, host) },
    )
  }
}

fn replan(config: Config) {
  // An old page could promise what the worker has stopped doing.
  claim Store.save_page called

  // Every page says if the counts are behind, even one that has no plan.
  claim before page.render(drawn) {
    last Board.history returned past
      and last Clock.now returned date
      and terms.is_frank_about_counts(
        drawn.summary,
        past.counted_until,
        date.seconds().floor_div(60),
      )
  }

  // Demonstrations go on without the hours, so the page still shows them and their warnings.
  var hours_problem: Text? = none
  hours = config.store.hours() catch e {
    log_problem("can't read the saved hours: {e}")
    hours_problem = "{e}"
    weekly.always_quiet()
  }

  shown = renew_plan(config, hours, hours_problem) catch e {
    log_problem("can't plan: {e}")
    calendar.without_plan("{e}", hours_problem, Board.history(), minutes.of(Clock.now()))
  }

  config.store.save_page(page.render(shown)) catch e { log_problem("can't save the calendar: {e}") }
}

fn renew_plan(config: Config, hours: Hours, hours_problem: Text?) -> Calendar {
  usage = Board.usage()?.corrected(Clocks.read())
    else fail error.other("there's no usage report from the host")
  facts = planner.plan_month(config, usage, Board.history(), hours, Board.promise())
  promised = facts.plan.promise(facts.now, config.sleep_after)
  Board.set_plan(facts.plan, promised)
  config.store.save_promise(promised) catch e { log_problem("can't save the promise: {e}") }
  calendar.make(Facts { ..facts, hours_problem })
}
