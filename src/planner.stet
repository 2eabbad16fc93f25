// Plans the rest of the month. The worker and the commands both do so here, so that they plan
// alike.
import zone { Zone }
import ./allowance { Usage }
import ./config { Config }
import ./demos { Schedule }
import ./history { History }
import ./minutes { Minute }
import ./pattern
import ./plan { Inputs, Plan }
import ./promise { Promise }
import ./store { Store }
import ./terms
import ./weekly { Hours }

// A plan and what it was made from, which is all that a calendar needs.
pub data Facts {
  now: Minute,
  zone: Zone,
  usage: Usage,
  past: History,  // which also gives the plan's SLEEP_AFTER_MINUTES
  schedule: Schedule,
  hours: Hours,                 // just the entries that aren't over
  hours_problem: Text? = none,  // why the saved hours can't be read
  plan: Plan,
}

// The minutes that this month still has to save for demonstrations.
pub fn Facts.reserved(self) -> Int {
  @usage.reserved(demos.holds(@schedule.demos, @past.sleep_after), @now, @past.sleep_after)
}

// Reads the schedule and the clock, and learns the pattern afresh.
pub fn plan_month(
  config: Config,
  usage: Usage,
  past: History,
  saved: Hours,
  promised: Promise,
) -> Facts {
  require past.sleep_after == config.sleep_after

  claim if succeeds {
    last Store.schedule returned schedule
      and result.schedule == schedule
      and last Clock.now returned date
      and result.now == date.seconds().floor_div(60)
      and result.usage == usage
      and identical(result.past, past)
      and result.past.sleep_after == config.sleep_after
  }

  // The plan has every minute that these hours want in this zone, or says that it hasn't.
  claim if succeeds and result.plan.first_unplanned is none {
    every minute in max(result.now, usage.month.start)..usage.month.end - (config.sleep_after + 3) {
      if terms.is_wanted(saved, config.zone, result.schedule.demos, minute) {
        result.plan.has(minute)
      }
    }
  }

  schedule = config.store.schedule()
  now = minutes.of(Clock.now())
  traffic = pattern.learn(past, config.zone)
  current = plan.make(Inputs {
    now,
    sleep_after: config.sleep_after,
    usage,
    scheduled: schedule.demos,
    traffic,
    hours: saved,
    promised,
    last_own: past.last_own,
  })

  Facts {
    now,
    zone: config.zone,
    usage,
    past,
    schedule,
    hours: saved.current(config.zone, now),
    plan: current,
  }
}

// Plans from the data folder, as the commands do. Returns none if it has no report. `just_saved` is
// the hours, if the command has them already.
pub fn plan_from_files(config: Config, just_saved: Hours?) -> Facts? {
  usage = try config.store.usage()
  past = config.store.history(config.sleep_after)
  hours = just_saved else config.store.hours()
  plan_month(config, usage, past, hours, config.store.promise(config.sleep_after))
}
