// wakeful spends a small monthly allowance of hosting hours on keeping an app awake. README.md
// describes the commands and their settings.
import cli
import error
import io
import sockets
import zone { Zone }
import ./allowance { SleepAfter, Usage }
import ./calendar
import ./config { Config }
import ./hosting { Hosting }
import ./sleepers { Sleepers }
import ./demos { Demo, Length, Refusal, Schedule }
import ./minutes { Minute, Span }
import ./planner
import ./store { Store }
import ./terms
import ./waking
import ./warnings
import ./weekly { Entry, Hours, Periods }
import ./worker

// Apart from the polls, every request goes through `wake_if_due`, whose claims say when it may.
claim never uses Sleepers.wake_database except [waking.wake_if_due]
claim never uses Sleepers.wake_app except [waking.wake_if_due]

claim never uses sleepers.ping except [Sleepers.wake_app, Sleepers.wake_database]
claim never uses network except [Hosting.usage, Hosting.counts, sleepers.ping]

// Only these three commands change the schedule.
claim never uses Store.change_schedule except [reserve, extend, cancel]

// And only these change the weekly hours.
claim never uses Store.change_hours except [save_hours, drop_hours]

// Keeps an app awake when visitors are likeliest, and saves enough hours for demonstrations.
data Options { command: Command }

type Command =
  | run                                 // run the worker until it's stopped
  | calendar                            // show the plan and the slow starts avoided
  | reserve(name: demos.Name, Reserve)  // reserve minutes for a demonstration
  | extend(name: Text, Extend)          // move a demonstration's end later
  | cancel(name: Text)                  // give a demonstration's minutes back
  | awake(name: demos.Name, Periods)    // keep the app awake at these times each week
  | quiet(name: demos.Name, Periods)    // wake nothing at these times, except for a demonstration
  | hours                               // list the awake and quiet hours
  | drop(name: Text)                    // remove awake or quiet hours

data Reserve {
  at: Text,         // when it starts, such as "2027-03-04 14:00"
  minutes: Length,  // how long it lasts
}

data Extend {
  minutes: Length,  // how much later it ends
}

Options is cli.Cli { command as "COMMAND" }
Reserve is cli.Cli { at as "--at TIME" }
Extend is cli.Cli

// A time with no offset is local.
fn parse_start(text: Str, local: Zone) -> Moment {
  parsed = zone.parse_iso8601(text) else fail error.other("--at must be like 2027-03-04T14:00")
  :unique(start) = parsed.moment_in(local)
    else fail error.other("the clocks change at that time, so add an offset such as +01:00")
  start
}

fn format_time(minute: Minute, local: Zone) -> Text {
  proved require terms.can_be_printed(minute)

  local.format("%a %-d %b %Y %H:%M %Z", minutes.moment(minute))
}

data Confirmation { done: Text = "", caveat: Text? = none }

// Prints what `change` returns, but only once the schedule that it leaves has been saved.
fn change_and_confirm<E>(store: Store, change: fn(edit Schedule) -> Confirmation fails E) {
  var reply = Confirmation {}
  _ = store.change_schedule(schedule => reply = change(edit schedule))
  Console.print(reply.done)
  if reply.caveat is some(line) { Console.print(line) }
}

fn reserve(config: Config, name: demos.Name, request: Reserve) {
  // What was asked for is judged by the clock, the saved report and the setting.
  claim before Schedule.reserve(_, demo, report, now, sleep_after) {
    demo.name == name
      and last parse_start returned asked
      and demo.span.start == asked.seconds().floor_div(60)
      and demo.span.end == demo.span.start + request.minutes
      and last Store.usage returned usage
      and report == usage
      and any Clock.now returned date { now == date.seconds().floor_div(60) }
      and sleep_after == config.sleep_after
  }

  // Nothing is confirmed until it has been accepted and saved.
  claim before Console.print(_) { Schedule.reserve returned _ and io.update returned _ }

  // Any caveat is printed, and it's about the schedule that was saved, judged by the same facts.
  claim before caveat(schedule, span, report, now, sleep_after) {
    any Schedule.reserve(left, demo, judged_by, judged_at, _) returned _ {
      schedule == left and span == demo.span and report == judged_by and now == judged_at
    } and sleep_after == config.sleep_after
  }

  claim if succeeds {
    last caveat returned said and if said is some(line) { Console.print(line) called }
  }

  start = minutes.of(parse_start(request.at, config.zone))
  span = Span { start, end: start + request.minutes }
  if not minutes.is_dated(span) { fail Refusal.outside_years }

  now = minutes.of(Clock.now())
  report = config.store.usage()
  change_and_confirm(config.store, schedule => {
    schedule.reserve(Demo { name, span }, report, now, config.sleep_after)
    shown = format_time(start, config.zone)
    Confirmation {
      done: "Reserved {request.minutes.with_noun("minute", "minutes")} for {name}, from {shown}.",
      caveat: caveat(schedule, span, report, now, config.sleep_after),
    }
  })
}

fn extend(config: Config, name: Str, extra: Length) {
  // What was asked for is judged by the clock, the saved report and the setting.
  claim before Schedule.extend(_, named, added, report, now, sleep_after) {
    named == name
      and added == extra
      and last Store.usage returned usage
      and report == usage
      and last Clock.now returned date
      and now == date.seconds().floor_div(60)
      and sleep_after == config.sleep_after
  }

  // Nothing is confirmed until it has been accepted and saved.
  claim before Console.print(_) { Schedule.extend returned _ and io.update returned _ }

  // Any caveat is printed, and it's about the longer demonstration, judged by the same facts.
  claim before caveat(schedule, span, report, now, sleep_after) {
    any Schedule.extend(left, _, _, judged_by, judged_at, _) returned longer {
      schedule == left and span == longer and report == judged_by and now == judged_at
    } and sleep_after == config.sleep_after
  }

  claim if succeeds {
    last caveat returned said and if said is some(line) { Console.print(line) called }
  }

  report = config.store.usage()
  change_and_confirm(config.store, schedule => {
    // Unlike `reserve`, this finds a demonstration by its name. While it waited for its turn, that
    // one may have ended and given the name up, so it reads the clock only now.
    now = minutes.of(Clock.now())
    span = schedule.extend(name, extra, report, now, config.sleep_after)
    shown = format_time(span.end, config.zone)
    Confirmation {
      done: "Extended {name} by {extra.with_noun("minute", "minutes")}, until {shown}.",
      caveat: caveat(schedule, span, report, now, config.sleep_after),
    }
  })
}

// What still stands between an accepted reservation or extension and the worker's paying for it.
fn caveat(
  saved: Schedule,
  span: Span,
  report: Usage?,
  now: Minute,
  sleep_after: SleepAfter,
) -> Str? {
  claim (result is none)
    == (report is some(usage)
      and span.end <= usage.month.end
      and terms.are_covered(saved.demos, usage, now, sleep_after))

  unknown = "That month's allowance isn't known yet. The calendar will warn if it's too small."
  usage = report else return unknown
  if span.end > usage.month.end { return unknown }
  match saved.outlook(usage, now, sleep_after) {
    :covered => none
    :month_unknown => unknown
    :needs_newer_report | :short(_) =>
      "The worker needs a newer report from the host before it can pay for every demonstration."
  }
}

fn cancel(config: Config, name: Str) {
  claim before Console.print(_) { Schedule.cancel(_, name) returned _ and io.update returned _ }

  now = minutes.of(Clock.now())
  _ = config.store.change_schedule(schedule => schedule.cancel(name, now))
  Console.print("Canceled {name}.")
}

fn save_hours(config: Config, entry: Entry) {
  // Nothing is confirmed until it has been accepted and saved.
  claim before Console.print(_) { Hours.add(_, entry) returned _ and io.update returned _ }

  now = minutes.of(Clock.now())
  saved = config.store.change_hours(hours => hours.add(entry, config.zone, now))
  Console.print("Saved {entry.line()}.")
  if entry.kind == :awake {
    // The hours are saved, so a failure here mustn't look like a refusal.
    warn_if_uncovered(config, saved) catch e { Log.line("can't check the allowance: {e}") }
  }
}

fn warn_if_uncovered(config: Config, saved: Hours) {
  facts = planner.plan_from_files(config, just_saved: saved) else return
  if warnings.about_hours(facts) is some(warning) { Console.print(warning.line()) }
}

fn list_hours(config: Config) {
  current = config.store.hours().current(config.zone, minutes.of(Clock.now()))
  if current.entries.is_empty() { Console.print("No hours are set.") }
  for entry in current.entries { Console.print(entry.line()) }
}

fn drop_hours(config: Config, name: Str) {
  claim before Console.print(_) { Hours.remove(_, name) returned _ and io.update returned _ }

  now = minutes.of(Clock.now())
  _ = config.store.change_hours(hours => hours.remove(name, config.zone, now))
  Console.print("Dropped {name}.")
}

fn show_calendar(config: Config) {
  facts = planner.plan_from_files(config, just_saved: none)
    else fail error.other("there's no calendar until `wakeful run` has heard from the host")
  Console.print(calendar.make(facts).text())
}

fn main() -> u8 {
  options = cli.read<Options>("wakeful") catch e { return cli.report(e) }
  loaded = config.load()
  match options.command {
    :run => _ = sockets.until_signal([:int, :term], 5s, () => worker.run(loaded))
    :calendar => show_calendar(loaded)
    :reserve(name, request) => reserve(loaded, name, request)
    :extend(name, request) => extend(loaded, name, request.minutes)
    :cancel(name) => cancel(loaded, name)
    :awake(name, periods) => save_hours(loaded, Entry { name, kind: :awake, periods })
    :quiet(name, periods) => save_hours(loaded, Entry { name, kind: :quiet, periods })
    :hours => list_hours(loaded)
    :drop(name) => drop_hours(loaded, name)
  }

  0
}
