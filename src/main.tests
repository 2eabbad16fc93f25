// These tests run the real main on a simulated machine. Each begins on Monday 2027-03-01, at 09:00
// UTC.
import json
import sim
import server/scenarios {
  Behavior, CommandResult, HostProcess, PeerResponse, Peers, check_all_or_nothing, check_concurrent,
  peer_address, move_clock, read_file, run_command, set_peer, set_peer_behavior, start_command,
  wait, write_file,
}
import ./demos { Schedule }
import ./fake_services { Services }
import ./history { History }
import ./samples { on }
import ./terms { counts_warning }

with scenarios
with Peers = Services {}

pub const berlin = "TZ=CET-1CEST,M3.5.0,M10.5.0/3"

pub const unchecked =
  "That month's allowance isn't known yet. The calendar will warn if it's too small.\n"

pub const office = "awake office --days mon-fri --from 09:00 --to 17:00"

pub type SecondOfMinute = Int where 0 <= it <= 59

// ## Running the program

pub fn scene(story: fn()) {
  variables: [Str] = [
    "HOST_URL={peer_address("host")}",
    "HOST_TOKEN=placeholder-token",
    "DATABASE_WAKE_URL={peer_address("database")}",
    "DATABASE_TOKEN=placeholder-key",
    "APP_URL={peer_address("app")}",
  ]
  scenarios.run(main, autostart: false, settings: variables, story)
}

// Lets time pass in steps that are short enough for the worker to miss no turn.
pub fn pass(count: Int) {
  for _ in 0..count { wait(1m) }
}

pub fn stop(process: HostProcess) {
  process.signal(:term)
  expect process.wait_for_exit(5s) == 0
}

pub fn expect_refusal(command: Str, reason: Str) {
  run = run_command(command)
  expect run.exit_code == 1 and run.stderr.contains(reason)
}

pub fn expect_output(command: Str, stdout: Str) {
  expect run_command(command) == CommandResult { stdout }
}

pub fn reserve_today(time: Str, length: Int) {
  expect run_command("reserve viva --at 2027-03-01T{time} --minutes {length}").exit_code == 0
}

// Visitors have come at 09:40 on each of the last seven days, so 09:00 to 10:30 is worth planning.
pub fn add_morning_habit() {
  for day in -6..=0 { Peers.add_visit(on(day, 9, 40)) }
}

// ## The data folder

// Saves a report on the host's month, with this many minutes left.
pub fn write_usage(left: u32, as_of: Minute = on(1, 9)) {
  usage = Usage { ..samples.usage_with(left, as_of), month: Peers.month }
  write_file("data/usage.json", json.encode(usage))
}

// Saves a history with no visits, which the worker goes on counting from that minute.
pub fn write_counts_until(counted_until: Minute) {
  write_file("data/history.json", json.encode(History { counted_until }))
}

// Saves a schedule of one demonstration, even one that `reserve` would refuse.
pub fn write_demo(start: Minute, length: Size) {
  write_file("data/demos.json", json.encode(Schedule { demos: [samples.demo_at(start, length)] }))
}

pub fn saved_page() -> Text {
  read_file("data/calendar.html") else panic("the worker has drawn its page")
}

pub fn saved_history() -> History { json.decode<History>(read_file("data/history.json") else "") }

pub fn arrivals() -> Int {
  saved_history().visitors.tallies.values().sum(tally => Int(tally.arrivals))
}

// Expects that the command and the page both have the warning about counts, or that neither has.
pub fn expect_counts_warning(is_due: Bool) {
  run = run_command("calendar")
  expect run.exit_code == 0 and run.stdout.contains(counts_warning) == is_due
  expect saved_page().contains("<li>{counts_warning}</li>") == is_due
}

// One visit comes after a spell with the wrong date, and any earlier run has counted two before it.
fn count_visits_despite(days_ahead: Int, is_first_run: Bool) {
  scene(() => {
    Peers.add_visit(on(1, 9, 3))
    if not is_first_run {
      for minute in [on(-30, 3), on(-2, 3)] { Peers.add_visit(minute) }
      earlier = start_command("run")
      pass(1)
      stop(earlier)
    }

    move_clock(24h * days_ahead)
    Peers.ahead = -days_ahead * minutes.day
    process = start_command("run")
    pass(2)
    move_clock(24h * -days_ahead)
    Peers.ahead = 0
    pass(4)
    expect arrivals() == if is_first_run { 1 } else { 3 }
    stop(process)
  })
}

test "a first run with the wrong year doesn't stop the counting" { count_visits_despite(365, true) }

test "a spell with the wrong month doesn't erase the history" { count_visits_despite(28, false) }

type DaysOff = Int where -400 <= it <= 400

test "no wrong date outlasts its spell" (days_ahead: DaysOff, is_first_run: Bool) {
  count_visits_despite(days_ahead, is_first_run)
}

test "only one worker runs at a time" {
  scene(() => {
    process = start_command("run")
    wait(1s)
    expect_refusal("run", "another worker")
    stop(process)
  })
}

// ## Keeping awake

test "requests fill the gaps that visitors leave, and never count as visits" {
  scene(() => {
    add_morning_habit()
    for minute in [20, 30] { Peers.add_visit(on(1, 9, minute)) }
    process = start_command("run")
    pass(45)
    expect Peers.pings() == [on(1, 9), on(1, 9, 12), on(1, 9, 42)]
    expect arrivals() == 8 and saved_history().avoided == Map.of_pairs([(on(1, 9), u32(1))])
    stop(process)
  })
}

test "a demonstration that's reserved while the worker runs is kept awake" {
  scene(() => {
    process = start_command("run")
    pass(2)
    reserve_today("09:10", 20)
    pass(32)
    expect Peers.pings() == [on(1, 9, 7), on(1, 9, 19)] and arrivals() == 0
    expect process.stderr().contains("kept the app awake for the demonstration viva")
    stop(process)
  })
}

test "a worker that starts during a demonstration wakes the app at once" {
  scene(() => {
    reserve_today("09:00", 30)
    wait(20s)
    process = start_command("run")
    wait(10s)
    expect Peers.pings() == [on(1, 9)]
    stop(process)
  })
}

test "five weeks of slow visit counts don't hold up a demonstration" {
  scene(() => {
    reserve_today("09:00", 30)
    Peers.counts_delay = 8s
    process = start_command("run")
    pass(1)
    expect Peers.pings() == [on(1, 9)]
    pass(6)
    expect saved_history().counted_until >= on(1, 9)
    stop(process)
  })
}

type PollDelay = Int where 0 <= it <= 15  // seconds, and a poll is given up after 10
type DaysStopped = Int where 0 <= it <= 40

test "however slow the host is, a saved report gets the app woken within half a minute" (
  usage_delay: PollDelay,
  counts_delay: PollDelay,
  stopped_for: DaysStopped,
) {
  scene(() => {
    write_usage(6000)
    write_counts_until(on(1 - stopped_for, 9))
    reserve_today("09:00", 30)
    Peers.usage_delay = 1s * usage_delay
    Peers.counts_delay = 1s * counts_delay
    process = start_command("run")
    wait(30s)
    expect Peers.pings() == [on(1, 9)]
    stop(process)
  })
}

test "a demonstration at the month's end is only accepted if its last request can be paid for" {
  (start, length, held) = each(
    (on(31, 23, 55), 4, 25),
    (on(31, 23, 55), 60, 26),
    (on(32, 0), 30, 21),  // It's in April, but the app is woken for it in March.
  )
  command = "reserve viva --at {minutes.moment(start)} --minutes {length}"
  scene(() => {
    now = on(31, 23, 50)
    move_clock(1m * (now - on(1, 9)))

    // The app may be awake until it's woken for the demonstration, which is a minute less each
    // minute.
    Peers.allowance = held + (start - 3 - now) - 1
    process = start_command("run")
    wait(30s)
    expect_refusal(command, "1 min short")

    pass(1)
    expect run_command(command).exit_code == 0
    Peers.allowance = held
    pass(7)
    expect Peers.pings() == [start - 3]
    stop(process)
  })
}

test "the app isn't woken until the database answers" {
  trouble: PeerResponse = each(:status(500), :status(401), :stall, :down)
  scene(() => {
    reserve_today("09:00", 30)
    set_peer("database", trouble)
    process = start_command("run")
    pass(3)
    expect Peers.pings() == [] and process.stderr().contains("the database didn't wake")
    set_peer("database", :ok)
    pass(2)
    expect Peers.pings().size == 1
    stop(process)
  })
}

test "a database that never answers is tried in each minute" {
  scene(() => {
    reserve_today("09:04", 30)
    Peers.database_delay = 24h
    process = start_command("run")
    pass(5)
    expect Peers.database_tries.map(at => minutes.of(at)) == [1, 2, 3, 4].map(at => on(1, 9, at))
    expect Peers.pings() == []
    stop(process)
  })
}

type WakeDelay = Int where 0 <= it <= 70  // seconds, and a request is given up after 60

test "however long a try takes to fail, the next begins in the next minute, or as soon as it ends" (
  began: SecondOfMinute,
  database_wait: WakeDelay,
  app_wait: WakeDelay?,  // none if it's the database that fails
) {
  scene(() => {
    write_counts_until(on(1, 9))
    reserve_today("09:00", 30)
    Peers.database_delay = 1s * database_wait
    Peers.database_status = if app_wait is none { 500 } else { 200 }
    Peers.app_delay = 1s * (app_wait else 0)
    Peers.app_statuses = List.filled(20, 503)
    wait(1s * began)
    process = start_command("run")
    pass(8)

    // Each request is given up after a minute.
    takes = if database_wait < 60 { 1s * (database_wait + min(app_wait else 0, 60)) } else { 1m }
    tries = Peers.database_tries
    expect 4 <= tries.size <= 10
    for at in 1..tries.size {
      failed = tries[at - 1] + takes
      expect tries[at] >= failed
      if minutes.of(failed) > minutes.of(tries[at - 1]) {
        expect tries[at] <= failed + 5s
      } else {
        expect minutes.of(tries[at]) <= minutes.of(failed) + 1
      }
    }

    stop(process)
  })
}

test "an app that fails to wake is tried again a minute later" {
  scene(() => {
    reserve_today("09:00", 30)
    set_peer("app", :status(503))
    process = start_command("run")
    pass(1)
    set_peer("app", :ok)
    pass(3)
    expect Peers.pings() == [on(1, 9, 1)] and process.stderr().contains("the app didn't wake")
    stop(process)
  })
}

fn refused(status: Int) -> Text {
  "can't keep the app awake: the app didn't wake: status {status}"
}

const kept_awake = "kept the app awake for the demonstration viva"

test "a redirect or a 429 doesn't mean that the app is awake" {
  scene(() => {
    reserve_today("09:00", 30)
    Peers.app_statuses = [301, 429, 204]
    wait(15s)
    process = start_command("run")
    pass(3)
    expect process.stderr().lines() == [refused(301), refused(429), kept_awake]
    pass(12)
    expect Peers.pings() == [on(1, 9), on(1, 9, 1), on(1, 9, 2), on(1, 9, 14)]
    stop(process)
  })
}

type Healthy = Int where 200 <= it <= 299
type Unhealthy = Int where 300 <= it <= 599
type Failures = List<Unhealthy> where 1 <= it.size <= 4

test "the app is tried each minute until a 2xx, and the log says which answer it gave" (
  failures: Failures,
  success: Healthy,
) {
  scene(() => {
    reserve_today("09:00", 30)
    Peers.app_statuses = failures.map(status => Int(status)) + [success]
    wait(15s)
    process = start_command("run")
    pass(6)
    expect process.stderr()
      == failures.map(status => "{refused(status)}\n").join("") + "{kept_awake}\n"
    expect Peers.pings() == List.filled_by(failures.size + 1, minute => on(1, 9, minute))
    stop(process)
  })
}

type Spare = Int where 16 <= it <= 26

// The app checks each request against what has truly been used.
test "trying again stops short of the allowance, and of a later demonstration's minutes" (
  status: Unhealthy,
  spare: Spare,
  has_later_demo: Bool,
  goes_silent: Bool,
) {
  scene(() => {
    reserve_today("09:00", 30)
    if has_later_demo {
      expect run_command("reserve fair --at 2027-03-20T10:00 --minutes 30").exit_code == 0
      Peers.untouchable = 3 + 30 + 18
    }

    Peers.allowance = Peers.untouchable + spare
    Peers.app_statuses = List.filled(30, Int(status))
    wait(15s)
    process = start_command("run")
    pass(1)
    if goes_silent { set_peer("host", :down) }
    pass(10)
    expect Peers.pings().size == max(spare - 17, 0)
    expect process.stderr().contains("enough unreserved minutes")
    stop(process)
  })
}

test "a request that was turned away avoids no slow start, even if the host counts it" {
  scene(() => {
    reserve_today("09:00", 30)
    Peers.app_statuses = List.filled(10, 429)
    Peers.add_visit(on(1, 9, 2))
    process = start_command("run")
    pass(4)
    expect run_command("calendar").stdout.contains("Slow starts this month: 0 avoided, 1 not")
    stop(process)
  })
}

type Early = Int where 1 <= it <= 17

test "a slow start is avoided exactly when a recent request got a 2xx" (
  are_healthy: [Bool; 4],
  visit_after: Early,
) {
  scene(() => {
    reserve_today("09:00", 30)
    statuses = are_healthy.map(is_healthy => if is_healthy { 204 } else { 301 })
    Peers.app_statuses = statuses + List.filled(20, 429)
    visit = on(1, 9, visit_after)
    Peers.add_visit(visit)
    process = start_command("run")
    pass(visit_after + 2)

    var was_awake = false
    for at, sent in Peers.pings() {
      if statuses.get(at) == 204 and sent < visit < sent + 15 { was_awake = true }
    }

    expect arrivals() == 1 and saved_history().avoided.size == if was_awake { 1 } else { 0 }
    stop(process)
  })
}

test "a visitor who comes while the database is waking makes the request unnecessary" {
  scene(() => {
    reserve_today("09:00", 30)
    Peers.database_delay = 55s
    wait(15s)  // So the next poll comes before the database answers.
    Peers.add_visit(on(1, 9))
    process = start_command("run")
    pass(3)
    expect Peers.database_ready.size == 1 and Peers.pings() == []
    stop(process)
  })
}

test "the second decision sees what changed while the database was waking" {
  change = each("nothing", "schedule", "usage", "time")
  scene(() => {
    reserve_today("09:00", if change == "time" { 1 } else { 30 })
    Peers.database_delay = 55s
    wait(15s)  // So the next poll comes before the database answers.
    process = start_command("run")
    wait(20s)
    if change == "schedule" { expect run_command("cancel viva").exit_code == 0 }
    if change == "usage" { Peers.allowance = 17 }
    pass(2)
    expect Peers.database_ready.size == 1
    expect Peers.pings().size == if change == "nothing" { 1 } else { 0 }
    stop(process)
  })
}

test "requests stop before the allowance does, even if the host goes silent and the worker restarts" {
  scene(() => {
    reserve_today("09:00", 120)
    Peers.allowance = 35
    first = start_command("run")
    pass(1)
    set_peer("host", :stall)
    pass(14)
    first.signal(:kill)
    pass(5)
    second = start_command("run")
    pass(10)
    expect Peers.pings() == [on(1, 9), on(1, 9, 12)]
    expect second.stderr().contains("enough unreserved minutes")
    stop(second)
  })
}

test "setting the clock back gives no extra minutes" {
  scene(() => {
    reserve_today("09:00", 120)
    Peers.allowance = 35
    process = start_command("run")
    pass(1)
    set_peer("host", :down)
    pass(4)
    move_clock(-10m)
    pass(20)

    // The second is really at 09:12. A third is due at 09:14 by the clock, when 21 minutes seem to
    // be left, but only 11 are.
    expect Peers.pings() == [on(1, 9), on(1, 9, 2)]
    expect process.stderr().contains("enough unreserved minutes")
    expect saved_page().contains("for the 24 min since")
    stop(process)
  })
}

test "setting the clock back doesn't let the app fall asleep during a demonstration" {
  scene(() => {
    reserve_today("08:00", 120)
    process = start_command("run")
    pass(5)
    move_clock(-30m)
    pass(8)
    expect Peers.pings() == [on(1, 9), on(1, 8, 42)]  // These are really 12 minutes apart.
    stop(process)
  })
}

test "a restart and the other commands know that the worker saw the clock set back" {
  scene(() => {
    Peers.allowance = 35
    first = start_command("run")
    pass(1)
    set_peer("host", :down)
    pass(19)
    move_clock(-20m)
    pass(1)
    expect_refusal("reserve viva --at 2027-03-01T09:01 --minutes 5", "for the 21 min since")
    stop(first)

    write_demo(on(1, 9), 30)
    second = start_command("run")
    pass(1)
    expect Peers.pings() == [] and second.stderr().contains("enough unreserved minutes")
    stop(second)
  })
}

// Visitors keep the app running for these minutes, while the worker's clock stands still.
fn lose_time(count: Size) {
  now = minutes.of(Clock.now()) + Peers.ahead
  for minute in now..now + count by 10 { Peers.add_visit(minute) }
  Peers.ahead += count
}

test "a machine that starts again with the time when it stopped gets no extra minutes" {
  scene(() => {
    Peers.allowance = 100
    first = start_command("run")
    pass(1)
    reserve_today("09:01", 30)
    stop(first)

    lose_time(360)
    second = start_command("run")
    pass(2)
    expect Peers.pings() == [] and second.stderr().contains("enough unreserved minutes")
    expect run_command("calendar").stdout.contains("Warning: the demonstrations need")
    stop(second)
  })
}

type Lost = Int where 2 <= it <= 300
type Mishap = stand_still(Lost) | set_back(Lost) | restart
type Mishaps = List<Mishap> where 1 <= it.size <= 4
type Small = Int where 10 <= it <= 120

// The app checks each request against what has truly been used.
test "however the clock falls behind, no request overspends while the host answers" (
  mishaps: Mishaps,
  allowance: Small,
) {
  scene(() => {
    Peers.allowance = allowance
    write_demo(on(0, 0), 3000)

    var process = start_command("run")
    pass(1)
    expect Peers.pings().size == if allowance >= 18 { 1 } else { 0 }

    for mishap in mishaps {
      match mishap {
        :stand_still(count) => lose_time(count)
        :set_back(count) => {
          move_clock(-1m * count)
          Peers.ahead += count
        }
        :restart => {
          stop(process)
          process = start_command("run")
        }
      }

      pass(13)  // By then another request is due.
    }

    stop(process)
  })
}

test "a saved report that's ahead of the clock pays for nothing" {
  scene(() => {
    Peers.allowance = 20
    write_usage(20, as_of: on(1, 11))
    write_demo(on(1, 9), 60)
    set_peer("host", :down)
    process = start_command("run")
    pass(30)
    expect Peers.pings() == [] and process.stderr().contains("ahead of this machine's clock")
    expect run_command("reserve b --at 2027-03-02T09:00 --minutes 5").stdout.ends_with(unchecked)
    stop(process)
  })
}

test "a reservation takes its minutes away from the plan" {
  scene(() => {
    add_morning_habit()
    process = start_command("run")
    pass(1)
    expect run_command("reserve fair --at 2027-03-20T00:00 --minutes 5900").exit_code == 0
    Peers.untouchable = 5900
    pass(20)
    expect Peers.pings() == [on(1, 9)]
    stop(process)
  })
}

test "the worker's last request doesn't spend the minutes of a reservation that follows it" {
  scene(() => {
    add_morning_habit()
    process = start_command("run")
    wait(30s)
    expect Peers.pings() == [on(1, 9)]

    // Reserve all that's left.
    Peers.allowance = 61
    pass(1)
    var length = 45
    while run_command("reserve viva --at 2027-03-01T09:30 --minutes {length}").exit_code != 0 {
      length -= 1
    }

    pass(70)
    for minute in on(1, 9, 30)..on(1, 9, 30 + length) {
      expect Peers.pings().any(sent => sent <= minute < sent + 15)
    }

    stop(process)
  })
}

test "nothing is sent without a usage report for this month, or with a damaged schedule" {
  trouble = each("no report", "old report", "damaged")
  scene(() => {
    expect run_command("reserve fair --at 2027-03-01T09:00 --minutes 44640").exit_code == 0
    if trouble == "no report" { set_peer("host", :down) }
    if trouble == "old report" { move_clock(24h * 30 + 15h) }
    if trouble == "damaged" { write_file("data/demos.json", "oops") }
    process = start_command("run")
    pass(2)
    expect Peers.database_ready == [] and Peers.pings() == []
    stop(process)
  })
}

test "whatever fails, the app's rules hold, and the worker can start again" {
  set_time_limit(120s)
  scene(() => {
    reserve_today("09:00", 60)
    Peers.allowance = 20
    write_counts_until(on(1, 8))
    simulate(() => {
      process = start_command("run")
      pass(4)
      process.signal(:kill)
    })

    again = start_command("run")
    pass(2)
    expect arrivals() == 0
    stop(again)
  })
}
