// What the scenes in src/scenes/ share. A scene runs the real main on a simulated machine, and
// begins on Monday 2027-03-01, at 09:00 UTC.
import json
import server/scenarios {
  CommandResult, HostProcess, Peers, peer_address, read_file, run_command, wait, write_file,
}
import ./demos { Schedule }
import ./history { SavedHistory }
import ./samples { on }
import ./scenes/fake_services { Services }
import ./terms { counts_warning }

with scenarios
with Peers = Services {}

pub const berlin = "TZ=CET-1CEST,M3.5.0,M10.5.0/3"

// The caveat on a demonstration in a month that has no report.
pub const unchecked =
  "That month's allowance isn't known yet. The calendar will warn if it's too small.\n"

pub const office = "awake office --days mon-fri --from 09:00 --to 17:00"

pub type SecondOfMinute = Int where 0 <= it <= 59

// ## Running the program

pub fn scene(story: fn()) {
  variables: [Str] = [
    "HOST_URL={peer_address("host")}",
    "HOST_TOKEN=placeholder-token",
    "DATABASE_WAKE_URL={peer_address("database")}",
    "DATABASE_TOKEN=placeholder-key",
    "APP_URL={peer_address("app")}",
  ]
  scenarios.run(main, autostart: false, settings: variables, story)
}

// Lets time pass in steps that are short enough for the worker to miss no turn.
pub fn pass(count: Int) {
  for _ in 0..count { wait(1m) }
}

pub fn stop(process: HostProcess) {
  process.signal(:term)
  expect process.wait_for_exit(5s) == 0
}

pub fn expect_refusal(command: Str, reason: Str) {
  run = run_command(command)
  expect run.exit_code == 1 and run.stdout == "" and run.stderr.contains(reason)
}

pub fn expect_output(command: Str, stdout: Str) {
  expect run_command(command) == CommandResult { stdout }
}

pub fn reserve_today(time: Str, length: Int) {
  expect run_command("reserve viva --at 2027-03-01T{time} --minutes {length}").exit_code == 0
}

// Visitors have come at 09:40 on each of the last seven days, so 09:00 to 10:30 is worth planning.
pub fn add_morning_habit() {
  for day in -6..=0 { Peers.add_visit(on(day, 9, 40)) }
}

// ## The data folder

// Saves a report on the host's month, with this many minutes left.
pub fn write_usage(left: u32, as_of: Minute = on(1, 9)) {
  usage = Usage { ..samples.usage_with(left, as_of), month: Peers.month }
  write_file("data/usage.json", json.encode(usage))
}

// Saves a history with no visits, which the worker goes on counting from that minute.
pub fn write_counts_until(counted_until: Minute) {
  write_file("data/history.json", json.encode(SavedHistory { counted_until }))
}

// Saves a schedule of one demonstration, even one that `reserve` would refuse.
pub fn write_demo(start: Minute, length: Size) {
  write_file("data/demos.json", json.encode(Schedule { demos: [samples.demo_at(start, length)] }))
}

pub fn saved_page() -> Text {
  read_file("data/calendar.html") else panic("the worker has drawn its page")
}

pub fn saved_history() -> SavedHistory {
  json.decode<SavedHistory>(read_file("data/history.json") else "")
}

pub fn arrivals() -> Int {
  saved_history().visitors.tallies.values().sum(tally => Int(tally.arrivals))
}

// Expects that the command and the page both have the warning about counts, or that neither has.
pub fn expect_counts_warning(is_due: Bool) {
  run = run_command("calendar")
  expect run.exit_code == 0 and run.stdout.contains(counts_warning) == is_due
  expect saved_page().contains("<li>{counts_warning}</li>") == is_due
}
