// Keeping the periods that were promised, or that the app has been woken for.
import json
import server/scenarios {
  HostProcess, Peers, move_clock, read_file, run_command, start_command, wait, write_file,
}
import ../main {
  add_morning_habit, expect_output, pass, saved_page, scene, stop, write_demo, write_usage,
}
import ../minutes { Minute, Span }
import ../samples { on }
import ../weekly { Hours }
import ./fake_services { Services }

with scenarios
with Peers = Services {}

// A time on Friday 8 January 2027, or that many days from it.
fn friday(hour: Int, minute: Int = 0, days: Int = 0) -> Minute { on(days - 51, hour, minute) }

// Moves to 15:54 that day, with this many minutes left of January.
fn go_to_friday(left: Int) {
  move_clock(1m * (friday(15, 54) - on(1, 9)))
  Peers.month = Span { start: friday(0, days: -7), end: friday(0, days: 24) }
  Peers.allowance = Peers.used(friday(15, 54)) + left
}

fn start_on_friday(left: Int) -> HostProcess {
  go_to_friday(left)
  process = start_command("run")
  wait(30s)
  process
}

// The 48 cells of that day.
fn calendar_cells(shown: Str) -> Text {
  (_, some(row)) = shown.cut_text("\nFri  8 Jan  ") else panic("the calendar has that day")
  row[..48]
}

fn page_cells() -> Text {
  page = saved_page()
  (_, some(drawn)) = page.cut_text(">Fri  8 Jan</th>") else panic("the page has that day")
  drawn.split_text("</td>").list()[..48].map(cell => cell.last_bytes(1)).join("")
}

// Expects the calendar and the page to have the same cells, and returns them.
fn friday_cells(shown: Str) -> Text {
  expect page_cells() == calendar_cells(shown)
  page_cells()
}

fn is_awake(minute: Minute, sleep_after: Int = 15) -> Bool {
  Peers.pings().any(sent => sent <= minute < sent + sleep_after)
}

const lab = "awake lab --days fri --from 16:00 --to 16:30 --until 2027-01-08"
const lab_saved = "Saved lab: awake Fri 16:00 to 16:30, until 2027-01-08.\n"

test "awake hours that only just fit are kept once the app has been woken for them" {
  left = each(51, 52, 53)
  scene(() => {
    Peers.billed = 15
    process = start_on_friday(left)
    expect_output(lab, lab_saved)
    pass(7)
    shown = run_command("calendar").stdout
    expect shown.contains("Awake hours: 29 min planned of 29 min\n")
      and not shown.contains("Warning")
    expect friday_cells(shown)[32..34] == "#."

    pass(45)
    expect Peers.pings() == [friday(15, 57), friday(16, 9), friday(16, 21)]
    stop(process)
  })
}

test "awake hours that are a minute short get the warning" {
  scene(() => {
    process = start_on_friday(50)
    warning = "Warning: the allowance can't cover the awake hours from Fri 8 Jan 16:00 UTC.\n"
    expect_output(lab, lab_saved + warning)
    stop(process)
  })
}

fn add_friday_habit() {
  for week in 1..=4 { Peers.add_visit(friday(16, 35, days: -7 * week)) }
  for week in 0..3 { Peers.add_visit(friday(10, 5, days: -4 - 7 * week)) }
}

test "a learned period is kept once the app has been woken for it" {
  left = each(333, 327, 320)
  scene(() => {
    Peers.billed = 15
    add_friday_habit()
    process = start_on_friday(left)
    expect friday_cells(run_command("calendar").stdout)[32..34] == "##"
    pass(7)
    expect friday_cells(run_command("calendar").stdout)[32..34] == "##"

    pass(60)
    for minute in friday(15, 57)..friday(17) { expect is_awake(minute) }
    stop(process)
  })
}

// The fewest minutes with which the calendar gives no warning.
fn least_that_covers(setting: Str) -> Int {
  var low = 0, high = 4000
  while low < high {
    middle = (low + high) / 2
    write_usage(u32(middle), as_of: friday(15, 54))
    if run_command("{setting} calendar").stdout.contains("Warning: ") {
      low = middle + 1
    } else {
      high = middle
    }
  }

  low
}

type Idle = Int where 5 <= it <= 45
type Evening = Int where 0 <= it < 100  // minutes after 15:55

// The calendar as it would be if the saved promise were this one.
fn calendar_from(promise: Str, setting: Str) -> Text {
  for name in ["usage.json", "history.json", "demos.json", "hours.json"] {
    if read_file("data/{name}") is some(saved) { write_file("earlier/{name}", saved) }
  }

  write_file("earlier/promise.json", promise)
  run_command("{setting} DATA=earlier calendar").stdout
}

// The app checks each request against what has truly been used.
fn expect_promises_kept(
  sleep_after: Idle,
  is_wanted: [Bool; 3],  // each half hour from 16:00
  habits: [Evening?; 2],
  demo_after: Evening?,
  spare: u8,
  restart_after: Evening,
) {
  setting = "SLEEP_AFTER_MINUTES={sleep_after}"
  scene(() => {
    Peers.billed = sleep_after + 1
    for later in habits.filter_map(habit => habit) {
      for week in 1..=4 { Peers.add_visit(friday(15, 55 + later, days: -7 * week)) }
    }

    // The visits are counted by a run that has no minutes to spend.
    go_to_friday(0)
    var process = start_command("{setting} run")
    wait(5s)
    stop(process)

    var hours = Hours {}
    for at, (from, to) in [("16:00", "16:30"), ("16:30", "17:00"), ("17:00", "17:30")] {
      if is_wanted[at] {
        hours.entries.push(samples.entry(:awake, "fri", from, to, "2027-01-08"))
      }
    }

    write_file("data/hours.json", json.encode(hours))
    if demo_after is some(later) { write_demo(friday(16, later), 10) }

    Peers.allowance += least_that_covers(setting) + spare
    process = start_command("{setting} run")
    wait(25s)

    var promised = Set<Minute>()
    for now in friday(15, 55)..friday(17, 35) {
      if now == friday(15, 55 + restart_after) {
        process.signal(:kill)
        wait(1s)
        process = start_command("{setting} run")
      }

      wait(minutes.moment(now) + 10s - Clock.now())
      earlier = read_file("data/promise.json") else panic("the worker has planned")
      wait(20s)
      shown = run_command("{setting} calendar").stdout
      expect not shown.contains("Warning: ")

      // The page was planned from the earlier promise, and `calendar` plans from the one that was
      // saved with it. That alone may make them differ, and only in half hours that aren't settled.
      (listed, drawn) = (calendar_cells(shown), page_cells())
      if listed != drawn {
        settled = (now + 4 - friday(0)) / 30
        expect listed[..=settled] == drawn[..=settled]
        expect calendar_cells(calendar_from(earlier, setting)) == drawn
      }

      if (now + 3) % 30 == 0 and listed[(now + 3 - friday(0)) / 30] == '#' { promised.add(now + 3) }
      if promised.has(now - now % 30) {
        expect listed[(now - friday(0)) / 30] == '#' and is_awake(now, sleep_after)
      }
    }

    stop(process)
  })
}

test "with nothing unforeseen, every promise is kept, even through a restart" (
  sleep_after: Idle,
  is_wanted: [Bool; 3],
  habits: [Evening?; 2],
  demo_after: Evening?,
  spare: u8,
  restart_after: Evening,
) {
  set_time_limit(120s)
  expect_promises_kept(sleep_after, is_wanted, habits, demo_after, spare, restart_after)
}

// At 16:56, the half hour from 17:00 is settled. Only then does the one after it fit, as part of
// its run.
test "promises are kept when the calendar has a later half hour that the page doesn't have yet" {
  expect_promises_kept(25, [true, true, false], [some(0), some(95)], none, 2, 0)
}

test "a period that has begun gives way to awake hours, and to a demonstration" {
  command = each(
    "awake lab --days sat --from 09:00 --to 11:30 --until 2027-01-09",
    "reserve viva --at 2027-01-09T09:00 --minutes 100",
  )
  scene(() => {
    add_friday_habit()
    process = start_on_friday(333)
    pass(7)
    run = run_command(command)
    expect run.exit_code == 0 and run.stdout.lines().size == 1
    pass(20)
    expect Peers.pings() == [friday(15, 57)]
    stop(process)
  })
}

test "a damaged promise is reported, and stops neither the calendar nor the worker" {
  scene(() => {
    write_usage(6000)
    write_file("data/promise.json", "oops")
    run = run_command("calendar")
    expect run.exit_code == 0 and run.stderr.contains("is damaged")

    add_morning_habit()
    process = start_command("run")
    pass(1)
    expect Peers.pings() == [on(1, 9)] and run_command("calendar").stderr == ""
    stop(process)
  })
}
