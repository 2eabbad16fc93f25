// Running with another SLEEP_AFTER_MINUTES, and changing it between runs.
import server/scenarios { Peers, read_file, run_command, start_command, wait, write_file }
import ../main { arrivals, expect_refusal, office, pass, reserve_today, scene, stop, write_usage }
import ../samples { on }
import ../terms { counts_warning }
import ./fake_services { Services }

with scenarios
with Peers = Services {}

test "SLEEP_AFTER_MINUTES sets what a demonstration holds, and how often the app is woken" {
  scene(() => {
    Peers.allowance = 66
    process = start_command("SLEEP_AFTER_MINUTES=30 run")
    wait(5s)
    command = "SLEEP_AFTER_MINUTES=30 reserve viva --at 2027-03-01T09:03"
    expect_refusal("{command} --minutes 31", "1 min short")
    expect run_command("{command} --minutes 30").exit_code == 0
    pass(35)
    expect Peers.pings() == [on(1, 9), on(1, 9, 27)]
    stop(process)
  })
}

// Runs the worker until it has caught up, and expects the calendar of a new folder that has the
// same demonstrations and hours.
fn expect_calendar_of_new_folder(setting: Str) {
  for name in ["demos.json", "hours.json"] {
    if read_file("data/{name}") is some(saved) { write_file("new/{name}", saved) }
  }

  running = ["data", "new"].map(folder => start_command("{setting} DATA={folder} run"))
  pass(2)
  for process in take running { stop(process) }

  shown = run_command("{setting} calendar")
  expect shown == run_command("{setting} DATA=new calendar")
  expect shown.exit_code == 0 and not shown.stdout.contains(counts_warning)
}

test "visits that were counted under another SLEEP_AFTER_MINUTES are counted again" {
  scene(() => {
    for minute in on(-34, 12)..on(1, 9) by 400 { Peers.add_visit(minute) }
    Peers.allowance = 125 * 60
    reserve_today("14:00", 45)
    process = start_command("run")
    pass(1)
    stop(process)

    saved = read_file("data/history.json")
    expect run_command("SLEEP_AFTER_MINUTES=60 calendar").stdout.contains(counts_warning)
    expect not run_command("calendar").stdout.contains(counts_warning)
    expect read_file("data/history.json") == saved
    expect_calendar_of_new_folder("SLEEP_AFTER_MINUTES=60")
  })
}

test "the worker saves its counts with their setting, as earlier versions did" {
  scene(() => {
    Peers.add_visit(on(1, 3, 10))
    process = start_command("SLEEP_AFTER_MINUTES=20 run")
    wait(30s)
    stop(process)
    expect read_file("data/history.json")
      == `{"counted_until":30064860,"visitors":{"last":30064510,"tallies":[[30064500,{"arrivals":1,"busy":20}]]},"avoided":[],"sleep_after":20}`
  })
}

test "a history that doesn't give its setting is taken to have the one that the worker next runs with" {
  scene(() => {
    write_usage(600)
    write_file(
      "data/history.json",
      `{"counted_until": 30064860, "visitors": {"last": 30064510, "tallies": [[30064500, {"arrivals": 2, "busy": 25}]]}, "avoided": []}`,
    )
    for setting in ["", "SLEEP_AFTER_MINUTES=60"] {
      shown = run_command("{setting} calendar").stdout
      expect shown.contains("0 avoided, 2 not") and not shown.contains(counts_warning)
    }

    process = start_command("SLEEP_AFTER_MINUTES=60 run")
    pass(1)
    stop(process)
    expect arrivals() == 2 and run_command("calendar").stdout.contains(counts_warning)
  })
}

test "a promise that was made under another setting is as good as none" {
  (made_under, planned) = each((15, "30 min"), (16, "0 min"))
  slot = `{"start": 30064860, "end": 30064890}`  // from 09:00
  scene(() => {
    write_usage(600)
    write_file(
      "data/promise.json",
      "\{\"sleep_after\": {made_under}, \"begun\": [{slot}], \"learned\": [{slot}]\}",
    )
    run = run_command("calendar")
    expect run.stdout.contains("Planned awake: {planned},") and run.stderr == ""
  })
}

// The fake host bills 15 minutes for a request, so a lower setting needs an ample allowance.
type Setting = Int where 5 <= it <= 120
type Gaps = List<u16> where it.size <= 12

test "under any new setting, the old counts are as good as none, and the new ones are a new folder's" (
  settings: (Setting, Setting),
  gaps: Gaps,
  spare_hours: u8,
) {
  (before, now) = ("SLEEP_AFTER_MINUTES={settings.0}", "SLEEP_AFTER_MINUTES={settings.1}")
  if before == now { return }
  scene(() => {
    var visit = on(1, 8, 59)
    for gap in gaps {
      visit -= gap % 4000
      Peers.add_visit(visit)
    }

    Peers.allowance = (Int(spare_hours) + 10) * 60
    reserve_today("14:00", 45)
    expect run_command(office).exit_code == 0
    process = start_command("{before} run")
    pass(1)
    stop(process)

    for name in ["usage.json", "demos.json", "hours.json"] {
      write_file("uncounted/{name}", read_file("data/{name}") else "")
    }

    expect run_command("{now} calendar") == run_command("{now} DATA=uncounted calendar")
    expect_calendar_of_new_folder(now)
  })
}
