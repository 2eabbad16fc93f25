// Awake and quiet hours.
import json
import server/scenarios {
  Peers, check_all_or_nothing, check_concurrent, read_file, run_command, set_peer, start_command,
  wait, write_file,
}
import ../main {
  add_morning_habit, arrivals, berlin, expect_output, expect_refusal, office, pass, reserve_today,
  saved_page, scene, stop, write_counts_until, write_usage,
}
import ../samples { on }
import ./fake_services { Services }
import ./old_month { OldCalendar, later_note }

with scenarios
with Peers = Services {}

const office_line = "office: awake Mon,Tue,Wed,Thu,Fri 09:00 to 17:00"
const late = "quiet late --days sat-mon,wed,sun --from 22:30 --to 07:00 --until 2090-03-31"
const late_line = "late: quiet Mon,Wed,Sat,Sun 22:30 to 07:00, until 2090-03-31"

// ## The commands

test "hours are saved without a report, listed in order and dropped once" {
  scene(() => {
    expect_output("hours", "No hours are set.\n")
    expect_output(office, "Saved {office_line}.\n")
    expect_output(late, "Saved {late_line}.\n")
    expect_refusal("quiet office --days sun --from 00:00 --to 00:00", "name")
    expect_output("hours", "{office_line}\n{late_line}\n")

    expect_output("drop office", "Dropped office.\n")
    expect_refusal("drop office", "no hours with that name")
    expect_output("hours", "{late_line}\n")
  })
}

test "hours and demonstrations have separate names" {
  scene(() => {
    reserve_today("14:00", 30)
    expect_refusal("drop viva", "no hours with that name")
    expect run_command("quiet viva --days mon --from 09:00 --to 17:00").exit_code == 0
    expect_output("cancel viva", "Canceled viva.\n")
    expect_output("hours", "viva: quiet Mon 09:00 to 17:00\n")
  })
}

test "a malformed option is named, and nothing is saved" {
  (command, named) = each(
    ("awake lab --days tue --from 09:15 --to 11:00", "--from"),
    ("awake lab --days tue --from 09:00 --to 24:00", "--to"),
    ("awake lab --days tue --from 09:00", "--to"),
    ("quiet lab --days tue, --from 09:00 --to 11:00", "--days"),
    ("quiet lab --days tue --from 09:00 --to 11:00 --until 2090-02-30", "--until"),
    ("quiet ' ' --days tue --from 09:00 --to 11:00", "NAME"),
  )
  scene(() => {
    run = run_command(command)
    expect run.exit_code == 2 and run.stdout == "" and run.stderr.contains(named)
    expect read_file("data/hours.json") is none
  })
}

test "once its last period ends, an entry is gone and its name is free" {
  command = "{berlin} quiet lab --days sun --from 22:00 --to 10:30 --until 2027-03-06"
  scene(() => {
    expect run_command(command).exit_code == 0
    wait(29m)
    expect_refusal(command, "already hours with that name")
    wait(1m)
    saved = read_file("data/hours.json")
    expect_output("{berlin} hours", "No hours are set.\n")
    expect_refusal(command, "no period left")
    expect_refusal("{berlin} drop lab", "no hours with that name")
    expect read_file("data/hours.json") == saved

    expect run_command("{berlin} awake lab --days tue --from 09:00 --to 11:00").exit_code == 0
    expect_output("{berlin} drop lab", "Dropped lab.\n")
    expect_output("{berlin} hours", "No hours are set.\n")
  })
}

test "damaged hours are reported and left alone" {
  command = each(office, late, "hours", "drop office", "calendar")
  scene(() => {
    old_month.write_usage()
    write_file("data/hours.json", "oops")
    expect_refusal(command, "is damaged")
    expect read_file("data/hours.json") == "oops"
  })
}

test "commands at once lose no hours, and can't share a name" {
  other = each(
    "quiet office --days sun --from 00:00 --to 00:00",
    "quiet rest --days sun --from 00:00 --to 00:00",
    "drop late",
    "reserve viva --at 2027-03-04T14:00 --minutes 30",
  )
  scene(() => {
    expect run_command(late).exit_code == 0
    check_concurrent(office, other)
  })
}

test "a crash never loses or tears the hours" {
  command = each(office, "drop late")
  scene(() => {
    expect run_command(late).exit_code == 0
    check_all_or_nothing(command)
  })
}

// ## The calendar

test "a month that's over wants no minutes, and the line about them goes with the last awake entry" {
  demo = "Demonstration office: Sat 4 Mar 14:00 UTC, for 1 h {later_note}"
  shown = OldCalendar {
    listed: ["Awake hours: 0 min planned of 0 min", demo],
    sunday: "____________________________DD__________________",
    legend_end: "   q quiet",
  }

  scene(() => {
    old_month.write_usage()
    old_month.write_history()
    write_file(
      "data/demos.json",
      `{"demos": [{"name": "rehearsal", "span": {"start": 29015400, "end": 29015445}}, {"name": "office", "span": {"start": 63205320, "end": 63205380}}]}`,
    )
    expect_output(office, "Saved {office_line}.\n")
    expect_output(late, "Saved {late_line}.\n")
    expect_output("calendar", shown.text())
    expect_output("drop office", "Dropped office.\n")
    expect_output("calendar", OldCalendar { ..shown, listed: [demo] }.text())
  })
}

test "`awake` saves hours that don't fit, and gives the calendar's warning" {
  // A day costs 8 hours and 21 minutes.
  warning = "Warning: the allowance can't cover the awake hours from Tue 16 Mar 12:30 UTC."
  scene(() => {
    Peers.allowance = 96 * 60
    process = start_command("run")
    wait(5s)
    expect_output(office, "Saved {office_line}.\n{warning}\n")
    expect_output(late, "Saved {late_line}.\n")

    wait(9s)
    shown = run_command("calendar").stdout
    page = saved_page()
    for line in [
      "Planned awake: 91 h 30 min, to avoid about 0 more",
      "Awake hours: 91 h 30 min planned of 184 h",
      warning,
    ] {
      expect shown.lines().has(line) and page.contains("<li>{line.replace("'", "&#39;")}</li>")
    }

    expect shown.contains("Tue 16 Mar  qqqqqqqqqqqqqq....#######.......................\n")
    expect page.count("<td class='quiet'") == 17 * 17 + 3 and page.contains(">q</span> quiet</p>")
    stop(process)
  })
}

test "`awake` saves even if another file is too damaged to check the allowance" {
  damaged = each("usage", "history", "demos")
  (command, line) = each(
    (office, office_line),
    ("awake lab --days fri-sun --from 23:30 --to 23:30", "lab: awake Fri,Sat,Sun 23:30 to 23:30"),
  )
  scene(() => {
    old_month.write_usage()
    write_file("data/{damaged}.json", "oops")
    run = run_command(command)
    expect run.exit_code == 0 and run.stdout == "Saved {line}.\n"
    expect run.stderr.contains("can't check the allowance") and run.stderr.contains("is damaged")
  })
}

test "entries that are over leave nothing on the calendar" {
  scene(() => {
    write_usage(600)
    for kind in ["awake", "quiet"] {
      expect run_command(
        "{kind} {kind} --days mon --from 09:00 --to 09:30 --until 2027-03-01"
      ).exit_code == 0
    }

    wait(30m)
    shown = run_command("calendar").stdout
    write_file("data/hours.json", `{}`)
    expect_output("calendar", shown)
  })
}

test "the page says that the hours can't be read, and that hides no other warning" {
  (has_report, other) =
    each((true, "the demonstrations need 13 min more"), (false, "no usage report"))
  scene(() => {
    add_morning_habit()
    reserve_today("14:00", 30)
    if not has_report { set_peer("host", :down) }
    process = start_command("run")
    pass(1)
    write_file("data/hours.json", "oops")
    pass(1)
    expect not saved_page().contains("<td class='planned'")

    Peers.allowance = 40  // The first turn's request has used 2 of those by the next report.
    pass(1)
    page = saved_page()
    expect page.contains("the saved hours can&#39;t be read, so nothing is sent for the plan")
    expect page.contains("is damaged") and page.contains(other)
    expect process.stderr().contains("can't read the saved hours")
    stop(process)
  })
}

// ## The worker

test "in quiet hours only a demonstration wakes the database or the app, and visitors still count" {
  scene(() => {
    add_morning_habit()
    Peers.add_visit(on(1, 9, 31))
    reserve_today("09:10", 5)
    expect run_command("{berlin} quiet exam --days mon --from 10:00 --to 11:00").exit_code == 0
    process = start_command("{berlin} run")
    pass(62)
    expect Peers.pings() == [on(1, 9, 7), on(1, 10)] and Peers.database_ready.size == 2
    expect arrivals() == 8
    stop(process)
  })
}

test "quiet hours that are saved while the database is waking stop the app's request" {
  scene(() => {
    add_morning_habit()
    Peers.database_delay = 30s
    wait(15s)  // So the database answers before the next plan.
    process = start_command("run")
    wait(20s)
    expect run_command("quiet exam --days mon --from 09:00 --to 10:00").exit_code == 0
    pass(2)
    expect Peers.database_ready.size == 1 and Peers.pings() == []
    stop(process)
  })
}

test "while the hours can't be read, a demonstration gets its requests and the plan gets none" {
  scene(() => {
    add_morning_habit()
    reserve_today("09:10", 5)
    write_file("data/hours.json", "oops")
    process = start_command("run")
    pass(25)
    expect Peers.pings() == [on(1, 9, 7)] and Peers.database_ready.size == 1

    write_file("data/hours.json", `{"entries": []}`)
    pass(1)
    expect Peers.pings() == [on(1, 9, 7), on(1, 9, 25)]
    stop(process)
  })
}

test "a running worker keeps new awake hours, around quiet ones, until they're dropped" {
  scene(() => {
    process = start_command("run")
    pass(2)
    expect run_command(office).exit_code == 0
    expect run_command("quiet exam --days mon --from 09:30 --to 10:00").exit_code == 0
    pass(68)
    expect run_command("drop office").exit_code == 0
    pass(10)
    expect Peers.pings() == [on(1, 9, 2), on(1, 9, 14), on(1, 9, 26), on(1, 10)]
    expect Peers.database_ready.size == 4
    stop(process)
  })
}

type Modest = Int where 70 <= it <= 250

// The app checks each request against what has truly been used.
test "whatever the hours, a demonstration stays awake and nothing else breaks the quiet" (
  sketches: [samples.Sketch; 2],
  place: samples.Place,
  allowance: Modest,
) {
  var hours = samples.hours_of(sketches)
  hours.entries.push(samples.entry(:awake, "mon-sun", "00:00", "00:00"))
  scene(() => {
    write_counts_until(on(1, 9))
    write_file("data/hours.json", json.encode(hours))
    reserve_today("09:40", 20)
    Peers.allowance = allowance
    process = start_command("TZ={place.rule} run")
    pass(60)
    for minute in on(1, 9, 40)..on(1, 10) {
      expect Peers.pings().any(sent => sent <= minute < sent + 15)
    }

    for sent in Peers.pings() {
      expect sent >= on(1, 9, 37) or not samples.model_has(:quiet, hours, place.zone(), sent)
    }

    expect Peers.database_ready.size == Peers.pings().size
    stop(process)
  })
}
