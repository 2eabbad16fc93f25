// What the `calendar` command and the worker's page show.
import server/scenarios {
  Behavior, Peers, run_command, set_peer, set_peer_behavior, start_command, wait, write_file,
}
import ../main {
  add_morning_habit, expect_counts_warning, expect_output, expect_refusal, pass, reserve_today,
  saved_page, scene, stop, write_usage,
}
import ../samples { on }
import ../terms { counts_warning }
import ./fake_services { Services }
import ./old_month { OldCalendar, later_note }

with scenarios
with Peers = Services {}

test "the calendar can be read while the worker runs" {
  scene(() => {
    expect_refusal("calendar", "there's no calendar until")
    add_morning_habit()
    Peers.add_visit(on(1, 9, 2))
    process = start_command("run")
    pass(4)
    reserve_today("14:00", 60)
    shown = run_command("calendar").stdout
    expect shown.contains("Mon  1 Mar  __________________+##.......DD..................  1 of 1\n")
    expect shown.contains("Tue  2 Mar  ..................###...........................\n")
    stop(process)
  })
}

test "the worker redraws the calendar's page as it replans" {
  scene(() => {
    add_morning_habit()
    process = start_command("run")
    pass(1)
    expect saved_page().count("<td class='planned'") == 31 * 3

    expect run_command("reserve '<viva>' --at 2027-03-20T00:00 --minutes 5900").exit_code == 0
    pass(1)
    page = saved_page()
    expect page.count("<td class='planned'") == 0 and page.contains("Demonstration &lt;viva&gt;")
    stop(process)
  })
}

test "the page warns while a damaged schedule stops the worker" {
  scene(() => {
    reserve_today("09:10", 30)
    process = start_command("run")
    pass(1)
    write_file("data/demos.json", "oops")
    pass(1)
    page = saved_page()
    expect page.contains("Warning: ")
      and page.contains("is damaged")
      and not page.contains("Demonstration viva")
    stop(process)
  })
}

test "both calendars warn of a demonstration that an old report can't pay for" {
  scene(() => {
    write_usage(600)
    reserve_today("21:02", 45)
    wait(12h)
    set_peer("host", :down)
    process = start_command("run")
    wait(30s)
    expect Peers.pings() == [] and process.stderr().contains("enough unreserved minutes")

    warning = "need 1 h 5 min more than is left, if the app has run for the 12 h since"
    expect run_command("calendar").stdout.contains(warning)
    expect saved_page().contains(warning)
    stop(process)
  })
}

test "both calendars warn while the visit counts fail, until they catch up" {
  null_agent = """
    \{"complete_until": "2027-03-01T09:00:00Z",
     "counts": [\{"minute": "2027-01-27T09:00:00Z", "user_agent": null, "requests": 1\}]\}
    """
  trouble = each(
    Behavior { path: "/requests", response: :status(500) },
    Behavior { path: "/requests", body: null_agent },
  )
  scene(() => {
    set_peer_behavior("host", trouble)
    process = start_command("run")
    pass(1)
    expect_counts_warning(true)

    // The app has had no visitors, which is no cause for a warning.
    set_peer_behavior("host", Behavior {})
    pass(1)
    expect_counts_warning(false)
    stop(process)
  })
}

test "a page with no plan still warns of the visit counts, and then says why there's no plan" {
  scene(() => {
    set_peer("host", :down)
    process = start_command("run")
    pass(1)
    page = saved_page()
    expect page.contains("<li>{counts_warning}</li><li>Warning: ")
      and page.contains("no usage report")
    stop(process)
  })
}

const uncounted = OldCalendar {
  slow_starts: "0 avoided, 0 not",
  saturday: "________________________________________________",
}

test "counts that stopped, or never began, get a warning before the one about the month" {
  scene(() => {
    old_month.write_usage()
    expect_output("calendar", uncounted.text())

    old_month.write_history()
    expect_output("calendar", OldCalendar {}.text())
  })
}

// Two of the three slow starts were avoided. `more_fields` ends the JSON object.
fn write_history_with(more_fields: Str) {
  fields = `"counted_until": 29013840, "visitors": {"last": 29013740, "tallies": [[29013660, {"arrivals": 1, "busy": 15}], [29013720, {"arrivals": 2, "busy": 25}], [29013750, {"arrivals": 0, "busy": 5}]]}, "last_own": 29013729, "avoided": [[29013720, 2]]`
  write_file("data/history.json", "\{{fields}{more_fields}\}")
}

const two_avoided = OldCalendar {
  slow_starts: "2 avoided, 1 not",
  saturday: "__________________!_+___________________________  2 of 3",
}

test "a history from before the setting was saved is shown as it was" {
  scene(() => {
    old_month.write_usage()
    write_history_with("")
    expect_output("calendar", two_avoided.text())
  })
}

test "a history that gives another setting is shown as no history" {
  scene(() => {
    old_month.write_usage()
    write_history_with(`, "sleep_after": 60`)
    expect_output("calendar", uncounted.text())
  })
}

test "a history that gives this setting is shown, even beside a damaged promise" {
  scene(() => {
    old_month.write_usage()
    write_history_with(`, "sleep_after": 15`)
    write_file("data/promise.json", "oops")
    run = run_command("calendar")
    expect run.exit_code == 0
      and run.stdout == two_avoided.text()
      and run.stderr.contains("damaged")
  })
}

test "of several damaged files, the calendar names the first that it reads" {
  names = ["usage", "history", "hours", "demos"]
  first = each(0..4)
  scene(() => {
    old_month.write_usage()
    for name in names[first..] { write_file("data/{name}.json", "oops") }
    expect_refusal("calendar", "{names[first]}.json\" is damaged")
  })
}

test "a demonstration in a later month is listed with a note, until it's canceled" {
  scene(() => {
    old_month.write_usage()
    old_month.write_history()
    write_file(
      "data/demos.json",
      `{"demos": [{"name": "rehearsal", "span": {"start": 29015400, "end": 29015445}}, {"name": "viva", "span": {"start": 63205320, "end": 63205380}}]}`,
    )
    shown = OldCalendar {
      listed: ["Demonstration viva: Sat 4 Mar 14:00 UTC, for 1 h {later_note}"],
      sunday: "____________________________DD__________________",
    }

    expect_output("calendar", shown.text())
    expect_output("cancel viva", "Canceled viva.\n")
    expect_output("calendar", OldCalendar { ..shown, listed: [] }.text())
  })
}

test "the page notes a demonstration that runs past the month's end" {
  scene(() => {
    expect run_command("reserve viva --at 2027-03-31T23:40 --minutes 60").exit_code == 0
    process = start_command("run")
    pass(1)
    expect saved_page()
      .contains("23:40 UTC, for 1 h (needs the host&#39;s report on a later month)</li>")
    stop(process)
  })
}
