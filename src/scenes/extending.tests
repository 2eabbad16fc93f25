// Moving a demonstration's end later.
import json
import sim
import server/scenarios {
  Peers, check_all_or_nothing, check_concurrent, read_file, run_command, start_command, wait,
  write_file,
}
import ../demos { Schedule }
import ../main {
  berlin, expect_output, expect_refusal, pass, reserve_today, saved_page, scene, stop, unchecked,
  write_usage,
}
import ../samples { on }
import ./fake_services { Services }
import ./old_month { OldCalendar, later_note }

with scenarios
with Peers = Services {}

test "extensions add up, and the calendar shows one demonstration with its new length" {
  shown = OldCalendar {
    listed: [
      "Demonstration viva: Sat 4 Mar 14:00 UTC, for 1 h 16 min {later_note}",
      "Demonstration resit: Sat 11 Mar 14:00 UTC, for 744 h {later_note}",
    ],
    saturday: "__________________!_______D_____________________  0 of 1",
    sunday: "____________________________DD__________________",
  }

  scene(() => {
    old_month.write_usage()
    old_month.write_history()
    write_file(
      "data/demos.json",
      `{"demos": [{"name": "viva", "span": {"start": 29013900, "end": 29013930}}, {"name": "rehearsal", "span": {"start": 29015400, "end": 29015445}}, {"name": "viva", "span": {"start": 63205320, "end": 63205380}}, {"name": "resit", "span": {"start": 63215400, "end": 63215430}}]}`,
    )
    expect_output(
      "extend viva --minutes 15",
      "Extended viva by 15 minutes, until Sat 4 Mar 2090 15:15 UTC.\n" + unchecked,
    )
    expect_output(
      "extend viva --minutes 1",
      "Extended viva by 1 minute, until Sat 4 Mar 2090 15:16 UTC.\n" + unchecked,
    )
    expect_refusal("extend rehearsal --minutes 10", "no demonstration with that name")
    expect_refusal("extend resit --minutes 44611", "no demonstration can last over 44640 minutes")
    expect_output(
      "extend resit --minutes 44610",
      "Extended resit by 44,610 minutes, until Tue 11 Apr 2090 14:00 UTC.\n" + unchecked,
    )
    expect_output("calendar", shown.text())
  })
}

test "a refused extension says why, and changes nothing" {
  (options, exit_code, reason) = each(
    ("viva", 2, "--minutes"),
    ("viva --minutes 0", 2, "--minutes"),
    ("viva --minutes 44641", 2, "--minutes"),
    ("viva --minutes soon", 2, "--minutes"),
    ("--minutes 5", 2, "NAME"),
    ("lab --minutes 5", 1, "there's no demonstration with that name"),
    ("' ' --minutes 5", 1, "there's no demonstration with that name"),
    ("viva --minutes 44640", 1, "no demonstration can last over 44640 minutes"),
    ("viva --minutes 31", 1, "those minutes are already reserved for pitch"),
    ("viva --minutes 19", 1, "this month's allowance is 1 min short"),
    ("last --minutes 31", 1, "outside the years"),
  )
  scene(() => {
    write_usage(138)
    reserve_today("14:00", 30)
    expect run_command("reserve pitch --at 2027-03-01T15:00 --minutes 30").exit_code == 0
    expect run_command("reserve last --at 9999-12-31T23:00 --minutes 30").exit_code == 0
    saved = read_file("data/demos.json")
    run = run_command("extend {options}")
    expect run.exit_code == exit_code and run.stdout == "" and run.stderr.contains(reason)
    expect read_file("data/demos.json") == saved
  })
}

test "an extension can end as the next demonstration begins, and nothing can take a minute of either" {
  scene(() => {
    write_file(
      "data/demos.json",
      `{"demos": [{"name": "viva", "span": {"start": 63205320, "end": 63205380}}, {"name": "pitch", "span": {"start": 63205410, "end": 63205440}}]}`,
    )
    expect_refusal(
      "reserve lab --at 2090-03-04T15:59+01:00 --minutes 5",
      "already reserved for viva",
    )
    expect_refusal("extend viva --minutes 31", "already reserved for pitch")
    expect_output(
      "extend viva --minutes 30",
      "Extended viva by 30 minutes, until Sat 4 Mar 2090 15:30 UTC.\n" + unchecked,
    )
  })
}

test "the new end is in local time, and counts real minutes across a clock change" {
  scene(() => {
    write_usage(6000)
    expect run_command("{berlin} reserve viva --at 2027-03-28T01:00 --minutes 45").exit_code == 0
    expect_output(
      "{berlin} extend viva --minutes 1440",
      "Extended viva by 1,440 minutes, until Mon 29 Mar 2027 02:45 CEST.\n",
    )
  })
}

test "an extension can end in the last minute of 9999, and a reservation can take that minute" {
  scene(() => {
    expect_output(
      "reserve z --at '9999-12-31 23:00' --minutes 30",
      "Reserved 30 minutes for z, from Fri 31 Dec 9999 23:00 UTC.\n" + unchecked,
    )
    expect_refusal("extend z --minutes 30", "outside the years 0 to 9999")
    expect_output(
      "extend z --minutes 29",
      "Extended z by 29 minutes, until Fri 31 Dec 9999 23:59 UTC.\n" + unchecked,
    )
    expect_refusal("extend z --minutes 1", "outside the years 0 to 9999")
    expect_output(
      "reserve y --at '9999-12-31 23:59' --minutes 1",
      "Reserved 1 minute for y, from Fri 31 Dec 9999 23:59 UTC.\n" + unchecked,
    )
  })
}

test "an extension past the month's end gets the caveat" {
  scene(() => {
    write_usage(600)
    expect run_command("reserve viva --at 2027-03-31T23:00 --minutes 45").exit_code == 0
    expect run_command("extend viva --minutes 15").stdout.ends_with("00:00 UTC.\n")
    expect run_command("extend viva --minutes 1").stdout.ends_with("00:01 UTC.\n" + unchecked)
  })
}

test "an extension that an overdue report won't last for gets the caveat" {
  scene(() => {
    write_usage(620, as_of: on(1, 0))
    reserve_today("09:30", 30)
    expect run_command("extend viva --minutes 2").stdout.ends_with("10:02 UTC.\n")
    run = run_command("extend viva --minutes 1")
    expect run.exit_code == 0 and run.stdout.contains("10:03 UTC.\nThe worker needs a newer report")
  })
}

test "a damaged file stops an extension" {
  damaged = each("usage", "demos")
  scene(() => {
    reserve_today("09:00", 45)
    write_file("data/{damaged}.json", "oops")
    saved = read_file("data/demos.json")
    expect_refusal("extend viva --minutes 15", "is damaged")
    expect read_file("data/demos.json") == saved
  })
}

fn saved_lengths() -> List<Int> {
  saved = json.decode<Schedule>(read_file("data/demos.json") else "")
  saved.demos.map(demo => Int(demo.span.length()))
}

test "an extension and another command at once lose nothing, and don't overlap or overbook" {
  other = each(
    "extend viva --minutes 5",
    "extend pitch --minutes 30",
    "reserve lab --at 2027-03-01T09:50 --minutes 5",
    "cancel viva",
  )
  scene(() => {
    write_usage(150)
    reserve_today("09:00", 45)
    expect run_command("reserve pitch --at 2027-03-02T09:00 --minutes 30").exit_code == 0
    check_concurrent("extend viva --minutes 15", other)
  })
}

test "three extensions at once all count" {
  scene(() => {
    reserve_today("09:00", 45)
    simulate(only: [:slow], () => {
      running = [1, 2, 4].map(extra => start_command("extend viva --minutes {extra}"))
      for process in running { expect process.wait_for_exit(30m) == 0 }
    })

    expect saved_lengths() == [52]
  })
}

test "an extension that's held up doesn't revive a demonstration whose name has been taken" {
  operation = each(1..=30)
  scene(() => {
    reserve_today("09:00", 1)
    wait(59s)
    (extension, reservation) = sim.pause_at_file_operation(
      operation,
      2s,  // A much longer pause makes the file operation time out.
      () => run_command("extend viva --minutes 15"),
      _ => {
        wait(1s)
        run_command("reserve viva --at 2027-03-08T09:00 --minutes 30")
      },
    )

    if operation == 30 { expect reservation is none }  // So no operation was left out.
    match saved_lengths() {
      [16] => expect extension.exit_code == 0 and reservation?.exit_code != 0
      [1, 45] => expect extension.exit_code == 0 and reservation?.exit_code == 0
      else => {
        // Its turn came once the first was over, and before the second was reserved.
        expect saved_lengths() == [1, 30] and reservation?.exit_code == 0
        expect extension.exit_code == 1 and extension.stderr.contains("no demonstration with")
      }
    }
  })
}

test "a crash never loses or tears an extension" {
  scene(() => {
    reserve_today("09:00", 45)
    check_all_or_nothing("extend viva --minutes 15")
  })
}

test "the help gives `extend`" {
  scene(() => {
    expect run_command("--help").stdout.contains("extend")
    expect run_command("extend --help").stdout.contains("--minutes N")
  })
}

// ## With a running worker

test "a running worker keeps the app awake to the new end, and its page shows the new length" {
  extended_after = each(2, 30, 44)
  scene(() => {
    reserve_today("09:00", 45)
    process = start_command("run")
    pass(extended_after)
    expect_output(
      "extend viva --minutes 20",
      "Extended viva by 20 minutes, until Mon 1 Mar 2027 10:05 UTC.\n",
    )

    pass(1)
    page = saved_page()
    expect page.count("Demonstration viva") == 1
    expect page.contains("<li>Demonstration viva: Mon 1 Mar 09:00 UTC, for 1 h 5 min</li>")
    expect page.count("<td class='demo'") == 3

    pass(80 - extended_after)
    expect Peers.pings() == [0, 12, 24, 36, 48, 60].map(minute => on(1, 9, minute))
    stop(process)
  })
}

// The app checks each request against what has truly been used.
test "the longest extension that's accepted stays awake, and leaves a later demonstration its minutes" {
  scene(() => {
    reserve_today("09:00", 20)
    expect run_command("reserve fair --at 2027-03-20T10:00 --minutes 30").exit_code == 0
    Peers.untouchable = 3 + 30 + 18
    Peers.allowance = Peers.untouchable + (20 + 25 + 18)
    process = start_command("run")
    pass(15)
    expect_refusal("extend viva --minutes 26", "1 min short")
    expect run_command("extend viva --minutes 25").exit_code == 0
    pass(45)
    expect Peers.pings() == [0, 12, 24, 36].map(minute => on(1, 9, minute))
    stop(process)
  })
}
