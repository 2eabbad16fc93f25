// These tests run the real main on a simulated machine. Each begins on Monday 2027-03-01, at 09:00
// UTC.
import server/scenarios {
  CommandResult, check_all_or_nothing, check_concurrent, read_file, run_command, wait, write_file,
}

with scenarios

const berlin = "TZ=CET-1CEST,M3.5.0,M10.5.0/3"

fn scene(story: fn()) { scenarios.run(main, autostart: false, story) }

fn expect_refusal(command: Str, reason: Str) {
  run = run_command(command)
  expect run.exit_code == 1 and run.stderr.contains(reason)
}

// ## Reserving

test "a demonstration is reserved in local time, and can be canceled once" {
  scene(() => {
    expect run_command("{berlin} reserve viva --at '2027-03-04 14:00' --minutes 45")
      == CommandResult { stdout: "Reserved 45 minutes for viva, from Thu 4 Mar 2027 14:00 CET.\n" }
    expect_refusal("reserve pitch --at 2027-03-04T13:44Z --minutes 5", "already reserved for viva")
    expect run_command("reserve pitch --at 2027-03-04T13:45Z --minutes 5").exit_code == 0

    expect run_command("cancel viva") == CommandResult { stdout: "Canceled viva.\n" }
    expect_refusal("cancel viva", "no demonstration with that name")
  })
}

test "a name is taken until its demonstration is over" {
  scene(() => {
    expect run_command("reserve lab --at 2027-03-01T10:00 --minutes 30").exit_code == 0
    expect_refusal("reserve lab --at 2027-03-08T10:00 --minutes 30", "already a demonstration")
    wait(2h)
    expect run_command("reserve lab --at 2027-03-08T10:00 --minutes 30").exit_code == 0
  })
}

test "a time that's past, unclear or out of range is refused" {
  scene(() => {
    expect_refusal("reserve a --at 2027-03-01T08:00 --minutes 30", "already passed")
    expect_refusal("reserve a --at tomorrow --minutes 30", "must be like")
    expect_refusal("{berlin} reserve a --at 2027-03-28T02:30 --minutes 30", "clocks change")
    expect_refusal("{berlin} reserve a --at 2027-10-31T02:30 --minutes 30", "clocks change")
    expect_refusal("reserve a --at 9999-12-31T23:59 --minutes 30", "outside the years")
    expect run_command("reserve a --at 2027-03-04T14:00 --minutes 0").exit_code == 2
    expect run_command("reserve ' ' --at 2027-03-04T14:00 --minutes 5").exit_code == 2
  })
}

test "a damaged schedule is reported and left alone" {
  scene(() => {
    write_file("data/demos.json", "oops")
    expect_refusal("reserve a --at 2027-03-04T14:00 --minutes 30", "is damaged")
    expect read_file("data/demos.json") == "oops"
  })
}

test "two reservations at once can't both have the same minutes" {
  scene(
    () => check_concurrent(
      "reserve a --at 2027-03-04T14:00 --minutes 30",
      "reserve b --at 2027-03-04T14:15 --minutes 30",
    )
  )
}

test "a crash never loses or tears a reservation" {
  scene(() => {
    expect run_command("reserve a --at 2027-03-04T14:00 --minutes 30").exit_code == 0
    check_all_or_nothing("reserve b --at 2027-03-05T14:00 --minutes 30")
  })
}
