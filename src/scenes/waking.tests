// When the worker wakes the app, and when it doesn't.
import server/scenarios {
  Peers, move_clock, run_command, set_peer, start_command, wait, write_file,
}
import ../main {
  add_morning_habit, arrivals, expect_refusal, pass, reserve_today, saved_history, scene, stop,
  write_counts_until, write_usage,
}
import ../minutes
import ../samples { on }
import ./fake_services { Services }

with scenarios
with Peers = Services {}

test "only one worker runs at a time" {
  scene(() => {
    process = start_command("run")
    wait(1s)
    expect_refusal("run", "another worker")
    stop(process)
  })
}

test "requests fill the gaps that visitors leave, and never count as visits" {
  scene(() => {
    add_morning_habit()
    for minute in [20, 30] { Peers.add_visit(on(1, 9, minute)) }
    process = start_command("run")
    pass(45)
    expect Peers.pings() == [on(1, 9), on(1, 9, 12), on(1, 9, 42)]
    expect arrivals() == 8 and saved_history().avoided == Map.of_pairs([(on(1, 9), u32(1))])
    stop(process)
  })
}

test "a demonstration that's reserved while the worker runs is kept awake" {
  scene(() => {
    process = start_command("run")
    pass(2)
    reserve_today("09:10", 20)
    pass(32)
    expect Peers.pings() == [on(1, 9, 7), on(1, 9, 19)] and arrivals() == 0
    expect process.stderr().contains("kept the app awake for the demonstration viva")
    stop(process)
  })
}

test "a worker that starts during a demonstration wakes the app at once" {
  scene(() => {
    reserve_today("09:00", 30)
    wait(20s)
    process = start_command("run")
    wait(10s)
    expect Peers.pings() == [on(1, 9)]
    stop(process)
  })
}

test "five weeks of slow visit counts don't hold up a demonstration" {
  scene(() => {
    reserve_today("09:00", 30)
    Peers.counts_delay = 8s
    process = start_command("run")
    pass(1)
    expect Peers.pings() == [on(1, 9)]
    pass(6)
    expect saved_history().counted_until >= on(1, 9)
    stop(process)
  })
}

type PollDelay = Int where 0 <= it <= 15  // seconds, and a poll is given up after 10
type DaysStopped = Int where 0 <= it <= 40

test "however slow the host is, a saved report gets the app woken within half a minute" (
  usage_delay: PollDelay,
  counts_delay: PollDelay,
  stopped_for: DaysStopped,
) {
  scene(() => {
    write_usage(6000)
    write_counts_until(on(1 - stopped_for, 9))
    reserve_today("09:00", 30)
    Peers.usage_delay = 1s * usage_delay
    Peers.counts_delay = 1s * counts_delay
    process = start_command("run")
    wait(30s)
    expect Peers.pings() == [on(1, 9)]
    stop(process)
  })
}

test "a visitor who comes while the database is waking makes the request unnecessary" {
  scene(() => {
    reserve_today("09:00", 30)
    Peers.database_delay = 55s
    wait(15s)  // So the next poll comes before the database answers.
    Peers.add_visit(on(1, 9))
    process = start_command("run")
    pass(3)
    expect Peers.database_ready.size == 1 and Peers.pings() == []
    stop(process)
  })
}

test "the second decision sees what changed while the database was waking" {
  change = each("nothing", "schedule", "usage", "time")
  scene(() => {
    reserve_today("09:00", if change == "time" { 1 } else { 30 })
    Peers.database_delay = 55s
    wait(15s)  // So the next poll comes before the database answers.
    process = start_command("run")
    wait(20s)
    if change == "schedule" { expect run_command("cancel viva").exit_code == 0 }
    if change == "usage" { Peers.allowance = 17 }
    pass(2)
    expect Peers.database_ready.size == 1
    expect Peers.pings().size == if change == "nothing" { 1 } else { 0 }
    stop(process)
  })
}

// ## Within the allowance

test "a demonstration at the month's end is only accepted if its last request can be paid for" {
  (start, length, held) = each(
    (on(31, 23, 55), 4, 25),
    (on(31, 23, 55), 60, 26),
    (on(32, 0), 30, 21),  // It's in April, but the app is woken for it in March.
  )
  command = "reserve viva --at {minutes.moment(start)} --minutes {length}"
  scene(() => {
    now = on(31, 23, 50)
    move_clock(1m * (now - on(1, 9)))

    // The app may be awake until it's woken for the demonstration, which is a minute less each
    // minute.
    Peers.allowance = held + (start - 3 - now) - 1
    process = start_command("run")
    wait(30s)
    expect_refusal(command, "1 min short")

    pass(1)
    expect run_command(command).exit_code == 0
    Peers.allowance = held
    pass(7)
    expect Peers.pings() == [start - 3]
    stop(process)
  })
}

test "requests stop before the allowance does, even if the host goes silent and the worker restarts" {
  scene(() => {
    reserve_today("09:00", 120)
    Peers.allowance = 35
    first = start_command("run")
    pass(1)
    set_peer("host", :stall)
    pass(14)
    first.signal(:kill)
    pass(5)
    second = start_command("run")
    pass(10)
    expect Peers.pings() == [on(1, 9), on(1, 9, 12)]
    expect second.stderr().contains("enough unreserved minutes")
    stop(second)
  })
}

test "a reservation takes its minutes away from the plan" {
  scene(() => {
    add_morning_habit()
    process = start_command("run")
    pass(1)
    expect run_command("reserve fair --at 2027-03-20T00:00 --minutes 5900").exit_code == 0
    Peers.untouchable = 5900
    pass(20)
    expect Peers.pings() == [on(1, 9)]
    stop(process)
  })
}

test "the worker's last request doesn't spend the minutes of a reservation that follows it" {
  scene(() => {
    add_morning_habit()
    process = start_command("run")
    wait(30s)
    expect Peers.pings() == [on(1, 9)]

    // Reserve all that's left.
    Peers.allowance = 61
    pass(1)
    var length = 45
    while run_command("reserve viva --at 2027-03-01T09:30 --minutes {length}").exit_code != 0 {
      length -= 1
    }

    pass(70)
    for minute in on(1, 9, 30)..on(1, 9, 30 + length) {
      expect Peers.pings().any(sent => sent <= minute < sent + 15)
    }

    stop(process)
  })
}

test "nothing is sent without a usage report for this month, or with a damaged schedule" {
  trouble = each("no report", "old report", "damaged")
  scene(() => {
    expect run_command("reserve fair --at 2027-03-01T09:00 --minutes 44640").exit_code == 0
    if trouble == "no report" { set_peer("host", :down) }
    if trouble == "old report" { move_clock(24h * 30 + 15h) }
    if trouble == "damaged" { write_file("data/demos.json", "oops") }
    process = start_command("run")
    pass(2)
    expect Peers.database_ready == [] and Peers.pings() == []
    stop(process)
  })
}

test "whatever fails, the app's rules hold, and the worker can start again" {
  set_time_limit(120s)
  scene(() => {
    reserve_today("09:00", 60)
    Peers.allowance = 20
    write_counts_until(on(1, 8))
    simulate(() => {
      process = start_command("run")
      pass(4)
      process.signal(:kill)
    })

    again = start_command("run")
    pass(2)
    expect arrivals() == 0
    stop(again)
  })
}
