// A machine whose clock is wrong, stands still or is set back.
import server/scenarios { Peers, move_clock, run_command, set_peer, start_command }
import ../main {
  arrivals, expect_refusal, pass, reserve_today, saved_page, scene, stop, unchecked, write_demo,
  write_usage,
}
import ../minutes
import ../samples { on }
import ./fake_services { Services }

with scenarios
with Peers = Services {}

// ## The visit counts

// One visit comes after a spell with the wrong date, and any earlier run has counted two before it.
fn count_visits_despite(days_ahead: Int, is_first_run: Bool) {
  scene(() => {
    Peers.add_visit(on(1, 9, 3))
    if not is_first_run {
      for minute in [on(-30, 3), on(-2, 3)] { Peers.add_visit(minute) }
      earlier = start_command("run")
      pass(1)
      stop(earlier)
    }

    move_clock(24h * days_ahead)
    Peers.ahead = -days_ahead * minutes.day
    process = start_command("run")
    pass(2)
    move_clock(24h * -days_ahead)
    Peers.ahead = 0
    pass(4)
    expect arrivals() == if is_first_run { 1 } else { 3 }
    stop(process)
  })
}

test "a first run with the wrong year doesn't stop the counting" { count_visits_despite(365, true) }

test "a spell with the wrong month doesn't erase the history" { count_visits_despite(28, false) }

type DaysOff = Int where -400 <= it <= 400

test "no wrong date outlasts its spell" (days_ahead: DaysOff, is_first_run: Bool) {
  count_visits_despite(days_ahead, is_first_run)
}

// ## The allowance and the requests

test "setting the clock back gives no extra minutes" {
  scene(() => {
    reserve_today("09:00", 120)
    Peers.allowance = 35
    process = start_command("run")
    pass(1)
    set_peer("host", :down)
    pass(4)
    move_clock(-10m)
    pass(20)

    // The second is really at 09:12. A third is due at 09:14 by the clock, when 21 minutes seem to
    // be left, but only 11 are.
    expect Peers.pings() == [on(1, 9), on(1, 9, 2)]
    expect process.stderr().contains("enough unreserved minutes")
    expect saved_page().contains("for the 24 min since")
    stop(process)
  })
}

test "setting the clock back doesn't let the app fall asleep during a demonstration" {
  scene(() => {
    reserve_today("08:00", 120)
    process = start_command("run")
    pass(5)
    move_clock(-30m)
    pass(8)
    expect Peers.pings() == [on(1, 9), on(1, 8, 42)]  // These are really 12 minutes apart.
    stop(process)
  })
}

test "a restart and the other commands know that the worker saw the clock set back" {
  scene(() => {
    Peers.allowance = 35
    first = start_command("run")
    pass(1)
    set_peer("host", :down)
    pass(19)
    move_clock(-20m)
    pass(1)
    expect_refusal("reserve viva --at 2027-03-01T09:01 --minutes 5", "for the 21 min since")
    stop(first)

    write_demo(on(1, 9), 30)
    second = start_command("run")
    pass(1)
    expect Peers.pings() == [] and second.stderr().contains("enough unreserved minutes")
    stop(second)
  })
}

// Visitors keep the app running for these minutes, while the worker's clock stands still.
fn lose_time(count: Size) {
  now = minutes.of(Clock.now()) + Peers.ahead
  for minute in now..now + count by 10 { Peers.add_visit(minute) }
  Peers.ahead += count
}

test "a machine that starts again with the time when it stopped gets no extra minutes" {
  scene(() => {
    Peers.allowance = 100
    first = start_command("run")
    pass(1)
    reserve_today("09:01", 30)
    stop(first)

    lose_time(360)
    second = start_command("run")
    pass(2)
    expect Peers.pings() == [] and second.stderr().contains("enough unreserved minutes")
    expect run_command("calendar").stdout.contains("Warning: the demonstrations need")
    stop(second)
  })
}

type Lost = Int where 2 <= it <= 300
type Mishap = stand_still(Lost) | set_back(Lost) | restart
type Mishaps = List<Mishap> where 1 <= it.size <= 4
type Small = Int where 10 <= it <= 120

// The app checks each request against what has truly been used.
test "however the clock falls behind, no request overspends while the host answers" (
  mishaps: Mishaps,
  allowance: Small,
) {
  scene(() => {
    Peers.allowance = allowance
    write_demo(on(0, 0), 3000)

    var process = start_command("run")
    pass(1)
    expect Peers.pings().size == if allowance >= 18 { 1 } else { 0 }

    for mishap in mishaps {
      match mishap {
        :stand_still(count) => lose_time(count)
        :set_back(count) => {
          move_clock(-1m * count)
          Peers.ahead += count
        }
        :restart => {
          stop(process)
          process = start_command("run")
        }
      }

      pass(13)  // By then another request is due.
    }

    stop(process)
  })
}

test "a saved report that's ahead of the clock pays for nothing" {
  scene(() => {
    Peers.allowance = 20
    write_usage(20, as_of: on(1, 11))
    write_demo(on(1, 9), 60)
    set_peer("host", :down)
    process = start_command("run")
    pass(30)
    expect Peers.pings() == [] and process.stderr().contains("ahead of this machine's clock")
    expect run_command("reserve b --at 2027-03-02T09:00 --minutes 5").stdout.ends_with(unchecked)
    stop(process)
  })
}
