// A database or an app that fails to wake.
import server/scenarios { PeerResponse, Peers, run_command, set_peer, start_command, wait }
import ../main {
  SecondOfMinute, arrivals, pass, reserve_today, saved_history, scene, stop, write_counts_until,
}
import ../minutes
import ../samples { on }
import ./fake_services { Services }

with scenarios
with Peers = Services {}

test "the app isn't woken until the database answers" {
  trouble: PeerResponse = each(:status(500), :status(401), :stall, :down)
  scene(() => {
    reserve_today("09:00", 30)
    set_peer("database", trouble)
    process = start_command("run")
    pass(3)
    expect Peers.pings() == [] and process.stderr().contains("the database didn't wake")
    set_peer("database", :ok)
    pass(2)
    expect Peers.pings().size == 1
    stop(process)
  })
}

test "a database that never answers is tried in each minute" {
  scene(() => {
    reserve_today("09:04", 30)
    Peers.database_delay = 24h
    process = start_command("run")
    pass(5)
    expect Peers.database_tries.map(at => minutes.of(at)) == [1, 2, 3, 4].map(at => on(1, 9, at))
    expect Peers.pings() == []
    stop(process)
  })
}

type WakeDelay = Int where 0 <= it <= 70  // seconds, and a request is given up after 60

test "however long a try takes to fail, the next begins in the next minute, or as soon as it ends" (
  began: SecondOfMinute,
  database_wait: WakeDelay,
  app_wait: WakeDelay?,  // none if it's the database that fails
) {
  scene(() => {
    write_counts_until(on(1, 9))
    reserve_today("09:00", 30)
    Peers.database_delay = 1s * database_wait
    Peers.database_status = if app_wait is none { 500 } else { 200 }
    Peers.app_delay = 1s * (app_wait else 0)
    Peers.app_statuses = List.filled(20, 503)
    wait(1s * began)
    process = start_command("run")
    pass(8)

    // Each request is given up after a minute.
    takes = if database_wait < 60 { 1s * (database_wait + min(app_wait else 0, 60)) } else { 1m }
    tries = Peers.database_tries
    expect 4 <= tries.size <= 10
    for at in 1..tries.size {
      failed = tries[at - 1] + takes
      expect tries[at] >= failed
      if minutes.of(failed) > minutes.of(tries[at - 1]) {
        expect tries[at] <= failed + 5s
      } else {
        expect minutes.of(tries[at]) <= minutes.of(failed) + 1
      }
    }

    stop(process)
  })
}

test "an app that fails to wake is tried again a minute later" {
  scene(() => {
    reserve_today("09:00", 30)
    set_peer("app", :status(503))
    process = start_command("run")
    pass(1)
    set_peer("app", :ok)
    pass(3)
    expect Peers.pings() == [on(1, 9, 1)] and process.stderr().contains("the app didn't wake")
    stop(process)
  })
}

fn refused(status: Int) -> Text {
  "can't keep the app awake: the app didn't wake: status {status}"
}

const kept_awake = "kept the app awake for the demonstration viva"

test "a redirect or a 429 doesn't mean that the app is awake" {
  scene(() => {
    reserve_today("09:00", 30)
    Peers.app_statuses = [301, 429, 204]
    wait(15s)
    process = start_command("run")
    pass(3)
    expect process.stderr().lines() == [refused(301), refused(429), kept_awake]
    pass(12)
    expect Peers.pings() == [on(1, 9), on(1, 9, 1), on(1, 9, 2), on(1, 9, 14)]
    stop(process)
  })
}

type Healthy = Int where 200 <= it <= 299
type Unhealthy = Int where 300 <= it <= 599
type Failures = List<Unhealthy> where 1 <= it.size <= 4

test "the app is tried each minute until a 2xx, and the log says which answer it gave" (
  failures: Failures,
  success: Healthy,
) {
  scene(() => {
    reserve_today("09:00", 30)
    Peers.app_statuses = failures.map(status => Int(status)) + [success]
    wait(15s)
    process = start_command("run")
    pass(6)
    expect process.stderr()
      == failures.map(status => "{refused(status)}\n").join("") + "{kept_awake}\n"
    expect Peers.pings() == List.filled_by(failures.size + 1, minute => on(1, 9, minute))
    stop(process)
  })
}

type Spare = Int where 16 <= it <= 26

// The app checks each request against what has truly been used.
test "trying again stops short of the allowance, and of a later demonstration's minutes" (
  status: Unhealthy,
  spare: Spare,
  has_later_demo: Bool,
  goes_silent: Bool,
) {
  scene(() => {
    reserve_today("09:00", 30)
    if has_later_demo {
      expect run_command("reserve fair --at 2027-03-20T10:00 --minutes 30").exit_code == 0
      Peers.untouchable = 3 + 30 + 18
    }

    Peers.allowance = Peers.untouchable + spare
    Peers.app_statuses = List.filled(30, Int(status))
    wait(15s)
    process = start_command("run")
    pass(1)
    if goes_silent { set_peer("host", :down) }
    pass(10)
    expect Peers.pings().size == max(spare - 17, 0)
    expect process.stderr().contains("enough unreserved minutes")
    stop(process)
  })
}

test "a request that was turned away avoids no slow start, even if the host counts it" {
  scene(() => {
    reserve_today("09:00", 30)
    Peers.app_statuses = List.filled(10, 429)
    Peers.add_visit(on(1, 9, 2))
    process = start_command("run")
    pass(4)
    expect run_command("calendar").stdout.contains("Slow starts this month: 0 avoided, 1 not")
    stop(process)
  })
}

type Early = Int where 1 <= it <= 17

test "a slow start is avoided exactly when a recent request got a 2xx" (
  are_healthy: [Bool; 4],
  visit_after: Early,
) {
  scene(() => {
    reserve_today("09:00", 30)
    statuses = are_healthy.map(is_healthy => if is_healthy { 204 } else { 301 })
    Peers.app_statuses = statuses + List.filled(20, 429)
    visit = on(1, 9, visit_after)
    Peers.add_visit(visit)
    process = start_command("run")
    pass(visit_after + 2)

    var was_awake = false
    for at, sent in Peers.pings() {
      if statuses.get(at) == 204 and sent < visit < sent + 15 { was_awake = true }
    }

    expect arrivals() == 1 and saved_history().avoided.size == if was_awake { 1 } else { 0 }
    stop(process)
  })
}
