// Asking the host for the visit counts and the usage.
import server/scenarios {
  Behavior, Peers, read_file, set_peer, set_peer_behavior, start_command, wait,
}
import ../main {
  SecondOfMinute, arrivals, expect_counts_warning, expect_refusal, pass, reserve_today,
  saved_history, scene, stop, write_counts_until,
}
import ../samples { on }
import ./fake_services { Services }

with scenarios
with Peers = Services {}

// ## The visit counts

test "each visit is counted once, from before the first run and across outages and restarts" {
  scene(() => {
    for minute in [on(-20, 3), on(1, 9, 2), on(1, 9, 20)] { Peers.add_visit(minute) }
    first = start_command("run")
    pass(1)
    expect arrivals() == 1

    set_peer("host", :status(500))
    pass(4)
    expect arrivals() == 1 and first.stderr().contains("can't count the visits")
    set_peer("host", :ok)
    pass(2)
    expect arrivals() == 2
    stop(first)

    wait(1h)
    second = start_command("run")
    pass(1)
    expect arrivals() == 3 and second.stderr() == ""
    expect (read_file("data/usage.json") else "").contains(`"used":32`)
    stop(second)
  })
}

test "visits are counted by a host that serves just the last five weeks" {
  scene(() => {
    Peers.add_visit(on(-20, 3))
    process = start_command("run")
    pass(2)
    expect arrivals() == 1 and process.stderr() == ""
    stop(process)
  })
}

test "a day that's too much to count in one request is counted in parts" {
  scene(() => {
    write_counts_until(on(-1, 9))
    Peers.counts_delay = 30s
    Peers.add_visit(on(0, 12))
    process = start_command("run")
    pass(4)
    expect arrivals() == 1
    stop(process)
  })
}

test "a host that can never count a whole day is seldom asked for too much" {
  scene(() => {
    Peers.counts_delay = 30s  // So five weeks take over 17 minutes, in parts of any size.
    process = start_command("run")
    pass(21)
    expect saved_history().counted_until >= on(1, 9)
    stop(process)
  })
}

type TimeToCountADay = Int where 0 <= it <= 300  // seconds

test "however long a day takes to count, each visit is counted once" (
  delay: TimeToCountADay,
  visits: [u8],
) {
  scene(() => {
    write_counts_until(on(0, 9))
    Peers.counts_delay = 1s * delay
    made = visits.map(at => on(0, 9, 5 * Int(at)))
    for minute in made { Peers.add_visit(minute) }
    process = start_command("run")
    pass(8)
    expect saved_history().counted_until >= on(1, 9)
    expect saved_history().visitors == samples.history_of(made, on(1, 9)).visitors
    stop(process)
  })
}

// From now on, the host answers anything in 0.1 seconds.
fn expect_quick_recovery() {
  Peers.counts_hang = false
  Peers.counts_delay = 0s
  Peers.counts_latency = 100ms
  Peers.counts_asked = 0
  pass(2)
  expect Peers.counts_asked <= 100
  expect_counts_warning(false)
}

test "a host that hangs on a first run is caught up with once it recovers" {
  hang = each(30s, 60s, 90s, 115s, 150s, 300s)
  scene(() => {
    Peers.counts_hang = true
    process = start_command("run")
    wait(hang)
    expect_quick_recovery()
    stop(process)
  })
}

type SpellLength = Int where 0 <= it <= 300

// For `seconds`, the host hangs, or else takes that many minutes to count a day.
data Spell { seconds: SpellLength, minutes_a_day: u8? }
type Spells = List<Spell> where 1 <= it.size <= 4

test "whatever the host did before, the counts catch up once it's quick" (
  began: SecondOfMinute,
  spells: Spells,
) {
  scene(() => {
    made = [on(-30, 3), on(-12, 3), on(0, 3)]
    for minute in made { Peers.add_visit(minute) }
    Peers.counts_hang = true
    wait(1s * began)
    process = start_command("run")
    for spell in spells {
      Peers.counts_hang = spell.minutes_a_day is none
      Peers.counts_delay = 1m * Int(spell.minutes_a_day else 0)
      wait(1s * spell.seconds)
    }

    expect_quick_recovery()
    expect saved_history().visitors == samples.history_of(made, on(1, 9)).visitors
    stop(process)
  })
}

// ## The usage

test "a host that reports late loses no visit, and gives no extra minutes" {
  scene(() => {
    Peers.lag = 5
    Peers.allowance = 73
    Peers.add_visit(on(1, 8, 58))
    process = start_command("run")
    wait(30s)
    expect arrivals() == 0
    expect_refusal("reserve viva --at 2027-03-01T14:00 --minutes 30", "1 min short")
    pass(4)
    expect arrivals() == 1
    stop(process)
  })
}

test "a usage report that makes no sense isn't used" {
  (end, as_of, used) = each(
    ("2037-04-01", "2027-03-01", 0),
    ("2027-02-01", "2027-03-01", 0),
    ("2027-04-01", "2027-03-02", 0),
    ("2027-04-01", "2027-03-01", -1),
  )
  body = """
    \{"period_start": "2027-03-01T00:00:00Z", "period_end": "{end}T00:00:00Z",
     "as_of": "{as_of}T00:00:00Z", "allowance_minutes": 6000, "used_minutes": {used}\}
    """
  scene(() => {
    set_peer_behavior("host", Behavior { path: "/usage", body })
    process = start_command("run")
    pass(1)
    expect process.stderr().contains("can't use the host's usage report")
    expect read_file("data/usage.json") is none
    stop(process)
  })
}

test "a report from the far future only stops the worker until the next one" {
  body = """
    \{"period_start": "2027-03-01T00:00:00Z", "period_end": "2027-04-01T00:00:00Z",
     "as_of": "9999-12-31T00:00:00Z", "allowance_minutes": 6000, "used_minutes": 0\}
    """
  scene(() => {
    reserve_today("09:05", 30)
    process = start_command("run")
    pass(1)
    set_peer_behavior("host", Behavior { path: "/usage", body })
    pass(3)
    set_peer_behavior("host", Behavior {})
    pass(1)
    expect Peers.pings() == [on(1, 9, 4)]
    stop(process)
  })
}
