import zone { Zone }
import ./allowance { Usage }
import ./demos { Schedule }
import ./history { Count }
import ./plan { Plan }
import ./samples { Place, berlin, demo_at, entry, on, usage_with }
import ./terms { counts_warning }
import ./weekly { Hours }

// At noon on the 2nd, one slow start has been avoided and one hasn't.
fn sample() -> Facts {
  now = on(2, 12)
  var past = History(15)
  own = Count { minute: on(1, 18), user_agent: history.own_agent, requests: 1 }
  visits = [on(0, 9), on(1, 3), on(1, 18, 5)].map(minute => Count {
    minute,
    user_agent: "Firefox",
    requests: 1,
  })

  past.add(visits + [own], now)

  Facts {
    now,
    zone: Zone.new_utc(),
    usage: Usage { ..usage_with(600, now), used: 95 },
    past,
    schedule: Schedule { demos: [demo_at(on(3, 14, 15), 30)] },
    hours: Hours {},
    plan: Plan {
      slots: [Span { start: on(2, 18), end: on(2, 18, 30) }],
      for_visitors: 200,
      expected_avoided: 1.2,
    },
  }
}

test "the calendar shows the plan and the slow starts avoided" {
  expect make(sample()).text().starts_with("""
    Used: 1 h 35 min of 10 h, as of Tue 2 Mar 12:00 UTC
    Slow starts this month: 1 avoided, 1 not
    Planned awake: 30 min, to avoid about 1 more
    Left for visitors at other times: 3 h 20 min
    Reserved for demonstrations: 51 min
    Demonstration demo: Wed 3 Mar 14:15 UTC, for 30 min

                0     3     6     9     12    15    18    21      avoided
    Mon  1 Mar  ______!_____________________________+___________  1 of 2
    Tue  2 Mar  ________________________............#...........
    Wed  3 Mar  ............................DD..................
    """)
}

test "the grid is in local time, and leaves out the hour that the clocks skip" {
  days = make(Facts { ..sample(), zone: berlin() }).days
  expect days.size == 32 and days[0].cells[1] == :outside and days[0].cells[38] == :avoided
  expect days[27].cells.count(mark => mark == :outside) == 2
}

fn last_line(facts: Facts) -> Text { make(facts).summary.last() else "" }

test "it warns when the hours won't last" {
  now = on(2, 12)
  expect last_line(Facts { ..sample(), usage: usage_with(40, now) }).contains("need 11 min more")
  expect last_line(Facts { ..sample(), usage: usage_with(250, now) }).contains("visitors alone")
  expect last_line(Facts { ..sample(), now: on(32, 0) }).contains("the new month")
  expect last_line(Facts { ..sample(), now: on(0, 23) }).contains("hasn't begun")
}

test "a newer report is counted on until the last one is over an hour old" {
  expect last_line(Facts { ..sample(), now: on(2, 13) }).starts_with("Demonstration")
  expect last_line(Facts { ..sample(), now: on(2, 13, 1) }).contains("need a newer one")
}

fn warning_lines(facts: Facts) -> List<Text> {
  make(facts).summary.filter(line => line.starts_with("Warning: "))
}

test "counts get a warning once they're over an hour behind" {
  expect warning_lines(Facts {
    ..sample(),
    past: History { sleep_after: 15, counted_until: on(2, 11) },
  }) == []

  expect warning_lines(Facts {
    ..sample(),
    past: History { sleep_after: 15, counted_until: on(2, 10, 59) },
  }) == [counts_warning]
}

test "late counts add their line before any other warning, and change nothing else" (late: u16) {
  (left, now) = each(
    (600, on(2, 12)),     // no other warning
    (40, on(2, 12)),      // too few minutes for the demonstration
    (250, on(2, 12)),     // too few for the visitors
    (505, on(2, 13, 1)),  // an old report
    (600, on(32, 0)),     // a new month
    (600, on(0, 23)),     // a month that hasn't begun
  )
  var facts = Facts { ..sample(), now, usage: usage_with(u32(left), on(2, 12)) }
  facts.past.counted_until = now
  others = warning_lines(facts)
  plain = make(facts).summary.filter(line => not others.has(line))

  facts.past.counted_until = now - 61 - late
  expect make(facts).summary == plain + [counts_warning] + others
}

test "a demonstration gets a note if it ends after the month does, even by a minute" {
  (length, ending) =
    each((20, "for 20 min"), (21, "for 21 min (needs the host's report on a later month)"))
  schedule = Schedule { demos: [demo_at(on(31, 23, 40), length)] }
  expect last_line(Facts { ..sample(), schedule })
    == "Demonstration demo: Wed 31 Mar 23:40 UTC, {ending}"
}

type Near = Int where -40 <= it <= 40

test "a listed demonstration has no note exactly when the worker could pay for its last minute" (
  times: [(Near, u8)],
  month_moved: Near,
  is_in_berlin: Bool,
) {
  scheduled = times.map(((start, length)) => demo_at(on(32, 0, start), Int(length) + 1))
  month = Span { start: on(1, 0), end: on(32, 0, month_moved) }
  usage = Usage { ..usage_with(100_000, on(2, 12)), month }
  local = if is_in_berlin { berlin() } else { Zone.new_utc() }
  facts = Facts { ..sample(), zone: local, usage, schedule: Schedule { demos: scheduled } }

  listed = make(facts).summary.filter(line => line.starts_with("Demonstration "))
  expect listed.map(line => not line.ends_with(" (needs the host's report on a later month)"))
    == scheduled.map(demo => usage.can_pay(demo.span.end - 1, 15, []))
}

test "quiet hours take the place of dots alone, and end the legend" {
  afternoons = Hours { entries: [entry(:quiet, "mon-wed", "11:00", "15:30")] }
  shown = make(Facts { ..sample(), hours: afternoons }).text()
  expect shown.contains("""
    Mon  1 Mar  ______!_____________________________+___________  1 of 2
    Tue  2 Mar  ________________________qqqqqqq.....#...........
    Wed  3 Mar  ......................qqqqqqDDq.................
    """)
  expect shown.ends_with("D demonstration   q quiet") and not shown.contains("Awake hours")
}

test "quiet cells are under the hours that were asked for, in any zone" {
  night = Hours { entries: [entry(:quiet, "fri", "01:00", "02:30")] }
  shown = make(Facts { ..sample(), hours: night, zone: each(Place.all).zone() }).text()
  expect shown.contains("Fri  5 Mar  ..qqq...")
}

test "the warning about awake hours comes between the others, and hides neither" {
  var facts = Facts { ..sample(), usage: usage_with(40, on(2, 12)), past: History(15) }
  facts.hours = Hours { entries: [entry(:awake, "mon-fri", "09:00", "17:00")] }
  facts.plan = Plan { wanted: 128 * 60, wanted_planned: 40 * 60, first_unplanned: on(12, 9) }
  expect make(facts).summary[4..] == [
    "Reserved for demonstrations: 51 min",
    "Awake hours: 40 h planned of 128 h",
    "Demonstration demo: Wed 3 Mar 14:15 UTC, for 30 min",
    counts_warning,
    "Warning: the allowance can't cover the awake hours from Fri 12 Mar 09:00 UTC.",
    "Warning: the demonstrations need 11 min more than is left.",
  ]
}
