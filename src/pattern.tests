import ./samples { berlin, history_of, march, on }

fn learned(visits: [Minute]) -> Pattern { learn(history_of(visits, march), Zone.new_utc()) }

test "nothing is expected of an app that has had no visitors" {
  expect learned([]).week.all(slot => slot == Expected {})
}

test "a weekly visit makes its own slot the likeliest, then its neighbors, then other days" {
  pattern = learned([on(-19, 18, 5), on(-12, 18, 5), on(-5, 18, 5)])
  tuesday = pattern.at(on(2, 18)).arrivals
  expect tuesday > pattern.at(on(2, 18, 30)).arrivals > pattern.at(on(3, 18)).arrivals > 0.0
  expect pattern.at(on(2, 3)) == Expected {} and pattern.at(on(9, 18, 29)).arrivals == tuesday
}

test "a new habit outweighs an old one" {
  pattern = learned([on(-20, 0), on(-19, 10), on(-5, 20)])
  expect pattern.at(on(2, 20)).arrivals > 2.0 * pattern.at(on(2, 10)).arrivals
}

test "a day that hasn't been seen is taken to be like the others" {
  pattern = learned([on(-1, 12), on(0, 12)])
  expect pattern.at(on(3, 12)) == pattern.at(on(7, 12))
}

test "smoothing neither adds traffic nor loses any" {
  pattern = learned([on(-6, 0), on(-5, 18), on(-2, 7), on(0, 23, 40)])
  expect (pattern.week.sum(slot => slot.arrivals) - 4.0).abs() < 0.001
  expect (pattern.week.sum(slot => slot.busy) - 60.0).abs() < 0.001
}

test "the pattern follows the clocks into summer time" {
  pattern = learn(history_of([on(16, 17), on(23, 17)], on(27, 0)), berlin())
  expect pattern.at(on(30, 16)).arrivals > 0.0 and pattern.at(on(30, 17)).arrivals == 0.0
}

test "while no visitor comes, no more is ever expected of them" (ages: [u16; 3], waits: [u16; 3]) {
  visits = ages.map(age => Minute(on(1, 0) - 60 - age % 50_000))
  var past = history_of(visits, on(1, 0))
  for wait in waits {
    before = learn(past, Zone.new_utc())
    now = past.counted_until + wait % 20_000
    past.add([], now)
    past.forget_old(now)
    for place, expected in learn(past, Zone.new_utc()).week {
      expect expected.busy <= before.week[place].busy + 1e-9
    }
  }
}
