fn visit(minute: Minute) -> Count { Count { minute, user_agent: "Firefox", requests: 3 } }

fn own(minute: Minute) -> Count { Count { minute, user_agent: own_agent, requests: 1 } }

fn history_of(counts: [Count]) -> History {
  var history = History(15)
  history.add(counts, 300)
  history
}

fn avoided(counts: [Count]) -> Int { history_of(counts).avoided.values().sum(n => Int(n)) }

test "visits that keep each other warm are one arrival" {
  expect history_of([visit(20), visit(10), visit(20), visit(36)]).visitors.tallies
    == Map.of_pairs([(0, Tally { arrivals: 1, busy: 20 }), (30, Tally { arrivals: 1, busy: 20 })])
}

test "the worker's requests aren't visitors, even if a proxy adds to their user agent" {
  proxied = Count { minute: 40, user_agent: "proxy ({own_agent})", requests: 9 }
  expect history_of([own(10), proxied]).visitors == Visitors {}
}

test "a visitor in the same minute as the worker still counts" {
  expect history_of([own(10), visit(10)]).visitors.last == 10
}

test "a count of zero isn't a visitor" {
  expect history_of([Count { ..visit(10), requests: 0 }]).visitors == Visitors {}
}

test "a slow start is avoided only if the worker's request surely made the difference" {
  expect avoided([own(10), visit(24)]) == 1
  expect avoided([own(10), visit(25)]) == 0
  expect avoided([own(10), visit(10)]) == 0
  expect avoided([visit(5), own(10), visit(20)]) == 0
}

test "a failed request neither gets credit, nor takes it from the one before" {
  (visited, credit) = each((24, 1), (25, 0))
  var history = History(15)
  history.add([own(10), own(22), visit(visited)], 300, Set.of([Minute(22)]))
  expect history.avoided.size == credit
}

test "a request that fails after it was counted gets no credit" {
  var history = History(15)
  history.add([own(10)], 11)
  history.add([visit(11)], 12, Set.of([Minute(10)]))
  expect history.avoided.is_empty()
}

test "old slots are forgotten" {
  var history = history_of([own(5), visit(10), own(95), visit(100)])
  history.add([], 5 * minutes.week + 65)
  history.forget_old(5 * minutes.week + 65)
  expect history.visitors.tallies.keys() == [90] and history.avoided.keys() == [90]

  history.forget_old(11 * minutes.week)
  expect history.counted_until == 6 * minutes.week + 30
}

test "adding the worker's requests changes nothing about visitors" (visits: [u8], sent: [u8]) {
  real = visits.map(minute => visit(minute))
  expect history_of(sent.map(minute => own(minute)) + real).visitors == history_of(real).visitors
}

test "the worker's later requests don't hide the last visitor, or pass for one" {
  expect history_of([own(50), visit(20), own(5), visit(10), visit(300)]).visitors.last == 20
}

test "how the counts are split between polls makes no difference" (
  visits: [u8],
  sent: [u8],
  cuts: [u8],
) {
  counts = visits.map(minute => visit(minute)) + sent.map(minute => own(minute))
  var history = History(15)
  for cut in cuts { history.add(counts, cut) }
  history.add(counts, 300)
  expect history == history_of(counts)
}

test "busy minutes are those within 15 of a visit" (visits: [u8]) {
  var busy = 0
  for minute in 0..300 {
    if visits.any(at => 0 <= minute - at < 15) { busy += 1 }
  }

  tallies = history_of(visits.map(minute => visit(minute))).visitors.tallies
  expect tallies.values().sum(tally => Int(tally.busy)) == busy
}
