fn with_left(left: u32) -> Usage {
  Usage { month: Span { start: 0, end: 1000 }, as_of: 100, allowance: 500, used: 500 - left }
}

test "a request is paid for only if all of its running time fits" {
  expect with_left(18).can_pay(100, 15, [])
  expect not with_left(17).can_pay(100, 15, [])
}

test "the app is taken to have run since the report" {
  expect with_left(30).can_pay(112, 15, [])
  expect not with_left(30).can_pay(113, 15, [])
}

test "a report that's ahead of the clock gives no extra minutes" {
  expect not with_left(17).can_pay(90, 15, [])
}

test "an overspent month pays for nothing" {
  expect not Usage { ..with_left(0), used: 900 }.can_pay(100, 15, [])
}

test "last month's report pays for nothing" {
  usage = Usage { ..with_left(500), as_of: 999 }
  expect usage.can_pay(999, 15, []) and not usage.can_pay(1000, 15, [])
}

test "held minutes can't be spent" {
  holds = [Span { start: 600, end: 660 }, Span { start: 300, end: 320 }]
  expect with_left(98).can_pay(100, 15, holds)
  expect not with_left(97).can_pay(100, 15, holds)
}

test "a hold is saved from now until the month's last request has run out" {
  holds = [Span { start: 0, end: 50 }, Span { start: 90, end: 110 }, Span { start: 995, end: 1200 }]
  expect with_left(0).reserved(holds, 100, 15) == 10 + 5 + 18
  expect with_left(0).reserved([Span { start: 1000, end: 1200 }], 100, 15) == 0
}
