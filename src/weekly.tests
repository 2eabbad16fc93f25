import ./samples { Place, Sketch, berlin, entry, hours_of, model_has, on }

test "days may be listed, repeated or ranges that wrap, and are shown from Monday" {
  (typed, shown) = each(
    ("mon-fri", "Mon,Tue,Wed,Thu,Fri"),
    ("sat-mon,wed,sun", "Mon,Wed,Sat,Sun"),
    ("tue-tue,tue", "Tue"),
    ("tue-mon", "Mon,Tue,Wed,Thu,Fri,Sat,Sun"),
  )
  expect entry(:awake, typed, "00:00", "23:30").line() == "awake: awake {shown} 00:00 to 23:30"
}

test "malformed days and times aren't read" {
  for text in ["", "mon,", ",mon", "mon-", "-fri", "mon-wed-fri", "monday", "Mon", "mon, tue"] {
    expect Days.read(text) is none
  }

  for text in ["", "9:00", "09:15", "24:00", "09:60", "09:00:00", "+9:00", "0900"] {
    expect Time.read(text) is none
  }
}

fn minutes_of(only: Entry, local: Zone, from: Minute, to: Minute) -> List<Int> {
  hours = Hours { entries: [only] }
  between(from, to).filter(minute => hours.kind_at(local, minute) is not none)
}

fn between(from: Minute, to: Minute) -> List<Int> { List.filled_by(to - from, at => from + at) }

test "a period that starts on the last date runs on into the next day" {
  (to, end) = each(("07:00", on(2, 7)), ("22:30", on(2, 22, 30)), ("00:00", on(2, 0)))
  late = entry(:quiet, "mon,tue", "22:30", to, "2027-03-01")
  expect minutes_of(late, Zone.new_utc(), on(1, 0), on(15, 0)) == between(on(1, 22, 30), end)
}

test "minutes that the clocks skip are in no period, and those that they repeat are in it twice" {
  night = entry(:quiet, "sun", "02:00", "02:30")
  expect minutes_of(night, berlin(), on(27, 0), on(29, 0)) == []

  // Day 245 is 31 October.
  expect minutes_of(night, berlin(), on(244, 0), on(246, 0))
    == between(on(245, 0), on(245, 0, 30)) + between(on(245, 1), on(245, 1, 30))
}

test "each minute's kind agrees with the model, in any zone" (sketches: [Sketch], place: Place) {
  hours = hours_of(sketches)
  local = place.zone()
  for minute in on(26, 0)..on(30, 0) {
    is_quiet = model_has(:quiet, hours, local, minute)
    kind = hours.kind_at(local, minute)
    expect (kind == :quiet) == is_quiet
    expect (kind == :awake) == (model_has(:awake, hours, local, minute) and not is_quiet)
  }
}

fn is_current(only: Entry, now: Minute) -> Bool {
  Hours { entries: [only] }.current(berlin(), now).entries == [only]
}

test "an entry lasts through a repeat of its last period, and not for one that's skipped" {
  repeated = entry(:quiet, "sun", "02:00", "02:30", "2027-10-31")
  expect is_current(repeated, on(245, 0, 45)) and is_current(repeated, on(245, 1, 29))
  expect not is_current(repeated, on(245, 1, 30))

  expect not is_current(entry(:quiet, "sun", "02:00", "02:30", "2027-04-03"), on(21, 1, 30))
  expect is_current(entry(:quiet, "sun", "02:00", "02:30", "2027-04-04"), on(21, 1, 30))
}

test "the last date may be the first or the last that can be written" {
  expect is_current(entry(:awake, "fri", "23:30", "23:30", "9999-12-31"), on(1, 0))
  expect not is_current(entry(:awake, "mon-sun", "00:00", "00:00", "0000-01-01"), on(1, 0))
}

test "an entry is gone as soon as the model's last minute of it is" (sketch: Sketch, place: Place) {
  hours = hours_of([sketch])
  local = place.zone()
  var last = on(34, 0)
  while not model_has(sketch.kind, hours, local, last) { last -= 1 }
  expect hours.current(local, last) == hours
  expect hours.current(local, last + 1) == if sketch.until is none { hours } else { Hours {} }
}

test "saved hours are read back as they were" (sketches: [Sketch]) {
  expect json.decode<Hours>(json.encode(hours_of(sketches))) == hours_of(sketches)
}
