// Reserving and canceling demonstrations.
import json
import server/scenarios {
  CommandResult, Peers, check_all_or_nothing, check_concurrent, move_clock, read_file, run_command,
  start_command, wait, write_file,
}
import ../demos { Schedule }
import ../main { berlin, expect_refusal, pass, scene, stop, unchecked, write_usage }
import ../minutes
import ../samples { on }
import ./fake_services { Services }

with scenarios
with Peers = Services {}

test "a demonstration is reserved in local time, and can be canceled once" {
  scene(() => {
    expect run_command("{berlin} reserve viva --at '2027-03-04 14:00' --minutes 45")
      == CommandResult {
        stdout: "Reserved 45 minutes for viva, from Thu 4 Mar 2027 14:00 CET.\n" + unchecked,
      }

    expect_refusal("reserve pitch --at 2027-03-04T13:44Z --minutes 5", "already reserved for viva")
    expect run_command("reserve pitch --at 2027-03-04T13:45Z --minutes 5").exit_code == 0

    expect run_command("cancel viva") == CommandResult { stdout: "Canceled viva.\n" }
    expect_refusal("cancel viva", "no demonstration with that name")
  })
}

test "a name is taken until its demonstration is over" {
  scene(() => {
    expect run_command("reserve lab --at 2027-03-01T10:00 --minutes 30").exit_code == 0
    expect_refusal("reserve lab --at 2027-03-08T10:00 --minutes 30", "already a demonstration")
    wait(2h)
    expect run_command("reserve lab --at 2027-03-08T10:00 --minutes 30").exit_code == 0
  })
}

test "a time that's past, unclear or out of range is refused" {
  scene(() => {
    expect_refusal("reserve a --at 2027-03-01T08:00 --minutes 30", "already passed")
    expect_refusal("reserve a --at tomorrow --minutes 30", "must be like")
    expect_refusal("{berlin} reserve a --at 2027-03-28T02:30 --minutes 30", "clocks change")
    expect_refusal("{berlin} reserve a --at 2027-10-31T02:30 --minutes 30", "clocks change")
    expect_refusal("reserve a --at 9999-12-31T23:59 --minutes 30", "outside the years")
    expect run_command("reserve a --at 2027-03-04T14:00 --minutes 0").exit_code == 2
    expect run_command("reserve ' ' --at 2027-03-04T14:00 --minutes 5").exit_code == 2
  })
}

test "reservations have to fit in what's left of this month, with the time to wake and to sleep" {
  scene(() => {
    write_usage(118)
    expect run_command("reserve a --at 2027-03-04T14:00 --minutes 40")
      == CommandResult { stdout: "Reserved 40 minutes for a, from Thu 4 Mar 2027 14:00 UTC.\n" }
    expect_refusal("reserve b --at 2027-03-05T14:00 --minutes 19", "1 min short")
    expect run_command("reserve b --at 2027-03-05T14:00 --minutes 18").exit_code == 0
    expect run_command("reserve c --at 2027-04-05T14:00 --minutes 500").stdout.ends_with(unchecked)
  })
}

test "minutes that may have been used since an old report can't be reserved" {
  scene(() => {
    write_usage(600)
    wait(12h)
    command = "reserve viva --at 2027-03-01T21:02 --minutes 45"
    expect_refusal(command, "65 min short of that, if the app has run for the 720 min since")

    // A new report shows that they're still there.
    process = start_command("run")
    wait(5s)
    expect run_command(command).exit_code == 0
    pass(1)
    expect Peers.pings() == [on(1, 21)]
    stop(process)
  })
}

test "an overdue report that won't last until a demonstration gets a warning" {
  scene(() => {
    write_usage(610, as_of: on(1, 0))
    expect run_command("reserve soon --at 2027-03-01T09:22 --minutes 30").stdout.ends_with("UTC.\n")
    expect run_command("cancel soon").exit_code == 0

    run = run_command("reserve later --at 2027-03-01T09:23 --minutes 30")
    expect run.exit_code == 0 and run.stdout.contains("needs a newer report")
    expect run_command("calendar").stdout.contains("Warning: the host's last report is 9 h old")
  })
}

test "a report on a month that hasn't begun promises nothing" {
  scene(() => {
    write_usage(600)
    move_clock(-10h)
    expect run_command("reserve a --at 2027-02-28T23:10 --minutes 30").stdout.ends_with(unchecked)
  })
}

test "a damaged schedule is reported and left alone" {
  scene(() => {
    write_file("data/demos.json", "oops")
    expect_refusal("reserve a --at 2027-03-04T14:00 --minutes 30", "is damaged")
    expect read_file("data/demos.json") == "oops"
  })
}

test "two reservations at once can't both have the same minutes" {
  scene(
    () => check_concurrent(
      "reserve a --at 2027-03-04T14:00 --minutes 30",
      "reserve b --at 2027-03-04T14:15 --minutes 30",
    )
  )
}

test "commands at once don't overbook the allowance, or undo each other" {
  other = each("reserve b --at 2027-03-05T14:00 --minutes 30", "cancel old")
  scene(() => {
    write_usage(138)
    expect run_command("reserve old --at 2027-03-03T14:00 --minutes 30").exit_code == 0
    check_concurrent("reserve a --at 2027-03-04T14:00 --minutes 30", other)
  })
}

test "a crash never loses or tears a reservation" {
  scene(() => {
    expect run_command("reserve a --at 2027-03-04T14:00 --minutes 30").exit_code == 0
    check_all_or_nothing("reserve b --at 2027-03-05T14:00 --minutes 30")
  })
}

// ## Against a model, which extends them too

type Title = lab | pitch | viva
type Tens = Int where 1 <= it <= 6

type Step =
  | book(Title, start: Tens, length: Tens)
  | prolong(Title, extra: Tens)
  | drop(Title)
  | idle

type Steps = List<Step> where it.size <= 16
data Booking { name: Text, start: Int, end: Int }

// The model is written from NOTES.md, for a report of 150 minutes left at 09:00.
fn has_room(bookings: [Booking], wanted: Booking, now: Int) -> Bool {
  var needed = 0
  for asleep in now..=now + 18 {
    var total = asleep - now
    for minute in asleep..now + 200 {
      total += (bookings + [wanted]).count(booked => booked.start - 3 <= minute < booked.end + 18)
    }

    needed = max(needed, total)
  }

  wanted.end > now
    and bookings.all(booked => booked.name != wanted.name or booked.end <= now)
    and bookings.all(booked => booked.end <= wanted.start or wanted.end <= booked.start)
    and needed <= 150 - (now - on(1, 9))
}

test "the saved schedule agrees with a plain list" (steps: Steps) {
  scene(() => {
    write_usage(150)
    var model = List<Booking>()
    for step in steps {
      now = minutes.of(Clock.now())
      match step {
        :book(title, tens, length) => {
          start = on(1, 9, tens * 10)
          wanted = Booking { name: title.name, start, end: start + length * 10 }
          run = run_command("reserve {title} --at {minutes.moment(start)} --minutes {length * 10}")
          is_accepted = has_room(model, wanted, now)
          expect run.exit_code == if is_accepted { 0 } else { 1 }
          if is_accepted { model.push(wanted) }
        }
        :prolong(title, tens) => {
          var is_accepted = false
          if model.find_where(booked => booked.name == title.name and booked.end > now)
              is some(at) {
            var others = copy model
            longer = Booking { ..others.remove(at), end: model[at].end + tens * 10 }
            is_accepted = has_room(others, longer, now)
            if is_accepted { model[at] = longer }
          }

          run = run_command("extend {title} --minutes {tens * 10}")
          expect run.exit_code == if is_accepted { 0 } else { 1 }
        }
        :drop(title) => {
          kept = model.filter(booked => booked.name != title.name or booked.end <= now)
          expect run_command("cancel {title}").exit_code == if kept != model { 0 } else { 1 }
          model = kept
        }
        :idle => wait(10m)
      }

      saved = json.decode<Schedule>(read_file("data/demos.json") else `{}`).demos
      expect saved.map(demo => Booking {
        name: demo.name,
        start: demo.span.start,
        end: demo.span.end,
      }) == model.sorted_by(booked => booked.start)
    }
  })
}
