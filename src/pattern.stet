// Learns what visitors do in each half hour of the week. The week is in local time, since people's
// habits follow the clocks when those change.
import zone { Zone }
import ./history { History, Tally }
import ./minutes { Minute }

const slots_a_day = minutes.day / minutes.slot
const slots_a_week = 7 * slots_a_day

// A small app has only a few visits to learn from, so a slot borrows from the slots like it: this
// share from the same time on all days, and then this share from each of its two neighbors.
const share_from_all_days = 0.2
const share_from_neighbor = 0.2

// A slot's average Tally.
pub data Expected { arrivals: F64 = 0.0, busy: F64 = 0.0 }

pub type Pattern { pub readonly zone: Zone, week: List<Expected> }

type Average { total: Expected = Expected {}, weight: F64 = 0.0 }

fn Average.add(edit self, tally: Tally, weight: F64) {
  @total.arrivals += F64(tally.arrivals) * weight
  @total.busy += F64(tally.busy) * weight
  @weight += weight
}

fn Average.value(self) -> Expected? {
  if @weight == 0.0 { return none }
  Expected { arrivals: @total.arrivals / @weight, busy: @total.busy / @weight }
}

fn Expected.toward(self, other: Expected, share: F64) -> Expected {
  Expected {
    arrivals: @arrivals + (other.arrivals - @arrivals) * share,
    busy: @busy + (other.busy - @busy) * share,
  }
}

fn place_in_week(local: Zone, minute: Minute) -> Size {
  wall = local.to_local(minutes.moment(minute))
  (wall.date.weekday() - 1) * slots_a_day + (wall.time.hour * 60 + wall.time.minute) / minutes.slot
}

// The time before the first visit isn't counted as quiet, since the app may not have existed. Each
// week counts for two thirds as much as the one after it.
pub fn learn(past: History, local: Zone) -> Pattern {
  var by_week = List.filled(slots_a_week, Average {}), by_day = List.filled(slots_a_day, Average {})
  end = minutes.slot_start(past.counted_until)

  // Leaving out the time since a forgotten visit would make the others look more frequent, and take
  // promised minutes for visitors though none had come.
  first = past.visitors.tallies.keys()
      .min()
      .map(oldest => past.visitors.first_forgotten else oldest)
    else end
  for start in first..end by minutes.slot {
    tally = past.visitors.tallies.get(start) else Tally {}
    weight = (2.0 / 3.0).pow(F64((end - start - 1) / minutes.week))
    place = place_in_week(local, start)
    by_week[place].add(tally, weight)
    by_day[place % slots_a_day].add(tally, weight)
  }

  // A weekday that hasn't been seen yet is taken to be like the others.
  blended = List.filled_by(slots_a_week, place => {
    on_all_days = by_day[place % slots_a_day].value() else Expected {}
    (by_week[place].value() else on_all_days).toward(on_all_days, share_from_all_days)
  })

  week = List.filled_by(slots_a_week, place => {
    before = blended[(place - 1).floor_mod(slots_a_week)]
    neighbors = before.toward(blended[(place + 1) % slots_a_week], 0.5)
    blended[place].toward(neighbors, 2.0 * share_from_neighbor)
  })

  Pattern { zone: local, week }
}

// What's expected of the whole slot that has this minute.
pub fn Pattern.at(self, minute: Minute) -> Expected {
  @week[place_in_week(@zone, minutes.slot_start(minute))]
}
