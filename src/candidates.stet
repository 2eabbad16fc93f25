// Divides the rest of the month into the slots that a plan chooses from. A slot is a half hour, or
// the part of one whose minutes are all wanted, all quiet or all neither.
import zone { Zone }
import ./demos { Demo }
import ./minutes { Minute, Span }
import ./pattern { Expected, Pattern }
import ./terms
import ./weekly { Hours, Kind }

// Visitors wake the app whatever the plan says, so room is left for them, with this much over.
const visitor_margin = 1.25

// `index` is the slot's place in time, and `visitor_seconds` is what it costs if it isn't chosen.
pub data Candidate { index: Size, span: Span, kind: Kind?, arrivals: F64, visitor_seconds: Size }

fn Candidate.new(index: Size, span: Span, kind: Kind?, expected: Expected) -> Candidate {
  share = F64(span.length()) / F64(minutes.slot)
  seconds = (expected.busy * share * visitor_margin * 60.0).ceil().to_int()
    else panic("a slot's busy minutes are a small number")
  Candidate {
    index,
    span,
    kind,
    arrivals: expected.arrivals * share,
    visitor_seconds: min(seconds, span.length() * 60),
  }
}

pub fn Candidate.half_hour(self) -> Minute { minutes.slot_start(@span.start) }

// The slow starts avoided for each second that choosing this slot adds. Even the busiest slot is
// taken to add a minute, so that none is free.
pub fn Candidate.value(self) -> F64 {
  @arrivals / F64(max(@span.length() * 60 - @visitor_seconds, 60))
}

// Every minute of `rest` is in one slot, and they're in order. The hours are in the pattern's zone.
pub fn within(rest: Span, traffic: Pattern, hours: Hours, scheduled: [Demo]) -> List<Candidate> {
  slots_of(traffic, divide(rest, hours, traffic.zone, scheduled))
}

// Minutes that are all wanted (`:awake`), all quiet, or all neither.
data Stretch { span: Span, kind: Kind? }

// Divides the rest of the month into stretches, in order.
fn divide(rest: Span, hours: Hours, local: Zone, scheduled: [Demo]) -> List<Stretch> {
  claim every minute in rest.start..rest.end { result.any(stretch => stretch.span.has(minute)) }
  claim every stretch in result {
    every minute in stretch.span.start..stretch.span.end {
      (stretch.kind == :quiet) == terms.is_quiet(hours, local, minute)
        and (stretch.kind == :awake) == terms.is_wanted(hours, local, scheduled, minute)
    }
  }

  if hours.entries.is_empty() { return [Stretch { span: rest, kind: none }] }

  var kinds = hours.kinds(local, rest)
  leave_out_demos(edit kinds, rest, scheduled)
  stretches_of(kinds, rest)
}

// A demonstration's own minutes aren't wanted. `kinds` has one item for each minute of `rest`.
fn leave_out_demos(edit kinds: List<Kind?>, rest: Span, scheduled: [Demo]) {
  require kinds.size == rest.length()
  claim kinds.size == rest.length()
  claim every at in 0..kinds.size {
    kinds[at] == without_demos((old kinds)[at], scheduled, rest.start + at)
  }

  for demo in scheduled {
    for minute in max(demo.span.start, rest.start)..min(demo.span.end, rest.end) {
      if kinds[minute - rest.start] == :awake { kinds[minute - rest.start] = none }
    }
  }
}

spec fn without_demos(kind: Kind?, scheduled: [Demo], minute: Int) -> Kind? {
  if kind == :awake and scheduled.any(demo => demo.span.start <= minute < demo.span.end) {
    none
  } else {
    kind
  }
}

fn stretches_of(kinds: [Kind?], rest: Span) -> List<Stretch> {
  require kinds.size == rest.length()
  claim every minute in rest.start..rest.end { result.any(stretch => stretch.span.has(minute)) }
  claim every stretch in result { stretch.agrees_with(kinds, rest) }

  var found = List<Stretch>(), start = rest.start
  while start < rest.end {
    kind = kinds[start - rest.start]
    var end = start + 1
    while end < rest.end and kinds[end - rest.start] == kind { end += 1 }

    found.push(Stretch { span: Span { start, end }, kind })
    start = end
  }

  found
}

spec fn Stretch.agrees_with(self, kinds: [Kind?], rest: Span) -> Bool {
  every minute in @span.start..@span.end {
    0 <= minute - rest.start < kinds.size and kinds[minute - rest.start] == @kind
  }
}

// The slots of each stretch, of which the first and the last may be partial.
fn slots_of(traffic: Pattern, stretches: [Stretch]) -> List<Candidate> {
  claim every stretch in stretches {
    every minute in stretch.span.start..stretch.span.end {
      result.any(slot => slot.kind == stretch.kind and slot.span.has(minute))
    }
  }

  claim every slot in result {
    stretches.any(
      stretch => stretch.kind == slot.kind
        and stretch.span.start <= slot.span.start
        and slot.span.end <= stretch.span.end
    )
  }

  var found = List<Candidate>()
  for stretch in stretches {
    var start = stretch.span.start
    while start < stretch.span.end {
      end = min(minutes.slot_start(start) + minutes.slot, stretch.span.end)
      found.push(Candidate.new(found.size, Span { start, end }, stretch.kind, traffic.at(start)))
      start = end
    }
  }

  found
}
