// A fake host, for the tests that run the real main.
import json
import time
import server/scenarios { FakeResponse, PeerRequest, Peers }
import ./minutes { Minute }
import ./samples { march, on }

pub data Hit { at: Moment, user_agent: Text }

pub shared type Services {
  pub allowance: Int = 6000,
  pub hits: List<Hit> = [],  // the app's requests, which may include visits that are still to come
}

pub fn Services.add_visit(edit self, minute: Minute) {
  @hits.push(Hit { at: minutes.moment(minute) + 30s, user_agent: "Firefox" })
}

// The minutes of March before `end` in which the app ran at all.
pub fn Services.used(self, end: Minute) -> Int {
  var running = Set<Int>()
  for hit in @hits {
    for minute in max(minutes.of(hit.at), march)..min(minutes.of(hit.at + 15m) + 1, end) {
      running.add(minute)
    }
  }

  running.size
}

fn stamp(minute: Minute) -> Text { time.format(minutes.moment(minute)) }

fn Services.usage(self, now: Minute) -> Text {
  """
    \{"period_start": "{stamp(march)}", "period_end": "{stamp(on(32, 0))}", "as_of": "{stamp(now)}",
     "allowance_minutes": {@allowance}, "used_minutes": {@used(now)}\}
    """
}

fn Services.requests(self, request: PeerRequest) -> Text {
  from = time.parse(request.query.get("from") else "") else panic("from is a time")
  to = time.parse(request.query.get("to") else "") else panic("to is a time")
  counts = @hits.filter(hit => from <= hit.at < min(to, request.at)).map(hit => """
    \{"minute": "{stamp(minutes.of(hit.at))}", "user_agent": {json.quote(hit.user_agent)}, "requests": 1\}
    """)
  json.object()
    .put("complete_until", stamp(minutes.of(request.at)))
    .raw_list("counts", counts)
    .finish()
}

pub Services is Peers {
  fn respond(edit self, request: PeerRequest) -> FakeResponse {
    expect request.header("authorization") == "Bearer placeholder-token"
    match request.route {
      ["GET", "usage"] => FakeResponse { body: @usage(minutes.of(request.at)) }
      ["GET", "requests"] => FakeResponse { body: @requests(request) }
      else => FakeResponse { status: 404 }
    }
  }
}
