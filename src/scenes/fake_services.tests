// A fake host, database and app, for the tests that run the real main. The app checks the rules at
// every request that it gets.
import json
import time
import server/scenarios { FakeResponse, PeerRequest, Peers }
import ../minutes { Minute, Span }
import ../samples { march, on }

pub data Hit { at: Moment, user_agent: Text }

pub shared type Services {
  pub month: Span = Span { start: march, end: on(32, 0) },
  pub billed: Int = 16,  // the minutes that a request runs the app in, counting its own
  pub allowance: Int = 6000,
  pub untouchable: Int = 0,  // minutes that the worker mustn't spend
  pub lag: Size = 0,         // how many minutes behind the host's reports are
  pub ahead: Int = 0,        // how many minutes the true time is ahead of the worker's clock
  pub usage_delay: Duration = 0s,
  pub counts_delay: Duration = 0s,    // for a whole day's counts
  pub counts_latency: Duration = 0s,  // for any counts
  pub counts_hang: Bool = false,
  pub counts_asked: Int = 0,
  pub database_delay: Duration = 2s,
  pub database_status: Int = 200,
  pub database_tries: List<Moment> = [],
  pub database_ready: List<MonotonicTime> = [],  // not dates, which a simulation may move
  pub app_delay: Duration = 0s,
  pub app_statuses: List<Int> = [],  // the app's first answers, after which it gives a 200
  pub hits: List<Hit> = [],  // the app's requests, which may include visits that are still to come
}

pub fn Services.add_visit(edit self, minute: Minute) {
  @hits.push(Hit { at: minutes.moment(minute) + 30s, user_agent: "Firefox" })
}

// The minutes of the month before `end` in which the app ran at all.
pub fn Services.used(self, end: Minute) -> Int {
  var running = Set<Int>()
  for hit in @hits {
    for minute in max(minutes.of(hit.at), @month.start)..min(minutes.of(hit.at) + @billed, end) {
      running.add(minute)
    }
  }

  running.size
}

fn Services.time_of(self, request: PeerRequest) -> Moment { request.at + 1m * @ahead }

fn stamp(minute: Minute) -> Text { time.format(minutes.moment(minute)) }

fn Services.usage(self, now: Minute) -> Text {
  """
    \{"period_start": "{stamp(@month.start)}", "period_end": "{stamp(@month.end)}",
     "as_of": "{stamp(now)}", "allowance_minutes": {@allowance}, "used_minutes": {@used(now)}\}
    """
}

fn Services.requests(edit self, request: PeerRequest) -> FakeResponse {
  @counts_asked += 1
  from = time.parse(request.query.get("from") else "") else panic("from is a time")
  to = time.parse(request.query.get("to") else "") else panic("to is a time")
  if from < @time_of(request) - 24h * 35 or to - from > 24h { return FakeResponse { status: 400 } }

  counts = @hits
    .filter(hit => from <= hit.at < min(to, @time_of(request) - 1m * @lag))
    .map(hit => """
      \{"minute": "{stamp(minutes.of(hit.at))}", "user_agent": {json.quote(hit.user_agent)}, "requests": 1\}
      """)
  body = json.object()
    .put("complete_until", stamp(minutes.of(@time_of(request)) - @lag))
    .raw_list("counts", counts)
    .finish()
  latency = if @counts_hang { 1h } else { @counts_latency }
  FakeResponse {
    body,
    delay_ms: latency.ms() + @counts_delay.ms() * (to - from).seconds() / 24h.seconds(),
  }
}

// The minutes in which the app got a request from anyone but a visitor.
pub fn Services.pings(self) -> List<Minute> {
  @hits.filter(hit => hit.user_agent != "Firefox").map(hit => minutes.of(hit.at))
}

fn Services.wake_database(edit self, request: PeerRequest) -> FakeResponse {
  expect request.header("authorization") == "Bearer placeholder-key"
  @database_tries.push(request.at)
  @database_ready.push(Clock.monotonic() + @database_delay)
  FakeResponse { status: @database_status, delay_ms: @database_delay.ms() }
}

// Whatever the status, the host counts the request and bills for it.
fn Services.wake_app(edit self, request: PeerRequest) -> FakeResponse {
  expect request.header("authorization") is none
  now = Clock.monotonic()
  expect @database_ready.any(ready => ready <= now <= ready + 1m)
  status = @app_statuses.get(@pings().size) else 200
  @hits.push(Hit { at: @time_of(request), user_agent: request.header("user-agent") else "" })
  expect @used(minutes.of(@time_of(request)) + @billed) + @untouchable <= @allowance
  FakeResponse { status, headers: [("location", "/elsewhere")], delay_ms: @app_delay.ms() }
}

pub Services is Peers {
  fn respond(edit self, request: PeerRequest) -> FakeResponse {
    if request.peer == "database" { return @wake_database(request) }
    if request.peer == "app" { return @wake_app(request) }

    expect request.header("authorization") == "Bearer placeholder-token"
    match request.route {
      ["GET", "usage"] => FakeResponse {
        body: @usage(minutes.of(@time_of(request)) - @lag),
        delay_ms: @usage_delay.ms(),
      }
      ["GET", "requests"] => @requests(request)
      else => FakeResponse { status: 404 }
    }
  }
}
