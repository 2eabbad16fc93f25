// The two things that fall asleep, the database and the app, and the requests that wake them.
import error
import settings
import web
import ./history

pub type Sleepers { database: web.Client, app: web.Client }

pub fn connect() -> Sleepers {
  // A retry would be a request that no decision had paid for.
  claim if succeeds { result.app.retry is none }

  app_url = settings.url("APP_URL") else fail settings.invalid("APP_URL", "it isn't set")
  database_url = settings.url("DATABASE_WAKE_URL")
    else fail settings.invalid("DATABASE_WAKE_URL", "it isn't set")

  var database = web.Client { site: web.site(database_url) }
  if settings.has("DATABASE_TOKEN") {
    database.auth = web.bearer_from_env("DATABASE_TOKEN", database_url)
  }

  Sleepers { database, app: web.Client { site: web.site(app_url) } }
}

// Only a 2xx will do, since a gateway can redirect or refuse without waking what's behind it.
fn means_awake(status: u16) -> Bool { 200 <= status < 300 }

pub fn Sleepers.wake_database(self) {
  claim if succeeds {
    any ping(target) returned status { identical(target, @database) and 200 <= status < 300 }
  }

  claim before ping(target) { identical(target, @database) }

  status = ping(@database) catch e { fail error.other("the database didn't wake: {e}") }
  if not means_awake(status) {
    fail error.other("the database didn't wake: status {status}")
  }
}

pub fn Sleepers.wake_app(self) {
  claim ping.calls.size <= 1
  claim if succeeds {
    any ping(target) returned status { identical(target, @app) and 200 <= status < 300 }
  }

  status = ping(@app) catch e { fail error.other("the app didn't wake: {e}") }
  if not means_awake(status) { fail error.other("the app didn't wake: status {status}") }
}

// Sends one request, and returns its status. The allowance pays for one request that takes at most
// a minute, so this mustn't retry or wait any longer.
fn ping(client: web.Client) -> u16 {
  claim before web.Client.send(_, _, call) {
    call.headers.any(header => header.0 == "user-agent" and header.1 == history.own_agent)
  }

  claim web.Client.send.calls.size <= 1

  // The status is that address's own, and not one from the end of a redirect.
  claim before web.Client.send(_, _, call) { call.max_redirects == 0 }
  claim if succeeds {
    last web.Client.send returned :response(answer) and result == answer.status
  }

  // A cache in front of the app could otherwise answer in its place.
  headers: [(Str, Str)] = [("user-agent", history.own_agent), ("cache-control", "no-cache")]
  sent = client.send("/", web.Request { headers, timeout: 1m, status_only: true })
  :response(response) = sent else fail sent
  response.status
}
