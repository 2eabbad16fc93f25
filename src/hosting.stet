// The host's API, which README.md describes. Asking it doesn't wake the app.
import error
import json { Json }
import time { Timestamp }
import web
import ./allowance { Usage }
import ./history { Count }
import ./minutes { Minute, Span }

pub type Hosting { api: web.Client }

// There are no retries, since every call is made again a minute later.
pub fn connect() -> Hosting {
  api = web.from_env(url: "HOST_URL", bearer: "HOST_TOKEN")
  Hosting { api: web.Client { ..api, headers: [("user-agent", history.own_agent)] } }
}

data UsageReply is Json {
  period_start: Timestamp,
  period_end: Timestamp,
  as_of: Timestamp,
  allowance_minutes: u32,
  used_minutes: u32,
}

fn minute_of(stamp: Timestamp) -> Minute { minutes.of(stamp.moment()) }

pub fn Hosting.usage(self) -> Usage {
  // The report is the host's own, and is dated by the host however long it took to come.
  claim if succeeds {
    last web.Client.get_json<UsageReply> returned reply
      and result.allowance == reply.allowance_minutes
      and result.used == reply.used_minutes
      and result.as_of == reply.as_of.moment().seconds().floor_div(60)
      and result.month.start == reply.period_start.moment().seconds().floor_div(60)
      and result.month.end == reply.period_end.moment().seconds().floor_div(60)
  }

  reply = @api.get_json<UsageReply>("/usage")
  start = minute_of(reply.period_start)
  end = minute_of(reply.period_end)
  as_of = minute_of(reply.as_of)
  if not 0 < end - start <= allowance.longest_month { fail error.other("its period isn't a month") }

  Usage {
    month: Span { start, end },
    as_of,
    allowance: reply.allowance_minutes,
    used: reply.used_minutes,
  }
}

// `user_agent` has no default, because without it the worker's requests would look like visitors.
data CountReply { minute: Timestamp, user_agent: Text, requests: u64 }
data RequestsReply is Json { complete_until: Timestamp, counts: List<CountReply> }

// Returns the counts for the span, and the minute up to which they're final.
pub fn Hosting.counts(self, span: Span) -> (List<Count>, Minute) {
  from = time.format(minutes.moment(span.start))
  to = time.format(minutes.moment(span.end))
  reply = @api.get_json<RequestsReply>("/requests?from={from}&to={to}")
  counts = reply.counts.map(count => Count {
    minute: minute_of(count.minute),
    user_agent: count.user_agent,
    requests: count.requests,
  })

  (counts, min(minute_of(reply.complete_until), span.end))
}
