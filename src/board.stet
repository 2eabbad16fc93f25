// What the worker's tasks share. Each part of it is written by just one of them.
import ./clocks { Received }
import ./history { History }
import ./minutes { Minute }
import ./plan { Plan }
import ./promise { Promise }

pub type Latest {
  report: Received?,
  past: History,
  promised: Promise,
  current: Plan = Plan {},
  failed: Set<Minute> = Set(),  // the minutes in which the host may count a request that got no 2xx
}

pub fn Latest.new(report: Received?, take past: History, take promised: Promise) -> Latest {
  Latest { report, past, promised }
}

pub shared port Board = Latest {
  usage,
  set_usage,
  history,
  set_history,
  plan,
  promise,
  set_plan,
  failures,
  record_request,
}

fn Latest.usage(self) -> Received? { @report }

fn Latest.set_usage(edit self, received: Received) { @report = received }

fn Latest.history(self) -> History { @past }

fn Latest.set_history(edit self, take past: History) { @past = past }

fn Latest.plan(self) -> Plan { @current }

fn Latest.promise(self) -> Promise { @promised }

fn Latest.set_plan(edit self, take current: Plan, take promised: Promise) {
  @current = current
  @promised = promised
}

fn Latest.failures(self) -> Set<Minute> { @failed }

// A request can arrive in the minute after it was sent, so a failure marks both, until another
// request is sent in one of them.
fn Latest.record_request(edit self, sent: Minute, has_failed: Bool) {
  @failed.retain(minute => sent - history.weeks_kept * minutes.week < minute < sent)
  if has_failed { @failed.extend([sent, sent + 1]) }
}
