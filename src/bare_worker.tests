// The worker's learning, planning and deciding, with no files, network or clock around them. A test
// plays the host, so it can live through a whole month.
import zone { Zone }
import ./allowance { Usage }
import ./demos { Demo }
import ./history { Count, History }
import ./keeper { Situation }
import ./minutes { Minute }
import ./pattern { Pattern }
import ./plan { Plan }
import ./promise { Promise }
import ./weekly { Hours }

pub type BareWorker {
  scheduled: List<Demo>,
  hours: Hours,
  traffic: Pattern,
  pub readonly past: History,
  pub readonly current: Plan = Plan {},
  promised: Promise,
  pub readonly last_answered: Minute? = none,
}

pub fn BareWorker.new(
  take past: History,
  local: Zone,
  scheduled: [Demo],
  hours: Hours,
) -> BareWorker {
  BareWorker {
    scheduled,
    hours,
    traffic: pattern.learn(past, local),
    promised: Promise { sleep_after: past.sleep_after },
    past,
  }
}

pub fn BareWorker.forget_old(edit self, now: Minute) { @past.forget_old(now) }

pub fn BareWorker.learn(edit self) { @traffic = pattern.learn(@past, @traffic.zone) }

// The plan that it would make now.
pub fn BareWorker.next_plan(self, usage: Usage, now: Minute) -> Plan {
  plan.make(plan.Inputs {
    now,
    sleep_after: @past.sleep_after,
    usage,
    scheduled: @scheduled,
    traffic: @traffic,
    hours: @hours,
    promised: @promised,
    last_own: @past.last_own,
  })
}

pub fn BareWorker.replan(edit self, usage: Usage, now: Minute) {
  @current = @next_plan(usage, now)
  @promised = @current.promise(now, @past.sleep_after)
}

// Decides, and then counts that minute's requests. Returns whether it sent one, which never fails.
pub fn BareWorker.take_turn(edit self, usage: Usage, now: Minute, is_visited: Bool) -> Bool {
  situation = Situation {
    now,
    sleep_after: @past.sleep_after,
    usage,
    plan: @current,
    scheduled: @scheduled,
    hours: @hours,
    zone: @traffic.zone,
    last_visitor: @past.visitors.last,
    last_answered: @last_answered,
  }

  var counts = List<Count>()
  is_sent = keeper.decide(situation) is :send_for_plan | :send_for_demo(_)
  if is_sent {
    @last_answered = now
    counts.push(Count { minute: now, user_agent: history.own_agent, requests: 1 })
  }

  if is_visited {
    counts.push(Count { minute: now, user_agent: "Firefox", requests: 4 })
  }

  @past.add(counts, now + 1)
  is_sent
}
