// Takes relays out for maintenance, one after another. Like the engineer that it stands for, it
// works on the machines from outside, and sends no packets.
import ./machine { Machine }
import ./protocol { RelayId }
import ./script { RollPlan }

pub data Turn { relay: RelayId, end: TurnEnd }

pub type TurnEnd =
  | done(off_at: Duration, back_at: Duration)
  | timed_out
  | not_back(off_at: Duration)
  | skipped

type Stage = draining(relay: RelayId, since: Duration) | off(relay: RelayId, since: Duration) | over

pub type Roll {
  plan: RollPlan,
  stage: Stage = :over,
  pub readonly turns: List<Turn> = [],  // Those that have ended, in order.
}

pub fn Roll.begin(now: Duration, plan: RollPlan, edit machines: List<Machine>) -> Roll {
  claim if (every machine in old machines { not machine.is_off }) { result.accounts_for(machines) }
  claim cuts_nobody_off(old machines, machines)

  var roll = Roll { plan }
  roll.begin_turn(now, edit machines)
  roll
}

pub fn Roll.is_over(self) -> Bool { @stage is :over }

// Whether no machine is off but the one whose turn it is.
pub spec fn Roll.accounts_for(self, machines: [Machine]) -> Bool {
  every id, machine in machines {
    if machine.is_off { @stage is :off(relay, _) and relay == id }
  }
}

// Whether each relay holds as many sessions as before, and can still be reached if it has any.
spec fn cuts_nobody_off(before: [Machine], after: [Machine]) -> Bool {
  after.size == before.size and every id, machine in before {
    after[id].relay.session_count() == machine.relay.session_count()
      and if machine.relay.session_count() > 0 and machine.is_reachable() {
        after[id].is_reachable()
      }
  }
}

fn Roll.begin_turn(edit self, now: Duration, edit machines: List<Machine>) {
  relay = @plan.relays.get(@turns.size) else return
  machines[relay].drain(now, 1)
  @stage = :draining(relay, now)
}

// Ends a turn whose time is up. It's called after the script's events for `now`.
pub fn Roll.before_tick(edit self, now: Duration, edit machines: List<Machine>) {
  claim if (old self).accounts_for(old machines) { @accounts_for(machines) }
  claim cuts_nobody_off(old machines, machines)

  match @stage {
    :draining(relay, since) => if now - since >= @plan.time_limit {
      @end_turn(now, Turn { relay, end: :timed_out }, edit machines)
    }
    :off(relay, since) => if now - since >= @plan.time_off {
      machines[relay].switch_on()
      end: TurnEnd = if machines[relay].is_reachable() {
        :done(since, now)
      } else {
        :not_back(since)
      }

      @end_turn(now, Turn { relay, end }, edit machines)
    }
    :over => {}
  }
}

fn Roll.end_turn(edit self, now: Duration, turn: Turn, edit machines: List<Machine>) {
  machines[turn.relay].drain(now, -1)
  @turns.push(turn)
  @stage = :over
  if turn.end is :done(_, _) { return @begin_turn(now, edit machines) }
  for relay in @plan.relays[@turns.size..] { @turns.push(Turn { relay, end: :skipped }) }
}

// Switches the draining relay off if the tick has left it empty.
pub fn Roll.after_tick(edit self, now: Duration, edit machines: List<Machine>) {
  claim if (old self).accounts_for(old machines) { @accounts_for(machines) }
  claim cuts_nobody_off(old machines, machines)

  :draining(relay, _) = @stage else return
  if machines[relay].relay.session_count() > 0 { return }
  machines[relay].switch_off()
  @stage = :off(relay, now)
}
