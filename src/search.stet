// How a client looks for a relay after a silence. It asks one in each heartbeat, in turn.
import ./protocol { Route, SessionId, Timing }

pub type Search {
  due_at: Duration,                   // When it next asks, unless it has heard something by then.
  attempts: Int = 0,                  // How often it has asked since it last heard anything.
  pub readonly asked_epoch: Int = 0,  // That of its last join, in this silence or an earlier one.
}

pub fn Search.new(timing: Timing) -> Search { Search { due_at: timing.silence() } }

pub fn Search.put_off(edit self, now: Duration, timing: Timing) {
  @due_at = now + timing.silence()
  @attempts = 0
}

pub fn Search.is_due(self, now: Duration) -> Bool { now >= @due_at }

// Whether it could ask before a heartbeat has had time to come and put that off.
pub fn Search.may_ask_soon(self, now: Duration, timing: Timing) -> Bool {
  @is_due(now + timing.timeout)
}

// Returns the route to ask for now. `current` is the one that the client is following.
pub fn Search.next_route(
  edit self,
  now: Duration,
  timing: Timing,
  session: SessionId,
  current: Route,
  relay_count: Size,
) -> Route {
  @attempts += 1
  @due_at = now + timing.heartbeat()

  // Sessions start from different relays, so that they don't all land on one.
  spread = session % max(relay_count - 1, 1)
  relay = (current.relay + spread + @attempts) % relay_count

  // The host may be following any route that was ever asked for, and would refuse an earlier one.
  @asked_epoch = max(@asked_epoch, current.epoch) + 1
  Route { epoch: @asked_epoch, relay }
}
