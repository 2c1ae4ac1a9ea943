// Tells each session's stopwatch whether the session is flowing, and what stopped it.
part of simulation

// When a pause that has just begun is counted.
type NewPauses =
  | always
  | only_if_stranded  // This is for the last stage of a run's ending.

// Whether each session that no working relay holds is recorded as paused.
spec fn World.hides_no_stranded_session(self) -> Bool {
  every id, watch in @stopwatches { watch.is_paused() or @is_held(id) }
}

// Whether a working relay holds the session. It checks `holder_count`, so it mustn't call that.
spec fn World.is_held(self, id: SessionId) -> Bool {
  any machine in @machines {
    machine.is_reachable() and machine.relay.route_of(id) is not none
  }
}

// It's inline because a call in each tick adds 2% to a run of one idle session.
inline fn World.observe_sessions(edit self, new_pauses: NewPauses) {
  claim @hides_no_stranded_session()

  for id in 0..@stopwatches.size {
    if new_pauses is :always or @stopwatches[id].is_paused() or @is_stranded(id) { @observe(id) }
  }
}

fn World.observe(edit self, id: SessionId) {
  flowing = @flowing_route(id)
  if not @stopwatches[id].has_news(flowing) { return }
  @stopwatches[id].observe(@now, flowing, @cause_of_pause(id))
}

// Only a join or a move takes a session off a working relay. The move may be another relay's, which
// is handing on a session that it doesn't know has gone.
fn World.cause_of_pause(self, id: SessionId) -> Cause {
  left = @stopwatches[id].route
  if @machines[left.relay].outage(@now) is some(cause) { return cause }
  routes = [
    @conversations[id].end(:client).route,
    @conversations[id].end(:host).route,
    @machines[left.relay].relay.route_of(id) else left,
  ]
  if routes.any(route => route != left and @joined.has((id, route))) { :silence } else { :drain }
}

// A session flows while both of its ends are sending on a route that a reachable relay is serving.
fn World.flowing_route(self, id: SessionId) -> Route? {
  client = @conversations[id].end(:client)
  host = @conversations[id].end(:host)
  if client.is_paused or host.is_paused or client.route != host.route { return none }
  machine = @machines[client.route.relay]
  if machine.is_reachable() and machine.relay.route_of(id) == client.route {
    client.route
  } else {
    none
  }
}

// Whether no working relay holds the session. The first test only saves asking every relay.
fn World.is_stranded(self, id: SessionId) -> Bool {
  @flowing_route(id) is none and @holder_count(id) == 0
}

// How many working relays hold the session.
fn World.holder_count(self, id: SessionId) -> Size {
  @machines.count(machine => machine.is_reachable() and machine.relay.route_of(id) is not none)
}

fn World.has_pause(self) -> Bool { @stopwatches.any(watch => watch.is_paused()) }
