// Tells each session's stopwatch whether the session is flowing, and what stopped it.
part of simulation

fn World.observe(edit self, id: SessionId) {
  flowing = @flowing_route(id)
  if not @stopwatches[id].has_news(flowing) { return }
  @stopwatches[id].observe(@now, flowing, @cause_of_pause(id))
}

// Only a join or a move takes a session off a working relay. The move may be another relay's, which
// is handing on a session that it doesn't know has gone.
fn World.cause_of_pause(self, id: SessionId) -> Cause {
  left = @stopwatches[id].route
  if @machines[left.relay].outage(@now) is some(cause) { return cause }
  routes = [
    @conversations[id].end(:client).route,
    @conversations[id].end(:host).route,
    @machines[left.relay].relay.route_of(id) else left,
  ]
  if routes.any(route => route != left and @joined.has((id, route))) { :silence } else { :drain }
}

// A session flows while both of its ends are sending on a route that a reachable relay is serving.
fn World.flowing_route(self, id: SessionId) -> Route? {
  client = @conversations[id].end(:client)
  host = @conversations[id].end(:host)
  if client.is_paused or host.is_paused or client.route != host.route { return none }
  machine = @machines[client.route.relay]
  if machine.is_reachable() and machine.relay.route_of(id) == client.route {
    client.route
  } else {
    none
  }
}
