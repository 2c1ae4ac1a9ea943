// Carries packets between the nodes, except to or from a relay that can't be reached.
part of simulation

// It's inline because a call in each tick adds 3% to a run of one idle session.
inline fn World.run_nodes(edit self) {
  var out = List<Packet>()
  while @network.arrival(@now) is some(packet) { @deliver(packet, edit out) }
  for edit machine in @machines { machine.tick(@now, edit out) }
  for edit conversation in @conversations { conversation.tick(@now, edit out) }
  for packet in take out {
    if @can_leave(packet) { @network.send(@now, packet) }
  }
}

fn World.can_leave(self, packet: Packet) -> Bool {
  match packet {
    :to_relay(_, _) => true
    :to_end(leg, _) => @machines[leg.route.relay].is_reachable()
    :to_peer(from, _, _) => @machines[from].is_reachable()
  }
}

fn World.deliver(edit self, packet: Packet, edit out: List<Packet>) {
  match packet {
    :to_end(leg, message) => @conversations[leg.session].receive(@now, leg, message, edit out)
    :to_relay(leg, message) => {
      edit machine = @machines[leg.route.relay]
      if not machine.is_reachable() { return }
      is_asking = message is :join(_) and machine.relay.route_of(leg.session) != leg.route
      machine.receive(@now, leg, message, edit out)
      if is_asking and machine.relay.route_of(leg.session) == leg.route {
        @joined.add((leg.session, leg.route))
      }
    }
    :to_peer(from, to, message) => {
      edit machine = @machines[to]
      if machine.is_reachable() { machine.receive_from_peer(@now, from, message, edit out) }
    }
  }
}
