// The rules that a relay follows. It's given the time and its packets, and adds those that it sends
// to `out`. It keeps no session through a crash.
part drain

import ./ledger { Ledger, Side, StreamState, note_receipts }
import ./protocol {
  Capacity, Leg, Offer, Packet, RelayId, Room, Route, SessionId, StreamId, Timing, ToPeer, ToRelay,
  Traffic,
}

// How quickly a session's past traffic stops counting against its being quiet.
const half_life = 500ms

data Session {
  route: Route,
  ledger: Ledger,
  recent_bytes: Int,             // The bytes that it has carried, halved at each half life.
  resume_due_at: [Duration; 2],  // For each side. It's put off for as long as that side is heard.
}

// Both of its ends are due a `resume` at once.
fn Session.new(now: Duration, route: Route, ledger: Ledger, recent_bytes: Int) -> Session {
  Session { route, ledger, recent_bytes, resume_due_at: [now, now] }
}

fn Session.reroute(edit self, now: Duration, route: Route) {
  @route = route
  @resume_due_at = [now, now]
}

type Admission =
  | granted
  | repeat  // The relay already holds the session, on that route or a later one.
  | refused

pub type Relay {
  pub readonly id: RelayId,
  relay_count: Size,
  timing: Timing,
  pub readonly capacity_setting: Capacity?,  // The capacity that it was last given.
  pub readonly is_draining: Bool = false,
  restarts: Size = 0,
  sessions: Map<SessionId, Session> = Map(),
  halving_due_at: Duration = 0s,
  peers: Map<RelayId, Peer> = Map(),
  poll_due_at: Duration = 0s,
  move: Move? = none,
}
  // It never holds more sessions than the capacity in force. That follows from how it's worked out,
  // so what matters is that only the engineer sets or raises it.
  claim if @capacity_in_force() is some(capacity) { @sessions.size <= capacity }
  claim every method except [set_capacity] {
    @capacity_setting == old @capacity_setting
      and if (old self).capacity_in_force() is some(before) {
        @capacity_in_force() is some(after) and after <= before
      }
  }

  // Whenever it gains a session, all that it holds fit within its setting.
  claim every method {
    if @capacity_setting is some(setting) and @sessions.size > setting {
      every id, _ in @sessions { (old @sessions).has(id) }
    }
  }

  // A draining relay never gains a session, so once it's empty it stays empty.
  claim every method {
    if old @is_draining {
      every id, _ in @sessions { (old @sessions).has(id) }
    }
  }

  // Only a peer's own answer can show that it has more room than it had.
  claim every method except [receive_from_peer] {
    every id, peer in old @peers {
      if peer.room is some(before) {
        @room_at(id) is some(known) and known.places <= before.places
      }
    }
  }

  // Only the engineer begins or ends a drain.
  claim every method except [set_draining] { @is_draining == old @is_draining }

pub fn Relay.new(id: RelayId, relay_count: Size, timing: Timing, setting: Capacity?) -> Relay {
  claim result.capacity_setting == setting and result.capacity_in_force() == setting

  Relay { id, relay_count, timing, capacity_setting: setting }
}

// What's left after a crash: just the relay's settings, and a count of its restarts.
pub fn Relay.restarted(self) -> Relay {
  claim result.sessions.is_empty() and result.is_draining == @is_draining
  claim result.capacity_setting == @capacity_setting
    and result.capacity_in_force() == @capacity_setting

  Relay {
    ..Relay(@id, @relay_count, @timing, @capacity_setting),
    is_draining: @is_draining,
    restarts: @restarts + 1,
  }
}

pub fn Relay.set_draining(edit self, is_draining: Bool) { @is_draining = is_draining }

pub fn Relay.set_capacity(edit self, setting: Capacity) {
  claim @capacity_setting == setting and @capacity_in_force() == max(setting, @sessions.size)

  // Nothing else changes, so each session keeps its place, its route and its ledger.
  claim identical(self, Relay { ..old self, capacity_setting: @capacity_setting })

  @capacity_setting = setting
}

// A place that's in use can't be taken back, so a lower setting comes into force a place at a time,
// as sessions leave.
pub fn Relay.capacity_in_force(self) -> Capacity? { max(try @capacity_setting, @sessions.size) }

pub fn Relay.session_count(self) -> Size { @sessions.size }

fn Relay.is_full(self) -> Bool {
  @capacity_in_force() is some(capacity) and @sessions.size >= capacity
}

fn Relay.room(self, now: Duration) -> Room? {
  Room { at: now, places: (try @capacity_in_force()) - @sessions.size }
}

// Decides whether to give the session this route, for a join or an offer. A session that it holds
// needs no new place.
fn Relay.admission(self, id: SessionId, route: Route) -> Admission {
  held = @route_of(id)
  if held is some(present) and present >= route { return :repeat }
  if @is_draining or (held is none and @is_full()) { :refused } else { :granted }
}

pub fn Relay.route_of(self, id: SessionId) -> Route? { @sessions.get(id)?.route }

// What it knows of one stream, which is nothing if it doesn't carry the session.
pub spec fn Relay.state_of(self, stream: StreamId) -> StreamState {
  match @sessions.get(stream.session) {
    some(session) => session.ledger.state_of(stream.sender, stream.channel)
    none => StreamState {}
  }
}

// Whether the packet has no traffic, and any ledger or count in it is this relay's own for that
// session.
pub spec fn Relay.vouches_for(self, packet: Packet) -> Bool {
  match packet {
    :to_end(leg, :resume(ledger)) =>
      @sessions.get(leg.session) is some(held) and held.ledger == ledger
    :to_peer(_, _, :offer(offer)) => @sessions.get(offer.session) is some(held)
      and held.ledger == offer.ledger
      and held.recent_bytes == offer.recent_bytes
    :to_end(_, :pause) | :to_peer(_, _, _) => true
    else => false
  }
}

// Whether it has the same sessions as `before`, with the same ledgers.
pub spec fn Relay.has_ledgers_of(self, before: Relay) -> Bool {
  every id: SessionId { @sessions.get(id)?.ledger == before.sessions.get(id)?.ledger }
}

spec fn Relay.has_counts_of(self, before: Relay) -> Bool {
  every id: SessionId {
    @sessions.get(id)?.recent_bytes == before.sessions.get(id)?.recent_bytes
  }
}

// Whether it can't have taken a session from another relay since `before`: any route of another's
// that the ends would have preferred then, they still prefer.
spec fn Relay.takes_nothing_back(self, before: Relay) -> Bool {
  every id, session in @sessions {
    before.route_of(id) is some(held) and every rival: Route {
      if rival.relay != held.relay and rival > held { rival > session.route }
    }
  }
}

// Whether it has to turn the session away.
spec fn Relay.is_closed_to(self, id: SessionId) -> Bool {
  @is_draining or (@capacity_in_force() == @sessions.size and not @sessions.has(id))
}

// Starts to carry a session that no peer has handed over, if it's admitted. A client's join brings
// no ledger, so a session that's already held keeps the one that it has here, and its count.
pub fn Relay.adopt(edit self, now: Duration, id: SessionId, route: Route, ledger: Ledger) {
  if @admission(id, route) is not :granted { return }
  match edit @sessions.get(id) {
    some(session) => session.reroute(now, route)
    none => @sessions[id] = Session(now, route, ledger, recent_bytes: 0)
  }
}

// Has the ends of a session carry on with this relay, unless they've found another.
fn Relay.resume_here(edit self, now: Duration, id: SessionId) {
  edit session = held_session(edit @sessions, id)
  session.reroute(now, session.route.again())
}

// This isn't a method, since one that lends a place has to be exempt from `claim every method`.
fn held_session(sessions: Map<SessionId, Session>, id: SessionId) -> edit Session {
  sessions.get(id) else panic("the session's route was just checked")
}

// A stream's state once traffic has come by `leg`. Chunks count if they're from its sender, and
// receipts if they're from its receiver.
pub spec fn after_traffic(
  state: StreamState,
  stream: StreamId,
  leg: Leg,
  traffic: Traffic,
) -> StreamState {
  if leg.session != stream.session { return state }
  var next = state
  match traffic {
    :chunk(chunk) => if leg.side == stream.sender and chunk.channel == stream.channel {
      next.note_segment(chunk.segment)
    }
    :receipts(receipts) => if leg.side != stream.sender
        and receipts.get(stream.channel) is some(receipt) {
      next.note_receipt(receipt)
    }
  }

  next
}

pub fn Relay.receive(edit self, now: Duration, leg: Leg, message: ToRelay, edit out: List<Packet>) {
  // Traffic on the route in use is passed as it is to the other end. Nothing else is sent.
  claim if message is :traffic(traffic) and (old self).route_of(leg.session) == leg.route {
    out == old out + [Packet.to_end(Leg { ..leg, side: leg.side.other() }, :traffic(traffic))]
  } else {
    out == old out
  }

  // A stream's state changes only by traffic of its own, or by being forgotten.
  claim every stream: StreamId {
    before = (old self).state_of(stream)
    match message {
      :traffic(traffic) if (old self).route_of(leg.session) == leg.route =>
        @state_of(stream) == after_traffic(before, stream, leg, traffic)
      :superseded if stream.session == leg.session =>
        @state_of(stream) == before or not @sessions.has(leg.session)
      else => @state_of(stream) == before
    }
  }

  // Each chunk that's forwarded adds its size to its own session's count, and nothing else does.
  claim every id, session in @sessions {
    before = (old @sessions).get(id)
    session.recent_bytes
      == (before?.recent_bytes else 0) + match message {
        :traffic(:chunk(chunk)) if id == leg.session and before?.route == leg.route =>
          chunk.segment.bytes.size
        else => 0
      }
  }

  // It lets a session go only if an end has left the route that it has here.
  claim every id, before in old @sessions {
    @sessions.has(id)
      or (message is :superseded and leg.session == id and leg.route == before.route)
  }

  claim (message is :join(_) and not old @is_draining) or @takes_nothing_back(old self)

  // It takes a client that's searching whenever it can, so a full relay still resumes its own.
  claim if message is :join(_) and not (old self).is_closed_to(leg.session) {
    @route_of(leg.session) is some(held) and held >= leg.route
  }

  // Only a join may name a route that isn't in use here. Anything else is a straggler.
  if message is not :join(_) and @route_of(leg.session) != leg.route { return }

  match message {
    :join(channel_count) => @adopt(now, leg.session, leg.route, Ledger(channel_count))
    :traffic(traffic) => @forward(now, leg, traffic, edit out)
    :paused(sent) => @note_paused(now, leg, sent)
    :superseded => {
      _ = @sessions.swap_remove(leg.session)
      @note_left(now, leg.session)
    }
  }
}

fn Relay.forward(edit self, now: Duration, leg: Leg, traffic: Traffic, edit out: List<Packet>) {
  claim every stream: StreamId {
    @state_of(stream) == after_traffic((old self).state_of(stream), stream, leg, traffic)
  }

  resume_due_at = now + @timing.timeout
  edit session = held_session(edit @sessions, leg.session)
  session.resume_due_at[Int(leg.side)] = resume_due_at
  match traffic {
    :chunk(chunk) => {
      session.ledger.sent_by(leg.side)[chunk.channel].note_segment(chunk.segment)
      session.recent_bytes += chunk.segment.bytes.size
    }
    :receipts(receipts) => note_receipts(edit session.ledger.sent_by(leg.side.other()), receipts)
  }

  out.push(:to_end(Leg { ..leg, side: leg.side.other() }, :traffic(traffic)))
}

pub fn Relay.tick(edit self, now: Duration, edit out: List<Packet>) {
  // It hands over the ledger that it has for each session, and changes none.
  claim @has_ledgers_of(old self)
  claim (old out).is_prefix_of(out)
  claim every i in old out.size..out.size { @vouches_for(out[i]) }

  claim @takes_nothing_back(old self)

  // Every count is halved once in 500 ms.
  spec is_halving = now >= old @halving_due_at
  claim @halving_due_at == if is_halving { now + 500ms } else { old @halving_due_at }
  claim every id, session in @sessions {
    before = (old @sessions)[id].recent_bytes
    session.recent_bytes == if is_halving { before / 2 } else { before }
  }

  // Sessions move one at a time, quietest first, and no other is paused or offered.
  claim if @can_time_out(now) { @drains_in_order(old self, now, out, old out.size) }
  claim every i in old out.size..out.size { disturbs_only(@moving(), out[i]) }

  if now >= @halving_due_at {
    for _, edit session in @sessions { session.recent_bytes /= 2 }
    @halving_due_at = now + half_life
  }

  if @is_draining or @move is not none { @drain(now, edit out) }
  @remind_unheard_ends(now, edit out)
}

// An unheard end has either missed its `resume`, or moved on, and then it answers `superseded`.
fn Relay.remind_unheard_ends(edit self, now: Duration, edit out: List<Packet>) {
  claim @has_ledgers_of(old self) and @has_counts_of(old self)
  claim every id, session in @sessions { session.route == (old @sessions)[id].route }
  claim every i in old out.size..out.size { out[i] is :to_end(_, :resume(_)) }
  claim (old out).is_prefix_of(out)
  claim every i in old out.size..out.size { @vouches_for(out[i]) }

  for id, edit session in @sessions {
    for side in Side.all {
      if now < session.resume_due_at[Int(side)] { continue }
      session.resume_due_at[Int(side)] = now + @timing.heartbeat()
      out.push(:to_end(Leg { session: id, side, route: session.route }, :resume(session.ledger)))
    }
  }
}
