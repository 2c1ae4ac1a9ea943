// How a draining relay hands its sessions to its peers, one at a time:
// 1. It polls its peers, and pauses nothing until one answers that it has room.
// 2. It pauses its quietest session, and goes on forwarding until what's in flight has arrived.
// 3. It offers the session's ledger to the least loaded such peer, which tells the ends to resume.
// 4. It drops the session if the peer accepts, and otherwise resumes it here.
part of relay

// What a relay knows of another.
data Peer {
  load: Load? = none,  // From its last answer to a poll, unless a move to it has failed since.
  room: Room? = none,  // From its latest answer of any kind, if it has a capacity.
}

data Load { session_count: Int, answered_at: Duration }

data Move {
  session: SessionId,
  leaving: Route,
  peer: RelayId,
  stage: Stage = :settling,
  deadline: Duration,                           // When the stage is given up.
  repeat_at: Duration,                          // When the stage's message is next sent.
  stopped_at: [List<Size>?; 2] = [none, none],  // What each side has sent, once it has paused.
}

type Stage = settling | offering

pub fn Relay.is_moving(self) -> Bool { @move is not none }

fn Move.destination(self) -> Route { @leaving.then(@peer) }

// Whether both ends have paused, and all that they sent has been received.
fn Move.has_settled(self, ledger: Ledger) -> Bool {
  for side in Side.all {
    offsets = @stopped_at[Int(side)] else return false
    for channel, offset in offsets {
      if ledger.sent_by(side)[channel].receipt.received < offset { return false }
    }
  }

  true
}

spec fn Relay.room_at(self, peer: RelayId) -> Room? { @peers.get(peer)?.room }

// Whether the peer has answered a poll lately, and isn't known to be full.
spec fn Relay.can_move_to(self, now: Duration, id: RelayId) -> Bool {
  @peers.get(id) is some(peer)
    and peer.load is some(load)
    and now - load.answered_at < @timing.peer_timeout()
    and if peer.room is some(room) { room.places > 0 }
}

spec fn Relay.has_live_peer(self, now: Duration) -> Bool {
  any id, _ in @peers { @can_move_to(now, id) }
}

spec fn Relay.is_best_peer(self, now: Duration, id: RelayId) -> Bool {
  @can_move_to(now, id) and @peers[id].load is some(chosen) and every other, peer in @peers {
    if @can_move_to(now, other) {
      peer.load is some(load) and chosen.session_count <= load.session_count
    }
  }
}

spec fn Relay.is_quietest(self, id: SessionId) -> Bool {
  @sessions.get(id) is some(chosen)
    and every _, other in @sessions { chosen.recent_bytes <= other.recent_bytes }
}

// The session that's in the middle of a move.
spec fn Relay.moving(self) -> SessionId? {
  move = @move else return none
  if @route_of(move.session) == move.leaving { move.session } else { none }
}

// Whether the packet pauses or offers no session but `moving`.
spec fn disturbs_only(moving: SessionId?, packet: Packet) -> Bool {
  match packet {
    :to_end(leg, :pause) => moving == leg.session
    :to_peer(_, _, :offer(offer)) => moving == offer.session
    else => true
  }
}

spec fn has_pause(out: [Packet], from: Size, leg: Leg) -> Bool {
  any i in from..out.size { out[i] is :to_end(to, :pause) and to == leg }
}

// Whether a tick since `before`, which sent `out[from..]`, has kept the order of a drain. A move
// goes on until its deadline. The next starts as soon as there's a peer to take a session, by
// pausing both ends of the quietest, for the least loaded of those peers.
spec fn Relay.drains_in_order(
  self,
  before: Relay,
  now: Duration,
  out: [Packet],
  from: Size,
) -> Bool {
  if before.move is some(move) and before.moving() == move.session {
    return @moving() == move.session or (@move is none and now >= move.deadline)
  }

  if not before.is_draining or before.sessions.is_empty() or not before.has_live_peer(now) {
    return @move is none
  }

  @move is some(move)
    and @moving() == move.session
    and @is_quietest(move.session)
    and before.is_best_peer(now, move.peer)
    and has_pause(out, from, Leg { session: move.session, side: :client, route: move.leaving })
    and has_pause(out, from, Leg { session: move.session, side: :host, route: move.leaving })
}

// It's false only if the timeout is zero, or the clock is at the end of a Duration's range.
spec fn Relay.can_time_out(self, now: Duration) -> Bool {
  now + @timing.peer_timeout() > now and now + @timing.timeout > now
}

fn Relay.drain(edit self, now: Duration, edit out: List<Packet>) {
  claim if @can_time_out(now) { @drains_in_order(old self, now, out, old out.size) }
  claim every i in old out.size..out.size { disturbs_only(@moving(), out[i]) }
  claim @has_ledgers_of(old self) and @has_counts_of(old self)
  claim @takes_nothing_back(old self)
  claim (old out).is_prefix_of(out)
  claim every i in old out.size..out.size { @vouches_for(out[i]) }

  // A move is over once its session has gone or has another route, however that came about.
  if @move is some(move) and @route_of(move.session) != move.leaving { @move = none }

  if @is_draining and not @sessions.is_empty() {
    @poll_peers(now, edit out)
    if @move is none { @move = @plan_move(now) }
  }

  if @move.take() is some(move) { @move = @advance(now, move, edit out) }
}

fn Relay.poll_peers(edit self, now: Duration, edit out: List<Packet>) {
  claim (old out).is_prefix_of(out)
  claim every i in old out.size..out.size { out[i] is :to_peer(_, _, :poll) }

  if now < @poll_due_at { return }
  @poll_due_at = now + @timing.heartbeat()
  for peer in 0..@relay_count {
    if peer != @id { out.push(:to_peer(@id, peer, :poll)) }
  }
}

fn Relay.plan_move(self, now: Duration) -> Move? {
  // No session here is quieter than the one that moves.
  claim if result is some(move) { @is_quietest(move.session) }

  // It goes to the least loaded peer that has room.
  claim if result is some(move) { @is_best_peer(now, move.peer) }

  // There's a move whenever there's a session, and a peer to take it.
  claim (result is not none) == (not @sessions.is_empty() and @has_live_peer(now))

  peer = try @least_loaded_peer(now)
  session = try @sessions.keys().min_by(id => held_session(@sessions, id).recent_bytes)
  leaving = held_session(@sessions, session).route
  Move { session, leaving, peer, deadline: now + @timing.timeout, repeat_at: now }
}

fn Relay.least_loaded_peer(self, now: Duration) -> RelayId? {
  candidates = @peers.filter_map((id, peer) => {
    load = try peer.load
    if now - load.answered_at >= @timing.peer_timeout() or peer.is_full() { return none }
    (load.session_count, id)
  })

  (_, id) = try candidates.min()
  id
}

fn Peer.is_full(self) -> Bool { @room is some(room) and room.places <= 0 }

fn Peer.note_room(edit self, room: Room) {
  if @room is some(known) and not room.outdates(known) { return }
  @room = room
}

// If the session was on offer, the peer's acceptance is probably late or lost, and a place there
// has gone. An answer that's still on its way may not count that, so only a later one is believed.
fn Relay.note_left(edit self, now: Duration, id: SessionId) {
  move = @move else return
  if move.session != id or move.stage is not :offering { return }
  edit peer = @peers[move.peer]
  if peer.room is some(room) { peer.room = Room { at: now, places: room.places - 1 } }
}

// Returns the move, unless it has been given up.
fn Relay.advance(edit self, now: Duration, take move: Move, edit out: List<Packet>) -> Move? {
  // A move that has just been planned begins by pausing both ends.
  spec plan = old move
  spec client = Leg { session: plan.session, side: :client, route: plan.leaving }
  claim if plan.stage is :settling
      and plan.stopped_at[0] is none
      and plan.repeat_at <= now < plan.deadline {
    result is some(next)
      and (next.session, next.leaving, next.peer) == (plan.session, plan.leaving, plan.peer)
      and has_pause(out, old out.size, client)
      and has_pause(out, old out.size, Leg { ..client, side: :host })
  }

  // A session that hasn't settled in time has lost packets, which its ends resend on resuming.
  if move.stage is :settling
      and (now >= move.deadline or move.has_settled(held_session(@sessions, move.session).ledger)) {
    move.stage = :offering
    move.deadline = now + @timing.peer_timeout()
    move.repeat_at = now
  }

  if now >= move.deadline {
    @give_up(now, move)
    return none
  }

  if now >= move.repeat_at {
    @announce(move, edit out)
    move.repeat_at = now + @timing.heartbeat()
  }

  move
}

fn Relay.announce(self, move: Move, edit out: List<Packet>) {
  claim (old out).is_prefix_of(out)
  claim every i in old out.size..out.size {
    @vouches_for(out[i]) and disturbs_only(move.session, out[i])
  }

  claim if move.stage is :settling {
    has_pause(out, old out.size, Leg { session: move.session, side: :client, route: move.leaving })
      and has_pause(out, old out.size, Leg {
        session: move.session,
        side: :host,
        route: move.leaving,
      })
  }

  match move.stage {
    :settling => for side in Side.all {
      out.push(:to_end(Leg { session: move.session, side, route: move.leaving }, :pause))
    }
    :offering => {
      Session { ledger, recent_bytes, .. } = held_session(@sessions, move.session)
      offer = Offer { session: move.session, route: move.destination(), ledger, recent_bytes }
      out.push(:to_peer(@id, move.peer, :offer(offer)))
    }
  }
}

// If the peer has accepted unheard, the ends stay with it and answer `superseded`.
fn Relay.give_up(edit self, now: Duration, move: Move) {
  // The peer may be down or draining, so it has to answer a poll before it's tried again. Its room
  // is kept, or an old answer that came late could make a full peer seem to have some.
  @peers[move.peer].load = none
  @resume_here(now, move.session)
}

fn Relay.note_paused(edit self, now: Duration, leg: Leg, sent: [Size]) {
  if edit @move is some(move) and move.session == leg.session and move.leaving == leg.route {
    move.stopped_at[Int(leg.side)] = copy sent
  } else {
    @resume_here(now, leg.session)  // A crash has wiped out the move that paused it.
  }
}

pub fn Relay.receive_from_peer(
  edit self,
  now: Duration,
  from: RelayId,
  message: ToPeer,
  edit out: List<Packet>,
) {
  // A session's ledger and count are kept, dropped, or replaced by those offered for that session.
  claim every id, session in @sessions {
    kept = (session.ledger, session.recent_bytes)
    ((old @sessions).get(id) is some(before) and kept == (before.ledger, before.recent_bytes))
      or (message is :offer(offer)
        and offer.session == id
        and kept == (offer.ledger, offer.recent_bytes))
  }

  // A session doesn't fall between two relays. One lets it go only when the other has accepted it,
  // and one that accepts it has it.
  claim every id, before in old @sessions {
    @sessions.has(id)
      or (message is :accepted(taken, route, _) and taken == id and route > before.route)
  }

  claim every i in old out.size..out.size {
    out[i] is :to_peer(_, _, answer) and match answer {
      :accepted(id, route, _) => @route_of(id) is some(held) and held >= route
      :refused(id, _, _) => @is_closed_to(id)
      :load(_, _) => not @is_draining
      :poll | :offer(_) => false
    }
  }

  // Each answer gives the room that's left once the message has been dealt with.
  claim every i in old out.size..out.size {
    out[i] is :to_peer(_, _, answer) and match answer.room() {
      some(room) => room.at == now and @capacity_in_force() == @sessions.size + room.places
      none => @capacity_in_force() is none
    }
  }

  // It believes a peer that says that it's full, unless that peer has said more since.
  claim if message.room() is some(room) and room.places <= 0 {
    @room_at(from) is some(known) and (known.places <= 0 or known.at > room.at)
  }

  // Only a later answer of its own can show that a full peer has room again.
  claim every id, peer in old @peers {
    if peer.room is some(before) {
      @room_at(id) is some(known)
        and (known.places <= before.places
          or (id == from and message.room() == known and known.at > before.at))
    }
  }

  spec owes_answer = message is :offer(_) or (message is :poll and not old @is_draining)
  claim out.size == old out.size + if owes_answer { 1 } else { 0 }
  claim (old out).is_prefix_of(out)
  claim every i in old out.size..out.size { @vouches_for(out[i]) }
  claim (message is :offer(_) and not old @is_draining) or @takes_nothing_back(old self)

  if message.room() is some(room) { @peers.get_or_insert(from, Peer {}).note_room(room) }
  match message {
    :poll => if not @is_draining {
      out.push(:to_peer(@id, from, :load(@sessions.size, @room(now))))
    }
    :load(session_count, _) => {
      edit peer = @peers.get_or_insert(from, Peer {})
      peer.load = Load { session_count, answered_at: now }
    }
    :offer(offer) => out.push(:to_peer(@id, from, @consider(now, offer)))
    :accepted(id, route, _) => if @route_of(id) is some(held) and held < route {
      _ = @sessions.swap_remove(id)
      if edit @peers.get(from) is some(peer) and edit peer.load is some(load) {
        load.session_count += 1
      }
    }
    :refused(id, route, _) => {
      move = @move else return
      if move.session == id and move.destination() == route and @route_of(id) == move.leaving {
        @give_up(now, move)
      }
    }
  }
}

// An offer comes from a relay that has carried the session since this one last did. So unlike a
// join, it replaces the ledger and the count of a session that's still held here.
fn Relay.consider(edit self, now: Duration, offer: Offer) -> ToPeer {
  Offer { session: id, route, ledger, recent_bytes } = offer
  match @admission(id, route) {
    :granted => @sessions[id] = Session(now, route.after_restarts(@restarts), ledger, recent_bytes)
    :repeat => {}
    :refused => return :refused(id, route, @room(now))
  }

  :accepted(id, route, @room(now))
}
