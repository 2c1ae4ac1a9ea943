import ./channels { Chunk }
import ./stream { Receipt, Segment }

const here = Route { epoch: 1, relay: 0 }

// Relay 0, with sessions of one channel each.
fn relay_with(session_count: Size, capacity: Capacity? = none) -> Relay {
  var relay = Relay(0, 3, Timing { timeout: 60ms }, capacity)
  for id in 0..session_count { relay.adopt(0s, id, here, Ledger(1)) }
  relay
}

fn leg(side: Side, route: Route = here, session: SessionId = 0) -> Leg {
  Leg { session, side, route }
}

fn chunk(text: Str, is_last: Bool = false) -> Traffic {
  :chunk(Chunk { channel: 0, segment: Segment { start: 0, bytes: text.bytes, is_last } })
}

fn Relay.answers(edit self, now: Duration, from: Leg, message: ToRelay) -> List<Packet> {
  var out = List<Packet>()
  @receive(now, from, message, edit out)
  out
}

fn Relay.ticked(edit self, now: Duration) -> List<Packet> {
  var out = List<Packet>()
  @tick(now, edit out)
  out
}

fn resumes(route: Route, ledger: Ledger) -> List<Packet> {
  Side.all.map(side => Packet.to_end(leg(side, route), :resume(ledger)))
}

test "traffic is passed to the other end, but only on the route in use" {
  var relay = relay_with(1)
  expect relay.answers(0s, leg(:client), :traffic(chunk("a")))
    == [:to_end(leg(:host), :traffic(chunk("a")))]
  expect relay.answers(0s, leg(:client, Route { epoch: 0, relay: 0 }), :traffic(chunk("a"))) == []
  expect relay.answers(0s, leg(:client, session: 7), :traffic(chunk("a"))) == []
}

test "after a join, each end is told to resume until it's heard" {
  var relay = relay_with(0)
  _ = relay.answers(5ms, leg(:client), :join(1))
  expect relay.ticked(5ms) == resumes(here, Ledger(1))
  _ = relay.answers(25ms, leg(:client), :traffic(:receipts([Receipt {}])))
  expect relay.ticked(34ms) == []
  expect relay.ticked(35ms) == [:to_end(leg(:host), :resume(Ledger(1)))]
}

test "a client that joins again is given what the relay knows" {
  var relay = relay_with(1)
  receipt = Receipt { received: 2, limit: 6 }
  _ = relay.answers(0s, leg(:client), :traffic(chunk("ab", is_last: true)))
  _ = relay.answers(0s, leg(:host), :traffic(:receipts([receipt])))
  _ = relay.answers(0s, leg(:client, here.then(0)), :join(1))
  _ = relay.answers(0s, leg(:client, here), :join(1))
  var ledger = Ledger(1)
  ledger.up[0].receipt = receipt
  ledger.up[0].end = 2
  expect relay.ticked(0s) == resumes(here.then(0), ledger)
}

test "a session is dropped when an end has left its current route" {
  var relay = relay_with(1)
  _ = relay.answers(0s, leg(:host, Route { epoch: 0, relay: 0 }), :superseded)
  expect relay.session_count() == 1
  _ = relay.answers(0s, leg(:host), :superseded)
  expect relay.session_count() == 0
}

test "an end that was paused before the relay restarted is resumed" {
  var relay = relay_with(1)
  _ = relay.answers(0s, leg(:host), :paused([0]))
  expect relay.ticked(0s) == resumes(here.again(), Ledger(1))
}

fn Relay.told(edit self, now: Duration, from: RelayId, message: ToPeer) -> List<Packet> {
  var out = List<Packet>()
  @receive_from_peer(now, from, message, edit out)
  out
}

fn Relay.offers(edit self, now: Duration) -> List<Offer> {
  @ticked(now)
    .filter_map(packet => if packet is :to_peer(_, _, :offer(offer)) { offer } else { none })
}

fn Relay.carry(edit self, now: Duration, session: SessionId, text: Str) {
  _ = @answers(now, leg(:client, session: session), :traffic(chunk(text)))
}

// Has relay 1 answer a poll, so that a move starts at `now`.
fn Relay.start_draining(edit self, now: Duration) {
  @is_draining = true
  _ = @told(now, 1, :load(0, none))
  _ = @ticked(now)
}

test "nothing is paused until a peer answers, and then the least loaded is chosen" {
  var relay = relay_with(1)
  _ = relay.ticked(0ms)
  relay.is_draining = true
  expect relay.ticked(1ms) == [:to_peer(0, 1, :poll), :to_peer(0, 2, :poll)]
  _ = relay.told(21ms, 1, :load(5, none))
  _ = relay.told(21ms, 2, :load(4, none))
  expect relay.ticked(21ms) == [:to_end(leg(:client), :pause), :to_end(leg(:host), :pause)]
  expect relay.move?.peer == 2
}

test "the session with the least recent traffic moves first" {
  var relay = relay_with(3)
  relay.carry(0s, 1, "busy, but long ago")
  for half_lives in 0..4 { _ = relay.ticked(half_life * half_lives) }
  relay.carry(2s, 0, "busy now")
  relay.carry(2s, 2, "less")
  var order = List<SessionId>()
  for _ in 0..3 {
    relay.start_draining(2s)
    id = relay.move?.session else panic("a move has started")
    order.push(id)
    _ = relay.told(2s, 1, :accepted(id, here.then(1), none))
  }

  expect order == [1, 2, 0] and relay.session_count() == 0
}

test "a session is offered once all that its ends sent has been received" {
  var relay = relay_with(1), ledger = Ledger(1)
  relay.start_draining(0ms)
  _ = relay.answers(1ms, leg(:client), :paused([2]))
  _ = relay.answers(1ms, leg(:host), :paused([0]))
  expect relay.offers(1ms) == []
  ledger.up[0].receipt = Receipt { received: 2, limit: 6 }
  _ = relay.answers(2ms, leg(:host), :traffic(:receipts([ledger.up[0].receipt])))
  expect relay.offers(2ms) == [Offer { session: 0, route: here.then(1), ledger, recent_bytes: 0 }]
}

test "a session that doesn't settle is offered anyway, and is taken back if nobody answers" {
  var relay = relay_with(1)
  relay.start_draining(0ms)
  expect [59ms, 60ms, 89ms, 90ms].map(now => relay.offers(now).size) == [0, 1, 0, 1]
  expect relay.ticked(180ms).has(resumes(here.again(), Ledger(1))[0])
  expect relay.move is none
}

test "a refused session is resumed at once, and let go if the peer accepts a repeat of the offer" {
  var relay = relay_with(1)
  relay.start_draining(0ms)
  _ = relay.ticked(60ms)
  _ = relay.told(61ms, 1, :refused(0, here.then(1), none))
  expect relay.route_of(0) == here.again()
  _ = relay.told(62ms, 1, :accepted(0, Route { epoch: 0, relay: 1 }, none))
  expect relay.route_of(0) == here.again()
  _ = relay.told(63ms, 1, :accepted(0, here.then(1), none))
  expect relay.route_of(0) is none
}

test "a peer resumes a session from the ledger that it's offered, even over a stale one" {
  var relay = relay_with(each(0, 1)), ledger = Ledger(1)
  ledger.down[0].end = 7
  route = here.then(0)
  offer = Offer { session: 0, route, ledger, recent_bytes: 0 }
  for _ in 0..2 {
    expect relay.told(0s, 2, :offer(offer)) == [:to_peer(0, 2, :accepted(0, route, none))]
  }

  expect relay.ticked(0s) == resumes(route, ledger)
}

test "a draining relay takes nothing on" {
  var relay = relay_with(0)
  expect relay.told(0s, 2, :poll) == [:to_peer(0, 2, :load(0, none))]
  relay.is_draining = true
  offer = Offer { session: 0, route: here, ledger: Ledger(1), recent_bytes: 0 }
  expect relay.told(0s, 2, :poll) == []
  expect relay.told(0s, 2, :offer(offer)) == [:to_peer(0, 2, :refused(0, here, none))]
  _ = relay.answers(0s, leg(:client), :join(1))
  expect relay.session_count() == 0
}

test "a relay gives its last place to the first that asks, and has it again once that one leaves" {
  var relay = relay_with(0, capacity: 1).restarted()
  for session in 0..2 {
    if each(true, false) {
      _ = relay.answers(0s, leg(:client, session: session), :join(1))
    } else {
      offer = Offer { session, route: here, ledger: Ledger(1), recent_bytes: 0 }
      full = Room { at: 0s, places: 0 }
      answer = if session == 0 { ToPeer.accepted(0, here, full) } else { :refused(1, here, full) }
      expect relay.told(0s, 2, :offer(offer)) == [:to_peer(0, 2, answer)]
    }
  }

  expect relay.sessions.keys() == [0]
  _ = relay.answers(0s, leg(:host, relay.sessions[0].route), :superseded)
  _ = relay.answers(0s, leg(:client, session: 1), :join(1))
  expect relay.sessions.keys() == [1]
}

test "a full relay still resumes a session that it holds" {
  var relay = relay_with(1, capacity: 1)
  route = here.then(0)
  if each(true, false) {
    _ = relay.answers(0s, leg(:client, route), :join(1))
  } else {
    _ = relay.told(0s, 2, :offer(Offer { session: 0, route, ledger: Ledger(1), recent_bytes: 0 }))
  }

  expect relay.ticked(0s) == resumes(route, Ledger(1))
}

test "a drain passes over a full peer, however lightly loaded, until it has room" {
  var relay = relay_with(1)
  relay.is_draining = true
  _ = relay.told(10ms, 1, :load(1, Room { at: 0ms, places: 0 }))
  expect not relay.ticked(10ms).any(packet => packet is :to_end(_, :pause))
  peer = each(1, 2)
  _ = relay.told(40ms, peer, :load(9, Room { at: 30ms, places: 1 }))
  _ = relay.ticked(40ms)
  expect relay.move?.peer == peer
}

test "an answer that comes late doesn't make a full peer seem to have room" {
  var relay = relay_with(2)
  relay.start_draining(0ms)
  full = Room { at: 30ms, places: 0 }
  route = here.then(1)
  _ = relay.told(40ms, 1, each(ToPeer.accepted(0, route, full), :refused(0, route, full)))
  _ = relay.told(41ms, 1, :load(0, Room { at: each(29ms, 30ms), places: 1 }))
  _ = relay.ticked(41ms)
  expect relay.move is none
}

test "a peer's last place counts as taken if an end's word overtakes its acceptance" {
  var relay = relay_with(2)
  relay.start_draining(0ms)
  _ = relay.told(0ms, 1, :load(0, Room { at: 0ms, places: 1 }))
  expect relay.offers(60ms).map(offer => offer.session) == [0]
  _ = relay.answers(70ms, leg(:host), :superseded)
  _ = relay.told(71ms, 1, :load(0, Room { at: 60ms, places: 1 }))
  _ = relay.ticked(71ms)
  expect relay.move is none
}

test "a relay's next answer has its new capacity, which outlasts a restart" {
  var relay = relay_with(1, capacity: each(none, 1, 9))
  relay.set_capacity(3)
  expect relay.told(0s, 2, :poll) == [:to_peer(0, 2, :load(1, Room { at: 0s, places: 2 }))]
  expect relay.restarted().capacity_in_force() == 3
}

test "a capacity that's set below what a relay holds falls as sessions leave, and lets none in" {
  var relay = relay_with(3, capacity: each(none, 3, 9))
  relay.set_capacity(1)
  expect relay.restarted().capacity_in_force() == 1
  offer = Offer { session: 7, route: here, ledger: Ledger(1), recent_bytes: 0 }
  for held in reverse 1..=3 {
    _ = relay.answers(0s, leg(:client, session: 7), :join(1))
    expect relay.told(0s, 2, :offer(offer))
      == [:to_peer(0, 2, :refused(7, here, Room { at: 0s, places: 0 }))]
    expect relay.session_count() == held and relay.capacity_in_force() == held
    _ = relay.answers(0s, leg(:host, session: held - 1), :superseded)
  }

  _ = relay.told(0s, 2, :offer(offer))
  expect relay.sessions.keys() == [7] and relay.capacity_in_force() == 1
}
