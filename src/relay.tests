import ./channels { Chunk }
import ./stream { Receipt, Segment }

const here = Route { epoch: 1, relay: 0 }

// Relay 0, with sessions of one channel each.
fn relay_with(session_count: Size) -> Relay {
  var relay = Relay(0, Timing { timeout: 60ms })
  for id in 0..session_count { relay.adopt(0s, id, here, Ledger(1)) }
  relay
}

fn leg(side: Side, route: Route = here, session: SessionId = 0) -> Leg {
  Leg { session, side, route }
}

fn chunk(text: Str, is_last: Bool = false) -> Traffic {
  :chunk(Chunk { channel: 0, segment: Segment { start: 0, bytes: text.bytes, is_last } })
}

fn Relay.answers(edit self, now: Duration, from: Leg, message: ToRelay) -> List<Packet> {
  var out = List<Packet>()
  @receive(now, from, message, edit out)
  out
}

fn Relay.ticked(edit self, now: Duration) -> List<Packet> {
  var out = List<Packet>()
  @tick(now, edit out)
  out
}

fn resumes(route: Route, ledger: Ledger) -> List<Packet> {
  Side.all.map(side => Packet.to_end(leg(side, route), :resume(ledger)))
}

test "traffic is passed to the other end, but only on the route in use" {
  var relay = relay_with(1)
  expect relay.answers(0s, leg(:client), :traffic(chunk("a")))
    == [:to_end(leg(:host), :traffic(chunk("a")))]
  expect relay.answers(0s, leg(:client, Route { epoch: 0, relay: 0 }), :traffic(chunk("a"))) == []
  expect relay.answers(0s, leg(:client, session: 7), :traffic(chunk("a"))) == []
}

test "after a join, each end is told to resume until it's heard" {
  var relay = relay_with(0)
  _ = relay.answers(5ms, leg(:client), :join(1))
  expect relay.ticked(5ms) == resumes(here, Ledger(1))
  _ = relay.answers(25ms, leg(:client), :traffic(:receipts([Receipt {}])))
  expect relay.ticked(34ms) == []
  expect relay.ticked(35ms) == [:to_end(leg(:host), :resume(Ledger(1)))]
}

test "a client that joins again is given what the relay knows" {
  var relay = relay_with(1)
  receipt = Receipt { received: 2, limit: 6 }
  _ = relay.answers(0s, leg(:client), :traffic(chunk("ab", is_last: true)))
  _ = relay.answers(0s, leg(:host), :traffic(:receipts([receipt])))
  _ = relay.answers(0s, leg(:client, here.then(0)), :join(1))
  _ = relay.answers(0s, leg(:client, here), :join(1))
  var ledger = Ledger(1)
  ledger.up[0].receipt = receipt
  ledger.up[0].end = 2
  expect relay.ticked(0s) == resumes(here.then(0), ledger)
}

test "a session is dropped when an end has left its current route" {
  var relay = relay_with(1)
  _ = relay.answers(0s, leg(:host, Route { epoch: 0, relay: 0 }), :superseded)
  expect relay.session_count() == 1
  _ = relay.answers(0s, leg(:host), :superseded)
  expect relay.session_count() == 0
}

test "an end that was paused before the relay restarted is resumed" {
  var relay = relay_with(1)
  _ = relay.answers(0s, leg(:host), :paused([0]))
  expect relay.ticked(0s) == resumes(here.then(0), Ledger(1))
}
