import ./stream { Receipt, Segment }

const first = Route { epoch: 0, relay: 0 }
const second = Route { epoch: 1, relay: 1 }
const bulk = 0
const keys = 1

// It has a bulk channel and a keys channel with windows of 4, and sends 4 bytes in a tick.
fn new_end(side: Side = :client) -> Endpoint {
  config = Config { timing: Timing { timeout: 60ms }, rate: 4, relay_count: 3 }
  terms = [Terms { kind: :bulk, window: 4 }, Terms { kind: :keys, window: 4 }]
  Endpoint(config, Leg { session: 0, side, route: first }, terms)
}

fn Endpoint.answers(edit self, now: Duration, route: Route, message: ToEnd) -> List<Packet> {
  var out = List<Packet>()
  @receive(now, route, message, edit out)
  out
}

fn Endpoint.ticked(edit self, now: Duration) -> List<Packet> {
  var out = List<Packet>()
  @tick(now, edit out)
  out
}

// The bytes that a tick sends, each with the relay that it goes to.
fn Endpoint.sent(edit self, now: Duration) -> Text {
  @ticked(now)
    .filter_map(packet => {
      :to_relay(leg, :traffic(:chunk(chunk))) = packet else return none
      "{chunk.segment.bytes.utf8_lossy()}>{leg.route.relay}"
    })
    .join(" ")
}

fn Endpoint.joins(edit self, now: Duration) -> List<Route> {
  @ticked(now).filter_map(packet => {
    :to_relay(leg, :join(2)) = packet else return none
    leg.route
  })
}

test "on resuming, lost and new keystrokes go before lost bulk" {
  var client = new_end()
  client.write(bulk, "AAA")
  client.write(keys, "l")
  expect client.sent(0ms) == "l>0 AAA>0"
  client.write(keys, "s")
  expect client.answers(1ms, second, :resume(Ledger(2))) == []
  expect client.sent(1ms) == "ls>1 AA>1"
  expect client.sent(2ms) == "A>1"
}

test "in a lull, bulk waits for keystrokes, which are resent once the route is heard from" {
  var client = new_end()
  nothing_came = ToEnd.traffic(:receipts([Receipt {}, Receipt {}]))
  _ = client.answers(0ms, second, :resume(Ledger(2)))
  client.write(keys, "l")
  client.write(bulk, "A")
  expect client.sent(58ms) == "l>1 A>1"
  client.write(keys, "s")
  client.write(bulk, "B")
  expect client.sent(59ms) == "s>1"

  // Traffic from the relay that it has left says nothing of this one.
  _ = client.answers(60ms, first, nothing_came)
  expect client.sent(60ms) == ""
  _ = client.answers(61ms, second, nothing_came)
  expect client.sent(61ms) == "ls>1 B>1"
}

test "a move doesn't give a blocked sender a fresh window" {
  var client = new_end()
  client.write(bulk, "AAAABBBB")
  expect client.sent(0ms) == "AAAA>0"
  var ledger = Ledger(2)
  ledger.up[bulk].note_receipt(Receipt { received: 4, limit: 4 })
  _ = client.answers(1ms, second, :resume(ledger))
  expect client.sent(1ms) == ""
  expect client.sender(bulk).limit == 4
}

test "a half-closed channel stays half closed through a move" {
  var client = new_end(), ledger = Ledger(2)
  ledger.down[keys].note_segment(Segment { start: 0, bytes: [], is_last: true })
  _ = client.answers(0ms, second, :resume(ledger))
  expect client.read(0ms, keys).closes
  expect not client.read(0ms, bulk).closes
  client.write(keys, "q")
  expect client.sent(0ms) == "q>1"
}

test "a repeated resume resends nothing, and an earlier route is told to go" {
  var client = new_end()
  _ = client.answers(0ms, second, :resume(Ledger(2)))
  client.write(keys, "a")
  expect client.sent(0ms) == "a>1"
  expect client.answers(1ms, second, :resume(Ledger(2))) == []
  expect client.answers(1ms, first, :resume(Ledger(2)))
    == [:to_relay(Leg { session: 0, side: :client, route: first }, :superseded)]
  expect client.sent(1ms) == ""
  expect client.route == second
}

test "a client that hears nothing tries each relay, until traffic comes back" {
  var client = new_end()
  expect client.joins(239ms) == []
  expect client.joins(240ms) == [Route { epoch: 1, relay: 1 }]
  expect client.joins(270ms) == [Route { epoch: 2, relay: 2 }]
  expect client.joins(300ms) == [Route { epoch: 3, relay: 0 }]
  _ = client.answers(310ms, first, :traffic(:receipts([Receipt {}, Receipt {}])))
  expect client.joins(330ms) == []
  expect client.route == first
}

test "a host leaves the search to its client" {
  var host = new_end(:host)
  expect host.joins(1h) == []
}

test "a paused end says where it stopped, and then sends its waiting keystrokes first" {
  var client = new_end()
  client.write(bulk, "A")
  expect client.sent(0ms) == "A>0"
  _ = client.answers(1ms, first, :pause)
  client.write(bulk, "BB")
  client.write(keys, "ls")
  expect client.ticked(1ms).has(client.packet(first, :paused([1, 0])))
  expect client.sent(2ms) == ""
  var ledger = Ledger(2)
  ledger.up[bulk].note_receipt(Receipt { received: 1, limit: 4 })
  _ = client.answers(3ms, second, :resume(ledger))
  expect client.sent(3ms) == "ls>1 BB>1"
}

test "a pause and a resume have the same effect in either order" {
  var client = new_end()
  _ = client.answers(0ms, second, :pause)
  _ = client.answers(0ms, second, :resume(Ledger(2)))
  expect client.is_paused
  _ = client.answers(0ms, second.then(2), :resume(Ledger(2)))
  expect client.answers(0ms, second, :pause) == [client.packet(second, :superseded)]
  expect not client.is_paused
}

test "a tick sends its rate, in segments of at most 1,200 bytes" {
  config = Config { timing: Timing { timeout: 60ms }, rate: 3000, relay_count: 1 }
  terms = [Terms { kind: :bulk, window: 9000 }, Terms { kind: :keys, window: 9000 }]
  var client = Endpoint(config, Leg { session: 0, side: :client, route: first }, terms)
  client.write(bulk, "B".repeat(5000))
  client.write(keys, "k".repeat(1201))
  expect client.sent(0ms) == "{"k".repeat(1200)}>0 k>0 {"B".repeat(1200)}>0 {"B".repeat(599)}>0"
}
