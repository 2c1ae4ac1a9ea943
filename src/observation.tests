import ./ledger { Ledger }
import ./outcomes { pause_list, play, tally_of, upload }
import ./parser
import ./pauses { Resumption }
import ./protocol { Leg, Offer, ToEnd }

test "lost packets aren't a pause, and nor is the wait for a resend" {
  lost = play("relays a b\nsession s on a\nnetwork loss 100%\nat 10s capacity b 1")
  expect lost.is_success() and lost.pauses == []
  script = """
    relays a b
    session s on a
    channel s/k keys window 4K
    at 100ms close s/k up
    at 110ms isolate a for 1ms
    """
  late = play(script)
  expect pause_list(late) == ["isolation 0>0 1ms"]
    and tally_of(late, script, "s/k up").notice_at == 190ms
}

// The isolation ends just too late to stop the client's join, and the drain has yet to pause it.
test "a client that leaves a draining relay by itself isn't counted as moved" {
  outcome = play(upload + "at 50ms isolate a for 245ms\nat 296ms drain a")
  expect pause_list(outcome) == ["isolation 0>0 245ms", "silence 0>1 0s"]
}

// Has relay b take the session by an offer, and returns the route that it has there.
fn World.offer_to_b(edit self) -> Route {
  route = Route { epoch: 1, relay: 1 }
  var lost = List<Packet>()
  offer = Offer { session: 0, route, ledger: Ledger(2), recent_bytes: 0 }
  @deliver(:to_peer(0, 1, :offer(offer)), edit lost)
  route
}

fn World.tell(edit self, side: Side, route: Route, message: ToEnd) {
  var lost = List<Packet>()
  @deliver(:to_end(Leg { session: 0, side, route }, message), edit lost)
  @observe(0)
  @now += 1ms
}

test "a pause lasts from when either end stops until both are on one relay" {
  var world = World(parser.parse(upload), 1)
  (first, second) = (each(Side.all), each(Side.all))
  if each(true, false) { world.tell(first, Route { epoch: 0, relay: 0 }, :pause) }
  route = world.offer_to_b()
  world.tell(second, route, :resume(Ledger(2)))
  resumed = Resumption { at: world.now, relay: 1 }
  world.tell(second.other(), route, :resume(Ledger(2)))
  expect world.stopwatches[0].pauses
    == [Pause { session: 0, cause: :drain, start: 0ms, relay: 0, resumed }]
}

test "a join that comes after an offer of the same route isn't the cause of the pause" {
  var world = World(parser.parse(upload), 1), lost = List<Packet>()
  route = world.offer_to_b()
  world.deliver(:to_relay(Leg { session: 0, side: :client, route }, :join(2)), edit lost)
  world.tell(:client, route, :resume(Ledger(2)))
  expect world.stopwatches[0].pauses.map(pause => pause.cause) == [:drain]
}
