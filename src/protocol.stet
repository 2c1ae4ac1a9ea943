// The packets that nodes exchange. The network may lose, repeat and reorder them, but nobody forges
// or damages one.
import ./channels { Chunk }
import ./ledger { Ledger, Side }
import ./stream { Receipt }

pub type RelayId = Size
pub type SessionId = Size
pub type Capacity = Int where it >= 1  // The most sessions that a relay may hold.
pub data StreamId { session: SessionId, channel: Size, sender: Side }

// Which relay carries a session. Each change of relay makes a later route, and an endpoint follows
// the latest that it has heard of. So if two relays claim a session, both ends choose the same one.
//
// Routes are compared field by field, so the order of the fields decides which route wins.
pub data Route {
  epoch: Int,  // Each offer or join raises it.
  relay: RelayId,  // This breaks a tie, so no relay can outbid another by the two counts below.
  restarts: Size = 0,  // For a route that was offered, how often the relay had restarted by then.
  resumptions: Int = 0,  // This comes last, since a restart forgets it.
}

pub Route is Ordered

pub fn Route.then(self, relay: RelayId) -> Route { Route { epoch: @epoch + 1, relay } }

// A route by which the same relay can resume a paused session. It's only just later, so it loses to
// any other relay that the ends may have moved on to.
pub fn Route.again(self) -> Route { Route { ..self, resumptions: @resumptions + 1 } }

// The route that a relay gives an offered session, once it has restarted `count` times. It may have
// accepted the same offer before a crash, and the ends resend at once what that swallowed only if
// they resume on a later route.
pub fn Route.after_restarts(self, count: Size) -> Route {
  Route { ..self, restarts: @restarts + count }
}

// The path between one end of a session and the relay that a route names.
pub data Leg { session: SessionId, side: Side, route: Route }

// What a relay passes from one end to the other.
pub type Traffic =
  | chunk(Chunk)
  | receipts(List<Receipt>)  // There's one for each channel. They double as a heartbeat.

pub type ToRelay =
  | traffic(Traffic)
  | join(channel_count: Size)  // The client has lost its relay, and asks for this new route.
  | paused(sent: List<Size>)   // The end has stopped, at these offsets in its channels.
  | superseded                 // The end is following a later route.

pub type ToEnd =
  | traffic(Traffic)
  | pause           // Send no more chunks until there's a later route.
  | resume(Ledger)  // Follow this route, from what the ledger says.

// A session that one relay hands to another, and the route that it's to have there.
pub data Offer { session: SessionId, route: Route, ledger: Ledger, recent_bytes: Int }

// How many more sessions a relay could hold at some time.
pub data Room { at: Duration, places: Int }

// Answers may arrive out of order. Of two from one tick, it's safer to believe the fuller.
pub fn Room.outdates(self, other: Room) -> Bool {
  @at > other.at or (@at == other.at and @places < other.places)
}

// Each answer says what room is left, if the relay has a capacity.
pub type ToPeer =
  | poll                              // A draining relay asks who can take sessions.
  | load(session_count: Size, Room?)  // The answer, from a relay that isn't draining.
  | offer(Offer)
  | accepted(SessionId, Route, Room?)
  | refused(SessionId, Route, Room?)

pub fn ToPeer.room(self) -> Room? {
  match self {
    :load(_, room) | :accepted(_, _, room) | :refused(_, _, room) => room
    :poll | :offer(_) => none
  }
}

pub type Packet =
  | to_relay(Leg, ToRelay)
  | to_end(Leg, ToEnd)
  | to_peer(from: RelayId, to: RelayId, ToPeer)

// The chunk that an end is sending in the packet, if any.
pub spec fn Packet.chunk(self) -> Chunk? {
  if self is :to_relay(_, :traffic(:chunk(chunk))) { chunk } else { none }
}

// The route that an end is asking for in the packet, if any.
pub spec fn Packet.join(self) -> Route? {
  if self is :to_relay(leg, :join(_)) { leg.route } else { none }
}

// Whether an end is sending, by that route, the byte at `offset` in its channel.
pub spec fn Packet.carries(self, route: Route, channel: Int, offset: Int) -> Bool {
  :to_relay(leg, :traffic(:chunk(chunk))) = self else return false
  leg.route == route
    and chunk.channel == channel
    and chunk.segment.start <= offset < chunk.segment.start + chunk.segment.bytes.size
}

// Every timer is derived from one timeout, which outlasts a round trip between the two ends.
pub data Timing { timeout: Duration }

// A round trip is four hops, and the margin is for the nodes' own ticks.
pub fn Timing.for_hop(longest_delay: Duration) -> Timing {
  Timing { timeout: longest_delay * 4 + 20ms }
}

// How often a message that may be lost is repeated.
pub fn Timing.heartbeat(self) -> Duration { @timeout / 2 }

// How long a relay waits for a peer's answer, and then relies on it.
pub fn Timing.peer_timeout(self) -> Duration { @timeout * 2 }

// An end that has heard nothing on its route for this long is in a *lull*, and doubts that what it
// sent got through. A route that loses nothing never has one. It's a tick short of the timeout that
// README.md gives, since even a hop with no delay takes a tick.
pub fn Timing.lull(self) -> Duration { @timeout - 1ms }

// Hearing nothing for this long is a *silence*, after which a client searches for another relay.
pub fn Timing.silence(self) -> Duration { @timeout * 4 }

test "a new epoch outranks another relay, which outranks a restart, which outranks a resumption" {
  route = Route { epoch: 1, relay: 0 }
  rival = Route { epoch: 1, relay: 1 }
  expect route < route.again() < route.after_restarts(1) < rival < route.then(0)
}
