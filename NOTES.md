# Notes

## Open questions
None.

## Rules that must always hold
1. I get every byte of a channel once and in order, whatever is moved, lost or crashed.
2. I'm told that a channel has closed only after its last byte, and just once. The other direction
   stays open.
3. A move never lets anyone send me more than I've allowed: my unread bytes stay within the
   channel's limit.
4. When my session resumes, my waiting keystrokes go out before any bulk transfer. With no loss or
   jitter, after an isolation of at least a timeout and two hops, no bulk that's sent or resent after
   I typed a keystroke arrives before it, in either direction.
5. A draining relay moves its quietest session first, takes on no new ones, and pulls none back from
   another relay.
6. The command never says that all is well if a byte or a closing notice is wrong or missing.
7. No relay ever holds more sessions than its capacity, whatever is lost, repeated or crashed, even
   when several want its last place.
8. A roll never switches off a relay that holds a session, and never has two relays out at once.
9. Changing a capacity never cuts a session off, and never loses a byte.
10. A run never says OK while a session is left with no working relay.
11. With no loss, a later event that does nothing changes no pause, count of sessions or verdict.

## Other rules
- Only relays crash. Endpoints don't, and nobody forges or damages a packet.
- A sender's allowance is what the reader has granted: the bytes that it has read, plus the channel's
  window. A move may hand a sender a grant that the network had lost, but only reading makes one.
- Keystrokes go before bulk at all times and in both directions, so enough of them can starve it.
  Channels of one kind take turns.
- Bulk waits only for keystrokes that may be sent, and not for those whose own window is full. That
  goes for a resume too: if a crash or an isolation swallowed the grant that would reopen the
  window, bulk gets a round trip's start on those keystrokes.
- A session's quietness is the bytes that it has carried, halved and rounded down every 500 ms. A
  relay moves one session at a time.
- A drain outlasts a crash: the relay restarts empty, and still takes no sessions until the drain
  ends. A move that's under way when a drain ends is finished.
- If no peer can take a session, it keeps running on the draining relay.
- A draining relay takes no session in, even when every other relay is down or full. The session
  waits for another relay.
- A drain has failed if its relay is cut off for good while it holds sessions, even once every client
  has found another relay, since it never learns that they've gone. The run exits with 1.
- A session counts against a relay's capacity until that relay lets it go or crashes. So it counts on
  both relays at the end of a move, and on an isolated relay that its client has left.
- A full relay turns away new sessions, moved or searching, and still resumes those that it holds. A
  client that has lost its relay waits until there's room somewhere.
- A new capacity is a setting of the relay. It can be given while the relay is draining, isolated,
  crashed or switched off, and outlasts those. Other nodes learn of it only when they next ask.
- A capacity never falls below the sessions that the relay holds. If it's set lower, the relay is
  full, moves nothing because of that, and gives up each place that's freed until it's down to the
  setting. A crash frees them all, so only that many sessions can come back, and the surplus may be
  stranded.
- A drain picks the least loaded peer with room, and pauses nothing for one that it knows is full or
  has just filled. It knows what the peer's latest answer said. No place is reserved, so a move whose
  place is taken meanwhile, by a session or a lower capacity, is refused, and fails like any other. A
  session that leaves while it's on offer is taken to have used a place, until the peer says
  otherwise.
- A roll gives each of its relays a turn, in order. The relay drains, is switched off in the
  millisecond that it holds no sessions, and is back after the `off` time, when the next turn begins.
- A relay that isn't empty before `within` has passed is `timed out`, and stays on. One that the
  script has crashed or isolated when its time off ends is `not back`. Either stops the roll and
  fails the run.
- A turn is one spell of draining, which lasts through the time off. So a drain that overlaps any of
  it shares its line in the report, and a relay that's back but still draining is `done`.
- A roll begins in the order of its line. A turn ends, and the next begins, after that millisecond's
  events. A relay is switched off at the end of a millisecond, once its packets have left.
- A roll looks only at the relay whose turn it is. It carries on while the script has others down.
- A pause lasts from when either end stops, or the relay is lost, until both ends are on one working
  relay.
- A pause's cause is `drain`, `crash`, `isolation`, or `silence` if lost heartbeats made the client
  leave a working relay, even one that's draining. A move that fails is a pause from a relay to
  itself.
- The timeout is four times the longest delay of a hop, plus 20 ms. A client looks for another relay
  after four timeouts of silence.
- After a loss, a sender resends from the first missing byte, so `resent` may count bytes that had
  arrived.
- A run ends when its events are over, its streams are delivered, its drains have ended and its nodes
  have settled. That means that no session is paused, moving, held by two working relays or about to
  look for another, and that only traffic is in flight.
- With loss, the nodes get ten timeouts to settle. After that a run waits only for the pauses under
  way, and counts a new one only if no working relay holds its session.
- A run is given up after 1,000 timeouts with no progress, counted from the last event, or one for
  each relay if that's more. It neither ends nor is given up during a roll, whose end counts as an
  event.
- If two spells of one kind overlap on a relay or a stream, it lasts until both have ended.
- A script is refused if it has no sessions, or sends on or closes a stream that it has closed.
- The report leaves out streams on which nothing was sent or closed.
