# Notes

## Open questions
None.

## Rules that must always hold
1. I get every byte of a channel once and in order, whatever is moved, lost or crashed.
2. I'm told that a channel has closed only after its last byte, and just once. The other direction
   stays open.
3. A move never lets anyone send me more than I've allowed, which is the bytes that I've read plus
   the channel's window. It may hand a sender a grant that the network had lost, but only my reading
   makes one.
4. My waiting keystrokes go out before any bulk, when my session resumes and at all other times, even
   if they starve it. With no loss or jitter, after an isolation of at least a timeout and two hops,
   no bulk that's sent or resent after I typed a keystroke arrives before it. Both hold in either
   direction, but not for keystrokes whose own window is full. So if a crash or an isolation
   swallowed the grant that would reopen it, bulk gets a round trip's start on those.
5. A draining relay moves its quietest session first, and keeps running any that no peer can take.
   It takes on no new ones and pulls none back, even after a crash, and even if they then have to
   wait because every other relay is down or full.
6. The command never says that all is well if a byte or a closing notice is wrong or missing.
7. No relay ever holds more sessions than its capacity, whatever is lost, repeated or crashed, even
   when several want its last place. When it's full it still resumes those that it holds, and a
   client that it turns away waits until there's room somewhere.
8. A roll never switches off a relay that holds a session, and never has two relays out at once.
9. Changing a capacity never cuts a session off, and never loses a byte.
10. A run never says OK while a session is left with no working relay.
11. With no loss, a later event that does nothing changes no pause, count of sessions or verdict.

## Other rules
These are the ones that neither SPEC.md nor README.md gives.

### Scripts and traffic
- A script is refused if it has no sessions, or sends on or closes a stream that it has closed.
- If two spells of one kind overlap on a relay or a stream, it lasts until both have ended.
- Only relays crash. Clients and hosts don't, and nobody forges or damages a packet.
- Channels of one kind take turns to send.

### Drains and room
- A move that's under way when a drain ends is finished.
- A drain has failed if its relay is cut off for good while it holds sessions, even once every client
  has found another relay, since it never learns that they've gone. The run exits with 1.
- A session counts against a relay's capacity until that relay lets it go or crashes. So it counts on
  both relays at the end of a move, and on an isolated relay that its client has left.
- A drain pauses nothing for a peer that it has just filled. A session that leaves while it's on
  offer is taken to have used a place there, until the peer says otherwise.
- A move is refused if a lower capacity takes its place meanwhile, and fails like any other.

### Rolls
- A turn is one spell of draining, which lasts through the time off. So a drain that overlaps any of
  it shares its line in the report, and a relay that's back but still draining is `done`.
- A roll begins in the order of its line. A turn ends, and the next begins, after that millisecond's
  events. A relay is switched off at the end of a millisecond, once its packets have left.
- A roll looks only at the relay whose turn it is. It carries on while the script has others down.

### The end of a run
- A run ends when its events are over, its streams are delivered, its drains have ended and its nodes
  have settled. That means that no session is paused, moving, held by two working relays or about to
  look for another, and that only traffic is in flight.
- With loss, the nodes get ten timeouts to settle. After that a run waits only for the pauses under
  way, and counts a new one only if no working relay holds its session.
- A run is given up after 1,000 timeouts with no progress, counted from the last event, or one for
  each relay if that's more. It neither ends nor is given up during a roll, whose end counts as an
  event.
