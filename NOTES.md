# Notes

## Open questions
- **What is "a sender's allowance"?** Here it's what the reader has granted: the bytes that it has
  read, plus the channel's window. A move may hand a sender a grant that the network had lost on its
  way, but it never makes one. Only reading does.
- **Do keystrokes hold bulk back while their own window is full?** Not here. Bulk waits only for
  keystrokes that may be sent, so that one stuck terminal can't stop a file transfer. That goes for
  a resume too: if a crash swallowed the grant that would reopen the window, bulk gets a round trip's
  start on those keystrokes. The alternative is to hold bulk for that round trip.
- **Should a draining relay take a session in when every other relay is down?** Not here. Once it's
  empty, the engineer may switch it off, so it stays empty and the session waits for another relay.
- **Has a drain failed if its relay is cut off for good?** Here it has, even once every client has
  found another relay, since the relay never learns that they've gone. The run exits with 1, where a
  crash would exit with 0. The alternative is to end the drain when no end follows that relay.

## Rules that must always hold
1. I get every byte of a channel once and in order, whatever is moved, lost or crashed.
2. I'm told that a channel has closed only after its last byte, and just once. The other direction
   stays open.
3. A move never lets anyone send me more than I've allowed: my unread bytes stay within the
   channel's limit.
4. When my session resumes, my waiting keystrokes go out before any bulk transfer.
5. A draining relay moves its quietest session first, takes on no new ones, and pulls none back from
   another relay.
6. The command never says that all is well if a byte or a closing notice is wrong or missing.

## Other rules
- Only relays crash. Endpoints don't, and nobody forges or damages a packet.
- Keystrokes go before bulk at all times and in both directions, so enough of them can starve it.
  Channels of one kind take turns.
- A session's quietness is the bytes that it has carried, halved and rounded down every 500 ms. A
  relay moves one session at a time.
- A drain outlasts a crash: the relay restarts empty, and still takes no sessions until the drain
  ends. A move that's under way when a drain ends is finished.
- If no peer can take a session, it keeps running on the draining relay.
- A pause lasts from when either end stops, or the relay is lost, until both ends are on one working
  relay. It leaves out any wait for a lost packet to be resent.
- A pause's cause is `drain`, `crash`, `isolation`, or `silence` if lost heartbeats made the client
  leave a working relay, even one that's draining. A move that fails is a pause from a relay to
  itself.
- The timeout is four times the longest delay of a hop, plus 20 ms. A client looks for another relay
  after four timeouts of silence.
- After a loss, a sender resends from the first missing byte, so `resent` may count bytes that had
  arrived.
- A run ends when its events are over, its streams are delivered and its drains and pauses have
  ended. It's given up after 1,000 timeouts with no progress, counted from the last event. While it
  waits only for pauses to end, it doesn't count new ones.
- If two spells of one kind overlap on a relay or a stream, it lasts until both have ended.
- A script is refused if it has no sessions, or sends on or closes a stream that it has closed.
- The report leaves out streams on which nothing was sent or closed.
