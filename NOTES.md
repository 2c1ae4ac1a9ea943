# Notes

## Open questions
- **What is "a sender's allowance"?** Here it's what the reader has granted: the bytes that it has
  read, plus the channel's window. A move may hand a sender a grant that the network had lost on its
  way, but it never makes one. Only reading does.
- **Do keystrokes hold bulk back while their own window is full?** Not here. Bulk waits only for
  keystrokes that may be sent, so that one stuck terminal can't stop a file transfer.
- **Should a draining relay take a session in when every other relay is down?** Not here. Once it's
  empty, the engineer may switch it off, so it stays empty and the session waits for another relay.

## Rules that must always hold
1. I get every byte of a channel once and in order, whatever is moved, lost or crashed.
2. I'm told that a channel has closed only after its last byte, and just once. The other direction
   stays open.
3. A move never lets anyone send me more than I've allowed: my unread bytes stay within the
   channel's limit.
4. When my session resumes, my waiting keystrokes go out before any bulk transfer.
5. A draining relay moves its quietest session first, and takes on no new ones.
6. The command never says that all is well if a byte or a closing notice is wrong or missing.
