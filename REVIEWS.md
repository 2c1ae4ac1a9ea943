# Reviews

## 2027-01-07, at a03ac23
One bug, in the report. I found no wrong byte, panic or overfilled relay.

### Bug: a run can end in the middle of a move, and leave its pause out of the report

    relays a b
    session s on a
    at 100ms drain a for 25ms

**The right answer** is one pause, of 30ms from 130ms, with s ending on b. Relay a began the move at
120ms, and NOTES.md says "A move that's under way when a drain ends is finished." The program gives
that answer if you add a line that has nothing to do with it, such as `at 1s capacity b 9`.

**What it did:** it ended at 126ms with OK, reported 0 pauses for s, and with `--summary` showed s on
a, and b as never having held a session.

A roll that times out does the same. With `network delay 30ms`, 200 sessions on a, none on b and
`at 100ms roll a off 1s within 5s`, it reports 41 pauses and 159 sessions left on a. With
`at 20s capacity b 999` added, it reports 42 and 158. I saw it only where the drain's end was the
run's last work, and never saw it change the exit code.

### For the owner to decide
README.md or NOTES.md allows each of these, but each could mislead or hurt a user.

1. **A capacity set below what the relay holds isn't the one shown** (the open question in
   NOTES.md). With `capacity a 5`, three sessions on a and `at 1s capacity a 1`, the `capacity`
   column shows 3, which the script never gave, and the run is OK. The ticket says that the event
   "gives the relay a capacity of N". Nothing in the report says that the room wasn't taken back.
2. **After that, a short crash strands the surplus.** With one relay a, two sessions on it,
   `at 1s capacity a 1` and `at 2s crash a for 10ms`, one session never resumes, and what's sent on
   it later never arrives. The run says so, and exits with 1. Without the `capacity` line it's OK. Is
   that within "Changing a capacity never cuts a session off"?
3. **A pause can be far shorter than the delay that a user feels.** A keystroke that's sent at 100ms
   arrives at 120ms. With `at 110ms isolate a for 1ms` it arrives at 190ms, and the pause is reported
   as 1ms, since the wait for a resend is left out.
4. **A run ends without letting the nodes settle after its last event.** With one session on a, a
   spare relay b and `at 100ms isolate a for 1s`, `at end` counts the session on both. With
   `for 230ms` it's shown as staying on a, though in a longer run it moves to b 10ms later.
5. **Idle time is slow.** With 200 idle sessions of one channel each, a capacity that's taken back
   `at 1h` took 45 s to play. At that rate, taking it back after a working day takes six minutes.

### What I tried
- 30,000 generated scripts, with 1 to 12 relays, up to 50% loss, jitter, repeats, stalls, drains,
  crashes, isolations, rolls and changes of capacity, many ending with just enough room. Every stream
  arrived, and no relay held more than its highest capacity. With no loss or fault, nothing was
  resent. I played those with no loss again with an idle event long after their end, and 28 then
  had other pauses. The three of those that I read were the bug above.
- Bad and huge numbers, odd spaces, a byte order mark, Unicode keystrokes, a script given twice, a
  link, a folder, a full disk, and the report piped back in.
- 1,000 sessions finding exactly enough room after a crash at 10% loss, a stuck drain of 1,000, 1,000
  channels, 50 relays with one free place, a million keystrokes, and 200M at 1M a millisecond.
- The gaps that the owner has settled, which behave as NOTES.md says: bulk passing keystrokes whose
  window is full, a client whose only other relay is draining, and a drain that's cut off for good.

## 2027-01-08, at 10bca62
A second review of the same code, looking where the first didn't. Three more bugs. I too found no
wrong byte, panic or overfilled relay.

### Bug 1: a run says OK and exits with 0 while a session is cut off for good

    relays a b
    capacity a 1
    session s on a
    session t on b
    at 100ms isolate a for 230ms
    at 335ms crash b

**The right answer** is `FAILED: 1 session still paused` and exit code 1. Two sessions are left with
one place between them, and README.md says that the command exits with 1 if "a session is left
paused". The program gives that answer, with s paused from 340ms, if you add a line that changes
nothing: `at 1s capacity a 1`.

**What it did:** it ran to 581ms, showed both s and t as having resumed on a, whose capacity is 1,
said OK and exited with 0. By then s had been stopped for 241ms.

NOTES.md says that a run that waits only for pauses to end "doesn't count new ones", but here that
hides an outage with no end, and changes the verdict. The timing is narrow: in steps of 5ms, I saw it
with isolations of 215ms to 235ms, and only with the crash at 335ms. With `network delay 50ms`, it
happens with an isolation of 860ms and the crash at 1035ms.

### Bug 2: after a short isolation, bulk goes before a keystroke that was typed in the pause

    relays a b
    session s on a
    channel s/k keys window 4K
    channel s/f bulk window 64K
    at 100ms isolate a for 100ms
    at 185ms send s/k up "x"
    at 185ms close s/k up
    at 200ms send s/f up 20K
    at 200ms close s/f up

**The right answer** has the keystroke arrive first. The report has s paused from 100ms to 200ms, and
SPEC.md says "Waiting keystrokes are sent before bulk transfers when a session resumes." README.md
adds that this includes "those that it has to send again". The keystroke's window isn't full. With
`crash` for `isolate`, the keystroke does come first.

**What it did:** all 20K had arrived by 239ms, and the keystroke, sent earlier, came at 265ms (see
`closed at`). The run said OK, though README.md says that each run checks that no bulk passed a
keystroke. If the bulk is sent and closed at 100ms, so that both have to be resent, it's still ahead:
269ms against 280ms.

### Bug 3: transfers that are over still take memory, 10 GB for 16M in flight
The script has `relays a`, `network rate 1M`, and these lines for each N from 0 to 99:

    session sN on a
    channel sN/f bulk window 16M
    at Ns send sN/f up 16M
    at Ns close sN/f up

**The right answer** is about 130 MB. Each transfer is read and closed within 35ms, a second before the
next, and README.md says that a run "needs about 8 bytes of memory for each byte in flight". The same
hundred transfers down one of those channels took 108 MB.

**What it did:** its peak resident memory was 10,222 MB. Ten such sessions took 1,028 MB, and twenty
took 2,048 MB, so a fleet of 200 would need about 20 GB. The run was OK.

### For the owner to decide
1. **A network that loses every packet isn't a pause.** With `relays a b`, an idle session on a,
   `network loss 100%` and `at 10s capacity b 1`, nothing gets through for ten seconds, and the report
   has 0 pauses and says OK. That fits what NOTES.md calls a pause. Should a client that's looking for
   a relay count as paused?

### What I tried
- 60,000 generated scripts in which drains, crashes and isolations fall within a few hops of each
  other, or end just as a client gives up. They had 2 to 4 relays with little room, delays down to 0ms,
  rates and windows down to 1 byte, and up to 25% loss and 100% repeats. I played each again with a
  byte sent on every session long afterwards. The exit codes agreed, no session was stranded where
  there was room, and no pause blamed a kind of event that the script lacked. With no loss, the nodes
  settled, and once every relay was back, no session was held twice. These scripts didn't hit bug 1,
  which I built by hand.
- Loss of 70% to 100%, jitter with no delay, hops of 2s, and a peer or the rolled relay crashing as a
  drain begins. A stuck drain of 200 sessions with 300ms hops took 29 s to be given up.
- 30,000 capacities at three tied times, CRLF, quoted text that looks like a comment or an event, a
  script cut short in a quote, and odd seeds and options.
