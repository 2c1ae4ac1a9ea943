# Reviews

## 2027-01-07, at a03ac23
One bug, in the report. I found no wrong byte, panic or overfilled relay.

### Bug: a run can end in the middle of a move, and leave its pause out of the report

    relays a b
    session s on a
    at 100ms drain a for 25ms

**The right answer** is one pause, of 30ms from 130ms, with s ending on b. Relay a began the move at
120ms, and NOTES.md says "A move that's under way when a drain ends is finished." The program gives
that answer if you add a line that has nothing to do with it, such as `at 1s capacity b 9`.

**What it did:** it ended at 126ms with OK, reported 0 pauses for s, and with `--summary` showed s on
a, and b as never having held a session.

A roll that times out does the same. With `network delay 30ms`, 200 sessions on a, none on b and
`at 100ms roll a off 1s within 5s`, it reports 41 pauses and 159 sessions left on a. With
`at 20s capacity b 999` added, it reports 42 and 158. I saw it only where the drain's end was the
run's last work, and never saw it change the exit code.

### For the owner to decide
README.md or NOTES.md allows each of these, but each could mislead or hurt a user.

1. **A capacity set below what the relay holds isn't the one shown** (the open question in
   NOTES.md). With `capacity a 5`, three sessions on a and `at 1s capacity a 1`, the `capacity`
   column shows 3, which the script never gave, and the run is OK. The ticket says that the event
   "gives the relay a capacity of N". Nothing in the report says that the room wasn't taken back.
2. **After that, a short crash strands the surplus.** With one relay a, two sessions on it,
   `at 1s capacity a 1` and `at 2s crash a for 10ms`, one session never resumes, and what's sent on
   it later never arrives. The run says so, and exits with 1. Without the `capacity` line it's OK. Is
   that within "Changing a capacity never cuts a session off"?
3. **A pause can be far shorter than the delay that a user feels.** A keystroke that's sent at 100ms
   arrives at 120ms. With `at 110ms isolate a for 1ms` it arrives at 190ms, and the pause is reported
   as 1ms, since the wait for a resend is left out.
4. **A run ends without letting the nodes settle after its last event.** With one session on a, a
   spare relay b and `at 100ms isolate a for 1s`, `at end` counts the session on both. With
   `for 230ms` it's shown as staying on a, though in a longer run it moves to b 10ms later.
5. **Idle time is slow.** With 200 idle sessions of one channel each, a capacity that's taken back
   `at 1h` took 45 s to play. At that rate, taking it back after a working day takes six minutes.

### What I tried
- 30,000 generated scripts, with 1 to 12 relays, up to 50% loss, jitter, repeats, stalls, drains,
  crashes, isolations, rolls and changes of capacity, many ending with just enough room. Every stream
  arrived, and no relay held more than its highest capacity. With no loss or fault, nothing was
  resent. I played those with no loss again with an idle event long after their end, and 28 then
  had other pauses. The three of those that I read were the bug above.
- Bad and huge numbers, odd spaces, a byte order mark, Unicode keystrokes, a script given twice, a
  link, a folder, a full disk, and the report piped back in.
- 1,000 sessions finding exactly enough room after a crash at 10% loss, a stuck drain of 1,000, 1,000
  channels, 50 relays with one free place, a million keystrokes, and 200M at 1M a millisecond.
- The gaps that the owner has settled, which behave as NOTES.md says: bulk passing keystrokes whose
  window is full, a client whose only other relay is draining, and a drain that's cut off for good.
