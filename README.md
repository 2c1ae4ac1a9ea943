# relay-drain

A relay is a server that carries remote sessions, such as terminals and file transfers. Before it's
taken down for maintenance it has to *drain*, which means handing its live sessions to other relays.
This command simulates that, so that you can see whether every byte gets through and how long each
session is paused. You write a script of the traffic, the drains and any faults, and it prints a
report.

## A first run
This script is examples/drain.relay. One session types a command and uploads a file, while its relay
drains.

    relays alpha beta
    session ops on alpha
    channel ops/shell keys window 4K
    channel ops/backup bulk window 64K

    at 0ms send ops/backup up 200K
    at 0ms close ops/backup up
    at 0ms type ops/shell up "uptime\n" every 40ms
    at 100ms drain alpha

Build the command, and give it the script:

    stet build -o tmp/relay-drain
    tmp/relay-drain examples/drain.relay

It prints this report:

    alpha began to drain at 100ms, and was empty at 179ms.

    paused at  session  cause  from   to    pause
        130ms  ops      drain  alpha  beta   49ms

    session  pauses  longest  total
    ops           1     49ms   49ms

    stream            sent  received  resent  most unread  window  closed at  result
    ops/shell up         7         7       0            1   4,096       open  same
    ops/backup up  204,800   204,800       0       20,480  65,536      269ms  same

    The run took 270ms, and the network lost 0 of 874 packets.
    OK: every stream was received as it was sent.

The first line says how the drain went, and the last is the verdict, which is `OK` or `FAILED`. All
times are simulated.

The first table has a row for each pause. Here ops stopped at 130ms because of the drain, and was
running again 49ms later, having moved from alpha to beta. The second table counts each session's
pauses, and gives the longest and their total.

The third table has a row for each *stream*, which is one direction of a channel. A session joins
two *ends*, a client and a host, so a stream goes `up` from the client or `down` from the host.
Streams on which nothing was sent or closed are left out.

| Column | Meaning |
|-|-|
| `sent`, `received` | These are the bytes that the script sent, and that the far end read. |
| `resent` | These bytes went out again. A sender starts again from the first missing byte, so this may count some that had arrived. |
| `most unread` | This is the most bytes that had left the sender and weren't yet read, at any one time. |
| `window` | This is the channel's limit on those unread bytes. |
| `closed at` | This is when the far end learned that the stream had closed. It's `open` if the script didn't close it, and `never` if the closing notice didn't arrive. |
| `result` | This is `same` if all arrived as it was sent, `INCOMPLETE` if something is missing, or `WRONG` with the reason. |

For a larger run, with three sessions, a lossy network and a crash, try examples/maintenance.relay.

## Options and exit codes
With no file, the command reads standard input. `--seed N` gives the network different luck, and the
same seed always gives the same run.

`--summary` prints only a table of the relays, a count of the pauses and the verdict. A script that
has a capacity, a change of capacity or a roll gets that table in its full report too, after the
drains. "Rolling maintenance" below shows one.

The command exits with 0 if all is well, and with 1 if a stream is wrong or incomplete, a session is
left paused, a drain never ends or a roll stops. It exits with 2 for a bad script or option, and with
3 if the report can't be written, or 141 if that's because a pipe has closed.

## Scripts
Declare a name before you use it. Events may be in any order, and those at the same time happen in
the order of their lines. A word that starts with `#` begins a comment.

A *hop* is one packet's trip between an end and a relay, or between two relays. So a byte takes two
hops to get from a client to its host.

| Line | Meaning |
|-|-|
| `relays alpha beta` | Declares relays. |
| `capacity alpha 100` | The relay holds at most that many sessions, until an event changes that. By default it has no limit. |
| `network delay 10ms jitter 3ms loss 1% repeat 1% rate 1K` | Sets any of these for the whole run. The first four apply to each hop, which takes the delay plus up to the jitter. The `rate` is the bytes that an end may send in a millisecond. By default the delay is 10ms, the rate is 1K and the rest are 0. |
| `session ops on alpha` | Declares a session that's already open on a relay. |
| `channel ops/shell keys window 4K` | Declares a `keys` channel, for keystrokes, or a `bulk` one, for transfers. The window limits the unread bytes in each direction. |
| `at 0ms send ops/shell down 2M` | Sends that much filler, or a text such as `"ls\n"`, with JSON's escapes. |
| `at 0ms type ops/shell up "ls\n" every 80ms` | Sends a text one character at a time. |
| `at 1s close ops/shell up` | Closes one direction. |
| `at 1s stall ops/shell down for 2s` | The application stops reading that stream. |
| `at 1s drain alpha for 5m` | The relay moves its sessions away, and takes no new ones. |
| `at 1s crash alpha for 2s` | The relay stops, and forgets every session. |
| `at 1s isolate alpha for 2s` | The relay runs on, but no packet gets in or out. |
| `at 1s capacity alpha 150` | Gives the relay a new capacity, higher or lower, whether or not it had one. It has no `for`. |
| `at 1s roll alpha beta off 2m within 10s` | Takes each relay out in turn. A script has at most one roll. |

Without `for`, a stall, drain, crash or isolation goes on to the end. Times are whole numbers of
`ms`, `s`, `m` or `h`. Sizes are bytes, or `K`, `M` or `G` in powers of 1,024. A capacity is a whole
number of at least 1. A relay can't have two plain `capacity` lines, or start with more sessions than
that line allows.

The simulation steps through every millisecond. As a guide, it takes 10 to 20 seconds to play a 1 GiB
transfer, a day of one idle session, or the drain of 1,000 sessions. It needs about 8 bytes of memory
for each byte in flight, so filling a window of 256M takes 2 GB. That's given back once they've been
read and acknowledged, whether or not the stream is closed. A roll is played to its end, so with 200
sessions, each minute of its turns takes about half a second.

## Rolling maintenance
In its turn, a relay drains, and is switched off in the millisecond that it holds no sessions. After
the `off` time it's back in service and `done`, and the next turn begins. This script:

    relays a b c
    capacity b 1
    session s1 on a
    session s2 on a
    session s3 on c
    at 100ms roll a off 1s within 5s

has this `--summary`, in which `most` and `at end` count the sessions held:

    relay  capacity  most  at end  off at  back at  roll
    a             -     2       0   200ms  1,200ms  done
    b             1     1       1       -        -  -
    c             -     2       2       -        -  -

    Pauses: 2, longest 30ms.
    OK: every stream was received as it was sent.

A relay that isn't empty before `within` has passed is `timed out`, and stays on. One that the script
has crashed or isolated when its time off ends is `not back`. Either stops the roll and fails the
run, and the later relays are `skipped`.

## Changing a capacity
A script may have any number of `at TIME capacity RELAY N` events. This one lends room for a roll,
and takes it back afterwards:

    relays a b
    capacity a 1
    capacity b 1
    session s1 on a
    session s2 on b
    at 50ms capacity a 2
    at 50ms capacity b 2
    at 100ms roll a b off 1s within 5s
    at 5s capacity a 1
    at 5s capacity b 1

In its table, `capacity` is the one in force when the run ends, and `most` covers the whole run:

    relay  capacity  most  at end   off at  back at  roll
    a             2     2       2    160ms  1,160ms  done
    b             1     2       0  1,260ms  2,260ms  done

Relay a still shows 2, because **a place that's in use isn't taken back until its session leaves.**
A relay that holds more than N keeps its sessions and takes no new ones, and its capacity falls to N
as they go. It doesn't move them unless you drain it. A crash frees every place, so only N sessions
can come back, and the rest stay paused until there's room somewhere.

The new capacity is a setting of the relay. It can be given while the relay is draining, isolated,
crashed or switched off, and outlasts all of those. It's set before that millisecond's packets
arrive. A drain or a client that's waiting for room carries on when it next asks that relay.

## Pauses, and when a run ends
A pause lasts from when either end stops, or the relay is lost, until both ends are on one working
relay. It leaves out any wait for a resend, so traffic may be held up for longer than its pause. Lost
packets alone, even all of them, aren't a pause.

A pause's cause is `drain`, `crash`, `isolation` or `silence`. The last means that the client heard
nothing for so long that it left a working relay, even one that was draining. A move that fails is a
pause from a relay to itself.

A run goes on after its last event until the *nodes*, which are the relays and the ends, have
settled. So with no loss, it reports the pauses, drains, relays and verdict that it would if it ran
for ever. With loss, new pauses may never stop coming, so it may end before they do, but it's OK only
if a working relay holds each session. NOTES.md says exactly when a run ends or is given up.

## How a session moves
The nodes measure their waits in *timeouts*. A timeout is four of the longest hops, plus 20ms, so it
outlasts a round trip between a client and its host. By default it's 60ms.

A session's *route* is its path through one relay. Routes are ordered, and each move or resume makes
a later one.

An end keeps each byte until the far end acknowledges it. A relay keeps only a ledger: how much of
each stream has been received, how much its sender may send, and whether it has closed.

1. A draining relay polls its peers, and picks the session with the least recent traffic.
2. It pauses both ends, and goes on forwarding until what's in flight has arrived.
3. It offers the ledger to the least loaded peer with room, and resumes the session itself if that
   fails.
4. The peer tells both ends to resume. They send whatever isn't acknowledged, keystrokes first.

The ends send each other a heartbeat twice in a timeout. Four timeouts with nothing heard are a
*silence*, after which the client asks the relays in turn, and one starts with a blank ledger. When
two relays claim a session, both ends follow the later route. A relay that resumes a session itself
loses to any that the ends have moved on to.

A session may also sit out an isolation, on the relay that it has. An end that has heard nothing for
a timeout is in a *lull*. It holds its bulk back while any keystroke is unacknowledged, and sends
those keystrokes again when it next hears. So with no loss or jitter, **after an isolation of at
least a timeout and two hops (80ms by default),** no bulk that's sent or resent after a keystroke was
typed arrives before it, in either direction. Keystrokes whose own window is full hold nothing back.
A shorter isolation may be treated as packet loss, so bulk may overtake a keystroke that it
swallowed.

A full relay turns away offers and clients, except for sessions that it holds. Its answers to a peer
say how much room it has left and when, so a drain pauses nothing for a peer that it knows is full.
No place is reserved, so if two drains want the last one, the second is refused after a pause.

## Where the code is
A relay's rules are in src/relay.stet and src/drain.stet, and an end's are in src/endpoint.stet and
src/search.stet. Their packets are in src/protocol.stet.

src/simulation.stet drives them, with three parts: src/transit.stet carries packets,
src/observation.stet finds pauses and their causes, and src/ending.stet decides when a run is over.
src/roll.stet plays a roll.

Each module's tests are beside it. Whole runs are also tested by subject, in src/keystrokes.tests,
src/outages.tests and src/capacity.tests, and on generated scripts in src/chaos.tests. The tests
share the helpers in src/outcomes.tests and src/stories.tests, and `Playback` in
src/simulation.tests. The scripts in test/ run the built command.

## What's proved, and what's tested
This is how far each promise in SPEC.md is proved:
- **Bytes come once and in order, and the closing notice comes last.** That's proved of all that the
  far end reads, in each direction by itself. That everything does arrive is only tested.
- **A move never enlarges a sender's allowance.** It's proved that a sender is never allowed more
  than one window beyond what has been read.
- **Waiting keystrokes go before bulk on a resume.** It's proved that they're sent first, unless
  their own window is full. That they also arrive first is only tested.
- **Quiet sessions move first.** It's proved that a relay picks the quietest by its own count of
  bytes. That the move then finishes is only tested.
- **The command compares the bytes, and reports the pauses.** It's proved that it exits with 0 only
  if the bytes that it recorded match. The times and causes of pauses are only tested.

The proofs are about the rules that the nodes follow, and about the verdict. The simulation around
them is only tested: playing the script's events at the right times, carrying packets, timing pauses,
deciding when a run is over and printing the report. No proof says that the command can't panic, or
that anything does arrive in the end.

**Proved of each stream,** under any loss, repeats, reordering, drains, changes of capacity and
crashes of relays (src/stream_proof.stet):
- What's read is always the start of what was written, so no byte is changed, repeated, reordered or
  taken from another stream.
- The closing notice comes at most once, and only after a close and the last byte.
- A sender is never allowed more than one window beyond what has been read, however often it moves.
- A sender forgets no byte that the receiver doesn't have.

That proof uses the ends and relays that the command runs. It assumes that nobody forges a
packet of the session, and that an end is handed only the packets addressed to it.

**Proved of an end,** whatever it's told (src/endpoint_proof.stet, src/endpoint.stet):
- Keystrokes go out before bulk. After a resume or a lull, those that aren't acknowledged go out
  again before bulk. But bulk doesn't wait for keystrokes whose own window is full. That a long
  isolation makes a lull, and what then arrives first, is only tested.
- Once it's told to pause on its route, it sends no data until it's told to resume on a later one.
- In each millisecond when it isn't paused, it sends its whole rate or all that's ready, except for
  bulk that it's holding back in a lull.
- When a client looks for a relay, it asks for a later route than any that it has asked for before.

**Proved of a relay** (src/relay.stet, src/drain.stet):
- It passes traffic on a session's present route to the other end, unchanged.
- Unless it crashes, it lets a session go only when a peer accepts it or an end says that it has
  left. When it answers that it accepts a session, it has that session.
- It turns a session away only if it's draining, or if it's full and doesn't already hold it.

**Proved of a capacity** (the same files):
- A relay gains a session only if all that it then holds fit within the capacity that it was last
  given. A restart keeps that capacity.
- Giving it a new capacity drops no session, and changes none. So it may hold more than a capacity
  that has been lowered. If it then crashes, the surplus must wait for room.
- It tells its peers the room that it really has. Once it knows that a peer is full, only a later
  answer from that peer, or a restart, changes its mind. If a peer's acceptance is lost, counting
  that place as taken is only tested.

**Proved of a drain** (the same files):
- A draining relay takes on no new session, and pulls none back from another relay. It may still
  resume one that it holds. It drains until it's told to stop, even after a restart.
- It pauses and offers only one session at a time.
- It starts a move whenever it has a session, no move under way, and a peer that has answered lately
  and isn't known to be full. With no such peer, it starts none.
- It picks its quietest session, and the least loaded of those peers.
- The quietest session is the one with the lowest count of bytes forwarded. That count is halved and
  rounded down every 500 ms, goes with the session in an offer, and starts again from 0 after a
  crash.

That it polls its peers and learns their true loads, and that a move then ends, is only tested.

**Proved of a roll** (src/roll.stet, src/machine.stet, src/simulation.stet):
- It switches a relay off only when that holds no sessions, and takes no session from any relay.
- No two relays are ever switched off at once. The script may still crash others.

When each turn begins and ends, and how, is only tested.

**Proved of the verdict** (src/main.stet, src/simulation.stet and its parts, src/tally.stet,
src/pauses.stet), given what the simulation recorded:
- A run exits with 0 only if every stream is intact, every pause and drain has ended, and every turn
  of a roll is `done`.
- It exits with 0 only if, when it ends, each session is held by a relay that isn't crashed, isolated
  or switched off. That the session would stay on a working relay is only tested.
- A stream is intact only if the bytes read equal those written. A closed stream must have had one
  closing notice, after the close and the last byte, and an open one must have had none.
- A session's pauses add up to the time for which it was recorded as stopped.

A drain also ends if its `for` runs out or its relay crashes. So an exit code of 0 doesn't mean that
the relay handed over all of its sessions, nor that any relay is down to a lowered capacity.

**Checked on every run,** by watching each stream from outside: the bytes, the closing notice, the
sender's allowance, and that no bulk left before a keystroke that had yet to go out on its route.

**Only tested,** by examples and by generated scripts of drains, crashes and isolations, with one to
seven relays, windows from one byte to many segments and up to 40% loss:
- Everything does arrive in the end, drains finish, and a drain resends nothing if no packet is lost.
- However long nodes were cut off, a session flows within ten timeouts once one relay is working and
  there's no loss, jitter, drain or capacity. With no loss, no session moves to a relay that's
  draining.
- Pauses follow on from each other, cover each outage of the session's relay, and name a cause that
  the script bears out.
- With no loss or jitter, traffic that's sent in a reported pause waits for its end, and traffic
  that meets none isn't delayed, unless it's behind something that was lost. A drain pauses a
  session once, for three to five hops, and a lost relay for about four timeouts. Sessions move in
  the order that their scripted traffic gives.
- Everything still arrives when relays have little room. With no loss or faults, a lone drain pauses
  just as many sessions as its peers have room for.
- A drain or a client that's waiting for room carries on once it's lent. With no crash or isolation,
  everything arrives however far capacities are lowered, and with no loss either, only a drain
  pauses a session.
- A roll gives the same report as draining and crashing each relay by hand. With no faults, it
  finishes if the other relays have room.
- With no loss, a run reports the same pauses, drains, relays and verdict as one that's played for 30
  timeouts more. With any loss, up to 100%, a run ends.
- With no loss or jitter, no bulk overtakes a keystroke across drains, crashes and isolations of at
  least a timeout and two hops.
- Transfers that are over take no memory to speak of (test/memory.sh).
- Scripts are read as described above.
