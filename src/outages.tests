// Checks, on whole runs, that a session recovers when its relay is crashed or isolated.
import random
import ./ledger { Side }
import ./outcomes { pause_list, play, resent_bytes, upload }
import ./script { Condition }
import ./simulation { Playback }
import ./stories { Millis, RelayCount, Story }

// The last heartbeat arrives at 59 ms. Then come 240 ms of silence, a join and a resume.
test "after a crash, a session resumes on another relay" {
  outcome = play(upload + "at 50ms crash a")
  expect outcome.is_success() and resent_bytes(outcome) > 0
  expect pause_list(outcome) == ["crash 0>1 269ms"]
}

test "a client passes over dead relays, and can return to one that has restarted" {
  outcome = play(upload + "at 0ms crash b\nat 0ms crash c\nat 50ms crash a for 0ms")
  expect outcome.is_success() and pause_list(outcome) == ["crash 0>0 329ms"]
}

// With this seed, only the host hears c's `resume`. Then c is gone, and the client hears b's, which
// answers a join from 30 seconds before.
test "a session finds a working relay after a long outage has left its ends on different routes" {
  script = """
    relays a b c
    network loss 10%
    session s on a
    channel s/shell keys window 1K
    at 0ms send s/shell up "ls"
    at 0ms crash a
    at 0ms crash c for 30s
    at 251ms isolate b for 30s
    at 30090ms crash c
    """
  outcome = play(script, seed: 310)
  expect outcome.is_success() and outcome.ended_at < 32s
}

test "a session sits out a short isolation, and leaves in a long one" {
  short = play(upload + "at 50ms isolate a for 100ms")
  expect short.is_success() and pause_list(short) == ["isolation 0>0 100ms"]
  long = play(upload + "at 50ms isolate a for 1s\nat 2s send s/shell down 9")
  expect long.is_success() and pause_list(long) == ["isolation 0>1 269ms"]
}

// Runs for a while, and loses every packet that reaches one of the `deaf` ends.
fn Playback.run_for(edit self, length: Duration, deaf: [Side]) {
  for _ in 0..length.ms() {
    @step_screened((_, packet) => not (packet is :to_end(leg, _) and deaf.has(leg.side)))
  }
}

// One search takes four timeouts of silence, and under one to join. It may need a second, if the
// client first hears a relay that its host has left.
test "however long any nodes were cut off, a session flows within ten timeouts of their return" (
  seed: Int,
  relay_count: RelayCount,
  delay: Millis,
) {
  set_time_limit(120s)
  var rng = random.new(seed), story = Story(relay_count)
  story.add("network delay {delay}ms\nsession s on r0")
  var playback = Playback(story.script, seed)
  timeout = playback.timeout()
  for _ in 0..20 {
    var outages = List<Condition>()
    for relay in 0..relay_count {
      if rng.chance(0.6) {
        outages.push(if rng.chance(0.2) { :crashed(relay) } else { :isolated(relay) })
      }
    }

    length = 1ms * rng.below(timeout.ms() * if rng.chance(0.2) { 50 } else { 2 })
    for outage in outages { playback.apply(:begin(outage)) }
    playback.run_for(length, deaf: Side.all.filter(_ => rng.chance(0.5)))
    for outage in outages { playback.apply(:end(outage)) }

    // Any one relay is enough.
    var mended = copy playback
    survivor = rng.below(relay_count)
    for relay in 0..relay_count {
      if relay != survivor { mended.apply(:begin(:crashed(relay))) }
    }

    mended.run_for(timeout * 10, deaf: [])
    expect mended.flowing_route(0)?.relay == survivor
  }
}
