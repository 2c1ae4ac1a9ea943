// Checks, on whole runs, what happens when relays are full or their capacities change.
import random
import ./outcomes { pause_list, play, upload }
import ./protocol { RelayId, SessionId }
import ./simulation { Occupancy, Playback }
import ./stories { Millis, Percent, RelayCount, Story }

// It loses a heartbeat by asking b first.
test "a client that has lost its relay passes over a full one" {
  outcome = play(upload + "capacity b 1\nsession t on b\nat 50ms crash a")
  expect outcome.is_success() and pause_list(outcome) == ["crash 0>2 299ms"]
}

test "of two clients that want the last place, one waits until there's room" {
  script = "relays a b\ncapacity b 1\nsession s on a\nsession t on a\nat 100ms crash a"
  expect pause_list(play(script)) == ["crash 0>1 240ms", "crash 0>none"]
  expect pause_list(play(script + " for 1s")) == ["crash 0>1 240ms", "crash 0>0 1.05s"]
}

test "a drain fills a peer and then waits, while its other sessions keep running" {
  script = "relays a b c\ncapacity b 1\nsession s on a\nsession t on a\nat 100ms drain a\n"
  stuck = play(script + "at 0ms crash c")
  expect not stuck.is_success() and pause_list(stuck) == ["drain 0>1 30ms"]
  freed = play(script + "at 0ms crash c for 1s")
  expect freed.is_success() and pause_list(freed) == ["drain 0>1 30ms", "drain 0>2 30ms"]
}

test "of two drains that want the last place, one is refused, and doesn't try again" {
  outcome = play("""
    relays a b c
    capacity c 1
    session s on a
    session t on b
    at 100ms drain a
    at 100ms drain b for 5s
    """)
  expect outcome.is_success() and pause_list(outcome) == ["drain 0>2 30ms", "drain 1>1 40ms"]
}

// The offer reaches b at 150 ms.
test "a capacity is changed before that millisecond's packets arrive" {
  script = "relays a b\nsession s on a\nsession t on b\nat 100ms drain a for 1s\n"
  expect pause_list(play(script + "at 150ms capacity b 1")) == ["drain 0>0 40ms"]
  expect pause_list(play(script + "at 151ms capacity b 1")) == ["drain 0>1 30ms"]
}

test "a new capacity outlasts a drain, an isolation or a crash" {
  outcome = play("""
    relays a b
    capacity b 1
    session s on a
    session t on a
    session u on a
    at 100ms {each("drain", "isolate", "crash")} b for 100ms
    at {each(50, 150)}ms capacity b 2
    at 300ms drain a for 1s
    """)
  expect outcome.relays[1] == Occupancy { most: 2, at_end: 2, capacity: 2 }
}

test "places that were taken back while in use are gone after a drain or a crash" {
  script = "relays a b\nsession s on a\nsession t on a\nat 50ms capacity a 1\n"
  away_and_back = each(
    "at 100ms drain a for 1s\nat 2s drain b for 1s",
    "at 0ms crash b\nat 100ms crash a for 0ms",
  )
  expect play(script + away_and_back).relays[0] == Occupancy { most: 2, at_end: 1, capacity: 1 }
}

// The client gives up on its route, and asks the only relay for a new one.
test "a relay still resumes the sessions whose places were taken back" {
  outcome = play(
    "relays a\nsession s on a\nsession t on a\nat 50ms capacity a 1\nat 100ms isolate a for 1s"
  )
  expect outcome.is_success() and outcome.relays == [Occupancy { most: 2, at_end: 2, capacity: 2 }]
}

fn Playback.sessions_on(self, relay: RelayId) -> List<SessionId> {
  List
    .filled_by(@script.sessions.size, id => SessionId(id))
    .filter(id => @machine(relay).relay.route_of(id) is not none)
}

test "through any faults, a relay gains a session only within the script's latest capacity" (
  seed: Int,
  relay_count: RelayCount,
  loss: Percent,
  delay: Millis,
  jitter: Millis,
) {
  set_time_limit(120s)
  var rng = random.new(seed), story = Story(relay_count)
  story.add("network loss {loss}% repeat 10% delay {delay}ms jitter {jitter}ms")
  story.add_sessions(edit rng, :small)
  for n in 0..rng.below(6) { story.add("session idle{n} on r{rng.below(relay_count)}") }
  story.add_capacities(edit rng)
  story.add_capacity_changes(edit rng)
  story.add_spells(edit rng)
  var playback = Playback(story.script, seed)
  var latest = copy playback.script.capacities
  while playback.now() < 1200ms {
    before = List.filled_by(relay_count, relay => playback.sessions_on(relay))
    for action in playback.due_actions() {
      if action is :capacity(relay, capacity) { latest[relay] = capacity }
    }

    playback.apply_due_actions()
    playback.step()
    for relay, capacity in latest {
      held = playback.sessions_on(relay)
      expect held.size <= capacity or held.all(id => before[relay].has(id))
      expect playback.machine(relay).relay.capacity_in_force() == max(capacity, held.size)
    }
  }

  // Everything arrives once there's room again.
  story.add("at 1200ms capacity r{rng.below(relay_count)} {playback.script.sessions.size}")
  _ = story.play(seed)
}
