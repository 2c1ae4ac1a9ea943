import random
import ./outcomes { pause_list, play, upload }
import ./parser
import ./report
import ./script { RollPlan }
import ./stories { Millis, Story }

test "a run that can't finish is given up, and fails" {
  stranded = play(upload + "at 1s crash a\nat 1s crash b\nat 1s crash c")
  expect not stranded.is_success() and pause_list(stranded) == ["crash 0>none"]
  expect not play(upload + each("at 0s stall s/file up", "network loss 100%")).is_success()
}

// A slow model of a run, which doesn't decide for itself when to stop.
fn play_until(script: Script, seed: Int, end: Duration) -> World {
  var world = World(script, seed)
  for event in script.events {
    while world.now < event.at { world.step() }
    world.apply(event.action)
  }

  while world.now < end { world.step() }
  world
}

// Idle sessions on relays with little room, so that a run's last work is whatever its faults began.
fn close_call(edit rng: random.Rng, loss: Str, delay: Millis, jitter: Millis) -> Script {
  var story = Story(rng.between(2, 3))
  story.add("network loss {loss} repeat 10% delay {delay}ms jitter {jitter}ms")
  for n in 0..rng.between(1, 4) { story.add("session s{n} on r{rng.below(story.relay_count)}") }
  story.add_capacities(edit rng)
  story.add_close_spells(edit rng, delay + jitter)
  if rng.chance(0.2) {
    time_limit = 1ms * rng.between(1, 12 * (delay + jitter + 1))
    plan = RollPlan { relays: story.roll_order(edit rng), time_off: 50ms, time_limit }
    story.add_roll(1ms * rng.below(900), plan)
  }

  parser.parse(story.script)
}

test "with no loss, a run reports just what it would if it ran on" (
  seed: Int,
  delay: Millis,
  jitter: Millis?,
) {
  set_time_limit(120s)
  var rng = random.new(seed)
  script = close_call(edit rng, "0%", delay, jitter else 0)
  outcome = run(script, seed)
  timeout = Timing.for_hop(script.weather.longest_delay()).timeout
  later = play_until(script, seed, outcome.ended_at + timeout * 30).outcome(script)
  expect outcome.pauses == later.pauses and outcome.drains == later.drains
  expect report.summary(script, outcome) == report.summary(script, later)
}

test "with loss, a run ends, and is OK only if a working relay goes on holding each session" (
  seed: Int,
  delay: Millis,
  jitter: Millis?,
) {
  set_time_limit(120s)
  var rng = random.new(seed)
  loss = ["0.01%", "5%", "40%", "100%"][rng.below(4)]
  script = close_call(edit rng, loss, delay, jitter else 0)
  outcome = run(script, seed)
  if not outcome.is_success() { return }
  var world = play_until(script, seed, outcome.ended_at)
  while world.now < outcome.ended_at + world.timing.timeout * 10 {
    for id in 0..script.sessions.size {
      expect world.machines.any(each => each.is_reachable() and each.relay.route_of(id) is not none)
    }

    world.step()
  }
}

// Drawn scripts seldom hit the hop in which a relay has answered a join, and the ends don't know.
test "two sessions that are left with one place fail the run, wherever a search has got to" {
  set_time_limit(120s)
  at = 315 + 5 * each(0..8)
  outcome = play("""
    relays a b
    network loss {each("0%", "0.01%", "5%")}
    capacity a 1
    session s on a
    session t on b
    at 100ms isolate a for {at - 105}ms
    at {at}ms {each("crash", "isolate")} b
    """)
  expect outcome.pauses.count(pause => pause.resumed is none) == 1
}
