import random
import ./ledger { Ledger }
import ./outcomes { pause_list, play, resent_bytes, tally_of, upload }
import ./parser
import ./pauses { Resumption }
import ./protocol { Leg, Offer, RelayId, ToEnd }
import ./report
import ./script { RollPlan }
import ./stories { Millis, Percent, RelayCount, Story }

// A run that a test plays by hand, so that it can look inside or step in at any millisecond.
pub type Playback { pub readonly script: Script, world: World }

pub fn Playback.new(text: Str, seed: Int) -> Playback {
  script = parser.parse(text)
  Playback { script, world: World(script, seed) }
}

pub fn Playback.now(self) -> Duration { @world.now }

pub fn Playback.timeout(self) -> Duration { @world.timing.timeout }

pub fn Playback.machine(self, id: RelayId) -> read Machine { @world.machines[id] }

pub fn Playback.conversation(self, id: SessionId) -> read Conversation { @world.conversations[id] }

pub fn Playback.flowing_route(self, id: SessionId) -> Route? { @world.flowing_route(id) }

pub fn Playback.apply(edit self, action: Action) { @world.apply(action) }

// What the script does in this millisecond.
pub fn Playback.due_actions(self) -> List<Action> {
  @script.events.filter(event => event.at == @world.now).map(event => event.action)
}

pub fn Playback.apply_due_actions(edit self) {
  for action in @due_actions() { @apply(action) }
}

// Plays a millisecond, without applying any of the script's events.
pub fn Playback.step(edit self) { @world.step() }

// Does the same, but shows the test each packet as it arrives, and loses those that it turns down.
pub fn Playback.step_screened(edit self, lets_through: fn(Playback, Packet) -> Bool) {
  var out = List<Packet>()
  while @world.network.arrival(@world.now) is some(packet) {
    if lets_through(self, packet) { @world.deliver(packet, edit out) }
  }

  for packet in take out { @world.network.send(@world.now, packet) }
  @step()
}

pub fn Playback.finish(edit self) -> Outcome {
  @world.finish()
  @world.outcome(@script)
}

test "with no faults, nothing pauses and nothing is resent" {
  outcome = play(upload + "network jitter 9ms repeat 20%")
  expect outcome.is_success() and outcome.pauses == [] and resent_bytes(outcome) == 0
  expect outcome.streams.map(((_, tally)) => tally.received) == [5, 0, 102_400, 0]
}

test "what a lossy network swallows is resent" {
  outcome = play(upload + "network loss 20% jitter 9ms", seed: each(1..5))
  expect outcome.is_success() and resent_bytes(outcome) > 0
}

test "lost packets aren't a pause, and nor is the wait for a resend" {
  lost = play("relays a b\nsession s on a\nnetwork loss 100%\nat 10s capacity b 1")
  expect lost.is_success() and lost.pauses == []
  script = """
    relays a b
    session s on a
    channel s/k keys window 4K
    at 100ms close s/k up
    at 110ms isolate a for 1ms
    """
  late = play(script)
  expect pause_list(late) == ["isolation 0>0 1ms"]
    and tally_of(late, script, "s/k up").notice_at == 190ms
}

test "spells that overlap last until both have ended" {
  outcome = play(upload + "at 50ms isolate a for 60ms\nat 60ms isolate a for 10ms")
  expect pause_list(outcome) == ["isolation 0>0 60ms"]
}

test "a run that can't finish is given up, and fails" {
  stranded = play(upload + "at 1s crash a\nat 1s crash b\nat 1s crash c")
  expect not stranded.is_success() and pause_list(stranded) == ["crash 0>none"]
  expect not play(upload + each("at 0s stall s/file up", "network loss 100%")).is_success()
}

test "the largest window and rate that a script can name are usable" {
  script = upload + """
    network rate 67108864G
    channel s/vast bulk window 67108864G
    at 0ms send s/vast up 5K
    at 50ms drain a
    at 200ms send s/vast up 5K
    """
  outcome = play(script)
  expect outcome.is_success() and tally_of(outcome, script, "s/vast up").received == 10_240
}

// The isolation ends just too late to stop the client's join, and the drain has yet to pause it.
test "a client that leaves a draining relay by itself isn't counted as moved" {
  outcome = play(upload + "at 50ms isolate a for 245ms\nat 296ms drain a")
  expect pause_list(outcome) == ["isolation 0>0 245ms", "silence 0>1 0s"]
}

// Has relay b take the session by an offer, and returns the route that it has there.
fn World.offer_to_b(edit self) -> Route {
  route = Route { epoch: 1, relay: 1 }
  var lost = List<Packet>()
  offer = Offer { session: 0, route, ledger: Ledger(2), recent_bytes: 0 }
  @deliver(:to_peer(0, 1, :offer(offer)), edit lost)
  route
}

fn World.tell(edit self, side: Side, route: Route, message: ToEnd) {
  var lost = List<Packet>()
  @deliver(:to_end(Leg { session: 0, side, route }, message), edit lost)
  @observe(0)
  @now += 1ms
}

test "a pause lasts from when either end stops until both are on one relay" {
  var world = World(parser.parse(upload), 1)
  (first, second) = (each(Side.all), each(Side.all))
  if each(true, false) { world.tell(first, Route { epoch: 0, relay: 0 }, :pause) }
  route = world.offer_to_b()
  world.tell(second, route, :resume(Ledger(2)))
  resumed = Resumption { at: world.now, relay: 1 }
  world.tell(second.other(), route, :resume(Ledger(2)))
  expect world.stopwatches[0].pauses
    == [Pause { session: 0, cause: :drain, start: 0ms, relay: 0, resumed }]
}

test "a join that comes after an offer of the same route isn't the cause of the pause" {
  var world = World(parser.parse(upload), 1), lost = List<Packet>()
  route = world.offer_to_b()
  world.deliver(:to_relay(Leg { session: 0, side: :client, route }, :join(2)), edit lost)
  world.tell(:client, route, :resume(Ledger(2)))
  expect world.stopwatches[0].pauses.map(pause => pause.cause) == [:drain]
}

// A slow model of a run, which doesn't decide for itself when to stop.
fn play_until(script: Script, seed: Int, end: Duration) -> World {
  var world = World(script, seed)
  for event in script.events {
    while world.now < event.at { world.step() }
    world.apply(event.action)
  }

  while world.now < end { world.step() }
  world
}

// Idle sessions on relays with little room, so that a run's last work is whatever its faults began.
fn close_call(edit rng: random.Rng, loss: Str, delay: Millis, jitter: Millis) -> Script {
  var story = Story(rng.between(2, 3))
  story.add("network loss {loss} repeat 10% delay {delay}ms jitter {jitter}ms")
  for n in 0..rng.between(1, 4) { story.add("session s{n} on r{rng.below(story.relay_count)}") }
  story.add_capacities(edit rng)
  story.add_close_spells(edit rng, delay + jitter)
  if rng.chance(0.2) {
    time_limit = 1ms * rng.between(1, 12 * (delay + jitter + 1))
    plan = RollPlan { relays: story.roll_order(edit rng), time_off: 50ms, time_limit }
    story.add_roll(1ms * rng.below(900), plan)
  }

  parser.parse(story.script)
}

test "with no loss, a run reports just what it would if it ran on" (
  seed: Int,
  delay: Millis,
  jitter: Millis?,
) {
  set_time_limit(120s)
  var rng = random.new(seed)
  script = close_call(edit rng, "0%", delay, jitter else 0)
  outcome = run(script, seed)
  timeout = Timing.for_hop(script.weather.longest_delay()).timeout
  later = play_until(script, seed, outcome.ended_at + timeout * 30).outcome(script)
  expect outcome.pauses == later.pauses and outcome.drains == later.drains
  expect report.summary(script, outcome) == report.summary(script, later)
}

test "with loss, a run ends, and is OK only if a working relay goes on holding each session" (
  seed: Int,
  delay: Millis,
  jitter: Millis?,
) {
  set_time_limit(120s)
  var rng = random.new(seed)
  loss = ["0.01%", "5%", "40%", "100%"][rng.below(4)]
  script = close_call(edit rng, loss, delay, jitter else 0)
  outcome = run(script, seed)
  if not outcome.is_success() { return }
  var world = play_until(script, seed, outcome.ended_at)
  while world.now < outcome.ended_at + world.timing.timeout * 10 {
    for id in 0..script.sessions.size {
      expect world.machines.any(each => each.is_reachable() and each.relay.route_of(id) is not none)
    }

    world.step()
  }
}

// Drawn scripts seldom hit the hop in which a relay has answered a join, and the ends don't know.
test "two sessions that are left with one place fail the run, wherever a search has got to" {
  set_time_limit(120s)
  at = 315 + 5 * each(0..8)
  outcome = play("""
    relays a b
    network loss {each("0%", "0.01%", "5%")}
    capacity a 1
    session s on a
    session t on b
    at 100ms isolate a for {at - 105}ms
    at {at}ms {each("crash", "isolate")} b
    """)
  expect outcome.pauses.count(pause => pause.resumed is none) == 1
}
