import ./outcomes { pause_list, play, resent_bytes, tally_of, upload }
import ./parser
import ./protocol { RelayId }

// A run that a test plays by hand, so that it can look inside or step in at any millisecond.
pub type Playback { pub readonly script: Script, world: World }

pub fn Playback.new(text: Str, seed: Int) -> Playback {
  script = parser.parse(text)
  Playback { script, world: World(script, seed) }
}

pub fn Playback.now(self) -> Duration { @world.now }

pub fn Playback.timeout(self) -> Duration { @world.timing.timeout }

pub fn Playback.machine(self, id: RelayId) -> read Machine { @world.machines[id] }

pub fn Playback.conversation(self, id: SessionId) -> read Conversation { @world.conversations[id] }

pub fn Playback.flowing_route(self, id: SessionId) -> Route? { @world.flowing_route(id) }

pub fn Playback.apply(edit self, action: Action) { @world.apply(action) }

// What the script does in this millisecond.
pub fn Playback.due_actions(self) -> List<Action> {
  @script.events.filter(event => event.at == @world.now).map(event => event.action)
}

pub fn Playback.apply_due_actions(edit self) {
  for action in @due_actions() { @apply(action) }
}

// Plays a millisecond, without applying any of the script's events.
pub fn Playback.step(edit self) { @world.step() }

// Does the same, but shows the test each packet as it arrives, and loses those that it turns down.
pub fn Playback.step_screened(edit self, lets_through: fn(Playback, Packet) -> Bool) {
  var out = List<Packet>()
  while @world.network.arrival(@world.now) is some(packet) {
    if lets_through(self, packet) { @world.deliver(packet, edit out) }
  }

  for packet in take out { @world.network.send(@world.now, packet) }
  @step()
}

pub fn Playback.finish(edit self) -> Outcome {
  @world.finish()
  @world.outcome(@script)
}

test "with no faults, nothing pauses and nothing is resent" {
  outcome = play(upload + "network jitter 9ms repeat 20%")
  expect outcome.is_success() and outcome.pauses == [] and resent_bytes(outcome) == 0
  expect outcome.streams.map(((_, tally)) => tally.received) == [5, 0, 102_400, 0]
}

test "what a lossy network swallows is resent" {
  outcome = play(upload + "network loss 20% jitter 9ms", seed: each(1..5))
  expect outcome.is_success() and resent_bytes(outcome) > 0
}

test "spells that overlap last until both have ended" {
  outcome = play(upload + "at 50ms isolate a for 60ms\nat 60ms isolate a for 10ms")
  expect pause_list(outcome) == ["isolation 0>0 60ms"]
}

test "the largest window and rate that a script can name are usable" {
  script = upload + """
    network rate 67108864G
    channel s/vast bulk window 67108864G
    at 0ms send s/vast up 5K
    at 50ms drain a
    at 200ms send s/vast up 5K
    """
  outcome = play(script)
  expect outcome.is_success() and tally_of(outcome, script, "s/vast up").received == 10_240
}
