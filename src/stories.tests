// Generates scripts of sessions, traffic and faults, for other tests to play.
import random
import ./outcomes
import ./parser
import ./protocol { RelayId }
import ./script { RollPlan }
import ./simulation

pub type Percent = Int where 0 <= it <= 40
pub type Millis = Int where 0 <= it <= 15
pub type RelayCount = Int where 1 <= it <= 6

// A packet with no delay still waits for the next tick.
pub fn hop_time(delay: Millis) -> Duration { 1ms * max(delay, 1) }

// Small windows are full much of the time, and large ones hold several whole segments.
pub type Scale = small | large

fn Scale.window(self, edit rng: random.Rng) -> Int {
  match self {
    :small => 1 << rng.below(9)
    :large => rng.between(1000, 16_000)
  }
}

pub fn Scale.rate(self, edit rng: random.Rng) -> Int {
  match self {
    :small => 1 << rng.below(8)
    :large => rng.between(1000, 8000)
  }
}

pub data Story {
  relay_count: Int,
  script: Text = "",
  sizes: List<Int> = [],  // How many bytes the script sends on each stream.
}

pub fn Story.new(relay_count: Int) -> Story {
  var story = Story { relay_count }
  for relay in 0..relay_count { story.add("relays r{relay}") }
  story
}

pub fn Story.add(edit self, line: Str) { @script.add("{line}\n") }

fn Story.add_stream(edit self, edit rng: random.Rng, name: Str, window: Int) {
  var at = 0, total = 0
  for _ in 0..rng.below(5) {
    at += rng.below(150)
    size = rng.below(2 * window + 1)
    total += size
    @add("at {at}ms send {name} {size}")
  }

  @sizes.push(total)
  if rng.chance(0.5) { @add("at {at + rng.below(2) * 100}ms close {name}") }
  if rng.chance(0.3) {
    @add("at {rng.below(400)}ms stall {name} for {rng.below(600)}ms")
  }
}

pub fn Story.add_sessions(edit self, edit rng: random.Rng, scale: Scale) {
  for session in 0..rng.between(1, 4) {
    @add("session s{session} on r{rng.below(@relay_count)}")
    for channel in 0..rng.between(1, 3) {
      path = "s{session}/c{channel}"
      window = scale.window(edit rng)
      @add("channel {path} {if rng.chance(0.5) { "keys" } else { "bulk" }} window {window}")
      for direction in ["up", "down"] { @add_stream(edit rng, "{path} {direction}", window) }
    }
  }
}

// Leaves most relays with little or no room beyond the sessions that they start with.
pub fn Story.add_capacities(edit self, edit rng: random.Rng) {
  sessions = parser.parse(@script).sessions
  for relay in 0..@relay_count {
    held = sessions.count(plan => plan.relay == relay)
    if rng.chance(0.9) { @add("capacity r{relay} {max(held + rng.below(2), 1)}") }
  }
}

// Raises and lowers capacities in the first 600 ms, often to less than a relay holds.
pub fn Story.add_capacity_changes(edit self, edit rng: random.Rng) {
  for _ in 0..rng.between(1, 10) {
    @add("at {rng.below(60) * 10}ms capacity r{rng.below(@relay_count)} {rng.between(1, 4)}")
  }
}

// Some of the relays, in any order.
pub fn Story.roll_order(self, edit rng: random.Rng) -> List<RelayId> {
  var order = List.filled_by(@relay_count, id => RelayId(id))
  rng.shuffle(edit order)
  order.truncate(rng.between(1, @relay_count))
  order
}

pub fn Story.add_roll(edit self, at: Duration, plan: RollPlan) {
  names = plan.relays.map(relay => "r{relay}").join(" ")
  @add("at {at.ms()}ms roll {names} off {plan.time_off.ms()}ms within {plan.time_limit.ms()}ms")
}

// Every spell ends, so the run can still succeed.
pub fn Story.add_spells(edit self, edit rng: random.Rng) {
  for _ in 0..rng.below(8) {
    verb = ["drain", "crash", "isolate"][rng.below(3)]
    @add("at {rng.below(600)}ms {verb} r{rng.below(@relay_count)} for {rng.below(600)}ms")
  }
}

// Each spell begins within a few hops of where the last began or ended. Most end in the middle of a
// move, or just as a client gives up on its relay, and some never do.
pub fn Story.add_close_spells(edit self, edit rng: random.Rng, longest_delay: Int) {
  hop = max(longest_delay, 1)
  timeout = 4 * longest_delay + 20
  var at = rng.below(300)
  for _ in 0..rng.between(1, 3) {
    verb = ["drain", "crash", "isolate"][rng.below(3)]
    length = [0, 7 * timeout / 2 - hop, 6 * timeout][rng.below(3)] + rng.below(6 * hop)
    ending = if rng.chance(0.2) { "" } else { " for {length}ms" }
    @add("at {at}ms {verb} r{rng.below(@relay_count)}{ending}")
    at += rng.below(2) * length + rng.below(3 * hop)
  }
}

// Plays the story, and checks the outcome against its own sizes.
pub fn Story.play(self, seed: Int) -> simulation.Outcome {
  outcome = outcomes.play(@script, seed)
  expect outcome.streams.filter_map(((_, tally)) => tally.fault) == []
  expect outcome.streams.map(((_, tally)) => tally.received) == @sizes
  expect outcome.streams.all(((_, tally)) => tally.peak_unread <= tally.window)
  expect outcome.is_success()
  outcome
}
