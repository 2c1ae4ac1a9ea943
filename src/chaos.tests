// Plays generated scripts, in which several sessions and relays act at once on a bad network. Every
// fault is temporary, so every run has to succeed.
import random
import ./parser
import ./simulation

type Percent = Int where 0 <= it <= 40
type Millis = Int where 0 <= it <= 15

table Spell | verb: Str {
  drain     | "drain"
  crash     | "crash"
  isolate   | "isolate"
}

// The script, and how many bytes it sends on each stream.
data Story { script: Text, sizes: List<Int> = [] }

fn Story.add(edit self, line: Str) { @script.add("{line}\n") }

fn Story.add_stream(edit self, edit rng: random.Rng, name: Str, window: Int) {
  var at = 0, total = 0
  for _ in 0..rng.below(5) {
    at += rng.below(150)
    size = rng.below(2 * window + 1)
    total += size
    @add("at {at}ms send {name} {size}")
  }

  @sizes.push(total)
  if rng.chance(0.5) { @add("at {at + rng.below(2) * 100}ms close {name}") }
  if rng.chance(0.3) {
    @add("at {rng.below(400)}ms stall {name} for {rng.below(600)}ms")
  }
}

fn Story.add_sessions(edit self, edit rng: random.Rng, relay_count: Int) {
  for session in 0..rng.between(1, 4) {
    @add("session s{session} on r{rng.below(relay_count)}")
    for channel in 0..rng.between(1, 3) {
      path = "s{session}/c{channel}"
      window = 1 << rng.below(9)
      @add("channel {path} {if rng.chance(0.5) { "keys" } else { "bulk" }} window {window}")
      for direction in ["up", "down"] { @add_stream(edit rng, "{path} {direction}", window) }
    }
  }
}

// Plays the story, and checks the outcome against its own sizes.
fn Story.play(self, seed: Int) -> simulation.Outcome {
  outcome = simulation.run(parser.parse(@script), seed)
  expect outcome.streams.filter_map(((_, tally)) => tally.fault) == []
  expect outcome.streams.map(((_, tally)) => tally.received) == @sizes
  expect outcome.streams.all(((_, tally)) => tally.peak_unread <= tally.window)
  expect outcome.is_success()
  outcome
}

test "every stream survives drains, crashes and isolations on a bad network" (
  seed: Int,
  loss: Percent,
  repeat: Percent,
  delay: Millis,
  jitter: Millis,
) {
  set_time_limit(120s)
  var rng = random.new(seed), story = Story { script: "relays r0 r1 r2\n" }
  story.add("network loss {loss}% repeat {repeat}% delay {delay}ms jitter {jitter}ms")
  story.add("network rate {1 << rng.below(8)}")
  story.add_sessions(edit rng, 3)
  for _ in 0..rng.below(8) {
    verb = Spell.all[rng.below(Spell.all.size)].verb
    story.add("at {rng.below(600)}ms {verb} r{rng.below(3)} for {rng.below(600)}ms")
  }

  _ = story.play(seed)
}

test "two relays of three drain fully, and resend nothing unless packets are lost" (
  seed: Int,
  loss: Percent?,
  delay: Millis,
  jitter: Millis,
) {
  set_time_limit(120s)
  var rng = random.new(seed), story = Story { script: "relays r0 r1 r2\n" }
  story.add("network loss {loss else 0}% repeat 10% delay {delay}ms jitter {jitter}ms rate 16")
  story.add_sessions(edit rng, 3)
  for relay in 0..2 { story.add("at {rng.below(300)}ms drain r{relay}") }
  outcome = story.play(seed)
  expect outcome.drains.all(drain => drain.end is some(:emptied(_)))
  if loss is none {
    expect outcome.streams.sum(((_, tally)) => tally.resent) == 0
  }
}
