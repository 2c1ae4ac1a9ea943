// Plays generated scripts, in which several sessions and relays act at once on a bad network. Every
// fault is temporary, so every run has to succeed.
import random
import ./stories { Millis, Percent, RelayCount, Scale, Story }

test "every stream survives drains, crashes and isolations on a bad network" (
  seed: Int,
  relay_count: RelayCount,
  loss: Percent,
  repeat: Percent,
  delay: Millis,
  jitter: Millis,
) {
  set_time_limit(120s)
  for scale in Scale.all {
    var rng = random.new(seed), story = Story(relay_count)
    story.add("network loss {loss}% repeat {repeat}% delay {delay}ms jitter {jitter}ms")
    story.add("network rate {scale.rate(edit rng)}")
    story.add_sessions(edit rng, scale)
    story.add_spells(edit rng)
    _ = story.play(seed)
  }
}

test "all relays but one drain fully, and resend nothing unless packets are lost" (
  seed: Int,
  relay_count: RelayCount,
  loss: Percent?,
  delay: Millis,
  jitter: Millis,
) {
  set_time_limit(120s)
  for scale in Scale.all {
    var rng = random.new(seed), story = Story(relay_count)
    story.add("network loss {loss else 0}% repeat 10% delay {delay}ms jitter {jitter}ms")
    story.add("network rate {scale.rate(edit rng)}")
    story.add_sessions(edit rng, scale)
    for relay in 0..relay_count - 1 { story.add("at {rng.below(300)}ms drain r{relay}") }
    outcome = story.play(seed)
    expect outcome.drains.size == relay_count - 1
    expect outcome.drains.all(drain => drain.end is some(:emptied(_)))
    if loss is none {
      expect outcome.streams.sum(((_, tally)) => tally.resent) == 0
      expect outcome.pauses.all(pause => pause.cause is :drain)
    }
  }
}
