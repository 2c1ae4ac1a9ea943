// Plays generated scripts, in which several sessions and relays act at once on a bad network. Every
// fault is temporary, so every run has to succeed.
import random
import ./outcomes { resent_bytes }
import ./parser
import ./script { RollPlan }
import ./stories { Millis, Percent, RelayCount, Scale, Story, hop_time }

test "every stream survives drains, crashes and isolations on a bad network" (
  seed: Int,
  relay_count: RelayCount,
  loss: Percent,
  repeat: Percent,
  delay: Millis,
  jitter: Millis,
) {
  set_time_limit(120s)
  for scale in Scale.all {
    var rng = random.new(seed), story = Story(relay_count)
    story.add("network loss {loss}% repeat {repeat}% delay {delay}ms jitter {jitter}ms")
    story.add("network rate {scale.rate(edit rng)}")
    story.add_sessions(edit rng, scale)
    story.add_spells(edit rng)
    _ = story.play(seed)
  }
}

test "all relays but one drain fully, and resend nothing unless packets are lost" (
  seed: Int,
  relay_count: RelayCount,
  loss: Percent?,
  delay: Millis,
  jitter: Millis,
) {
  set_time_limit(120s)
  for scale in Scale.all {
    var rng = random.new(seed), story = Story(relay_count)
    story.add("network loss {loss else 0}% repeat 10% delay {delay}ms jitter {jitter}ms")
    story.add("network rate {scale.rate(edit rng)}")
    story.add_sessions(edit rng, scale)
    for relay in 0..relay_count - 1 { story.add("at {rng.below(300)}ms drain r{relay}") }
    outcome = story.play(seed)
    expect outcome.drains.size == relay_count - 1
    expect outcome.drains.all(drain => drain.end is some(:emptied(_)))
    if loss is none {
      expect resent_bytes(outcome) == 0
      expect outcome.pauses.all(pause => pause.cause is :drain)
    }
  }
}

// Bytes of the script that reach a relay at one time.
data Burst { arrives_at: Duration, size: Int }

// A session's quietness as README.md defines it, worked out from the script alone.
fn recent_bytes(bursts: [Burst], now: Duration) -> Int {
  var count = 0, from = -1ms
  for halvings in 0..=now.ms() / 500 {
    to = 500ms * halvings
    count = (count + bytes_between(bursts, from, to)) / 2
    from = to
  }

  count + bytes_between(bursts, from, now)
}

fn bytes_between(bursts: [Burst], after: Duration, until: Duration) -> Int {
  bursts.filter(burst => after < burst.arrives_at <= until).sum(burst => burst.size)
}

// The windows and the rate are so wide that each burst leaves when the script says.
test "each session that a drain moves is the quietest left, by the traffic that was scripted" (
  seed: Int,
  peers: RelayCount,
  delay: Millis,
) {
  set_time_limit(120s)
  var rng = random.new(seed), story = Story(peers + 1), traffic = List<List<Burst>>()
  hop = hop_time(delay)
  story.add("network delay {delay}ms rate 1M")
  for session in 0..rng.between(2, 6) {
    story.add("session s{session} on r0")
    var bursts = List<Burst>()
    for kind in ["keys", "bulk"] {
      story.add("channel s{session}/{kind} {kind} window 1M")
      for direction in ["up", "down"] {
        sends = List.filled_by(rng.below(4), _ => (rng.below(1800), rng.below(2000)))
        for (at, size) in sends {
          story.add("at {at}ms send s{session}/{kind} {direction} {size}")
          bursts.push(Burst { arrives_at: 1ms * at + hop, size })
        }

        story.sizes.push(sends.sum(send => send.1))
      }
    }

    traffic.push(bursts)
  }

  story.add("at {rng.below(1800)}ms drain r0")
  moves = story.play(seed).pauses
  expect moves.map(move => move.session).sorted() == List.filled_by(traffic.size, id => id)
  for index, move in moves {
    chosen_at = move.start - hop
    counts = moves[index..].map(left => recent_bytes(traffic[left.session], chosen_at))
    expect counts.first() == counts.min()
    if index > 0 {
      expect moves[index - 1].resumed is some(end) and end.at <= chosen_at
    }
  }
}

test "with no loss, a lone drain pauses just as many sessions as its peers have room for" (
  seed: Int,
  peers: RelayCount,
  delay: Millis,
  jitter: Millis,
) {
  set_time_limit(120s)
  var rng = random.new(seed), story = Story(peers + 1), places = List<Int>()
  story.add("network repeat 30% delay {delay}ms jitter {jitter}ms")
  for peer in 1..=peers {
    capacity = rng.between(1, 3)
    held = rng.between(0, capacity)
    story.add("capacity r{peer} {capacity}")
    for n in 0..held { story.add("session s{peer}.{n} on r{peer}") }
    places.extend(List.filled(capacity - held, peer))
  }

  for n in 0..places.size + 2 { story.add("session s0.{n} on r0") }
  story.add("at 0ms drain r0 for {(places.size + 2) * (6 * (delay + jitter) + 20)}ms")
  expect story.play(seed).pauses.filter_map(pause => pause.resumed?.relay).sorted() == places
}

test "every stream survives on relays that have little room, and none holds too many" (
  seed: Int,
  relay_count: RelayCount,
  loss: Percent,
  repeat: Percent,
  delay: Millis,
  jitter: Millis,
) {
  set_time_limit(120s)
  var rng = random.new(seed), story = Story(relay_count)
  story.add("network loss {loss}% repeat {repeat}% delay {delay}ms jitter {jitter}ms")
  story.add_sessions(edit rng, :small)
  for n in 0..rng.below(6) { story.add("session idle{n} on r{rng.below(relay_count)}") }
  story.add_capacities(edit rng)
  story.add_spells(edit rng)
  outcome = story.play(seed)
  for relay, capacity in parser.parse(story.script).capacities {
    expect outcome.relays[relay].at_end <= outcome.relays[relay].most <= capacity
  }
}

test "a roll finishes on a bad network, if the other relays have just enough room" (
  seed: Int,
  peers: RelayCount,
  loss: Percent,
  delay: Millis,
  jitter: Millis,
) {
  set_time_limit(120s)
  var rng = random.new(seed), story = Story(peers + 1)
  story.add("network loss {loss}% repeat 10% delay {delay}ms jitter {jitter}ms")
  capacity = rng.between(1, 2)
  for relay in 0..=peers { story.add("capacity r{relay} {capacity}") }
  for n in 0..peers * capacity { story.add("session s{n} on r{n % (peers + 1)}") }
  relays = story.roll_order(edit rng)
  story.add_roll(0ms, RollPlan { relays, time_off: 1ms * rng.between(1, 200), time_limit: 5m })
  outcome = story.play(seed)
  expect outcome.turns.map(turn => turn.relay) == relays
  expect outcome.pauses.all(pause => pause.cause is :drain | :silence)
}

// The room is never given back, so a session that lost its place might have nowhere to go.
test "changing capacities cuts no session off, even amid drains on a bad network" (
  seed: Int,
  relay_count: RelayCount,
  loss: Percent?,
  delay: Millis,
  jitter: Millis,
) {
  set_time_limit(120s)
  var rng = random.new(seed), story = Story(relay_count)
  story.add("network loss {loss else 0}% repeat 10% delay {delay}ms jitter {jitter}ms")
  story.add_sessions(edit rng, :small)
  for n in 0..rng.below(10) { story.add("session idle{n} on r{rng.below(relay_count)}") }
  story.add_capacities(edit rng)
  story.add_capacity_changes(edit rng)
  drain_count = rng.below(3)
  for _ in 0..drain_count {
    story.add("at {rng.below(600)}ms drain r{rng.below(relay_count)} for {rng.below(600)}ms")
  }

  outcome = story.play(seed)
  if loss is none {
    expect resent_bytes(outcome) == 0
    expect outcome.pauses.all(pause => drain_count > 0 and pause.cause is :drain)
  }
}
