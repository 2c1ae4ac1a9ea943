// Checks the pauses of generated scripts against the script itself, and against how long traffic
// really took.
import random
import ./parser
import ./script { Condition, Script }
import ./simulation { Outcome }
import ./stories { Millis, Percent, RelayCount, Story, hop_time }

fn Outcome.pauses_of(self, session: SessionId) -> List<Pause> {
  @pauses.filter(pause => pause.session == session)
}

fn Pause.ending(self) -> Resumption { @resumed else panic("a run that succeeds ends every pause") }

// Whether the condition is in force at any time from `from` to `to`, inclusive.
fn Script.has_spell(self, condition: Condition, from: Duration, to: Duration) -> Bool {
  times = [from] + @events.map(event => event.at).filter(at => from < at <= to)
  from <= to and times.any(time => {
    past = @events.filter(event => event.at <= time)
    past.count(event => event.action == :begin(condition))
      > past.count(event => event.action == :end(condition))
  })
}

fn Script.is_out(self, relay: RelayId, from: Duration, to: Duration) -> Bool {
  @has_spell(:crashed(relay), from, to) or @has_spell(:isolated(relay), from, to)
}

fn expect_true_cause(script: Script, pause: Pause) {
  crash = script.events.any(
    event => event.at == pause.start and event.action == :begin(:crashed(pause.relay))
  )
  isolation = script.has_spell(:isolated(pause.relay), pause.start, pause.start)
  expect (pause.cause is :crash) == crash
  expect (pause.cause is :isolation) == (isolation and not crash)

  // On a bad network, any relay that has drained may still be moving the session.
  if pause.cause is :drain {
    expect script.events.any(
      event => event.at <= pause.start and event.action is :begin(:draining(_))
    )
  }
}

test "a session's pauses follow on from each other, cover its outages and have true causes" (
  seed: Int,
  relay_count: RelayCount,
  loss: Percent,
  delay: Millis,
  jitter: Millis,
) {
  set_time_limit(120s)
  var rng = random.new(seed), story = Story(relay_count)
  story.add("network loss {loss}% repeat 10% delay {delay}ms jitter {jitter}ms")
  story.add_sessions(edit rng, :small)
  story.add_spells(edit rng)
  script = parser.parse(story.script)
  outcome = story.play(seed)
  expect outcome.pauses.map(pause => pause.start).is_sorted()
  for session, plan in script.sessions {
    var stay = Resumption { at: 0ms, relay: plan.relay }
    for pause in outcome.pauses_of(session) {
      expect pause.relay == stay.relay
      expect stay.at <= pause.start <= pause.ending().at < outcome.ended_at
      expect not script.is_out(stay.relay, stay.at, pause.start - 1ms)
      expect_true_cause(script, pause)
      stay = pause.ending()
    }

    expect not script.is_out(stay.relay, stay.at, outcome.ended_at)
  }
}

// Whether the relay is draining for the whole time from `from` to `to`.
fn Script.drains_throughout(self, relay: RelayId, from: Duration, to: Duration) -> Bool {
  times = [from] + @events.map(event => event.at).filter(at => from < at <= to)
  times.all(time => @has_spell(:draining(relay), time, time))
}

// A relay may have accepted a session up to a hop before its ends hear of that.
test "with no loss, no session moves to a relay that's draining" (
  seed: Int,
  peers: RelayCount,
  delay: Millis,
  jitter: Millis,
) {
  set_time_limit(120s)
  var rng = random.new(seed), story = Story(peers + 1)
  hop = hop_time(delay) + 1ms * jitter
  story.add("network repeat 10% delay {delay}ms jitter {jitter}ms")
  story.add_sessions(edit rng, :small)
  story.add_spells(edit rng)
  for relay in 0..peers {
    at = rng.below(300)
    story.add("at {at}ms drain r{relay}")
    story.add("at {at + rng.below(8 * hop.ms())}ms isolate r{relay} for {rng.below(1000)}ms")
  }

  script = parser.parse(story.script)
  for pause in story.play(seed).pauses {
    end = pause.ending()
    if end.relay != pause.relay {
      expect not script.drains_throughout(end.relay, pause.start - hop, end.at)
    }
  }
}

// A closing notice makes a good probe, since the outcome says when it came.
test "on a calm network, traffic is held up in the reported pauses and at no other time" (
  seed: Int,
  relay_count: RelayCount,
  delay: Millis,
) {
  set_time_limit(120s)
  var rng = random.new(seed), story = Story(relay_count), sent_at = List<Duration>()
  story.add("network delay {delay}ms\nsession s on r0")
  for channel in 0..25 {
    story.add("channel s/c{channel} keys window 1")
    for direction in ["up", "down"] {
      at = rng.below(700)
      story.add("at {at}ms close s/c{channel} {direction}")
      story.sizes.push(0)
      sent_at.push(1ms * at)
    }
  }

  story.add("at {rng.below(300)}ms drain r0 for 200ms")
  story.add_spells(edit rng)
  outcome = story.play(seed)
  hop = hop_time(delay)
  for index, (_, tally) in outcome.streams {
    sent = sent_at[index]
    arrived = tally.notice_at else panic("the run succeeded")
    met = outcome.pauses.filter(pause => pause.start <= sent + hop and sent < pause.ending().at)
    if met.is_empty() { expect arrived == sent + hop * 2 }
    for pause in met {
      if pause.start <= sent { expect arrived >= pause.ending().at + hop }
    }
  }
}

// Plays one lasting event on r0, and returns the lengths of the pauses. Each session on r0 has to
// pause once and leave, and no other may pause.
fn pause_lengths(seed: Int, peers: RelayCount, delay: Millis, cause: Cause) -> List<Duration> {
  var rng = random.new(seed), story = Story(peers + 1)
  story.add("network delay {delay}ms repeat 10%")
  story.add_sessions(edit rng, :large)
  verb = if cause is :isolation { "isolate" } else { cause.name }
  story.add("at {rng.below(300)}ms {verb} r0")
  outcome = story.play(seed)
  for session, plan in parser.parse(story.script).sessions {
    expect outcome.pauses_of(session).size == if plan.relay == 0 { 1 } else { 0 }
  }

  expect outcome.pauses.all(pause => pause.cause == cause and pause.ending().relay != 0)
  outcome.pauses.map(pause => pause.ending().at - pause.start)
}

// The hops are `paused`, the offer and `resume`, and up to two more for a chunk and its receipt.
test "on a calm network, a drain pauses each of its sessions once, for three to five hops" (
  seed: Int,
  peers: RelayCount,
  delay: Millis,
) {
  set_time_limit(120s)
  hop = hop_time(delay)
  for length in pause_lengths(seed, peers, delay, :drain) { expect hop * 3 <= length < hop * 5 }
}

// The last traffic takes a hop, and may be a heartbeat old. Then come the silence, `join` and
// `resume`.
test "on a calm network, a lost relay pauses each of its sessions once, for about four timeouts" (
  seed: Int,
  peers: RelayCount,
  delay: Millis,
  is_crash: Bool,
) {
  set_time_limit(120s)
  timeout = 1ms * (4 * delay + 20)
  longest = timeout * 4 + hop_time(delay) * 3
  for length in pause_lengths(seed, peers, delay, if is_crash { :crash } else { :isolation }) {
    expect longest - timeout / 2 <= length < longest
  }
}
