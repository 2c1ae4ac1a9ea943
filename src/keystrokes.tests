// Checks, on whole runs, that keystrokes arrive before bulk.
import random
import ./ledger { Side }
import ./outcomes { pause_list, play, tally_of }
import ./protocol { Packet, SessionId, StreamId }
import ./script { Script }
import ./simulation { Playback }
import ./stories { Millis, RelayCount, Story }

// The bulk is either new when the isolation ends, or was lost in it too.
test "a keystroke that was typed in an isolation arrives before bulk" {
  direction = each("up", "down")
  bulk_at = each(200, 100)
  script = """
    relays a b
    session s on a
    channel s/k keys window 4K
    channel s/f bulk window 64K
    at 100ms isolate a for 100ms
    at 185ms send s/k {direction} "x"
    at 185ms close s/k {direction}
    at {bulk_at}ms send s/f {direction} 20K
    at {bulk_at}ms close s/f {direction}
    """
  outcome = play(script)
  expect outcome.is_success() and pause_list(outcome) == ["isolation 0>0 100ms"]
  expect tally_of(outcome, script, "s/k {direction}").notice_at is some(keystroke)
    and tally_of(outcome, script, "s/f {direction}").notice_at is some(bulk)
    and keystroke < bulk
}

// Relay a misses b's acceptance, and makes its offer again just after b has restarted.
test "a keystroke that a crash swallowed arrives before bulk, when a repeated offer ends the pause" {
  script = """
    relays a b
    session s on a
    channel s/k keys window 4K
    channel s/f bulk window 64K
    at 100ms drain a
    at 141ms isolate a for 80ms
    at 225ms crash b for 0ms
    at 220ms send s/k up "x"
    at 220ms close s/k up
    at 240ms send s/f up 2K
    at 240ms close s/f up
    """
  outcome = play(script)
  expect outcome.is_success() and pause_list(outcome) == ["drain 0>1 30ms", "crash 1>1 25ms"]
  expect tally_of(outcome, script, "s/k up").notice_at is some(keystroke)
    and tally_of(outcome, script, "s/f up").notice_at is some(bulk)
    and keystroke < bulk
}

test "keystrokes whose window is full hold no bulk back after an isolation" {
  script = """
    relays a b
    session s on a
    channel s/k keys window 2
    channel s/f bulk window 64K
    at 0ms stall s/k up for 1s
    at 0ms send s/k up "ls"
    at 100ms isolate a for 100ms
    at 185ms send s/k up "x"
    at 200ms send s/f up 20K
    at 200ms close s/f up
    """
  outcome = play(script)
  expect outcome.is_success() and tally_of(outcome, script, "s/f up").notice_at == 239ms
}

const only_session: SessionId = 0

// For each stream of keystrokes, how much the script has sent within the sender's allowance.
fn Playback.sendable_keys(self) -> Map<StreamId, Int> {
  conversation = @conversation(only_session)
  var sizes = Map<StreamId, Int>()
  for channel, plan in @script.sessions[only_session].channels {
    if plan.terms.kind is :bulk { continue }
    for sender in Side.all {
      id = StreamId { session: only_session, channel, sender }
      sizes[id] = min(conversation.tally(id).sent, conversation.end(sender).sender(channel).limit)
    }
  }

  sizes
}

// The end that the packet brings bulk to, if any.
fn bulk_receiver(script: Script, packet: Packet) -> Side? {
  :to_end(leg, :traffic(:chunk(chunk))) = packet else return none
  stream = StreamId { session: leg.session, channel: chunk.channel, sender: leg.side.other() }
  if script.channel(stream).terms.kind is :bulk { leg.side } else { none }
}

// The script has to have one session, and no jitter, so that a chunk takes exactly two hops.
fn expect_keys_arrive_first(script: Str, seed: Int, end: Duration) {
  var playback = Playback(script, seed), sendable_at_ms = List<Map<StreamId, Int>>()
  hop = max(playback.script.weather.delay, 1ms)
  while playback.now() < end {
    playback.apply_due_actions()
    playback.step_screened((state, packet) => {
      side = bulk_receiver(state.script, packet) else return true
      left_at = state.now() - hop * 2
      for keys, typed in sendable_at_ms[left_at.ms()] {
        if keys.sender == side { continue }
        expect state.conversation(only_session).end(side).receiver(keys.channel).received >= typed
      }

      true
    })

    sendable_at_ms.push(playback.sendable_keys())
  }
}

test "after any long isolation, no bulk arrives before a keystroke that was typed before it left" (
  seed: Int,
  relay_count: RelayCount,
  delay: Millis,
) {
  set_time_limit(120s)
  var rng = random.new(seed), story = Story(relay_count)
  story.add("network repeat 10% delay {delay}ms rate {1 << rng.below(6)}\nsession s on r0")
  for channel, kind in ["keys", "keys", "bulk"] {
    window = if kind == "keys" { 1 << rng.below(8) } else { 4096 }
    story.add("channel s/c{channel} {kind} window {window}")
    for _ in 0..rng.below(60) {
      size = rng.between(1, if kind == "keys" { 4 } else { 100 })
      story.add("at {rng.below(600)}ms send s/c{channel} {["up", "down"][rng.below(2)]} {size}")
    }
  }

  // An isolation lasts at least a timeout and two hops, and may catch the session in a move.
  var at = rng.below(200)
  for _ in 0..rng.between(1, 3) {
    if rng.chance(0.3) {
      story.add("at {at}ms drain r{rng.below(relay_count)} for 100ms")
    }

    at += rng.below(8 * delay + 8)
    length = 6 * delay + 20 + rng.below(2) * rng.below(16 * delay + 80)
    story.add("at {at}ms isolate r{rng.below(min(relay_count, 2))} for {length}ms")
    if rng.chance(0.3) {
      relay = rng.below(relay_count)
      story.add(
        "at {at + rng.below(length)}ms crash r{relay} for {rng.below(2) * rng.below(100)}ms"
      )
    }

    at += rng.below(2) * length
  }

  expect_keys_arrive_first(story.script, seed, 1200ms)
}

test "no bulk overtakes a keystroke, whenever a relay restarts during a move to it" {
  set_time_limit(120s)
  script = """
    relays a b
    session s on a
    channel s/c0 keys window 1K
    channel s/c1 keys window 1K
    channel s/c2 bulk window 1K
    network rate 2
    at 0ms drain a
    at {each(35, 41, 55)}ms isolate a for {each(80, 100)}ms
    at {40 + 10 * each(0..14)}ms crash b for {each(0, 10)}ms
    at 60ms type s/c0 up "{"k".repeat(30)}" every 5ms
    at 60ms type s/c1 down "{"k".repeat(30)}" every 5ms
    at 60ms send s/c2 up 300
    at 60ms send s/c2 down 300
    """
  expect_keys_arrive_first(script, 1, 600ms)
}
