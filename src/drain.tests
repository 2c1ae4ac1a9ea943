// Checks drains on whole runs. relay.tests has the steps of a move, packet by packet.
import ./machine { Drain }
import ./outcomes { pause_list, play, resent_bytes, tally_of, upload }

// The poll takes 20 ms. The ends pause at 80 ms, their last receipt is back at 109 ms, and then
// come the offer and the resume.
test "a drain on a calm network moves a busy session, and nothing is resent" {
  outcome = play(upload + "at 50ms drain a")
  expect outcome.is_success() and resent_bytes(outcome) == 0
  expect pause_list(outcome) == ["drain 0>1 49ms"]
  expect outcome.drains == [Drain { relay: 0, start: 50ms, end: :emptied(129ms) }]
}

test "quiet sessions move first, pause least and are spread over the peers" {
  outcome = play(
    upload + """
      session typing on a
      channel typing/shell keys window 1K
      at 0ms type typing/shell up "uptime" every 5ms
      session idle on a
      at 0ms send s/file down 1M
      at 100ms drain a
      """
  )
  expect outcome.is_success()
  expect outcome.pauses.map(pause => pause.session) == [2, 1, 0]
  expect pause_list(outcome) == ["drain 0>1 30ms", "drain 0>2 30ms", "drain 0>1 49ms"]
}

test "a full window and a half-closed channel are kept through two moves" {
  script = upload + """
    at 0ms stall s/file up for 2s
    at 0ms close s/shell down
    at 200ms drain a
    at 600ms drain b
    at 1s type s/shell up "exit" every 20ms
    """
  outcome = play(script)
  expect outcome.is_success() and resent_bytes(outcome) == 0
  expect pause_list(outcome) == ["drain 0>1 30ms", "drain 1>2 30ms"]
  still_open = tally_of(outcome, script, "s/shell up")
  expect still_open.received == 9 and still_open.notice_at is none
  closed = tally_of(outcome, script, "s/shell down")
  expect closed.received == 0 and closed.notice_at == 20ms
  expect tally_of(outcome, script, "s/file up").peak_unread == 65_536
}

test "relays that drain at once don't pass sessions back and forth" {
  outcome = play(upload + "session t on b\nat 50ms drain a\nat {each(50, 65, 90, 125)}ms drain b")
  expect outcome.is_success() and outcome.pauses.size <= 3
  for session in 0..2 {
    expect outcome.pauses.last_where(pause => pause.session == session)?.resumed?.relay == 2
  }
}

test "with no peer to take it, a session keeps running where it is" {
  outcome = play(upload + "at 0ms crash b\nat 0ms drain c\nat 50ms drain a")
  expect outcome.pauses == [] and outcome.streams.all(((_, tally)) => tally.is_intact())
  expect not outcome.is_success() and outcome.drains[1].end is none
}

test "a relay still drains after a restart, until its drain ends" {
  outcome = play(
    upload + """
      at 0ms crash b
      at 0ms crash c
      at 10ms drain a for 2s
      at 20ms crash a for 10ms
      """
  )
  expect outcome.is_success() and outcome.drains[0].end == :down(20ms)
  expect outcome.pauses[0].resumed is some(resumed) and resumed.at > 2010ms
}

test "a session survives a crash of either relay at any moment of its move" {
  outcome = play(upload + "at 20ms drain a\nat {each(20..120)}ms crash {each("a", "b")}")
  expect outcome.is_success()
  expect outcome.pauses.last()?.resumed?.relay != 0
}

// Relay b answers the poll, and is gone before the offer comes.
test "a session whose move fails carries on where it was" {
  outcome = play(upload + "at 0ms crash c\nat 0ms drain a for 1s\nat 25ms crash b")
  expect outcome.is_success() and pause_list(outcome) == ["drain 0>0 159ms"]
}

test "a relay that misses its peer's acceptance leaves the session with that peer" {
  outcome = play("relays a b\nsession s on a\nat 0ms drain a\nat 55ms isolate a for 110ms")
  expect outcome.is_success() and pause_list(outcome) == ["drain 0>1 30ms"]
}

// Relay a's offer never gets out, so the client finds b by itself.
test "a relay that was cut off in a move doesn't pull the session back, to go down with it" {
  outcome = play(
    "relays a b\nsession s on a\nat 0ms drain a\nat 35ms isolate a for 10s\nat 10070ms crash a"
  )
  expect outcome.is_success() and pause_list(outcome) == ["drain 0>1 250ms"]
}
