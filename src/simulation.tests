import ./parser

// One session on relay a, which sends a file for about 100 ms.
const upload = """
  relays a b c
  session s on a
  channel s/shell keys window 1K
  channel s/file bulk window 64K
  at 0ms send s/file up 100K
  at 0ms close s/file up
  at 0ms type s/shell up "ls -l" every 20ms

  """

fn play(script: Str, seed: Int = 1) -> Outcome { run(parser.parse(script), seed) }

fn Outcome.resent(self) -> Int { @streams.sum(((_, tally)) => tally.resent) }

// Each pause as its cause, the relays that it left and resumed on, and its length.
fn Outcome.summary(self) -> List<Text> {
  @pauses.map(pause => match pause.resumed {
    some(end) => "{pause.cause.name} {pause.relay}>{end.relay} {end.at - pause.start}"
    none => "{pause.cause.name} {pause.relay}>none"
  })
}

test "with no faults, nothing pauses and nothing is resent" {
  outcome = play(upload + "network jitter 9ms repeat 20%")
  expect outcome.is_success() and outcome.pauses == [] and outcome.resent() == 0
  expect outcome.streams.map(((_, tally)) => tally.received) == [5, 0, 102_400, 0]
}

test "what a lossy network swallows is resent" {
  outcome = play(upload + "network loss 20% jitter 9ms", seed: each(1..5))
  expect outcome.is_success() and outcome.resent() > 0
}

// The last heartbeat arrives at 59 ms. Then come 240 ms of silence, a join and a resume.
test "after a crash, a session resumes on another relay" {
  outcome = play(upload + "at 50ms crash a")
  expect outcome.is_success() and outcome.resent() > 0
  expect outcome.summary() == ["crash 0>1 269ms"]
}

test "a client passes over dead relays, and can return to one that has restarted" {
  outcome = play(upload + "at 0ms crash b\nat 0ms crash c\nat 50ms crash a for 0ms")
  expect outcome.is_success() and outcome.summary() == ["crash 0>0 329ms"]
}

test "a session sits out a short isolation, and leaves in a long one" {
  short = play(upload + "at 50ms isolate a for 100ms")
  expect short.is_success() and short.summary() == ["isolation 0>0 100ms"]
  long = play(upload + "at 50ms isolate a for 1s\nat 2s send s/shell down 9")
  expect long.is_success() and long.summary() == ["isolation 0>1 269ms"]
}

test "spells that overlap last until both have ended" {
  outcome = play(upload + "at 50ms isolate a for 60ms\nat 60ms isolate a for 10ms")
  expect outcome.summary() == ["isolation 0>0 60ms"]
}

test "a run that can't finish is given up, and fails" {
  stranded = play(upload + "at 1s crash a\nat 1s crash b\nat 1s crash c")
  expect not stranded.is_success() and stranded.summary() == ["crash 0>none"]
  expect not play(upload + each("at 0s stall s/file up", "network loss 100%")).is_success()
}
