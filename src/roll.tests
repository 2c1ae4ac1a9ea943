import random
import ./machine { Drain }
import ./outcomes { play }
import ./parser
import ./report
import ./simulation { Outcome, Playback }
import ./stories { Millis, Percent, RelayCount, Story }

// Left alone, a is off from 160 ms to 1,160 ms, and b from 1,220 ms to 2,220 ms.
const two_turns = "relays a b\nsession s on a\nat 100ms roll a b off 1s within 61ms\n"

fn Outcome.ends(self) -> List<TurnEnd> { @turns.map(turn => turn.end) }

test "each turn has a drain, and the run goes on to the end of the last" {
  outcome = play(two_turns)
  expect outcome.is_success() and outcome.ended_at == 2221ms
  expect outcome.ends() == [:done(160ms, 1160ms), :done(1220ms, 2220ms)]
  expect outcome.drains == [
    Drain { relay: 0, start: 100ms, end: :emptied(160ms) },
    Drain { relay: 1, start: 1160ms, end: :emptied(1220ms) },
  ]
}

test "a crash that empties a relay starts its time off" {
  expect play(two_turns + "at 110ms crash a for 0ms").ends()[0] == :done(110ms, 1110ms)
  expect play(two_turns + "at 0ms crash a for 500ms").ends()[0] == :done(100ms, 1100ms)
}

test "whether a relay is back depends on that millisecond's events" {
  verb = each("crash", "isolate")
  out = play(two_turns + each("at 1160ms {verb} a for 1ms", "at 500ms {verb} a for 661ms"))
  expect not out.is_success() and out.ends() == [:not_back(160ms), :skipped]
  back = play(two_turns + each("at 1160ms {verb} a for 0ms", "at 500ms {verb} a for 660ms"))
  expect back.is_success()
}

test "a relay that times out stays on, and takes sessions again" {
  outcome = play(two_turns + "session t on b\nat 100ms isolate b for 100ms\nat 1s crash b")
  expect outcome.ends() == [:timed_out, :skipped]
  expect outcome.drains == [Drain { relay: 0, start: 100ms, end: :called_off(161ms) }]
  expect outcome.relays[0].at_end == 2
}

test "a turn and a drain that overlap last until both have ended" {
  outlasting = play(two_turns + "at {each(50, 120, 500)}ms drain a for 2s")
  expect outlasting.ends()[0] is :done(_, _) and outlasting.ends()[1] == :timed_out
  expect outlasting.drains.map(drain => drain.relay) == [0, 1]
  expect play(two_turns + "at 100ms drain a for 5ms").drains == play(two_turns).drains
}

// Without a roll, a run is given up after a minute with no progress.
test "a run isn't given up during a roll, and then has its whole patience" {
  stuck = play("relays a\nsession s on a\nat 0ms roll a off 1s within 2m")
  expect stuck.ends() == [:timed_out] and stuck.pauses == [] and stuck.ended_at == 120_001ms
  script = "relays a\nsession s on a\nat 0ms crash a\nat 0ms roll a off 2m within 1s"
  expect play(script).ended_at == 180_001ms
}

test "a client that has nowhere else to go finds a relay once it's back" {
  outcome = play("relays a\nsession s on a\nat 0ms crash a for 0ms\nat 0ms roll a off 2m within 1s")
  expect outcome.is_success() and outcome.pauses[0].length() == 120_020ms
}

// A slow model of a roll: an engineer who watches the relays, and drains and crashes them by hand.
// The script's events up to now have always been applied.
type Engineer { playback: Playback }

fn Engineer.wait_until(edit self, time: Duration) {
  while @playback.now() < time {
    @playback.step()
    @playback.apply_due_actions()
  }
}

// Returns the millisecond in which the relay held no sessions, and crashes it before the next.
fn Engineer.crash_once_empty(edit self, relay: RelayId, deadline: Duration) -> Duration? {
  while @playback.now() < deadline {
    now = @playback.now()
    @playback.step()
    is_empty = @playback.machine(relay).relay.session_count() == 0
    if is_empty { @playback.apply(:begin(:crashed(relay))) }
    @playback.apply_due_actions()
    if is_empty { return now }
  }

  none
}

fn Engineer.service(edit self, relay: RelayId, plan: RollPlan) -> TurnEnd {
  var end = TurnEnd.timed_out
  @playback.apply(:begin(:draining(relay)))
  if @crash_once_empty(relay, @playback.now() + plan.time_limit) is some(off_at) {
    @wait_until(off_at + plan.time_off)
    @playback.apply(:end(:crashed(relay)))
    end = if @playback.machine(relay).is_reachable() {
      :done(off_at, @playback.now())
    } else {
      :not_back(off_at)
    }
  }

  @playback.apply(:end(:draining(relay)))
  end
}

fn roll_by_hand(script: Str, seed: Int, start: Duration, plan: RollPlan) -> Outcome {
  var engineer = Engineer { playback: Playback(script, seed) }, turns = List<Turn>()
  engineer.playback.apply_due_actions()
  engineer.wait_until(start)
  for relay in plan.relays {
    is_stopped = turns.any(turn => turn.end is not :done(_, _))
    turns.push(Turn {
      relay,
      end: if is_stopped { :skipped } else { engineer.service(relay, plan) },
    })
  }

  engineer.wait_until(engineer.playback.script.events.last()?.at else 0ms)
  Outcome { ..engineer.playback.finish(), turns }
}

test "a roll gives the same report as draining and crashing each relay by hand" (
  seed: Int,
  relay_count: RelayCount,
  loss: Percent?,
  delay: Millis,
  jitter: Millis,
) {
  set_time_limit(120s)
  var rng = random.new(seed), story = Story(relay_count)
  story.add("network loss {loss else 0}% repeat 10% delay {delay}ms jitter {jitter}ms")
  story.add_sessions(edit rng, :small)
  story.add_capacities(edit rng)
  story.add_spells(edit rng)
  start = 1ms * rng.below(400)
  plan = RollPlan {
    relays: story.roll_order(edit rng),
    time_off: 1ms * rng.between(1, 200),
    time_limit: 1ms * rng.between(1, 800),
  }

  by_hand = roll_by_hand(story.script, seed, start, plan)
  story.add_roll(start, plan)
  script = parser.parse(story.script)
  outcome = simulation.run(script, seed)
  expect report.format(script, outcome) == report.format(script, by_hand)
  expect outcome.streams.all(((_, tally)) => tally.is_intact())
  expect outcome.pauses.all(pause => pause.resumed is not none)
}
