// Plays a script, one millisecond at a time. The nodes know only what their packets tell them, and
// this module alone sees them all.
part ending, observation, transit

import ./conversation { Conversation, first_route }
import ./endpoint { Config }
import ./ledger { Side }
import ./machine { Drain, Machine }
import ./network { Network }
import ./pauses { Cause, Pause, Stopwatch }
import ./protocol { Capacity, Packet, Route, SessionId, StreamId, Timing }
import ./roll { Roll, Turn }
import ./script { Action, Condition, Script }
import ./tally { Tally }

// How many sessions a relay held, and the capacity that was in force at the end.
pub data Occupancy { most: Size, at_end: Size, capacity: Capacity? }

pub data Outcome {
  ended_at: Duration,
  streams: List<(StreamId, Tally)>,
  pauses: List<Pause>,  // In the order that they began.
  drains: List<Drain>,  // Likewise.
  relays: List<Occupancy>,
  turns: List<Turn>,  // One for each relay of the roll, if there was one.
  packets_sent: Int,
  packets_lost: Int,
}

pub fn Outcome.is_success(self) -> Bool {
  claim result
    == ((every stream in @streams { stream.1.is_intact() })
      and (every pause in @pauses { pause.resumed is not none })
      and (every drain in @drains { drain.end is not none })
      and (every turn in @turns { turn.end is :done(_, _) }))

  @streams.all(((_, tally)) => tally.is_intact())
    and @pauses.all(pause => pause.resumed is not none)
    and @drains.all(drain => drain.end is not none)
    and @turns.all(turn => turn.end is :done(_, _))
}

type World {
  timing: Timing,
  now: Duration = 0s,
  network: Network,
  machines: List<Machine>,
  roll: Roll? = none,
  conversations: List<Conversation> = [],
  stopwatches: List<Stopwatch> = [],
  joined: Set<(SessionId, Route)> = Set(),  // The routes that a client asked for and was given.
}
  // A roll never has two relays out at once.
  claim every a, first in @machines {
    every b, second in @machines {
      if first.is_off and second.is_off { a == b }
    }
  }

  // This says why.
  claim match @roll {
    some(roll) => roll.accounts_for(@machines)
    none => every machine in @machines { not machine.is_off }
  }

pub fn run(script: Script, seed: Int) -> Outcome {
  var world = World(script, seed)
  for event in script.events {
    while world.now < event.at { world.step() }
    world.apply(event.action)
  }

  world.finish()
  world.outcome(script)
}

// Sessions are already open on their relays when a run starts.
fn World.new(script: Script, seed: Int) -> World {
  timing = Timing.for_hop(script.weather.longest_delay())
  config = Config { timing, rate: script.rate, relay_count: script.relays.size }
  var world = World {
    timing,
    network: Network(script.weather, seed),
    machines: List.filled_by(script.relays.size, id => {
      Machine(id, script.relays.size, timing, script.capacities.get(id))
    }),
  }

  for id, plan in script.sessions {
    world.machines[plan.relay].open(id, first_route(plan), plan.channels.size)
    world.conversations.push(Conversation(config, id, plan))
    world.stopwatches.push(Stopwatch(id, first_route(plan)))
  }

  world
}

fn World.apply(edit self, action: Action) {
  match action {
    :send(stream, payload) => @conversations[stream.session].send(stream, payload)
    :close(stream) => @conversations[stream.session].close(stream)
    :begin(condition) => @count_spell(condition, 1)
    :end(condition) => @count_spell(condition, -1)
    :capacity(relay, capacity) => @machines[relay].set_capacity(capacity)
    :roll(plan) => {
      if @roll is not none { panic("the parser refuses a second roll") }
      @roll = Roll.begin(@now, plan, edit @machines)
    }
  }
}

fn World.count_spell(edit self, condition: Condition, change: Int) {
  match condition {
    :stalled(stream) => @conversations[stream.session].stall(stream, change)
    :draining(relay) => @machines[relay].drain(@now, change)
    :crashed(relay) => @machines[relay].crash(@now, change)
    :isolated(relay) => @machines[relay].isolate(change)
  }
}

fn World.step(edit self, new_pauses: NewPauses = :always) {
  claim @hides_no_stranded_session()

  if edit @roll is some(roll) { roll.before_tick(@now, edit @machines) }
  @run_nodes()
  @observe_sessions(new_pauses)
  if edit @roll is some(roll) { roll.after_tick(@now, edit @machines) }
  @now += 1ms
}

fn World.outcome(self, script: Script) -> Outcome {
  proved require @hides_no_stranded_session()

  // A run is a success only if a working relay holds each session.
  claim if result.is_success() {
    every id in 0..@stopwatches.size { @is_held(id) }
  }

  var streams = List<(StreamId, Tally)>()
  for session, plan in script.sessions {
    for channel in 0..plan.channels.size {
      for sender in Side.all {
        id = StreamId { session, channel, sender }
        streams.push((id, @conversations[session].tally(id)))
      }
    }
  }

  Outcome {
    ended_at: @now,
    streams,
    pauses: @stopwatches.flat_map(watch => watch.pauses).sorted_by(pause => pause.start),
    drains: @machines.flat_map(machine => machine.drains).sorted_by(drain => drain.start),
    relays: @machines.map(machine => Occupancy {
      most: machine.most_sessions,
      at_end: machine.relay.session_count(),
      capacity: machine.relay.capacity_in_force(),
    }),
    turns: @roll?.turns else [],
    packets_sent: @network.sent,
    packets_lost: @network.lost,
  }
}
