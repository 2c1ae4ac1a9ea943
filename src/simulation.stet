// Plays a script, one millisecond at a time. The nodes know only what their packets tell them, and
// this module alone sees them all.
import ./conversation { Conversation, first_route }
import ./endpoint { Config }
import ./ledger { Side }
import ./machine { Drain, Machine }
import ./network { Network }
import ./pauses { Cause, Pause, Stopwatch }
import ./protocol { Capacity, Packet, Route, SessionId, StreamId, Timing }
import ./roll { Roll, Turn }
import ./script { Action, Condition, Script }
import ./tally { Tally }

// After the last event, a run is given up if this many timeouts pass with no progress.
const patience = 1000

// With loss the nodes may never settle, so they're given this many timeouts once the work is done.
const lossy_settling = 10

// How many sessions a relay held, and the capacity that was in force at the end.
pub data Occupancy { most: Size, at_end: Size, capacity: Capacity? }

pub data Outcome {
  ended_at: Duration,
  streams: List<(StreamId, Tally)>,
  pauses: List<Pause>,  // In the order that they began.
  drains: List<Drain>,  // Likewise.
  relays: List<Occupancy>,
  turns: List<Turn>,  // One for each relay of the roll, if there was one.
  packets_sent: Int,
  packets_lost: Int,
}

pub fn Outcome.is_success(self) -> Bool {
  claim result
    == ((every stream in @streams { stream.1.is_intact() })
      and (every pause in @pauses { pause.resumed is not none })
      and (every drain in @drains { drain.end is not none })
      and (every turn in @turns { turn.end is :done(_, _) }))

  @streams.all(((_, tally)) => tally.is_intact())
    and @pauses.all(pause => pause.resumed is not none)
    and @drains.all(drain => drain.end is not none)
    and @turns.all(turn => turn.end is :done(_, _))
}

type World {
  timing: Timing,
  now: Duration = 0s,
  network: Network,
  machines: List<Machine>,
  roll: Roll? = none,
  conversations: List<Conversation> = [],
  stopwatches: List<Stopwatch> = [],
  joined: Set<(SessionId, Route)> = Set(),  // The routes that a client asked for and was given.
}
  // A roll never has two relays out at once.
  claim every a, first in @machines {
    every b, second in @machines {
      if first.is_off and second.is_off { a == b }
    }
  }

  // This says why.
  claim match @roll {
    some(roll) => roll.accounts_for(@machines)
    none => every machine in @machines { not machine.is_off }
  }

pub fn run(script: Script, seed: Int) -> Outcome {
  var world = World(script, seed)
  for event in script.events {
    while world.now < event.at { world.step() }
    world.apply(event.action)
  }

  world.finish()
  world.outcome(script)
}

// Sessions are already open on their relays when a run starts.
fn World.new(script: Script, seed: Int) -> World {
  timing = Timing.for_hop(script.weather.longest_delay())
  config = Config { timing, rate: script.rate, relay_count: script.relays.size }
  var world = World {
    timing,
    network: Network(script.weather, seed),
    machines: List.filled_by(script.relays.size, id => {
      Machine(id, script.relays.size, timing, script.capacities.get(id))
    }),
  }

  for id, plan in script.sessions {
    world.machines[plan.relay].open(id, first_route(plan), plan.channels.size)
    world.conversations.push(Conversation(config, id, plan))
    world.stopwatches.push(Stopwatch(id, first_route(plan)))
  }

  world
}

fn World.apply(edit self, action: Action) {
  match action {
    :send(stream, payload) => @conversations[stream.session].send(stream, payload)
    :close(stream) => @conversations[stream.session].close(stream)
    :begin(condition) => @count_spell(condition, 1)
    :end(condition) => @count_spell(condition, -1)
    :capacity(relay, capacity) => @machines[relay].set_capacity(capacity)
    :roll(plan) => {
      if @roll is not none { panic("the parser refuses a second roll") }
      @roll = Roll.begin(@now, plan, edit @machines)
    }
  }
}

fn World.count_spell(edit self, condition: Condition, change: Int) {
  match condition {
    :stalled(stream) => @conversations[stream.session].stall(stream, change)
    :draining(relay) => @machines[relay].drain(@now, change)
    :crashed(relay) => @machines[relay].crash(@now, change)
    :isolated(relay) => @machines[relay].isolate(change)
  }
}

fn World.step(edit self) {
  claim @hides_no_stranded_session()

  if edit @roll is some(roll) { roll.before_tick(@now, edit @machines) }
  @run_nodes()
  for id in 0..@stopwatches.size { @observe(id) }
  if edit @roll is some(roll) { roll.after_tick(@now, edit @machines) }
  @now += 1ms
}

// Plays the rest of any roll. Then it runs on until the work is done and the nodes have settled, or
// progress stops.
fn World.finish(edit self) {
  // A session that's left with no working relay has a pause that hasn't ended, so the run fails.
  claim @hides_no_stranded_session()

  @step()
  while @roll is some(roll) and not roll.is_over() { @step() }

  var least_left = @work_left(), progress_at = @now
  while least_left > 0 {
    if @has_lost_patience(progress_at) { return }
    @step()
    left = @work_left()
    if left < least_left {
      least_left = left
      progress_at = @now
    }
  }

  while not @is_settled() and not @has_lost_patience(progress_at) {
    if @network.is_lossy() and @now - progress_at >= @timing.timeout * lossy_settling {
      return @wait_out_pauses(progress_at)
    }

    @step()
  }
}

// With loss there might always be one more pause. So this counts a new one only if no working relay
// holds its session.
fn World.wait_out_pauses(edit self, progress_at: Duration) {
  claim if (old self).hides_no_stranded_session() { @hides_no_stranded_session() }

  while @has_pause() and not @has_lost_patience(progress_at) {
    @run_nodes()
    for id in 0..@stopwatches.size {
      if @stopwatches[id].is_paused() or @is_stranded(id) { @observe(id) }
    }

    @now += 1ms
  }
}

spec fn World.hides_no_stranded_session(self) -> Bool {
  every id, watch in @stopwatches { watch.is_paused() or @is_held(id) }
}

// Whether a working relay holds the session.
spec fn World.is_held(self, id: SessionId) -> Bool {
  any machine in @machines {
    machine.is_reachable() and machine.relay.route_of(id) is not none
  }
}

fn World.holder_count(self, id: SessionId) -> Size {
  @machines.count(machine => machine.is_reachable() and machine.relay.route_of(id) is not none)
}

// The first test only saves asking every relay.
fn World.is_stranded(self, id: SessionId) -> Bool {
  @flowing_route(id) is none and @holder_count(id) == 0
}

fn World.has_pause(self) -> Bool { @stopwatches.any(watch => watch.is_paused()) }

// Whether, once the work is done, only an event or a lost packet could pause or move a session.
fn World.is_settled(self) -> Bool {
  if @has_pause() or @machines.any(each => each.is_reachable() and each.relay.is_moving()) {
    return false
  }

  for id, conversation in @conversations {
    if conversation.end(:client).may_search_soon(@now) or @holder_count(id) != 1 { return false }
  }

  @network.carries_only_traffic()
}

// The bytes and closing notices to deliver, and the sessions to move.
fn World.work_left(self) -> Int {
  @conversations.sum(conversation => conversation.outstanding())
    + @machines.sum(machine => machine.sessions_to_move())
}

// A client asks two relays in a timeout, and has to have time to ask them all.
fn World.has_lost_patience(self, progress_at: Duration) -> Bool {
  @now - progress_at >= @timing.timeout * max(patience, @machines.size)
}

fn World.run_nodes(edit self) {
  var out = List<Packet>()
  while @network.arrival(@now) is some(packet) { @deliver(packet, edit out) }
  for edit machine in @machines { machine.tick(@now, edit out) }
  for edit conversation in @conversations { conversation.tick(@now, edit out) }
  for packet in take out {
    if @can_leave(packet) { @network.send(@now, packet) }
  }
}

fn World.can_leave(self, packet: Packet) -> Bool {
  match packet {
    :to_relay(_, _) => true
    :to_end(leg, _) => @machines[leg.route.relay].is_reachable()
    :to_peer(from, _, _) => @machines[from].is_reachable()
  }
}

fn World.deliver(edit self, packet: Packet, edit out: List<Packet>) {
  match packet {
    :to_end(leg, message) => @conversations[leg.session].receive(@now, leg, message, edit out)
    :to_relay(leg, message) => {
      edit machine = @machines[leg.route.relay]
      if not machine.is_reachable() { return }
      is_asking = message is :join(_) and machine.relay.route_of(leg.session) != leg.route
      machine.receive(@now, leg, message, edit out)
      if is_asking and machine.relay.route_of(leg.session) == leg.route {
        @joined.add((leg.session, leg.route))
      }
    }
    :to_peer(from, to, message) => {
      edit machine = @machines[to]
      if machine.is_reachable() { machine.receive_from_peer(@now, from, message, edit out) }
    }
  }
}

fn World.observe(edit self, id: SessionId) {
  flowing = @flowing_route(id)
  if not @stopwatches[id].has_news(flowing) { return }
  @stopwatches[id].observe(@now, flowing, @cause_of_pause(id))
}

// Only a join or a move takes a session off a working relay. The move may be another relay's, which
// is handing on a session that it doesn't know has gone.
fn World.cause_of_pause(self, id: SessionId) -> Cause {
  left = @stopwatches[id].route
  if @machines[left.relay].outage(@now) is some(cause) { return cause }
  routes = [
    @conversations[id].end(:client).route,
    @conversations[id].end(:host).route,
    @machines[left.relay].relay.route_of(id) else left,
  ]
  if routes.any(route => route != left and @joined.has((id, route))) { :silence } else { :drain }
}

// A session flows while both of its ends are sending on a route that a reachable relay is serving.
fn World.flowing_route(self, id: SessionId) -> Route? {
  client = @conversations[id].end(:client)
  host = @conversations[id].end(:host)
  if client.is_paused or host.is_paused or client.route != host.route { return none }
  machine = @machines[client.route.relay]
  if machine.is_reachable() and machine.relay.route_of(id) == client.route {
    client.route
  } else {
    none
  }
}

fn World.outcome(self, script: Script) -> Outcome {
  proved require @hides_no_stranded_session()

  // A run is a success only if a working relay holds each session.
  claim if result.is_success() {
    every id in 0..@stopwatches.size { @is_held(id) }
  }

  var streams = List<(StreamId, Tally)>()
  for session, plan in script.sessions {
    for channel in 0..plan.channels.size {
      for sender in Side.all {
        id = StreamId { session, channel, sender }
        streams.push((id, @conversations[session].tally(id)))
      }
    }
  }

  Outcome {
    ended_at: @now,
    streams,
    pauses: @stopwatches.flat_map(watch => watch.pauses).sorted_by(pause => pause.start),
    drains: @machines.flat_map(machine => machine.drains).sorted_by(drain => drain.start),
    relays: @machines.map(machine => Occupancy {
      most: machine.most_sessions,
      at_end: machine.relay.session_count(),
      capacity: machine.relay.capacity(),
    }),
    turns: @roll?.turns else [],
    packets_sent: @network.sent,
    packets_lost: @network.lost,
  }
}
