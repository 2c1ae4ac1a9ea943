// Decides when a run is over, once the script's last event has been played.
part of simulation

// After the last event, a run is given up if this many timeouts pass with no progress.
const patience = 1000

// With loss the nodes may never settle, so they're given this many timeouts once the work is done.
const lossy_settling = 10

// Plays the rest of any roll. Then it runs on until the work is done and the nodes have settled, or
// progress stops.
fn World.finish(edit self) {
  // A session that's left with no working relay has a pause that hasn't ended, so the run fails.
  claim @hides_no_stranded_session()

  @step()
  while @roll is some(roll) and not roll.is_over() { @step() }

  var least_left = @work_left(), progress_at = @now
  while least_left > 0 {
    if @has_lost_patience(progress_at) { return }
    @step()
    left = @work_left()
    if left < least_left {
      least_left = left
      progress_at = @now
    }
  }

  while not @is_settled() and not @has_lost_patience(progress_at) {
    if @network.is_lossy() and @now - progress_at >= @timing.timeout * lossy_settling {
      return @wait_out_pauses(progress_at)
    }

    @step()
  }
}

// With loss there might always be one more pause. So this counts a new one only if no working relay
// holds its session.
fn World.wait_out_pauses(edit self, progress_at: Duration) {
  claim if (old self).hides_no_stranded_session() { @hides_no_stranded_session() }

  while @has_pause() and not @has_lost_patience(progress_at) {
    @run_nodes()
    for id in 0..@stopwatches.size {
      if @stopwatches[id].is_paused() or @is_stranded(id) { @observe(id) }
    }

    @now += 1ms
  }
}

spec fn World.hides_no_stranded_session(self) -> Bool {
  every id, watch in @stopwatches { watch.is_paused() or @is_held(id) }
}

// Whether a working relay holds the session.
spec fn World.is_held(self, id: SessionId) -> Bool {
  any machine in @machines {
    machine.is_reachable() and machine.relay.route_of(id) is not none
  }
}

fn World.holder_count(self, id: SessionId) -> Size {
  @machines.count(machine => machine.is_reachable() and machine.relay.route_of(id) is not none)
}

// The first test only saves asking every relay.
fn World.is_stranded(self, id: SessionId) -> Bool {
  @flowing_route(id) is none and @holder_count(id) == 0
}

fn World.has_pause(self) -> Bool { @stopwatches.any(watch => watch.is_paused()) }

// Whether, once the work is done, only an event or a lost packet could pause or move a session.
fn World.is_settled(self) -> Bool {
  if @has_pause() or @machines.any(each => each.is_reachable() and each.relay.is_moving()) {
    return false
  }

  for id, conversation in @conversations {
    if conversation.end(:client).may_search_soon(@now) or @holder_count(id) != 1 { return false }
  }

  @network.carries_only_traffic()
}

// The bytes and closing notices to deliver, and the sessions to move.
fn World.work_left(self) -> Int {
  @conversations.sum(conversation => conversation.outstanding())
    + @machines.sum(machine => machine.sessions_to_move())
}

// A client asks two relays in a timeout, and has to have time to ask them all.
fn World.has_lost_patience(self, progress_at: Duration) -> Bool {
  @now - progress_at >= @timing.timeout * max(patience, @machines.size)
}
