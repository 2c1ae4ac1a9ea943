// Decides when a run is over. After the script's last event, a run has four stages:
// 1. It plays the rest of any roll.
// 2. It finishes the work, which is to deliver the streams and empty the draining relays.
// 3. It lets the nodes settle, so that the report leaves out no pause that was on its way.
// 4. If loss keeps them from settling, it waits only for the pauses that are under way.
// Once the roll is over, a run that makes no progress for long enough is given up.
part of simulation

// A run is given up if this many timeouts pass with no progress.
const patience_timeouts = 1000

// With loss the nodes may never settle, so they're given this many timeouts once the work is done.
const lossy_settling_timeouts = 10

fn World.finish(edit self) {
  // A session that's left with no working relay has a pause that hasn't ended, so the run fails.
  claim @hides_no_stranded_session()

  @step()  // This is the millisecond of the last event.
  @finish_roll()
  if not @finish_work() { return }

  give_up_at = @now + @patience()
  @settle(give_up_at)
  @wait_out_pauses(give_up_at)
}

// How long a run goes on with no progress. A client asks two relays in a timeout, and has to have
// time to ask them all.
fn World.patience(self) -> Duration { @timing.timeout * max(patience_timeouts, @machines.size) }

// Stage 1. A roll has time limits of its own, so it always ends.
fn World.finish_roll(edit self) {
  while @roll is some(roll) and not roll.is_over() { @step() }
}

// Stage 2. Returns false if the run has been given up.
fn World.finish_work(edit self) -> Bool {
  var least_left = @work_left(), give_up_at = @now + @patience()
  while least_left > 0 {
    if @now >= give_up_at { return false }
    @step()
    left = @work_left()
    if left < least_left {
      least_left = left
      give_up_at = @now + @patience()
    }
  }

  true
}

// The bytes and closing notices to deliver, and the sessions to move.
fn World.work_left(self) -> Int {
  @conversations.sum(conversation => conversation.outstanding())
    + @machines.sum(machine => machine.sessions_to_move())
}

// Stage 3. Nothing counts as progress from here on, so `give_up_at` is never put off.
fn World.settle(edit self, give_up_at: Duration) {
  deadline = if @network.is_lossy() {
    @now + @timing.timeout * lossy_settling_timeouts
  } else {
    give_up_at
  }

  while not @is_settled() and @now < deadline { @step() }
}

// Whether, once the work is done, only an event or a lost packet could pause or move a session.
fn World.is_settled(self) -> Bool {
  if @has_pause() or @machines.any(each => each.is_reachable() and each.relay.is_moving()) {
    return false
  }

  for id, conversation in @conversations {
    if conversation.end(:client).search.may_ask_soon(@now, @timing) { return false }
    if @holder_count(id) != 1 { return false }
  }

  @network.carries_only_traffic()
}

// Stage 4. It has nothing to do if the nodes have settled. With loss there might always be one more
// pause, so it counts a new one only if the session is stranded, with no working relay.
fn World.wait_out_pauses(edit self, give_up_at: Duration) {
  claim if (old self).hides_no_stranded_session() { @hides_no_stranded_session() }

  while @has_pause() and @now < give_up_at { @step(new_pauses: :only_if_stranded) }
}
