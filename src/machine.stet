// The simulated computer that a relay runs on, and what a script can do to it. In each method,
// `change` is 1 when a spell begins and -1 when it ends.
import ./ledger { Ledger }
import ./pauses { Cause }
import ./protocol { Capacity, Leg, Packet, RelayId, Route, SessionId, Timing, ToPeer, ToRelay }
import ./relay { Relay }

pub data Drain { relay: RelayId, start: Duration, end: DrainEnd? = none }
pub type DrainEnd = emptied(Duration) | down(Duration) | called_off(Duration)

pub type Machine {
  pub readonly relay: Relay,
  pub readonly most_sessions: Size = 0,  // The most that the relay has held at once.
  pub readonly drains: List<Drain> = [],
  pub readonly is_off: Bool = false,  // Whether a roll has it switched off.
  drain_spells: Size = 0,
  crash_spells: Size = 0,
  isolation_spells: Size = 0,
  crashed_at: Duration? = none,
}
  // The most that it reports is never less than it holds, and never grows beyond the capacity that
  // it was last given.
  claim @relay.session_count() <= @most_sessions
  claim every method {
    if @relay.capacity_setting is some(setting) {
      @most_sessions <= max(old @most_sessions, setting)
    }
  }
  claim every method {
    @most_sessions == max(old @most_sessions, @relay.session_count())
  }

  // Only a roll switches it off or on.
  claim every method except [switch_off, switch_on] { @is_off == old @is_off }

pub fn Machine.new(id: RelayId, relay_count: Size, timing: Timing, setting: Capacity?) -> Machine {
  Machine { relay: Relay(id, relay_count, timing, setting) }
}

fn Machine.is_down(self) -> Bool { @crash_spells > 0 or @is_off }

pub fn Machine.is_reachable(self) -> Bool { not @is_down() and @isolation_spells == 0 }

pub fn Machine.open(edit self, id: SessionId, route: Route, channel_count: Size) {
  @relay.adopt(0s, id, route, Ledger(channel_count))
  note_session_count(edit @most_sessions, @relay)
}

pub fn Machine.receive(
  edit self,
  now: Duration,
  leg: Leg,
  message: ToRelay,
  edit out: List<Packet>,
) {
  @relay.receive(now, leg, message, edit out)
  note_session_count(edit @most_sessions, @relay)
}

pub fn Machine.receive_from_peer(
  edit self,
  now: Duration,
  from: RelayId,
  message: ToPeer,
  edit out: List<Packet>,
) {
  @relay.receive_from_peer(now, from, message, edit out)
  note_session_count(edit @most_sessions, @relay)
}

// Call it whenever the relay may have gained a session. It can't be a method, since Machine's
// claims don't hold until it has run.
fn note_session_count(edit most_sessions: Size, relay: Relay) {
  most_sessions = max(most_sessions, relay.session_count())
}

pub fn Machine.set_capacity(edit self, setting: Capacity) {
  claim @relay.capacity_setting == setting
  claim @relay.has_ledgers_of(old @relay) and @is_reachable() == (old self).is_reachable()

  @relay.set_capacity(setting)
}

pub fn Machine.isolate(edit self, change: Int) { @isolation_spells += change }

pub fn Machine.crash(edit self, now: Duration, change: Int) {
  @crash_spells += change
  if change > 0 {
    @relay = @relay.restarted()
    @crashed_at = now
    @end_drain(:down(now))
  }
}

pub fn Machine.switch_off(edit self) {
  proved require @relay.session_count() == 0

  @relay = @relay.restarted()
  @is_off = true
}

pub fn Machine.switch_on(edit self) { @is_off = false }

pub fn Machine.drain(edit self, now: Duration, change: Int) {
  if @drain_spells == 0 { @drains.push(Drain { relay: @relay.id, start: now }) }
  @drain_spells += change
  @relay.set_draining(@drain_spells > 0)
  if @is_down() { @end_drain(:down(now)) }
  if @relay.session_count() == 0 { @end_drain(:emptied(now)) }
  if @drain_spells == 0 { @end_drain(:called_off(now)) }
}

// Only a drain's first ending counts.
fn Machine.end_drain(edit self, end: DrainEnd) {
  if edit @drains.last() is some(drain) and drain.end is none { drain.end = end }
}

pub fn Machine.tick(edit self, now: Duration, edit out: List<Packet>) {
  if @is_down() { return }
  @relay.tick(now, edit out)
  if @relay.session_count() == 0 { @end_drain(:emptied(now)) }
}

pub fn Machine.sessions_to_move(self) -> Size {
  if @relay.is_draining { @relay.session_count() } else { 0 }
}

// What has cut off, in this tick, any session that was flowing through this relay.
pub fn Machine.outage(self, now: Duration) -> Cause? {
  if @crashed_at == now { return :crash }
  if @isolation_spells > 0 { :isolation } else { none }
}
