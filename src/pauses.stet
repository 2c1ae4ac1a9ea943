// Measures the spells in which a session can't carry traffic.
import ./protocol { RelayId, Route, SessionId }

pub type Cause =
  | drain
  | crash
  | isolation
  | silence  // So many heartbeats were lost that the client gave up on a working relay.

pub data Resumption { at: Duration, relay: RelayId }

pub data Pause {
  session: SessionId,
  cause: Cause,
  start: Duration,
  relay: RelayId,
  resumed: Resumption? = none,
}

pub fn Pause.length(self) -> Duration? { (try @resumed).at - @start }

// The pauses of one session. It's shown the session at the end of each tick.
pub type Stopwatch {
  session: SessionId,
  pub readonly route: Route,  // The last one on which the session flowed.
  pub readonly pauses: List<Pause> = [],
}
  // Each pause but the last has ended, on the relay where the next one begins.
  claim every i in 1..@pauses.size { @pauses[i - 1].resumed?.relay == @pauses[i].relay }
  claim if @pauses.last() is some(last) { (last.resumed?.relay else last.relay) == @route.relay }

pub fn Stopwatch.new(session: SessionId, route: Route) -> Stopwatch { Stopwatch { session, route } }

pub fn Stopwatch.is_paused(self) -> Bool { @pauses.last() is some(last) and last.resumed is none }

// The microseconds of all the pauses, counting one that hasn't ended up to `now`.
spec fn Stopwatch.time_paused(self, now: Duration) -> Int {
  @pauses.sum(pause => (pause.resumed?.at else now).micros() - pause.start.micros())
}

// Whether a pause would begin or end.
pub fn Stopwatch.has_news(self, flowing: Route?) -> Bool {
  if @is_paused() { flowing is not none } else { flowing != @route }
}

// `flowing` is the route on which traffic can pass now. `cause` is used only if a pause begins. A
// session that changes its route within one tick gets a pause of no length.
pub fn Stopwatch.observe(edit self, now: Duration, flowing: Route?, cause: Cause) {
  claim @is_paused() == (flowing is none)

  // The pauses grow by exactly the time for which the session is seen to be stopped.
  claim every later: Duration {
    @time_paused(later)
      == (old self).time_paused(now)
        + if flowing is none { later.micros() - now.micros() } else { 0 }
  }

  if not @has_news(flowing) { return }
  if not @is_paused() {
    @pauses.push(Pause { session: @session, cause, start: now, relay: @route.relay })
  }

  if flowing is some(route) {
    @route = route
    @pauses[@pauses.size - 1].resumed = Resumption { at: now, relay: route.relay }
  }
}

test "a pause lasts from when traffic stops until it flows again" {
  first = Route { epoch: 0, relay: 0 }
  var watch = Stopwatch(0, first)
  watch.observe(1ms, first, :silence)
  watch.observe(2ms, none, :crash)
  watch.observe(3ms, none, :silence)
  watch.observe(9ms, first.then(1), :silence)
  watch.observe(10ms, first.then(2), :silence)
  watch.observe(11ms, none, :isolation)
  expect watch.pauses.map(pause => (pause.cause, pause.relay, pause.length()))
    == [(:crash, 0, 7ms), (:silence, 1, 0ms), (:isolation, 2, none)]
}
