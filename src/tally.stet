// Compares what was sent on one stream with what was received. It watches the applications and the
// wire from outside, and shares no logic with the nodes that it judges.
import ./protocol { Route }
import ./receiver { Delivery }
import ./stream { Segment }
import ./trimmer { Trimmer }

pub table Fault | text: Str {
  wrong_bytes   | "the bytes received aren't those sent"
  wrong_notice  | "a closing notice came early, twice or without a close"
  over_limit    | "the sender was allowed more than the window"
  bulk_first    | "bulk was sent before waiting keystrokes"
}

// How things stood when the reading application was given a closing notice.
spec data Notice { bytes_read: Int, was_closed: Bool }

pub type Tally {
  pub readonly window: Size,
  // The script has sent this much, though some may not be written yet.
  pub readonly sent: Size = 0,
  pub readonly received: Size = 0,
  pub readonly resent: Int = 0,
  pub readonly peak_unread: Int = 0,  // The most bytes that were ever transmitted and not read.
  pub readonly is_closed: Bool = false,
  pub readonly notice_at: Duration? = none,
  pub readonly fault: Fault? = none,  // The first that was seen.
  unread: Deque<u8> = Deque(),
  trimmer: Trimmer = Trimmer(),
  transmitted: Int = 0,  // The furthest offset that has been on the wire.
  latest_route: Route? = none,
  transmitted_on_route: Int = 0,
  all_written: ProofOnly<List<u8>> = proof_only([]),
  all_read: ProofOnly<List<u8>> = proof_only([]),
  all_notices: ProofOnly<List<Notice>> = proof_only([]),
}
  // Unless a fault is reported, what was read is exactly the start of what was written.
  claim if @fault is none {
    @all_read.size == @received
      and @all_written.size == @received + @unread.size
      and (every i in 0..@received { @all_read[i] == @all_written[i] })
      and (every i in 0..@unread.size { @unread[i] == @all_written[@received + i] })
  }

  // Unless a fault is reported, there's at most one notice. It followed a close, and no byte
  // followed it.
  claim if @fault is none {
    @all_notices
      == if @notice_at is none { [] } else { [Notice { bytes_read: @received, was_closed: true }] }
  }

  claim if @fault is none and @notice_at is not none { @is_closed }

  // A fault is never forgotten.
  claim every method {
    if old @fault is not none { @fault == old @fault }
  }

pub fn Tally.new(window: Size) -> Tally { Tally { window } }

pub fn Tally.note_send(edit self, size: Size) { @sent += size }

pub fn Tally.note_close(edit self) { @is_closed = true }

// Records the bytes that the application hands to its endpoint.
pub fn Tally.note_write(edit self, bytes: [u8]) {
  claim @all_written == old @all_written + bytes

  for byte in bytes { @unread.push_back(byte) }
  @all_written = proof_only(@all_written + bytes)
}

pub fn Tally.note_delivery(edit self, now: Duration, delivery: Delivery) {
  claim @all_read == old @all_read + delivery.bytes
  claim @all_notices.size == old @all_notices.size + if delivery.closes { 1 } else { 0 }

  // A delivery that's right is never taken for a fault.
  claim if old @fault is none
      and (old @all_notices).is_empty()
      and @all_read.is_prefix_of(@all_written)
      and (not delivery.closes or (@is_closed and @all_read.size == @sent)) {
    @fault is none
  }

  @trimmer.trim(edit @unread)
  for byte in delivery.bytes {
    if @unread.pop_front() != byte { note_fault(edit @fault, :wrong_bytes) }
  }

  @received += delivery.bytes.size
  @all_read = proof_only(@all_read + delivery.bytes)
  follows_notice = @notice_at is not none and (delivery.closes or not delivery.bytes.is_empty())
  is_early = delivery.closes and (not @is_closed or @received != @sent)
  if follows_notice or is_early { note_fault(edit @fault, :wrong_notice) }
  if delivery.closes {
    @notice_at = now
    @all_notices =
      proof_only(@all_notices + [Notice { bytes_read: @all_read.size, was_closed: @is_closed }])
  }
}

// Checks the offset up to which the sender believes that it may send.
pub fn Tally.note_limit(edit self, limit: Int) {
  claim (@fault is none) == (old @fault is none and limit <= @received + @window)

  if limit > @received + @window { note_fault(edit @fault, :over_limit) }
}

pub fn Tally.note_segment(edit self, route: Route, segment: Segment) {
  @note_limit(segment.end())
  @resent += max(min(segment.end(), @transmitted) - segment.start, 0)
  @transmitted = max(@transmitted, segment.end())
  @transmitted_on_route = max(@transmitted_on(route), segment.end())
  @latest_route = route
  @peak_unread = max(@peak_unread, @transmitted - @received)
}

// Checks a stream of keystrokes when its endpoint sends bulk. Each that's within the sender's limit
// must have been acknowledged, or else sent on the same route.
pub fn Tally.note_bulk(edit self, route: Route, acknowledged: Size, limit: Size) {
  if max(acknowledged, @transmitted_on(route)) < min(@sent, limit) {
    note_fault(edit @fault, :bulk_first)
  }
}

fn Tally.transmitted_on(self, route: Route) -> Int {
  if @latest_route == route { @transmitted_on_route } else { 0 }
}

// Only the first fault is kept. This can't be a method, since Tally's claims don't hold in the
// middle of a delivery.
fn note_fault(edit first: Fault?, fault: Fault) { first = first else fault }

// How many bytes and closing notices are still to come.
pub fn Tally.outstanding(self) -> Int {
  @sent - @received + if @is_closed and @notice_at is none { 1 } else { 0 }
}

pub fn Tally.is_intact(self) -> Bool {
  claim if result { @all_read == @all_written and @all_read.size == @sent }
  claim if result { @is_closed == (@notice_at is not none) }

  // A closed stream had one notice, after its close and its last byte. An open one had none.
  claim if result {
    @all_notices == if @is_closed { [Notice { bytes_read: @sent, was_closed: true }] } else { [] }
  }

  @fault is none
    and @unread.is_empty()
    and @received == @sent
    and @is_closed == (@notice_at is not none)
}
