// A relay's record of a session's channels. It holds no bytes, and it's what one relay hands to the
// next. It may lag behind the endpoints, but it never runs ahead of them.
import ./stream { Receipt, Segment }

// An end of a session. A stream is known by the side that sends it.
pub table Side | direction: Str {
  client       | "up"
  host         | "down"
}

pub fn Side.other(self) -> Side {
  if self is :client { :host } else { :client }
}

pub data StreamState {
  receipt: Receipt = Receipt {},  // The best of the receipts that have passed.
  end: Size? = none,              // The stream's size, if its closing notice has passed.
}

pub fn StreamState.note_segment(edit self, segment: Segment) {
  if segment.is_last { @end = segment.end() }
}

pub fn StreamState.note_receipt(edit self, receipt: Receipt) {
  @receipt = Receipt {
    received: max(@receipt.received, receipt.received),
    limit: max(@receipt.limit, receipt.limit),
    knows_end: @receipt.knows_end or receipt.knows_end,
  }
}

spec fn after_receipt(state: StreamState, receipt: Receipt) -> StreamState {
  var next = state
  next.note_receipt(receipt)
  next
}

// Both lists are in the order of the channels.
pub fn note_receipts(edit states: List<StreamState>, receipts: [Receipt]) {
  claim states.size == old states.size and receipts.size <= states.size
  claim every i, state in states {
    state == after_receipt((old states)[i], receipts.get(i) else Receipt {})
  }

  for channel, receipt in receipts { states[channel].note_receipt(receipt) }
}

pub fn StreamState.closing_notice(self) -> Segment? {
  Segment { start: try @end, bytes: [], is_last: true }
}

pub data Ledger { up: List<StreamState>, down: List<StreamState> }

// A ledger that knows nothing yet, and so grants nothing.
pub fn Ledger.new(channel_count: Size) -> Ledger {
  blank = List.filled(channel_count, StreamState {})
  Ledger { up: blank, down: blank }
}

// The streams that one side sends, in the order of their channels.
pub fn Ledger.sent_by(self, side: Side) -> edit List<StreamState> {
  if side is :client { @up } else { @down }
}

// What it says of one stream.
pub spec fn Ledger.state_of(self, sender: Side, channel: Int) -> StreamState {
  (if sender is :client { @up } else { @down }).get(channel) else StreamState {}
}
