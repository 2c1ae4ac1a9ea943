// A proof that a real Sender and a real Receiver keep a stream intact, whatever happens between
// them. The command doesn't run this module.
//
// Each method of Link is one thing that can happen. All that was ever sent stays in flight, and may
// arrive at any time, any number of times or never, which covers loss, repeats, reordering and
// crashed relays. The claims on Link hold after any sequence of those steps.
import ./ledger { StreamState }
import ./receiver { Receiver }
import ./sender { Sender }
import ./stream { Receipt, Segment }

pub type Link {
  sender: Sender,
  receiver: Receiver,
  written: List<u8> = [],   // All that the sending application has written.
  is_closed: Bool = false,  // Whether it has closed the stream.
  output: List<u8> = [],    // All that the receiving application has read.
  notices: Int = 0,         // How many closing notices it has been given.
  segments: List<Segment> = [],
  receipts: List<Receipt> = [],
  states: List<StreamState> = [],  // Every relay's record of the stream, however stale.
}
  // Bytes are read once and in order.
  claim @output.size <= @written.size and @output == @written[..@output.size]

  // There's at most one closing notice, and it comes after a close and after the last byte.
  claim @notices == 0 or (@notices == 1 and @is_closed and @output == @written)

  // A sender is never allowed, and never sends, more than a window beyond what has been read.
  claim @sender.sent <= @sender.limit <= @output.size + @receiver.window

  // No byte is forgotten before the receiver has it.
  claim @sender.acknowledged <= @receiver.received <= @sender.sent

  // The rest say why those hold.
  claim holds_rest(@sender, @written) and @is_closed == (@sender.closing is not :open)
  claim holds_part(@receiver, @written) and @receiver.consumed == @output.size
  claim @receiver.consumed + @receiver.slots.size <= @sender.sent
  claim if @receiver.end is some(end) { @is_closed and end == @written.size }
  claim @notices == if @receiver.is_closed { 1 } else { 0 }
  claim every segment in @segments {
    segment.end() <= @sender.sent and is_part(segment, @written, @is_closed)
  }
  claim every receipt in @receipts { is_earned(receipt, @receiver) }
  claim every state in @states {
    is_earned(state.receipt, @receiver)
      and if state.end is some(end) { @is_closed and end == @written.size and end <= @sender.sent }
  }

spec fn holds_rest(sender: Sender, written: [u8]) -> Bool {
  sender.acknowledged + sender.kept.size == written.size
    and every i in 0..sender.kept.size { sender.kept[i] == written[sender.acknowledged + i] }
}

spec fn holds_part(receiver: Receiver, written: [u8]) -> Bool {
  receiver.consumed + receiver.slots.size <= written.size and every i in 0..receiver.slots.size {
    if receiver.slots[i] is some(byte) { byte == written[receiver.consumed + i] }
  }
}

spec fn is_part(segment: Segment, written: [u8], is_closed: Bool) -> Bool {
  segment.end() <= written.size
    and (not segment.is_last or (is_closed and segment.end() == written.size))
    and every i in 0..segment.bytes.size { segment.bytes[i] == written[segment.start + i] }
}

spec fn is_earned(receipt: Receipt, receiver: Receiver) -> Bool {
  receipt.received <= receiver.received
    and receipt.limit <= receiver.consumed + receiver.window
    and (not receipt.knows_end or receiver.end is not none)
}

pub fn Link.new(window: Size) -> Link {
  Link { sender: Sender(window), receiver: Receiver(window) }
}

pub fn Link.write(edit self, bytes: [u8]) {
  require not @is_closed

  @sender.write(bytes)
  @written.extend(bytes)
}

pub fn Link.close(edit self) {
  @sender.close()
  @is_closed = true
}

pub fn Link.send(edit self, max_bytes: Size) {
  if @sender.is_ready() { @segments.push(@sender.send(max_bytes)) }
}

pub fn Link.rewind(edit self) { @sender.rewind() }

pub fn Link.deliver_segment(edit self, index: Size) {
  require index < @segments.size

  @receiver.accept(@segments[index])
}

pub fn Link.send_receipt(edit self) { @receipts.push(@receiver.receipt()) }

pub fn Link.deliver_receipt(edit self, index: Size) {
  require index < @receipts.size

  @sender.acknowledge(@receipts[index])
}

pub fn Link.read(edit self) {
  delivery = @receiver.read()
  @output.extend(delivery.bytes)
  if delivery.closes { @notices += 1 }
}

// A relay takes the session in after a crash, and knows nothing of it.
pub fn Link.start_blank(edit self) { @states.push(StreamState {}) }

pub fn Link.hand_over(edit self, relay: Size) {
  require relay < @states.size

  @states.push(@states[relay])
}

pub fn Link.forward_segment(edit self, relay: Size, index: Size) {
  require relay < @states.size, index < @segments.size

  @states[relay].note_segment(@segments[index])
}

pub fn Link.forward_receipt(edit self, relay: Size, index: Size) {
  require relay < @states.size, index < @receipts.size

  @states[relay].note_receipt(@receipts[index])
}

// A relay tells the two ends what it knows, so that they can resume.
pub fn Link.resume(edit self, relay: Size) {
  require relay < @states.size

  @receipts.push(@states[relay].receipt)
  if @states[relay].closing_notice() is some(notice) { @segments.push(notice) }
}
