// The sending end of a stream. It keeps each byte until the receiver has acknowledged it, so that
// relays needn't keep any.
import ./stream { Receipt, Segment }
import ./trimmer { Trimmer }

// How far the closing notice has got.
pub type Closing = open | waiting | sent | acknowledged

pub type Sender {
  pub readonly limit: Size,  // The greatest limit that the receiver has granted.
  pub readonly acknowledged: Size = 0,
  pub readonly next: Size = 0,             // Where the next segment starts. A rewind moves it back.
  pub readonly sent: Size = 0,             // The furthest that `next` has ever been.
  pub readonly kept: Deque<u8> = Deque(),  // The bytes from `acknowledged` on.
  pub readonly closing: Closing = :open,
  trimmer: Trimmer = Trimmer(),
}
  claim @acknowledged <= @next <= @sent <= @acknowledged + @kept.size
  claim @sent <= @limit

pub fn Sender.new(window: Size) -> Sender { Sender { limit: window } }

pub fn Sender.written(self) -> Int { @acknowledged + @kept.size }

pub fn Sender.unsent(self) -> Int { @written() - @sent }

pub fn Sender.write(edit self, bytes: [u8]) {
  require @closing is :open
  claim @kept.items() == old @kept.items() + bytes

  for byte in bytes { @kept.push_back(byte) }
}

pub fn Sender.close(edit self) {
  if @closing is :open { @closing = :waiting }
}

// Whether it still has the same stream to send as `before`, and has learned nothing since but what
// `receipt` says. It may have sent or rewound meanwhile.
pub spec fn Sender.follows(self, before: Sender, receipt: Receipt) -> Bool {
  @limit == max(before.limit, receipt.limit)
    and @acknowledged == max(before.acknowledged, receipt.received)
    and @sent >= before.sent
    and (@closing is :open) == (before.closing is :open)
    and @acknowledged + @kept.size == before.acknowledged + before.kept.size
    and every i in 0..@kept.size {
      @kept[i] == before.kept[@acknowledged - before.acknowledged + i]
    }
}

// Whether the segment is a true piece of what it has sent and still keeps.
pub spec fn Sender.has_sent(self, segment: Segment) -> Bool {
  end = segment.start + segment.bytes.size
  @acknowledged <= segment.start
    and end <= @sent
    and end <= @acknowledged + @kept.size
    and (not segment.is_last or (@closing is not :open and end == @acknowledged + @kept.size))
    and every i in 0..segment.bytes.size {
      segment.bytes[i] == @kept[segment.start - @acknowledged + i]
    }
}

// Whether there's something to send now. A closing notice needs no allowance.
pub fn Sender.is_ready(self) -> Bool {
  @next < min(@written(), @limit) or (@next == @written() and @closing is :waiting)
}

// Whether something has been sent since the last rewind, and not acknowledged.
pub fn Sender.awaits_receipt(self) -> Bool { @acknowledged < @next or @closing is :sent }

pub fn Sender.send(edit self, max_bytes: Size) -> Segment {
  require @is_ready()
  claim @follows(old self, Receipt {}) and @has_sent(result)
  claim result.start == old @next and result.start + result.bytes.size == @next
  claim result.bytes.size <= max_bytes

  start = @next
  end = min(start + max_bytes, min(@written(), @limit))
  bytes = List.filled_by(end - start, i => @kept[start - @acknowledged + i])
  is_last = end == @written() and @closing is :waiting
  if is_last { @closing = :sent }
  @next = end
  @sent = max(@sent, end)
  Segment { start, bytes, is_last }
}

pub fn Sender.acknowledge(edit self, receipt: Receipt) {
  require receipt.received <= @sent
  require not (receipt.knows_end and @closing is :open)
  claim @follows(old self, receipt)
  claim @next == max(old @next, receipt.received)

  @trimmer.trim(edit @kept)
  for _ in @acknowledged..receipt.received { @kept.pop_front() }
  @acknowledged = max(@acknowledged, receipt.received)
  @next = max(@next, receipt.received)
  @limit = max(@limit, receipt.limit)
  if receipt.knows_end { @closing = :acknowledged }
}

// Takes all that isn't acknowledged as lost, so that it's sent again.
pub fn Sender.rewind(edit self) {
  @next = @acknowledged
  if @closing is :sent { @closing = :waiting }
}
