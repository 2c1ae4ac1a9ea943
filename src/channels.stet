// The channels of one endpoint: which of them sends next, and when each resends.
import ./receiver { Receiver }
import ./sender { Sender }
import ./stream { Receipt, Segment }

pub type Kind = keys | bulk

// What both endpoints have agreed on. The window limits the unread bytes in each direction.
pub data Terms { kind: Kind, window: Size }

// A segment, and the index of its channel.
pub data Chunk { channel: Size, segment: Segment }

pub data Channel {
  kind: Kind,
  sender: Sender,
  receiver: Receiver,
  last_turn: Int = 0,
  waiting_since: Duration = 0s,  // When the sender last had no receipt to wait for, or got one.
}

pub type Channels { pub all: List<Channel>, turns: Int = 0, receipts_came_at: Duration = 0s }

pub fn Channels.new(terms: [Terms]) -> Channels {
  Channels {
    all: terms.map(each => Channel {
      kind: each.kind,
      sender: Sender(each.window),
      receiver: Receiver(each.window),
    }),
  }
}

// Whether no keys channel has anything that it could send now.
pub spec fn Channels.has_sent_its_keys(self) -> Bool {
  every channel in @all { channel.kind is :bulk or not channel.sender.is_ready() }
}

// Whether it has learned nothing since `before` but a receipt for the stream that it sends, and a
// segment of the one that it receives.
pub spec fn Channel.follows(self, before: Channel, receipt: Receipt, segment: Segment) -> Bool {
  @kind == before.kind
    and @sender.follows(before.sender, receipt)
    and @receiver.follows(before.receiver, segment)
}

// Whether it has done nothing since `before` but send and rewind.
pub spec fn Channel.has_only_sent(self, before: Channel) -> Bool {
  @kind == before.kind
    and identical(@receiver, before.receiver)
    and @sender.follows(before.sender, Receipt {})
}

// Sends from the channel whose turn it is, or returns none if no channel is ready.
pub fn Channels.send(edit self, max_bytes: Size) -> Chunk? {
  // Bulk is never sent while a keystroke could be.
  claim if result is some(chunk) and (old @all)[chunk.channel].kind is :bulk {
    (old self).has_sent_its_keys()
  }

  // A channel that's blocked doesn't hold up the others.
  claim if result is none {
    every channel in old @all { not channel.sender.is_ready() }
  }

  claim @all.size == old @all.size
  claim every i in 0..@all.size { result?.channel == i or identical(@all[i], (old @all)[i]) }
  claim if result is some(chunk) {
    chunk.channel < @all.size
      and (old @all)[chunk.channel].sender.is_ready()
      and @all[chunk.channel].has_only_sent((old @all)[chunk.channel])
      and @all[chunk.channel].sender.has_sent(chunk.segment)
      and chunk.segment.start == (old @all)[chunk.channel].sender.next
      and chunk.segment.start + chunk.segment.bytes.size == @all[chunk.channel].sender.next
      and chunk.segment.bytes.size <= max_bytes
  }

  index = try (@next_in_turn(:keys) else @next_in_turn(:bulk))
  @turns += 1
  edit channel = @all[index]
  channel.last_turn = @turns
  Chunk { channel: index, segment: channel.sender.send(max_bytes) }
}

// Of the ready channels of one kind, finds the one whose last turn was longest ago.
fn Channels.next_in_turn(self, kind: Kind) -> Size? {
  claim match result {
    some(index) => index < @all.size and @all[index].kind == kind
    none => every channel in @all { channel.kind != kind or not channel.sender.is_ready() }
  }

  var found: Size? = none
  for index, channel in @all {
    if channel.kind != kind or not channel.sender.is_ready() { continue }
    if found is some(best) and @all[best].last_turn <= channel.last_turn { continue }
    found = index
  }

  found
}

// Whether each keystroke that may be sent has gone, and some have yet to be acknowledged.
pub fn Channels.awaits_keys(self) -> Bool {
  // Keystrokes that are only waiting for room in their window don't count.
  claim if result {
    any channel in @all {
      channel.kind is :keys
        and (channel.sender.acknowledged < channel.sender.sent or channel.sender.closing is :sent)
    }
  }

  @next_in_turn(:keys) is none
    and @all.any(channel => channel.kind is :keys and channel.sender.awaits_receipt())
}

pub fn Channels.sent(self) -> List<Size> { @all.map(channel => channel.sender.sent) }

pub fn Channels.receipts(self) -> List<Receipt> { @all.map(channel => channel.receiver.receipt()) }

pub fn Channels.acknowledge(edit self, now: Duration, receipts: [Receipt]) {
  require receipts.size == @all.size
  claim @all.size == old @all.size
  claim every i, after in @all {
    before = (old @all)[i]
    after.kind == before.kind
      and identical(after.receiver, before.receiver)
      and after.sender.follows(before.sender, receipts[i])
      and after.sender.next == max(before.sender.next, receipts[i].received)
  }

  @receipts_came_at = now
  for index, receipt in receipts {
    edit channel = @all[index]
    if receipt.received > channel.sender.acknowledged { channel.waiting_since = now }
    channel.sender.acknowledge(receipt)
  }
}

// Rewinds each channel that has waited `timeout`, and then had a receipt that showed no progress.
// Waiting alone isn't enough, since the route may be dead. Call it before each round of sends.
pub fn Channels.rewind_overdue(edit self, now: Duration, timeout: Duration) {
  claim @all.size == old @all.size
  claim every i, after in @all {
    after.has_only_sent((old @all)[i]) and after.sender.next <= (old @all)[i].sender.next
  }

  for edit channel in @all {
    if @receipts_came_at - channel.waiting_since >= timeout { channel.sender.rewind() }
    if not channel.sender.awaits_receipt() { channel.waiting_since = now }
  }
}

pub fn Channels.rewind_keys(edit self) {
  claim @all.size == old @all.size
  claim every i, after in @all {
    before = (old @all)[i]
    after.has_only_sent(before)
      and after.sender.next
        == if after.kind is :keys { after.sender.acknowledged } else { before.sender.next }
  }

  for edit channel in @all {
    if channel.kind is :keys { channel.sender.rewind() }
  }
}

pub fn Channels.rewind_all(edit self) {
  claim @all.size == old @all.size
  claim every channel in @all { channel.sender.next == channel.sender.acknowledged }
  claim every i, after in @all { after.has_only_sent((old @all)[i]) }

  for edit channel in @all { channel.sender.rewind() }
}
