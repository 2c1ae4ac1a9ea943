// A proof that real endpoints and real relays keep a stream intact, whatever happens between them.
// The command doesn't run this module, but it runs the nodes, and by the same calls.
//
// A Link watches one stream, which may be either direction of any channel. Each of its methods is
// one thing that can happen, at any time. Every packet that was ever sent stays in flight, and may
// arrive any number of times or never, which covers loss, repeats and reordering. The claims on
// Link hold after any sequence of those steps.
import ./channels { Terms }
import ./endpoint { Config, Endpoint, receipt_in, segment_in }
import ./ledger { Ledger, Side, StreamState }
import ./protocol { Capacity, Leg, Packet, Route, SessionId, StreamId, ToEnd }
import ./receiver { Receiver }
import ./relay { Relay }
import ./sender { Sender }
import ./stream { Receipt, Segment }

pub type Link {
  stream: StreamId,
  window: Size,
  sending: Endpoint,
  receiving: Endpoint,
  relays: List<Relay> = [],
  packets: List<Packet> = [],
  written: List<u8> = [],   // All that the sending application has written.
  is_closed: Bool = false,  // Whether it has closed the stream.
  output: List<u8> = [],    // All that the receiving application has read.
  notices: Int = 0,         // How many closing notices it has been given.
}
  claim @sending.session == @stream.session and @sending.side == @stream.sender
  claim @receiving.session == @stream.session and @receiving.side != @stream.sender
  claim @stream.channel < @sending.channels.all.size
  claim @stream.channel < @receiving.channels.all.size

  // Bytes are read once and in order.
  claim @output.size <= @written.size and @output == @written[..@output.size]

  // There's at most one closing notice, and it comes after a close and after the last byte.
  claim @notices == 0 or (@notices == 1 and @is_closed and @output == @written)

  // A sender is never allowed, and never sends, more than a window beyond what has been read.
  claim @sending.sender(@stream.channel).sent
    <= @sending.sender(@stream.channel).limit
    <= @output.size + @window

  // No byte is forgotten before the receiver has it.
  claim @sending.sender(@stream.channel).acknowledged
    <= @receiving.receiver(@stream.channel).received
    <= @sending.sender(@stream.channel).sent

  // The rest say why those hold.
  claim holds_rest(@sending.sender(@stream.channel), @written, @is_closed)
  claim holds_part(@receiving.receiver(@stream.channel), @written, @is_closed)
  claim @receiving.receiver(@stream.channel).window == @window
  claim has_given(@receiving.receiver(@stream.channel), @output.size, @notices)
  claim @output.size + @receiving.receiver(@stream.channel).slots.size
    <= @sending.sender(@stream.channel).sent
  claim every packet in @packets {
    truth(@stream, @sending, @receiving, @written, @is_closed).allows_packet(packet)
  }
  claim every relay in @relays {
    truth(@stream, @sending, @receiving, @written, @is_closed).allows_state(relay.state_of(@stream))
  }

spec fn holds_rest(sender: Sender, written: [u8], is_closed: Bool) -> Bool {
  sender.acknowledged + sender.kept.size == written.size
    and is_closed == (sender.closing is not :open)
    and every i in 0..sender.kept.size { sender.kept[i] == written[sender.acknowledged + i] }
}

spec fn holds_part(receiver: Receiver, written: [u8], is_closed: Bool) -> Bool {
  receiver.consumed + receiver.slots.size <= written.size
    and (if receiver.end is some(end) { is_closed and end == written.size })
    and every i in 0..receiver.slots.size {
      if receiver.slots[i] is some(byte) { byte == written[receiver.consumed + i] }
    }
}

spec fn has_given(receiver: Receiver, bytes: Int, notices: Int) -> Bool {
  receiver.consumed == bytes and notices == if receiver.is_closed { 1 } else { 0 }
}

// How far the stream has really got. A packet or a ledger may lag behind this, but never run ahead.
spec data Truth {
  stream: StreamId,
  written: List<u8>,
  is_closed: Bool,
  sent: Int,
  received: Int,
  limit: Int,
  knows_end: Bool,
}

spec fn truth(
  stream: StreamId,
  sending: Endpoint,
  receiving: Endpoint,
  written: [u8],
  is_closed: Bool,
) -> Truth {
  require stream.channel < sending.channels.all.size
  require stream.channel < receiving.channels.all.size

  receiver = receiving.receiver(stream.channel)
  Truth {
    stream,
    written,
    is_closed,
    sent: sending.sender(stream.channel).sent,
    received: receiver.received,
    limit: receiver.consumed + receiver.window,
    knows_end: receiver.end is not none,
  }
}

spec fn Truth.allows_segment(self, segment: Segment) -> Bool {
  end = segment.start + segment.bytes.size
  end <= @sent
    and end <= @written.size
    and (not segment.is_last or (@is_closed and end == @written.size))
    and every i in 0..segment.bytes.size { segment.bytes[i] == @written[segment.start + i] }
}

spec fn Truth.allows_receipt(self, receipt: Receipt) -> Bool {
  receipt.received <= @received
    and receipt.limit <= @limit
    and (not receipt.knows_end or @knows_end)
}

spec fn Truth.allows_state(self, state: StreamState) -> Bool {
  @allows_receipt(state.receipt)
    and if state.end is some(end) { @is_closed and end == @written.size and end <= @sent }
}

spec fn Truth.allows_message(self, to_sender: Bool, message: ToEnd) -> Bool {
  if to_sender {
    @allows_receipt(receipt_in(message, @stream.sender, @stream.channel))
  } else {
    @allows_segment(segment_in(message, @stream.sender.other(), @stream.channel))
  }
}

spec fn Truth.allows_packet(self, packet: Packet) -> Bool {
  if session_of(packet) != @stream.session { return true }
  match packet {
    :to_end(leg, message) => @allows_message(leg.side == @stream.sender, message)
    :to_relay(leg, :traffic(traffic)) =>
      @allows_message(leg.side != @stream.sender, :traffic(traffic))
    :to_peer(_, _, :offer(offer)) =>
      @allows_state(offer.ledger.state_of(@stream.sender, @stream.channel))
    else => true
  }
}

// The session whose streams the packet may say something about.
fn session_of(packet: Packet) -> SessionId? {
  match packet {
    :to_end(leg, _) | :to_relay(leg, _) => leg.session
    :to_peer(_, _, :offer(offer)) => offer.session
    :to_peer(_, _, _) => none
  }
}

pub fn Link.new(config: Config, stream: StreamId, route: Route, terms: [Terms]) -> Link {
  require stream.channel < terms.size

  leg = Leg { session: stream.session, side: stream.sender, route }
  Link {
    stream,
    window: terms[stream.channel].window,
    sending: Endpoint(config, leg, terms),
    receiving: Endpoint(config, Leg { ..leg, side: leg.side.other() }, terms),
  }
}

pub fn Link.write(edit self, sender: Side, channel: Size, bytes: [u8]) {
  if sender != @stream.sender { return @receiving.write(channel, bytes) }
  @sending.write(channel, bytes)
  if channel == @stream.channel { @written.extend(bytes) }
}

pub fn Link.close(edit self, sender: Side, channel: Size) {
  if sender != @stream.sender { return @receiving.close(channel) }
  @sending.close(channel)
  if channel == @stream.channel { @is_closed = true }
}

pub fn Link.read(edit self, now: Duration, sender: Side, channel: Size) {
  if sender != @stream.sender {
    _ = @sending.read(now, channel)
    return
  }

  delivery = @receiving.read(now, channel)
  if channel != @stream.channel { return }
  @output.extend(delivery.bytes)
  if delivery.closes { @notices += 1 }
}

pub fn Link.tick_sending(edit self, now: Duration) { @sending.tick(now, edit @packets) }

pub fn Link.tick_receiving(edit self, now: Duration) { @receiving.tick(now, edit @packets) }

pub fn Link.deliver_to_end(edit self, now: Duration, index: Size) {
  :to_end(leg, message) = @packets[index] else return
  if leg.session != @stream.session { return }
  if leg.side == @stream.sender {
    @sending.receive(now, leg.route, message, edit @packets)
  } else {
    @receiving.receive(now, leg.route, message, edit @packets)
  }
}

// The packet needn't even reach the relay that it was meant for.
pub fn Link.deliver_to_relay(edit self, now: Duration, index: Size, relay: Size) {
  match @packets[index] {
    :to_relay(leg, message) => @relays[relay].receive(now, leg, message, edit @packets)
    :to_peer(from, _, message) =>
      @relays[relay].receive_from_peer(now, from, message, edit @packets)
    :to_end(_, _) => {}
  }
}

// The relays carry other sessions too, whose packets may say anything at all.
pub fn Link.send_for_others(edit self, packet: Packet) {
  if session_of(packet) != @stream.session { @packets.push(packet) }
}

pub fn Link.add_relay(edit self, config: Config, capacity: Capacity?) {
  @relays.push(Relay(@relays.size, config.relay_count, config.timing, capacity))
}

pub fn Link.open(edit self, relay: Size, session: SessionId, route: Route, channel_count: Size) {
  @relays[relay].adopt(0s, session, route, Ledger(channel_count))
}

pub fn Link.tick_relay(edit self, now: Duration, relay: Size) {
  @relays[relay].tick(now, edit @packets)
}

pub fn Link.set_draining(edit self, relay: Size, is_draining: Bool) {
  @relays[relay].set_draining(is_draining)
}

pub fn Link.set_capacity(edit self, relay: Size, capacity: Capacity) {
  @relays[relay].set_capacity(capacity)
}

pub fn Link.crash(edit self, relay: Size) { @relays[relay] = @relays[relay].restarted() }
