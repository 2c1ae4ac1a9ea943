// The rules that a client or a host follows. Like a relay, it's given the time and its packets, and
// adds those that it sends to `out`. Besides its channels, it keeps three timers:
// - Its heartbeat sends receipts, so that the other end always has something to hear.
// - A lull begins when it has heard nothing for a timeout. Bulk then waits for keystrokes.
// - A client's search begins when that has grown to a silence, of four timeouts.
import ./channels { Channels, Kind, Terms }
import ./ledger { Ledger, Side }
import ./protocol { Leg, Packet, Route, SessionId, Timing, ToEnd, ToRelay, Traffic }
import ./receiver { Delivery, Receiver }
import ./search { Search }
import ./sender { Sender }
import ./stream { Receipt, Segment }

const max_segment_bytes = 1200

pub data Config {
  timing: Timing,
  rate: Size,  // How many bytes an endpoint may send in one tick.
  relay_count: Size,
}

pub type Endpoint {
  pub readonly config: Config,
  pub readonly session: SessionId,
  pub readonly side: Side,
  pub readonly route: Route,
  pub readonly is_paused: Bool = false,
  pub readonly channels: Channels,
  heartbeat_due_at: Duration = 0s,  // News for the other end or the relay brings this forward.
  pub readonly lull_at: Duration,
  pub readonly search: Search,
}
  claim every method {
    @session == old @session and @side == old @side and @channels.all.size == old @channels.all.size
  }

  claim every method { @config == old @config }

  // Only a relay's message stops it, starts it or changes its route.
  claim every method except [receive, pause, resume] {
    @is_paused == old @is_paused and @route == old @route
  }

  // A channel of keystrokes never comes to be treated as bulk, nor the reverse.
  claim every method {
    every i, channel in @channels.all { (old @channels.all).get(i)?.kind == channel.kind }
  }

pub fn Endpoint.new(config: Config, leg: Leg, terms: [Terms]) -> Endpoint {
  claim every i, agreed in terms { result.channels.all.get(i)?.kind == agreed.kind }

  Endpoint {
    config,
    session: leg.session,
    side: leg.side,
    route: leg.route,
    channels: Channels(terms),
    lull_at: config.timing.lull(),
    search: Search(config.timing),
  }
}

pub fn Endpoint.sender(self, channel: Size) -> read Sender {
  require channel < @channels.all.size

  @channels.all[channel].sender
}

pub fn Endpoint.receiver(self, channel: Size) -> read Receiver {
  require channel < @channels.all.size

  @channels.all[channel].receiver
}

pub fn Endpoint.write(edit self, channel: Size, bytes: [u8]) {
  @channels.all[channel].sender.write(bytes)
}

pub fn Endpoint.close(edit self, channel: Size) { @channels.all[channel].sender.close() }

pub fn Endpoint.read(edit self, now: Duration, channel: Size) -> Delivery {
  delivery = @channels.all[channel].receiver.read()
  if not delivery.bytes.is_empty() { @heartbeat_due_at = now }
  delivery
}

// What a message tells the end on `side` about the stream that it sends on a channel.
pub spec fn receipt_in(message: ToEnd, side: Side, channel: Int) -> Receipt {
  match message {
    :traffic(:receipts(receipts)) => receipts.get(channel) else Receipt {}
    :resume(ledger) => ledger.state_of(side, channel).receipt
    else => Receipt {}
  }
}

// What it tells that end about the stream that it receives on the channel.
pub spec fn segment_in(message: ToEnd, side: Side, channel: Int) -> Segment {
  nothing = Segment { start: 0, bytes: [] }
  match message {
    :traffic(:chunk(chunk)) if chunk.channel == channel => chunk.segment
    :resume(ledger) => ledger.state_of(side.other(), channel).closing_notice() else nothing
    else => nothing
  }
}

pub fn Endpoint.receive(
  edit self,
  now: Duration,
  route: Route,
  message: ToEnd,
  edit out: List<Packet>,
) {
  // Each channel learns just what the message says of it. So a `resume` leaves a sender with the
  // limit that it had, or else the one in the ledger for its own stream.
  claim if message is :resume(_) and route <= old @route {
    identical(self, old self)
  } else {
    every i, channel in @channels.all {
      channel.follows(
        (old @channels.all)[i],
        receipt_in(message, @side, i),
        segment_in(message, @side, i),
      )
    }
  }

  // It follows the latest route that it has heard of. A `pause` stops it, and only a `resume` on a
  // later route starts it again, from the first byte that isn't acknowledged. Its keystrokes also
  // start again from there when traffic ends a lull.
  spec ends_lull = message is :traffic(_) and route == old @route and (old self).is_in_lull(now)
  claim match message {
    :pause if route >= old @route => @route == route and @is_paused
    :resume(_) if route > old @route => @route == route
      and not @is_paused
      and every channel in @channels.all { channel.sender.next == channel.sender.acknowledged }
    else => @route == old @route
      and @is_paused == old @is_paused
      and every i, channel in @channels.all {
        channel.sender.next
          == if ends_lull and channel.kind is :keys {
            channel.sender.acknowledged
          } else {
            max((old @channels.all)[i].sender.next, channel.sender.acknowledged)
          }
      }
  }

  claim out == old out or out == old out + [@packet(route, :superseded)]

  match message {
    :traffic(traffic) => {
      if route == @route {
        if @is_in_lull(now) { @channels.rewind_keys() }
        @note_heard(now)
      }

      @accept(now, traffic)  // Offsets mean the same on every route, so it's good whatever its own.
    }
    :pause | :resume(_) if route < @route => out.push(@packet(route, :superseded))
    :pause => @pause(now, route)
    :resume(ledger) => if route > @route { @resume(now, route, ledger) }
  }
}

fn Endpoint.accept(edit self, now: Duration, traffic: Traffic) {
  match traffic {
    :chunk(chunk) => {
      @channels.all[chunk.channel].receiver.accept(chunk.segment)
      @heartbeat_due_at = now
    }
    :receipts(receipts) => @channels.acknowledge(now, receipts)
  }
}

// It takes up the route too, or a `resume` that this pause has overtaken would undo it.
fn Endpoint.pause(edit self, now: Duration, route: Route) {
  @route = route
  @is_paused = true
  @heartbeat_due_at = now
}

fn Endpoint.resume(edit self, now: Duration, route: Route, ledger: Ledger) {
  claim @lull_at == now + @config.timing.lull()

  // Whatever the old route may have swallowed is waiting to be sent again.
  claim every channel in @channels.all { channel.sender.next == channel.sender.acknowledged }
  claim every i, channel in @channels.all {
    channel.follows(
      (old @channels.all)[i],
      receipt_in(:resume(ledger), @side, i),
      segment_in(:resume(ledger), @side, i),
    )
  }

  @route = route
  @is_paused = false
  @heartbeat_due_at = now
  @note_heard(now)
  for index, state in ledger.sent_by(@side.other()) {
    if state.closing_notice() is some(notice) { @channels.all[index].receiver.accept(notice) }
  }

  @channels.acknowledge(now, ledger.sent_by(@side).map(state => state.receipt))
  @channels.rewind_all()
}

// Whether the packet comes from this end, and any traffic in it is true of its own channels.
pub spec fn Endpoint.vouches_for(self, packet: Packet) -> Bool {
  :to_relay(leg, message) = packet else return false
  leg.session == @session and leg.side == @side and match message {
    :traffic(:chunk(chunk)) => leg.route == @route
      and chunk.channel < @channels.all.size
      and @channels.all[chunk.channel].sender.has_sent(chunk.segment)
    :traffic(:receipts(receipts)) => receipts.size == @channels.all.size
      and every i, receipt in receipts { receipt == @channels.all[i].receiver.receipt() }
    else => true
  }
}

pub spec fn Endpoint.is_sending(self, kind: Kind, packet: Packet) -> Bool {
  packet.chunk() is some(chunk) and @channels.all.get(chunk.channel)?.kind == kind
}

// Whether any bulk in `out[from..]` comes after all the keystrokes there, and leaves none waiting.
pub spec fn Endpoint.puts_keys_first(self, out: [Packet], from: Size) -> Bool {
  every i in from..out.size {
    if @is_sending(:bulk, out[i]) {
      @channels.has_sent_its_keys()
        and every later in i..out.size { not @is_sending(:keys, out[later]) }
    }
  }
}

// Whether there's bulk in `out[from..]` only if each keystroke that was sent is acknowledged.
pub spec fn Endpoint.sends_no_bulk_past_keys(self, out: [Packet], from: Size) -> Bool {
  every i in from..out.size {
    if @is_sending(:bulk, out[i]) {
      every channel in @channels.all {
        channel.kind is :bulk or channel.sender.next == channel.sender.acknowledged
      }
    }
  }
}

// Whether each byte that a sender has passed since `before` is in `out[from..]`.
pub spec fn Endpoint.skips_nothing(self, before: Channels, out: [Packet], from: Size) -> Bool {
  @channels.all.size == before.all.size and every channel in 0..before.all.size {
    every offset in before.all[channel].sender.next..@channels.all[channel].sender.next {
      any i in from..out.size { out[i].carries(@route, channel, offset) }
    }
  }
}

spec fn bytes_in(packets: [Packet]) -> Int {
  packets.sum(packet => packet.chunk()?.segment.bytes.size else 0)
}

pub fn Endpoint.tick(edit self, now: Duration, edit out: List<Packet>) {
  claim every i, channel in @channels.all { channel.has_only_sent((old @channels.all)[i]) }
  claim (old out).is_prefix_of(out)
  claim every i in old out.size..out.size { @vouches_for(out[i]) }

  // A paused end sends no chunk.
  claim if @is_paused {
    every i in old out.size..out.size { out[i].chunk() is none }
  }

  // Any other sends its whole rate or all that it can, with keystrokes before bulk. But in a lull,
  // bulk waits for them to be acknowledged.
  claim @is_paused
    or bytes_in(out[old out.size..]) == @config.rate
    or @holds_bulk(now)
    or every channel in @channels.all { not channel.sender.is_ready() }
  claim @puts_keys_first(out, old out.size)
  claim if @is_in_lull(now) { @sends_no_bulk_past_keys(out, old out.size) }
  claim @skips_nothing(old @channels, out, old out.size)

  // It sends at most one join, for a later epoch than any that it has followed or asked for.
  claim @search.asked_epoch >= old @search.asked_epoch
  claim every i in old out.size..out.size {
    if out[i].join() is some(route) {
      route.epoch == @search.asked_epoch
        and route.epoch > max(old @search.asked_epoch, @route.epoch)
        and every earlier in old out.size..i { out[earlier].join() is none }
    }
  }

  if now >= @heartbeat_due_at { @send_heartbeat(now, edit out) }

  // Only the client looks for a relay, so that the two ends don't pull different ways.
  if @side is :client and @search.is_due(now) { @ask_to_join(now, edit out) }

  if not @is_paused {
    @channels.rewind_overdue(now, @config.timing.timeout)
    @send_chunks(now, edit out)
  }
}

fn Endpoint.send_heartbeat(edit self, now: Duration, edit out: List<Packet>) {
  out.push(@packet(@route, :traffic(:receipts(@channels.receipts()))))
  if @is_paused { out.push(@packet(@route, :paused(@channels.sent()))) }
  @heartbeat_due_at = now + @config.timing.heartbeat()
}

// The endpoint stays on its route until a relay takes it, since the silence may only be bad luck.
fn Endpoint.ask_to_join(edit self, now: Duration, edit out: List<Packet>) {
  route = @search.next_route(now, @config.timing, @session, @route, @config.relay_count)
  out.push(@packet(route, :join(@channels.all.size)))
}

fn Endpoint.send_chunks(edit self, now: Duration, edit out: List<Packet>) {
  claim every i, channel in @channels.all { channel.has_only_sent((old @channels.all)[i]) }
  claim (old out).is_prefix_of(out)
  claim every i in old out.size..out.size { @vouches_for(out[i]) }
  claim bytes_in(out[old out.size..]) == @config.rate
    or @holds_bulk(now)
    or every channel in @channels.all { not channel.sender.is_ready() }
  claim @puts_keys_first(out, old out.size)
  claim if @is_in_lull(now) { @sends_no_bulk_past_keys(out, old out.size) }
  claim @skips_nothing(old @channels, out, old out.size)
  claim every i in old out.size..out.size { out[i].chunk() is not none }

  var budget = @config.rate
  while budget > 0
      and not @holds_bulk(now)
      and @channels.send(min(budget, max_segment_bytes)) is some(chunk) {
    invariant bytes_in(out[old out.size..]) + budget == @config.rate

    budget -= chunk.segment.bytes.size
    out.push(@packet(@route, :traffic(:chunk(chunk))))
  }
}

// A resume, or traffic on its route, puts off both the lull and the search.
fn Endpoint.note_heard(edit self, now: Duration) {
  @lull_at = now + @config.timing.lull()
  @search.put_off(now, @config.timing)
}

fn Endpoint.is_in_lull(self, now: Duration) -> Bool { now >= @lull_at }

// In a lull, the route may have swallowed the keystrokes, and may work again at any moment. Bulk
// that was sent then would overtake them.
fn Endpoint.holds_bulk(self, now: Duration) -> Bool { @is_in_lull(now) and @channels.awaits_keys() }

fn Endpoint.packet(self, route: Route, take message: ToRelay) -> Packet {
  :to_relay(Leg { session: @session, side: @side, route }, message)
}
