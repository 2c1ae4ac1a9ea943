// One simulated session: its two endpoints, the applications that write and read as the script
// says, and a tally of each stream.
import ./channels { Chunk, Terms }
import ./endpoint { Config, Endpoint }
import ./ledger { Side }
import ./protocol { Leg, Packet, Route, SessionId, StreamId, ToEnd }
import ./script { Payload, SessionPlan }
import ./source { Source }
import ./tally { Tally }

data Stream {
  source: Source,
  tally: Tally,
  stalls: Size = 0,  // How many of the script's stalls are in force.
}

pub type Conversation {
  rate: Size,
  terms: List<Terms>,
  ends: [Endpoint; 2],         // By side.
  streams: [List<Stream>; 2],  // By the side that sends, and then by channel.
}

pub fn Conversation.new(config: Config, session: SessionId, plan: SessionPlan) -> Conversation {
  terms = plan.channels.map(channel => channel.terms)
  route = first_route(plan)
  Conversation {
    rate: config.rate,
    terms,
    ends: [
      Endpoint(config, Leg { session, side: :client, route }, terms),
      Endpoint(config, Leg { session, side: :host, route }, terms),
    ],
    streams: [new_streams(session, :client, terms), new_streams(session, :host, terms)],
  }
}

pub fn first_route(plan: SessionPlan) -> Route { Route { epoch: 0, relay: plan.relay } }

fn new_streams(session: SessionId, sender: Side, terms: [Terms]) -> List<Stream> {
  List.filled_by(terms.size, channel => Stream {
    source: Source((session << 32) + channel * 2 + Int(sender)),
    tally: Tally(terms[channel].window),
  })
}

pub fn Conversation.end(self, side: Side) -> read Endpoint { @ends[Int(side)] }

pub fn Conversation.tally(self, id: StreamId) -> read Tally { @stream(id).tally }

fn Conversation.stream(self, id: StreamId) -> edit Stream { @streams[Int(id.sender)][id.channel] }

pub fn Conversation.outstanding(self) -> Int {
  @streams.sum(streams => streams.sum(stream => stream.tally.outstanding()))
}

pub fn Conversation.send(edit self, id: StreamId, payload: Payload) {
  @stream(id).source.add(payload)
  @stream(id).tally.note_send(payload.size())
}

pub fn Conversation.close(edit self, id: StreamId) { @stream(id).tally.note_close() }

// `change` is 1 when a stall begins, and -1 when it ends.
pub fn Conversation.stall(edit self, id: StreamId, change: Int) { @stream(id).stalls += change }

pub fn Conversation.receive(
  edit self,
  now: Duration,
  leg: Leg,
  message: ToEnd,
  edit out: List<Packet>,
) {
  @ends[Int(leg.side)].receive(now, leg.route, message, edit out)
}

pub fn Conversation.tick(edit self, now: Duration, edit out: List<Packet>) {
  for side in Side.all {
    for channel in 0..@terms.size {
      @write(side, channel)
      @read(now, side, channel)
    }
  }

  already_sent = out.size
  for edit end in @ends { end.tick(now, edit out) }
  for packet in out[already_sent..] {
    if packet is :to_relay(leg, :traffic(:chunk(chunk))) { @watch(leg, chunk) }
  }
}

// The application keeps its endpoint supplied with as much as it could send in a tick.
fn Conversation.write(edit self, sender: Side, channel: Size) {
  edit stream = @streams[Int(sender)][channel]
  edit end = @ends[Int(sender)]
  supply = min(@rate, @terms[channel].window)
  while not stream.source.is_empty() and end.sender(channel).unsent() < supply {
    bytes = stream.source.draw(supply)
    stream.tally.note_write(bytes)
    end.write(channel, bytes)
  }

  if stream.tally.is_closed and stream.source.is_empty() { end.close(channel) }
  stream.tally.note_limit(end.sender(channel).limit)
}

fn Conversation.read(edit self, now: Duration, sender: Side, channel: Size) {
  edit stream = @streams[Int(sender)][channel]
  if stream.stalls > 0 { return }
  stream.tally.note_delivery(now, @ends[Int(sender.other())].read(now, channel))
}

// Shows the tallies a chunk that an end is putting on the wire.
fn Conversation.watch(edit self, leg: Leg, chunk: Chunk) {
  edit streams = @streams[Int(leg.side)]
  streams[chunk.channel].tally.note_segment(leg.route, chunk.segment)
  if @terms[chunk.channel].kind is :keys { return }
  for channel, terms in @terms {
    if terms.kind is :bulk { continue }
    sender = @ends[Int(leg.side)].sender(channel)
    streams[channel].tally.note_bulk(leg.route, sender.acknowledged, sender.limit)
  }
}
