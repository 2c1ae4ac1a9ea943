import ./channels { Kind }
import ./protocol { Timing, Traffic }
import ./script { ChannelPlan }
import ./stream { Receipt, Segment }
import ./tally { Fault }

const up = StreamId { session: 0, channel: 0, sender: :client }
const down = StreamId { ..up, sender: :host }

fn new_conversation(kinds: [Kind] = [:bulk]) -> Conversation {
  config = Config { timing: Timing { timeout: 60ms }, rate: 10, relay_count: 1 }
  channels = kinds.map(kind => ChannelPlan { name: "c", terms: Terms { kind, window: 25 } })
  Conversation(config, 0, SessionPlan { name: "s", relay: 0, channels })
}

// Runs with the two ends wired straight to each other.
fn Conversation.run(edit self, from_ms: Int, to_ms: Int) {
  for ms in from_ms..to_ms {
    var out = List<Packet>(), answers = List<Packet>()
    @tick(1ms * ms, edit out)
    for packet in out {
      :to_relay(leg, :traffic(traffic)) = packet else panic("an end only sends traffic here")
      @receive(1ms * ms, Leg { ..leg, side: leg.side.other() }, :traffic(traffic), edit answers)
    }
  }
}

test "one direction carries on after the other has closed" {
  var conversation = new_conversation()
  conversation.send(up, :text("get"))
  conversation.close(up)
  conversation.run(0, 5)
  expect conversation.tally(up).notice_at == 1ms
  conversation.send(down, :filler(100))
  expect conversation.outstanding() == 100
  conversation.run(5, 50)
  expect conversation.tally(up).is_intact() and conversation.tally(down).is_intact()
  expect conversation.tally(down).notice_at is none
}

test "a stalled reader holds its sender to the window" {
  var conversation = new_conversation()
  conversation.stall(up, 1)
  conversation.send(up, :filler(100))
  conversation.run(0, 50)
  expect conversation.tally(up).received == 0 and conversation.tally(up).peak_unread == 25
  conversation.stall(up, -1)
  conversation.run(50, 100)
  expect conversation.tally(up).is_intact() and conversation.tally(up).peak_unread == 25
}

// Gives an end what no working relay would, and lets the applications see it.
fn Conversation.forge(edit self, to: Side, traffic: Traffic) {
  var out = List<Packet>()
  @receive(0s, Leg { session: 0, side: to, route: @end(to).route }, :traffic(traffic), edit out)
  @tick(0s, edit out)
}

fn piece(text: Str, is_last: Bool = false) -> Traffic {
  :chunk(Chunk { channel: 0, segment: Segment { start: 0, bytes: text.bytes, is_last } })
}

test "the right tally is shown a wrong byte, an early notice or an enlarged allowance" {
  (stream, other) = each((up, down), (down, up))
  reader = stream.sender.other()
  (to, traffic, fault) = each(
    (reader, piece("got"), Fault.wrong_bytes),
    (reader, piece("ge", is_last: true), Fault.wrong_notice),
    (stream.sender, Traffic.receipts([Receipt { limit: 26 }]), Fault.over_limit),
  )
  var conversation = new_conversation(), lost = List<Packet>()
  conversation.send(stream, :text("get"))
  conversation.close(stream)
  conversation.tick(0s, edit lost)
  conversation.forge(to, traffic)
  expect conversation.tally(stream).fault == fault
  expect conversation.tally(other).fault is none
}

test "a tally is shown bulk that passes a waiting keystroke" {
  var conversation = new_conversation([:keys, :bulk]), out = List<Packet>()

  // This client takes both channels for bulk, so they take turns.
  conversation.ends[0] = new_conversation([:bulk, :bulk]).end(:client)
  conversation.send(up, :filler(20))
  conversation.send(StreamId { ..up, channel: 1 }, :filler(20))
  for now in [0ms, 1ms] { conversation.tick(now, edit out) }
  expect conversation.tally(up).fault == :bulk_first
}
