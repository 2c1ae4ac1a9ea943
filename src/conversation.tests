import ./protocol { Timing }
import ./script { ChannelPlan }

const up = StreamId { session: 0, channel: 0, sender: :client }
const down = StreamId { ..up, sender: :host }

fn new_conversation() -> Conversation {
  config = Config { timing: Timing { timeout: 60ms }, rate: 10, relay_count: 1 }
  channel = ChannelPlan { name: "c", terms: Terms { kind: :bulk, window: 25 } }
  Conversation(config, 0, SessionPlan { name: "s", relay: 0, channels: [channel] })
}

// Runs with the two ends wired straight to each other.
fn Conversation.run(edit self, from_ms: Int, to_ms: Int) {
  for ms in from_ms..to_ms {
    var out = List<Packet>(), answers = List<Packet>()
    @tick(1ms * ms, edit out)
    for packet in out {
      :to_relay(leg, :traffic(traffic)) = packet else panic("an end only sends traffic here")
      @receive(1ms * ms, Leg { ..leg, side: leg.side.other() }, :traffic(traffic), edit answers)
    }
  }
}

test "one direction carries on after the other has closed" {
  var conversation = new_conversation()
  conversation.send(up, :text("get"))
  conversation.close(up)
  conversation.run(0, 5)
  expect conversation.tally(up).notice_at == 1ms
  conversation.send(down, :filler(100))
  expect conversation.outstanding() == 100
  conversation.run(5, 50)
  expect conversation.tally(up).is_intact() and conversation.tally(down).is_intact()
  expect conversation.tally(down).notice_at is none
}

test "a stalled reader holds its sender to the window" {
  var conversation = new_conversation()
  conversation.stall(up, 1)
  conversation.send(up, :filler(100))
  conversation.run(0, 50)
  expect conversation.tally(up).received == 0 and conversation.tally(up).peak_unread == 25
  conversation.stall(up, -1)
  conversation.run(50, 100)
  expect conversation.tally(up).is_intact() and conversation.tally(up).peak_unread == 25
}
