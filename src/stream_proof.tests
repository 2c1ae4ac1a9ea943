import ./protocol { Timing }

// Ticks every node, and hands each new packet to the node that it's for.
fn Link.run(edit self, from_ms: Int, to_ms: Int) {
  for ms in from_ms..to_ms {
    now = 1ms * ms
    var index = @packets.size
    @tick_sending(now)
    @tick_receiving(now)
    for relay in 0..@relays.size { @tick_relay(now, relay) }
    while index < @packets.size {
      match @packets[index] {
        :to_end(_, _) => @deliver_to_end(now, index)
        :to_relay(leg, _) => @deliver_to_relay(now, index, leg.route.relay)
        :to_peer(_, to, _) => @deliver_to_relay(now, index, to)
      }

      index += 1
    }

    @read(now, @stream.sender, @stream.channel)
  }
}

// A Link that could never deliver anything would keep its claims too.
test "a link's steps carry a stream through a drain and a crash" {
  config = Config { timing: Timing { timeout: 20ms }, rate: 1, relay_count: 3 }
  stream = StreamId { session: 7, channel: each(0, 1), sender: each(Side.all) }
  route = Route { epoch: 0, relay: 0 }
  var link = Link(config, stream, route, List.filled(2, Terms { kind: :keys, window: 2 }))
  for _ in 0..3 { link.add_relay(config, capacity: 1) }
  link.open(0, 7, route, 2)
  link.write(stream.sender, stream.channel, "on three relays")
  link.close(stream.sender, stream.channel)
  link.set_draining(0, true)
  link.run(0, 10)
  expect link.sending.route.relay == 1 and 0 < link.output.size < link.written.size
  link.crash(1)
  link.set_draining(1, true)
  link.run(10, 200)
  expect link.sending.route.relay == 2
  expect link.output == "on three relays".bytes and link.notices == 1
}
