// Proofs about all that a real endpoint sends, across any pauses and resumes and whatever it's
// told. The command doesn't run this module.
import ./channels { Terms }
import ./endpoint { Config, Endpoint }
import ./protocol { Leg, Packet, Route, ToEnd }

// An endpoint, and every packet that it has sent. Each method is one thing that can happen to it.
pub type Wiretap {
  end: Endpoint,
  wire: List<Packet> = [],
  heard_at: Duration = 0s,  // When traffic last came by its route, or it resumed on a new one.
  in_touch_from: Size = 0,  // Where the wire had got to when the last lull ended.
}
  // What a running end takes as sent has really gone out on its present route.
  claim if not @end.is_paused {
    every index, channel in @end.channels.all {
      every offset in channel.sender.acknowledged..channel.sender.next {
        any i in 0..@wire.size { @wire[i].carries(@end.route, index, offset) }
      }
    }
  }

  // The endpoint begins a lull a tick early, and no sooner.
  claim @end.lull_at == @heard_at + (@end.config.timing.timeout - 1ms)

  // Its keystrokes have gone out since the last lull ended, too.
  claim @in_touch_from <= @wire.size
  claim if not @end.is_paused {
    every index, channel in @end.channels.all {
      if channel.kind is :keys {
        every offset in channel.sender.acknowledged..channel.sender.next {
          any i in @in_touch_from..@wire.size { @wire[i].carries(@end.route, index, offset) }
        }
      }
    }
  }

  // Each join outranks all those before it, any of which the host may be following.
  claim every later in 0..@wire.size {
    every earlier in 0..later {
      if @wire[earlier].join() is some(first) and @wire[later].join() is some(second) {
        first < second
      }
    }
  }

  claim every packet in @wire {
    if packet.join() is some(route) { route.epoch <= @end.search.asked_epoch }
  }

pub fn Wiretap.new(config: Config, leg: Leg, terms: [Terms]) -> Wiretap {
  Wiretap { end: Endpoint(config, leg, terms) }
}

// A lull as README.md defines it. It checks the endpoint's own timer, so it mustn't use that.
fn Wiretap.is_in_lull(self, now: Duration) -> Bool { now >= @heard_at + @end.config.timing.timeout }

pub fn Wiretap.write(edit self, channel: Size, bytes: [u8]) { @end.write(channel, bytes) }

pub fn Wiretap.close(edit self, channel: Size) { @end.close(channel) }

pub fn Wiretap.read(edit self, now: Duration, channel: Size) { _ = @end.read(now, channel) }

pub fn Wiretap.receive(edit self, now: Duration, route: Route, message: ToEnd) {
  was_in_lull = @is_in_lull(now)
  is_heard = match message {
    :traffic(_) => route == @end.route
    :resume(_) => route > @end.route
    :pause => false
  }

  @end.receive(now, route, message, edit @wire)
  if is_heard {
    if was_in_lull { @in_touch_from = @wire.size }
    @heard_at = now
  }
}

pub fn Wiretap.tick(edit self, now: Duration) {
  // Before any bulk goes out, each keystroke that's within its limit has been acknowledged, or has
  // gone out on the same route. One that was sent only before a resume doesn't count, and nor does
  // one that was sent before or during a lull.
  claim every bulk in old @wire.size..@wire.size {
    if @wire[bulk] is :to_relay(leg, :traffic(:chunk(chunk)))
        and @end.channels.all[chunk.channel].kind is :bulk {
      every index, channel in @end.channels.all {
        if channel.kind is :keys {
          every offset in channel.sender.acknowledged..min(
            channel.sender.written(),
            channel.sender.limit,
          ) {
            not @is_in_lull(now)
              and any i in @in_touch_from..bulk { @wire[i].carries(leg.route, index, offset) }
          }
        }
      }
    }
  }

  @end.tick(now, edit @wire)
}
