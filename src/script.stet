// A script: the relays, the sessions, and what happens to them when.
import ./channels { Terms }
import ./network { Weather }
import ./protocol { Capacity, RelayId, StreamId }

pub data Script {
  weather: Weather = Weather {},
  rate: Size = 1024,  // How many bytes an endpoint may send in a millisecond.
  relays: List<Text> = [],
  capacities: Map<RelayId, Capacity> = Map(),  // At the start. The other relays have no limit.
  sessions: List<SessionPlan> = [],
  events: List<Event> = [],  // In order of time, and then of line.
}

pub data SessionPlan { name: Text, relay: RelayId, channels: List<ChannelPlan> = [] }
pub data ChannelPlan { name: Text, terms: Terms }
pub data Event { at: Duration, line: Int, action: Action }

pub type Action =
  | send(StreamId, Payload)
  | close(StreamId)
  | begin(Condition)
  | end(Condition)
  | capacity(RelayId, Capacity)
  | roll(RollPlan)  // A script has at most one.

pub data RollPlan {
  relays: List<RelayId>,
  time_off: Duration,
  time_limit: Duration,  // How long each relay has to empty.
}

pub type Payload = text(Text) | filler(Size)

pub fn Payload.size(self) -> Size {
  match self {
    :text(text) => text.size
    :filler(size) => size
  }
}

// Something that's so for a while. If two spells of one overlap, it lasts until both have ended.
pub type Condition =
  | draining(RelayId)
  | crashed(RelayId)
  | isolated(RelayId)  // The relay runs, but no packet gets in or out.
  | stalled(StreamId)  // The application doesn't read the stream.

pub fn Script.channel(self, stream: StreamId) -> read ChannelPlan {
  @sessions[stream.session].channels[stream.channel]
}

// The name that a script uses, such as "ops/shell up".
pub fn Script.name_of(self, stream: StreamId) -> Text {
  "{@sessions[stream.session].name}/{@channel(stream).name} {stream.sender.direction}"
}
