// Reads the text of a script, whose format is in README.md.
import ./channels { Kind, Terms }
import ./ledger { Side }
import ./protocol { Capacity, RelayId, SessionId, StreamId }
import ./script { Action, ChannelPlan, Condition, Event, Payload, RollPlan, Script, SessionPlan }
import ./words { Mistake, expected }

pub data ScriptError { line: Int, message: Text }

table Command | form: Str {
  relays      | "relays NAME..."
  capacity    | "capacity RELAY N"
  network     | "network [delay TIME] [jitter TIME] [loss N%] [repeat N%] [rate SIZE]"
  session     | "session NAME on RELAY"
  channel     | "channel SESSION/NAME keys|bulk window SIZE"
  send        | `at TIME send SESSION/CHANNEL up|down SIZE|"TEXT"`
  typing      | `at TIME type SESSION/CHANNEL up|down "TEXT" every TIME`
  close       | "at TIME close SESSION/CHANNEL up|down"
  stall       | "at TIME stall SESSION/CHANNEL up|down [for TIME]"
  drain       | "at TIME drain RELAY [for TIME]"
  crash       | "at TIME crash RELAY [for TIME]"
  isolate     | "at TIME isolate RELAY [for TIME]"
  resize      | "at TIME capacity RELAY N"
  roll        | "at TIME roll RELAY... off TIME within TIME"
}

fn Command.misused(self) -> Mistake { Mistake { message: "expected `{@form}`" } }

type Parser {
  script: Script = Script {},
  line: Int = 0,
  session_ids: Map<Text, SessionId> = Map(),
  session_counts: Map<RelayId, Int> = Map(),
  total_bytes: Size = 0,  // Keeping this in range keeps every offset and total in range.
}

pub fn parse(text: Str) -> Script {
  var parser = Parser {}
  for line in text.lines() {
    parser.line += 1
    parser.read_line(words.split(line)) catch mistake {
      fail ScriptError { line: parser.line, message: mistake.message }
    }
  }

  var script = take parser.script
  script.events.sort_by(event => event.at)
  check_nothing_follows_a_close(script)
  script
}

fn check_nothing_follows_a_close(script: Script) {
  var closed_on = Map<StreamId, Int>()
  for event in script.events {
    (:send(stream, _) | :close(stream)) = event.action else continue
    if closed_on.get(stream) is some(line) {
      message = "line {line} has closed {script.name_of(stream)} by then"
      fail ScriptError { line: event.line, message }
    }

    if event.action is :close(_) { closed_on[stream] = event.line }
  }
}

fn Parser.read_line(edit self, line: [Str]) {
  match line {
    [] => {}
    ["relays", _, ..] => for word in line[1..] { @add_relay(words.name(word)) }
    ["relays", ..] => fail Command.relays.misused()
    ["capacity", relay, count] => @set_capacity(@relay(relay), words.capacity(count))
    ["capacity", ..] => fail Command.capacity.misused()
    ["network", ..] => for setting in line[1..].chunks(2) { @set_network(setting) }
    ["session", name, "on", relay] => @add_session(words.name(name), @relay(relay))
    ["session", ..] => fail Command.session.misused()
    ["channel", path, kind, "window", window] => @add_channel(path, kind, window)
    ["channel", ..] => fail Command.channel.misused()
    ["at", time, verb, ..] => @read_event(words.duration(time), verb, line[3..])
    ["at", ..] => fail Mistake { message: "expected a time and an action after `at`" }
    [word, ..] => fail expected("relays, capacity, network, session, channel or at", word)
  }
}

fn Parser.add_relay(edit self, name: Str) {
  if @script.relays.has(name) { fail declared_twice("relay", name) }
  @script.relays.push(name)
}

fn Parser.set_capacity(edit self, relay: RelayId, capacity: Capacity) {
  if @script.capacities.has(relay) { fail declared_twice("capacity of", @script.relays[relay]) }
  @script.capacities[relay] = capacity
  @check_sessions_fit(relay)
}

fn Parser.check_sessions_fit(self, relay: RelayId) {
  count = @session_counts.get(relay) else 0
  if @script.capacities.get(relay) is some(capacity) and count > capacity {
    name = @script.relays[relay]
    fail Mistake { message: "`{name}` has {count} sessions, but a capacity of {capacity}" }
  }
}

fn Parser.set_network(edit self, setting: [Str]) {
  match setting {
    ["delay", word] => @script.weather.delay = words.duration(word)
    ["jitter", word] => @script.weather.jitter = words.duration(word)
    ["loss", word] => @script.weather.loss = words.percentage(word)
    ["repeat", word] => @script.weather.repeat = words.percentage(word)
    ["rate", word] => @script.rate = words.positive_size(word)
    else => fail Command.network.misused()
  }
}

fn Parser.add_session(edit self, name: Str, relay: RelayId) {
  if @session_ids.has(name) { fail declared_twice("session", name) }
  @session_ids[name] = @script.sessions.size
  @script.sessions.push(SessionPlan { name, relay })
  @session_counts.increment(relay)
  @check_sessions_fit(relay)
}

fn Parser.add_channel(edit self, path: Str, kind_word: Str, window_word: Str) {
  (session, name) = @split_path(path)
  kind = Kind.from_name(kind_word) else fail expected("keys or bulk", kind_word)
  terms = Terms { kind, window: words.positive_size(window_word) }
  edit channels = @script.sessions[session].channels
  if channels.any(channel => channel.name == name) { fail declared_twice("channel", path) }
  channels.push(ChannelPlan { name: words.name(name), terms })
}

fn Parser.read_event(edit self, at: Duration, verb: Str, rest: [Str]) {
  match verb {
    "send" => {
      [path, direction, word] = rest else fail Command.send.misused()
      @add_send(at, @stream(path, direction), payload(word))
    }
    "type" => {
      [path, direction, text, "every", gap] = rest else fail Command.typing.misused()
      @add_typing(at, @stream(path, direction), words.text(text), words.duration(gap))
    }
    "close" => {
      [path, direction] = rest else fail Command.close.misused()
      @add_event(at, :close(@stream(path, direction)))
    }
    "stall" => {
      [path, direction, ..] = rest else fail Command.stall.misused()
      @add_spell(at, :stalled(@stream(path, direction)), rest[2..], :stall)
    }
    "drain" => {
      [relay, ..] = rest else fail Command.drain.misused()
      @add_spell(at, :draining(@relay(relay)), rest[1..], :drain)
    }
    "crash" => {
      [relay, ..] = rest else fail Command.crash.misused()
      @add_spell(at, :crashed(@relay(relay)), rest[1..], :crash)
    }
    "isolate" => {
      [relay, ..] = rest else fail Command.isolate.misused()
      @add_spell(at, :isolated(@relay(relay)), rest[1..], :isolate)
    }
    "capacity" => {
      [relay, count] = rest else fail Command.resize.misused()
      @add_event(at, :capacity(@relay(relay), words.capacity(count)))
    }
    "roll" => {
      // The line is read from its end, since a relay may be called `off`.
      [_, .., "off", off, "within", limit] = rest else fail Command.roll.misused()
      @add_roll(
        at,
        rest[..rest.size - 4],
        words.positive_duration(off),
        words.positive_duration(limit),
      )
    }
    else => fail expected("send, type, close, stall, drain, crash, isolate, capacity or roll", verb)
  }
}

fn payload(word: Str) -> Payload {
  if word.starts_with("\"") { :text(words.text(word)) } else { :filler(words.size(word)) }
}

fn Parser.add_send(edit self, at: Duration, stream: StreamId, payload: Payload) {
  @total_bytes = Size.of(@total_bytes + payload.size())
    else fail Mistake { message: "the script sends too many bytes to count" }
  @add_event(at, :send(stream, payload))
}

fn Parser.add_typing(edit self, start: Duration, stream: StreamId, text: Str, gap: Duration) {
  for index, key in text.char_list() { @add_send(start + gap * index, stream, :text("{key}")) }
}

fn Parser.add_spell(edit self, at: Duration, condition: Condition, rest: [Str], command: Command) {
  @add_event(at, :begin(condition))
  match rest {
    [] => {}
    ["for", length] => @add_event(at + words.duration(length), :end(condition))
    else => fail command.misused()
  }
}

fn Parser.add_roll(
  edit self,
  at: Duration,
  names: [Str],
  time_off: Duration,
  time_limit: Duration,
) {
  if @script.events.first_where(event => event.action is :roll(_)) is some(first) {
    fail Mistake { message: "line {first.line} already has the script's one roll" }
  }

  var relays = List<RelayId>()
  for name in names {
    relay = @relay(name)
    if relays.has(relay) { fail Mistake { message: "the roll names `{name}` twice" } }
    relays.push(relay)
  }

  @add_event(at, :roll(RollPlan { relays, time_off, time_limit }))
}

fn Parser.add_event(edit self, at: Duration, action: Action) {
  @script.events.push(Event { at, line: @line, action })
}

fn Parser.relay(self, name: Str) -> RelayId {
  @script.relays.find(name) else fail undeclared("relay", name)
}

fn Parser.split_path(self, path: Str) -> (SessionId, Text) {
  (session, some(channel)) = path.cut('/') else fail expected("SESSION/CHANNEL", path)
  (@session_ids.get(session) else fail undeclared("session", session), channel)
}

fn Parser.stream(self, path: Str, direction: Str) -> StreamId {
  (session, name) = @split_path(path)
  channel = @script.sessions[session].channels.find_where(each => each.name == name)
    else fail undeclared("channel", path)
  sender = Side.all.first_where(side => side.direction == direction)
    else fail expected("up or down", direction)
  StreamId { session, channel, sender }
}

fn undeclared(what: Str, name: Str) -> Mistake {
  Mistake { message: "no {what} `{name}` is declared above" }
}

fn declared_twice(what: Str, name: Str) -> Mistake {
  Mistake { message: "the {what} `{name}` is already declared" }
}
