import ./network { Weather }

const header = "relays a b\nsession s on b\nchannel s/c keys window 1K\n"
const up = StreamId { session: 0, channel: 0, sender: :client }
const down = StreamId { ..up, sender: :host }

fn events(lines: Str) -> List<(Duration, Action)> {
  parse(header + lines).events.map(event => (event.at, event.action))
}

fn complaint(lines: Str) -> Text {
  _ = parse(header + lines) catch e { return "{e.line}: {e.message}" }
  "none"
}

test "declarations are read" {
  channel = ChannelPlan { name: "c", terms: Terms { kind: :keys, window: 1024 } }
  expect parse(header + "\n# a comment\nnetwork loss 50% rate 9 jitter 1s repeat 25% delay 2ms")
    == Script {
      weather: Weather { delay: 2ms, jitter: 1s, loss: 0.5, repeat: 0.25 },
      rate: 9,
      relays: ["a", "b"],
      sessions: [SessionPlan { name: "s", relay: 1, channels: [channel] }],
    }
}

test "events are ordered by time, and then by line" {
  expect events("at 2s send s/c down 5\nat 2s close s/c down\nat 1s crash b for 5s") == [
    (1s, :begin(:crashed(1))),
    (2s, :send(down, :filler(5))),
    (2s, :close(down)),
    (6s, :end(:crashed(1))),
  ]
  expect events("at 1s drain a for 1s") == [(1s, :begin(:draining(0))), (2s, :end(:draining(0)))]
  expect events("at 0s stall s/c up\nat 0s isolate a")
    == [(0s, :begin(:stalled(up))), (0s, :begin(:isolated(0)))]
}

test "typing sends one character at a time" {
  expect events(`at 1s type s/c up "é\n" every 80ms`)
    == [(1s, :send(up, :text("é"))), (1080ms, :send(up, :text("\n")))]
}

test "a mistake is reported with its line" {
  expect complaint("relays a") == "4: the relay `a` is already declared"
  expect complaint("session s on a") == "4: the session `s` is already declared"
  expect complaint("channel s/c bulk window 1") == "4: the channel `s/c` is already declared"
  expect complaint("session t on z") == "4: no relay `z` is declared above"
  expect complaint("at 0s close t/c up") == "4: no session `t` is declared above"
  expect complaint("at 0s close s/d up") == "4: no channel `s/d` is declared above"
  expect complaint("at 0s close s/c left") == "4: expected up or down, but found `left`"
  expect complaint("channel s/d bulk window 0") == "4: expected a size of at least 1, but found `0`"
  expect complaint("at 0s crash a until 1s") == "4: expected `at TIME crash RELAY [for TIME]`"
  expect complaint("network delay").starts_with("4: expected `network [delay TIME]")
  expect complaint("at 0s send s/c up 60000000G\nat 0s send s/c down 60000000G")
    == "5: the script sends too many bytes to count"
}

test "nothing may follow a close in the same direction" {
  expect complaint("at 2s send s/c up 1\nat 1s close s/c up")
    == "4: line 5 has closed s/c up by then"
  expect complaint("at 1s close s/c up\nat 1s close s/c up")
    == "5: line 4 has closed s/c up by then"
  expect complaint("at 1s close s/c up\nat 2s send s/c down 1") == "none"
}

test "a damaged script is read or refused, and never panics" (position: u16, stray: Char) {
  var chars =
    (header + `at 1s type s/c up "a\"" every 5ms` + "\nat 2s stall s/c up for 1s").char_list()
  chars[Int(position) % chars.size] = stray
  _ = parse(chars.map(each => "{each}").join("")) catch _ { return }
}

test "a relay has one capacity, which is a whole number" {
  expect parse(header + "capacity b 1\ncapacity a 5000").capacities
    == Map.of_pairs([(0, 5000), (1, 1)])
  expect complaint("capacity a 1\ncapacity a 1") == "5: the capacity of `a` is already declared"
  expect complaint("capacity z 1") == "4: no relay `z` is declared above"
  expect complaint(each("capacity a", "capacity a 1 2")) == "4: expected `capacity RELAY N`"
  word = each("0", "-1", "1.5", "1K", "many")
  expect complaint("capacity a {word}")
    == "4: expected a whole number of at least 1, but found `{word}`"
}

test "a relay can't start with more sessions than its capacity, whichever line comes first" {
  expect complaint(each("capacity b 1\nsession t on b", "session t on b\ncapacity b 1"))
    == "5: `b` has 2 sessions, but a capacity of 1"
  expect complaint("capacity a 1\nsession t on a\nsession u on b") == "none"
}

test "a roll names its relays in order, whatever they're called" {
  expect events("relays off within\nat 1s roll b off within a off 2m within 5s")
    == [(1s, :roll(RollPlan { relays: [1, 2, 3, 0], time_off: 2m, time_limit: 5s }))]
}

test "a roll that can't be played is refused" {
  expect complaint("at 9s roll a off 1s within 1s\nat 0s roll b off 1s within 1s")
    == "5: line 4 already has the script's one roll"
  expect complaint("at 0s roll " + each("", "off 1s within 1s", "a off 1s", "a within 1s off 1s"))
    == "4: expected `at TIME roll RELAY... off TIME within TIME`"
  expect complaint("at 0s roll a z off 1s within 1s") == "4: no relay `z` is declared above"
  expect complaint("at 0s roll a b a off 1s within 1s") == "4: the roll names `a` twice"
  expect complaint("at 0s roll a " + each("off 0s within 1s", "off 1s within 0s"))
    == "4: expected a time of at least 1ms, but found `0s`"
}

test "a capacity may be changed any number of times, and doesn't count at the start" {
  expect events("at 2s capacity a 7\nat 1s capacity b 5\nat 1s capacity b 1")
    == [(1s, :capacity(1, 5)), (1s, :capacity(1, 1)), (2s, :capacity(0, 7))]
  expect complaint("at 0s capacity b 1\nsession t on b\ncapacity b 2") == "none"
  expect complaint("at 0s capacity b 2\nsession t on b\ncapacity b 1")
    == "6: `b` has 2 sessions, but a capacity of 1"
}

test "a change of capacity takes a relay and a whole number, and nothing else" {
  expect complaint("at 1s capacity z 1") == "4: no relay `z` is declared above"
  expect complaint("at 1s capacity " + each("", "a", "a 1 2", "a 2 for 1s"))
    == "4: expected `at TIME capacity RELAY N`"
  word = each("0", "-1", "1.5", "1K", "many")
  expect complaint("at 1s capacity a {word}")
    == "4: expected a whole number of at least 1, but found `{word}`"
}
