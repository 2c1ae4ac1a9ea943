// Each channel has a window of 4, and the given text to send.
fn channels_with(texts: [(Kind, Str)]) -> Channels {
  var channels = Channels(texts.map(((kind, _)) => Terms { kind, window: 4 }))
  for index, (_, text) in texts { channels.all[index].sender.write(text) }
  channels
}

// Sends all that can be sent, two bytes at a time.
fn Channels.flush(edit self) -> Text {
  var pieces = List<Text>()
  while @send(2) is some(chunk) { pieces.push(chunk.segment.bytes.utf8_lossy()) }
  pieces.join(" ")
}

test "keystrokes go first, and channels of one kind take turns" {
  var channels = channels_with([(:bulk, "AAAA"), (:keys, "lsls"), (:bulk, "BBBB"), (:keys, "cd")])
  expect channels.flush() == "ls cd ls AA BB AA BB"
}

test "keystrokes whose window is full don't hold bulk back" {
  var channels = channels_with([(:keys, "lscdrm"), (:bulk, "AA")])
  expect channels.flush() == "ls cd AA"
}

test "after a rewind, keystrokes that may be lost go before bulk" {
  var channels = channels_with([(:bulk, "AAAA"), (:keys, "lscd")])
  _ = channels.flush()
  channels.acknowledge(0s, [Receipt {}, Receipt { received: 2, limit: 4 }])
  channels.rewind_all()
  expect channels.flush() == "cd AA AA"
}

test "a channel resends once a timeout has passed with no progress" {
  var channels = channels_with([(:bulk, "AABB")])
  channels.rewind_overdue(1s, 60ms)
  expect channels.flush() == "AA BB"
  channels.acknowledge(1020ms, [Receipt { received: 2, limit: 4 }])
  channels.acknowledge(1079ms, [Receipt { received: 2, limit: 4 }])
  channels.rewind_overdue(1079ms, 60ms)
  expect channels.flush() == ""
  channels.acknowledge(1080ms, [Receipt { received: 2, limit: 4 }])
  channels.rewind_overdue(1080ms, 60ms)
  expect channels.flush() == "BB"
}

test "nothing is resent while no receipts come" {
  var channels = channels_with([(:bulk, "AA")])
  expect channels.flush() == "AA"
  channels.rewind_overdue(1h, 60ms)
  expect channels.flush() == ""
}
