fn sender_with(text: Str, window: Size) -> Sender {
  var sender = Sender(window)
  sender.write(text)
  sender
}

test "a sender stops at its limit until it's granted more" {
  var sender = sender_with("abcdef", 4)
  expect sender.send(3) == Segment { start: 0, bytes: "abc".bytes }
  expect sender.send(3) == Segment { start: 3, bytes: "d".bytes }
  sender.acknowledge(Receipt { received: 4, limit: 4 })
  expect not sender.is_ready()
  sender.acknowledge(Receipt { received: 4, limit: 5 })
  expect sender.send(3) == Segment { start: 4, bytes: "e".bytes }
}

test "a repeated or late receipt grants nothing" {
  var sender = sender_with("abcdef", 2)
  _ = sender.send(2)
  for received in [2, 2, 1] {
    sender.acknowledge(Receipt { received, limit: received + 2 })
  }

  expect sender.limit == 4 and sender.acknowledged == 2
}

test "a rewind resends what wasn't acknowledged, and no more" {
  var sender = sender_with("abcdef", 4)
  _ = sender.send(9)
  sender.acknowledge(Receipt { received: 1, limit: 4 })
  sender.rewind()
  expect sender.send(9) == Segment { start: 1, bytes: "bcd".bytes }
  expect not sender.is_ready()
}

test "the closing notice waits for the last byte" {
  var sender = sender_with("abc", 2)
  sender.close()
  expect not sender.send(9).is_last
  expect not sender.is_ready()
  sender.acknowledge(Receipt { received: 2, limit: 4 })
  expect sender.send(9) == Segment { start: 2, bytes: "c".bytes, is_last: true }
}

test "the closing notice needs no allowance, and is resent until it's acknowledged" {
  var sender = sender_with("ab", 2)
  _ = sender.send(9)
  sender.acknowledge(Receipt { received: 2, limit: 2 })
  sender.close()
  for _ in 0..2 {
    expect sender.send(9) == Segment { start: 2, bytes: [], is_last: true }
    expect sender.awaits_receipt()
    sender.rewind()
  }

  sender.acknowledge(Receipt { received: 2, limit: 2, knows_end: true })
  expect not sender.is_ready() and not sender.awaits_receipt()
}
