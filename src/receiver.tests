fn segment(start: Size, text: Str, is_last: Bool = false) -> Segment {
  Segment { start, bytes: text.bytes, is_last }
}

test "segments that are early, repeated or overlapping are read once and in order" {
  var receiver = Receiver(8)
  receiver.accept(segment(3, "def"))
  expect receiver.read() == Delivery { bytes: [] }
  receiver.accept(segment(0, "ab"))
  expect receiver.read() == Delivery { bytes: "ab".bytes }
  receiver.accept(segment(0, "abcd"))
  receiver.accept(segment(0, "ab"))
  expect receiver.read() == Delivery { bytes: "cdef".bytes }
}

test "only reading raises the limit" {
  var receiver = Receiver(4)
  receiver.accept(segment(0, "abc"))
  expect receiver.receipt() == Receipt { received: 3, limit: 4 }
  _ = receiver.read()
  expect receiver.receipt() == Receipt { received: 3, limit: 7 }
}

test "a closing notice that comes early is given after the last byte, and once" {
  var receiver = Receiver(4)
  receiver.accept(segment(2, "", is_last: true))
  receiver.accept(segment(0, "a"))
  expect receiver.read() == Delivery { bytes: "a".bytes }
  receiver.accept(segment(1, "b"))
  expect receiver.read() == Delivery { bytes: "b".bytes, closes: true }
  receiver.accept(segment(1, "b", is_last: true))
  expect receiver.read() == Delivery { bytes: [] }
}

test "a stream may close with no bytes" {
  var receiver = Receiver(1)
  receiver.accept(segment(0, "", is_last: true))
  expect receiver.read() == Delivery { bytes: [], closes: true }
}
