const first = Route { epoch: 0, relay: 0 }

// A stream with a window of 4, on which "abc" has been sent.
fn tally(is_closed: Bool = false) -> Tally {
  var tally = Tally(4)
  tally.note_send(3)
  tally.note_write("abc")
  if is_closed { tally.note_close() }
  tally
}

// Each read is its bytes, and then a full stop if it has the closing notice.
fn after(reads: [Str], is_closed: Bool = true) -> Tally {
  var result = tally(is_closed)
  for text in reads {
    delivery = Delivery { bytes: text.trim_suffix(".").bytes, closes: text.ends_with(".") }
    result.note_delivery(0s, delivery)
  }

  result
}

test "a stream is intact once every byte and its notice have come" {
  expect after(["a", "", "bc."]).is_intact()
  expect after(["abc"], is_closed: false).is_intact()
  expect not after(["ab"]).is_intact() and after(["ab"]).outstanding() == 2
  expect not after(["abc"]).is_intact() and after(["abc"]).outstanding() == 1
}

test "bytes that are changed, swapped, skipped or repeated are caught" {
  expect after([each("abx", "acb", "ac", "aab", "abcc")]).fault == :wrong_bytes
}

test "a notice that's early, repeated or unasked for is caught" {
  expect after(["ab.", "c"]).fault == :wrong_notice
  expect after(["abc.", "."]).fault == :wrong_notice
  expect after(["abc."], is_closed: false).fault == :wrong_notice
}

test "a byte that follows the notice is caught, even if it was sent after it" {
  var stream = after(["abc."])
  stream.note_send(1)
  stream.note_write("d")
  stream.note_delivery(0s, Delivery { bytes: "d".bytes })
  expect stream.fault == :wrong_notice
}

test "an allowance beyond the window is caught" {
  var stream = after(["a"])
  stream.note_limit(5)
  expect stream.fault is none
  stream.note_segment(first, Segment { start: 5, bytes: [0] })
  expect stream.fault == :over_limit
}

test "bulk may pass only keystrokes that are acknowledged, blocked or sent on its route" {
  var keys = tally()
  keys.note_segment(first, Segment { start: 0, bytes: "abc".bytes })
  keys.note_bulk(first, acknowledged: 0, limit: 4)
  keys.note_bulk(first.then(1), acknowledged: 3, limit: 4)
  keys.note_bulk(first.then(1), acknowledged: 2, limit: 2)
  expect keys.fault is none
  keys.note_bulk(first.then(1), acknowledged: 2, limit: 4)
  expect keys.fault == :bulk_first
}

test "only bytes that were already transmitted count as resent" {
  var stream = tally()
  stream.note_segment(first, Segment { start: 0, bytes: "ab".bytes })
  stream.note_segment(first, Segment { start: 1, bytes: "bc".bytes })
  expect stream.resent == 1 and stream.peak_unread == 3
}
