test "receipts that are late or repeated don't change a stream's state" {
  var state = StreamState {}
  newest = Receipt { received: 5, limit: 9, knows_end: true }
  for receipt in [newest, newest, Receipt { received: 2, limit: 6 }] { state.note_receipt(receipt) }
  expect state.receipt == newest
}

test "a ledger remembers that one direction of a channel has closed" {
  var ledger = Ledger(1)
  ledger.sent_by(:client)[0].note_segment(Segment { start: 3, bytes: [1, 2], is_last: true })
  ledger.sent_by(:client)[0].note_segment(Segment { start: 0, bytes: [1] })
  ledger.sent_by(:host)[0].note_segment(Segment { start: 0, bytes: [1] })
  expect ledger.up[0].closing_notice() == Segment { start: 5, bytes: [], is_last: true }
  expect ledger.down[0].closing_notice() is none
}
