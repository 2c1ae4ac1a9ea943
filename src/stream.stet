// What the two ends of a byte stream tell each other. A channel is two streams, one each way.
//
// Everything is an offset from the start of the stream, and never a difference such as "100 more
// bytes". So a message means the same however late it comes, however often and by whichever relay.

// A piece of a stream. With `is_last`, it's also the closing notice, and may have no bytes.
pub data Segment { start: Size, bytes: List<u8>, is_last: Bool = false }

pub fn Segment.end(self) -> Int { @start + @bytes.size }

// A receiver's account of a stream. The default acknowledges nothing and grants nothing.
pub data Receipt {
  received: Size = 0,       // Every byte before this offset has arrived.
  limit: Size = 0,          // The sender may send the bytes before this offset.
  knows_end: Bool = false,  // The closing notice has arrived.
}
