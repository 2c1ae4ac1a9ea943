// The receiving end of a stream. It puts segments back in order, and holds their bytes until the
// application reads them.
import ./stream { Receipt, Segment }
import ./trimmer { Trimmer }

// What one read gives the application. If the stream closes, it does so after `bytes`.
pub data Delivery { bytes: List<u8>, closes: Bool = false }

pub type Receiver {
  pub readonly window: Size,  // The limit on unread bytes.
  pub readonly consumed: Size = 0,  // The application has read the bytes before this offset.
  pub readonly received: Size = 0,  // Every byte before this offset has arrived.
  pub readonly slots: Deque<u8?> = Deque(),  // The bytes from `consumed` on, with none in the gaps.
  pub readonly end: Size? = none,  // The stream's size, once the closing notice has arrived.
  pub readonly is_closed: Bool = false,  // The application has been given that notice.
  trimmer: Trimmer = Trimmer(),
}
  claim @slots.size <= @window
  claim @consumed <= @received <= @consumed + @slots.size
  claim every i in 0..@received - @consumed { @slots[i] is not none }

pub fn Receiver.new(window: Size) -> Receiver { Receiver { window } }

// A vast window would reach past the greatest offset that a stream can have.
pub fn Receiver.limit(self) -> Size { @consumed.plus_capped(@window) }

pub fn Receiver.receipt(self) -> Receipt {
  claim never panics

  Receipt { received: @received, limit: @limit(), knows_end: @end is not none }
}

// Whether it's as it was `before`, but for what `segment` has brought.
pub spec fn Receiver.follows(self, before: Receiver, segment: Segment) -> Bool {
  end = segment.start + segment.bytes.size
  @window == before.window
    and @consumed == before.consumed
    and @is_closed == before.is_closed
    and @received >= before.received
    and (if segment.is_last { @end == end } else { @end == before.end })
    and @slots.size == max(before.slots.size, end - @consumed)
    and every i in 0..@slots.size {
      if @slots[i] is some(byte) {
        (i < before.slots.size and before.slots[i] == byte)
          or (segment.start <= @consumed + i < end
            and byte == segment.bytes[@consumed + i - segment.start])
      }
    }
}

pub fn Receiver.accept(edit self, segment: Segment) {
  require segment.end() <= @limit()
  claim @follows(old self, segment)

  // A segment that leaves no gap can be read at once.
  claim if segment.start <= old @received { @received >= segment.end() }

  while @consumed + @slots.size < segment.end() { @slots.push_back(none) }
  for offset in max(segment.start, @received)..segment.end() {
    invariant every i in max(segment.start, @received) - @consumed..offset - @consumed {
      @slots[i] is not none
    }

    @slots[offset - @consumed] = segment.bytes[offset - segment.start]
  }

  while @received - @consumed < @slots.size and @slots[@received - @consumed] is not none {
    @received += 1
  }

  if segment.is_last { @end = segment.end() }
}

// Gives the application all that has arrived in order.
pub fn Receiver.read(edit self) -> Delivery {
  claim result.bytes.size == old (@received - @consumed)
  claim every i, byte in result.bytes { (old @slots)[i] == byte }
  claim @slots.items() == (old @slots.items())[result.bytes.size..]
  claim @consumed == @received
    and @received == old @received
    and @window == old @window
    and @end == old @end
  claim @is_closed == (old @is_closed or result.closes)
  claim result.closes == (@end == @received and not old @is_closed)

  @trimmer.trim(edit @slots)
  bytes =
    List.filled_by(@received - @consumed, i => @slots[i] else panic("a gap before `received`"))
  spec before = @slots
  for done in 0..bytes.size {
    invariant @slots.size == before.size - done

    @slots.pop_front()
  }

  @consumed = @received
  closes = @end == @consumed and not @is_closed
  if closes { @is_closed = true }
  Delivery { bytes, closes }
}
