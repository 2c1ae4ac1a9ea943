// A Deque keeps the room that it needed at its fullest. A Trimmer gives that back, so that a run's
// memory follows the bytes in flight.

// It looks after one queue.
pub type Trimmer {
  most: Size = 0,  // The most that the queue has held since it was last trimmed.
}

pub fn Trimmer.new() -> Trimmer { Trimmer {} }

// Call it before each round of pops, so that it sees the queue at its fullest. It waits until the
// queue has mostly emptied, so that a busy one isn't copied again and again.
pub inline fn Trimmer.trim<T: Copy>(edit self, edit queue: Deque<T>) {
  if queue.size > @most {
    @most = queue.size
  } else if queue.size * 8 < @most {
    shrink(edit queue)
    @most = queue.size
  }
}

// `shrink_to_fit` would visit all the spare room too.
fn shrink<T: Copy>(edit queue: Deque<T>) {
  claim queue.size == old queue.size and identical(queue.items(), old queue.items())

  queue = Deque.of(List.filled_by(queue.size, i => queue[i]))
}
