// What a script has sent on a stream, and the application has yet to write. Filler is made only as
// it's needed, so that a large transfer takes little memory.
import random
import ./script { Payload }

pub type Source {
  rng: random.Rng,
  payloads: Deque<Payload> = Deque(),
  used: Size = 0,  // How much of the first payload has been drawn.
}

// Filler differs from seed to seed, so that bytes that reach the wrong stream are noticed.
pub fn Source.new(seed: Int) -> Source { Source { rng: random.new(seed) } }

pub fn Source.add(edit self, payload: Payload) {
  if payload.size() > 0 { @payloads.push_back(payload) }
}

pub fn Source.is_empty(self) -> Bool { @payloads.is_empty() }

// Returns the next bytes, which all come from one payload.
pub fn Source.draw(edit self, max_bytes: Size) -> List<u8> {
  require not @is_empty()

  size = @payloads[0].size()
  end = min(@used + max_bytes, size)
  bytes = match @payloads[0] {
    :text(text) => copy text.bytes[@used..end]
    :filler(_) => @rng.bytes(end - @used)
  }

  @used = end
  if end == size {
    @payloads.pop_front()
    @used = 0
  }

  bytes
}

test "payloads are drawn in order, a piece at a time" {
  var source = Source(1)
  for payload in [Payload.text("abc"), :text(""), :filler(3)] { source.add(payload) }
  expect source.draw(2) == "ab".bytes
  expect source.draw(2) == "c".bytes
  expect source.draw(9).size == 3
  expect source.is_empty()
}
