// The simulated network. Each packet is lost, repeated and delayed by its own throws of the dice,
// and a seed repeats them all.
import random
import ./protocol { Packet }

pub type Probability = F64 where 0.0 <= it <= 1.0

// These apply to each hop.
pub data Weather {
  delay: Duration = 10ms,
  jitter: Duration = 0ms,  // Up to this much is added to the delay, which reorders packets.
  loss: Probability = 0.0,
  repeat: Probability = 0.0,
}

pub fn Weather.longest_delay(self) -> Duration { @delay + @jitter }

data Flight { arrives_at: Duration, serial: Int, packet: Packet }

fn arrives_before(a: Flight, b: Flight) -> Bool {
  (a.arrives_at, a.serial) < (b.arrives_at, b.serial)
}

pub type Network {
  weather: Weather,
  rng: random.Rng,
  flights: Heap<Flight> = Heap(),
  pub readonly sent: Int = 0,
  pub readonly lost: Int = 0,
}

pub fn Network.new(weather: Weather, seed: Int) -> Network {
  Network { weather, rng: random.new(seed) }
}

pub fn Network.is_lossy(self) -> Bool { @weather.loss > 0.0 }

pub fn Network.carries_only_traffic(self) -> Bool {
  @flights.unordered().all(flight => {
    flight.packet is :to_relay(_, :traffic(_)) | :to_end(_, :traffic(_))
  })
}

pub fn Network.send(edit self, now: Duration, take packet: Packet) {
  @sent += 1
  if @rng.chance(@weather.loss) {
    @lost += 1
    return
  }

  if @rng.chance(@weather.repeat) { @launch(now, packet) }
  @launch(now, packet)
}

fn Network.launch(edit self, now: Duration, take packet: Packet) {
  arrives_at = now + @weather.delay + 1ms * @rng.between(0, @weather.jitter.ms())
  @flights.push(Flight { arrives_at, serial: @sent, packet }, arrives_before)
}

// Removes and returns a packet that has arrived by now, earliest first.
pub fn Network.arrival(edit self, now: Duration) -> Packet? {
  if (try @flights.peek()).arrives_at > now { return none }
  (try @flights.pop(arrives_before)).packet
}
