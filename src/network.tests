import ./protocol { Leg, Route }

// Sends packets numbered from 0, all at once, and returns the numbers that arrive by `deadline`.
fn arrivals(weather: Weather, count: Size, deadline: Duration, seed: Int = 1) -> List<Int> {
  var network = Network(weather, seed), numbers = List<Int>()
  for session in 0..count {
    leg = Leg { session, side: :client, route: Route { epoch: 0, relay: 0 } }
    network.send(0s, :to_relay(leg, :superseded))
  }

  while network.arrival(deadline) is some(:to_relay(leg, _)) { numbers.push(leg.session) }
  numbers
}

test "a calm network delivers in order, after its delay" {
  expect arrivals(Weather {}, 4, 9ms) == []
  expect arrivals(Weather {}, 4, 10ms) == [0, 1, 2, 3]
}

test "jitter reorders packets, within the longest delay and as the seed says" {
  weather = Weather { jitter: 5ms }
  numbers = arrivals(weather, 100, weather.longest_delay())
  expect numbers.size == 100 and not numbers.is_sorted()
  expect numbers == arrivals(weather, 100, 1s)
  expect numbers != arrivals(weather, 100, 1s, seed: 2)
}

test "packets are lost and repeated at the given rates" {
  expect arrivals(Weather { loss: 1.0 }, 100, 1s) == []
  expect 700 < arrivals(Weather { loss: 0.25 }, 1000, 1s).size < 800
  expect arrivals(Weather { repeat: 1.0 }, 2, 1s) == [0, 0, 1, 1]
}
