const outward = Link { from: 0, to: 1 }
const back = Link { from: 1, to: 0 }

fn drain(edit network: Network<Int>) -> List<Int> {
  var arrived = List<Int>()
  while network.deliver(Int.max_value()) is some(packet) { arrived.push(packet.payload) }
  arrived
}

// Sends the numbers up to 1,000, a millisecond apart, and returns what arrives.
fn arrivals(faults: Faults, seed: Int = 1) -> List<Int> {
  var network = Network.new<Int>(seed)
  network.faults = faults
  for number in 0..1000 { network.send(number * 1000, outward, number) }
  drain(edit network)
}

test "a sound network delivers each message once and in order, after its latency" {
  expect arrivals(Faults {}) == List.filled_by(1000, number => number)
  var network = Network.new<Int>(1)
  network.send(0, outward, 7)
  expect network.deliver(9_999) is none
  expect network.deliver(10_000)?.payload == 7
}

test "messages are lost, repeated and reordered as asked" {
  expect arrivals(Faults { loss: 100 }).is_empty()
  expect 650 < arrivals(Faults { loss: 30 }).size < 750
  expect arrivals(Faults { duplicate: 100 }).size == 2000
  delayed = arrivals(Faults { delay: 50ms })
  expect not delayed.is_sorted() and delayed.sorted() == arrivals(Faults {})
}

test "a seed repeats its faults" {
  faults = Faults { loss: 20, duplicate: 20, delay: 50ms }
  expect arrivals(faults, seed: 5) == arrivals(faults, seed: 5)
  expect arrivals(faults, seed: 5) != arrivals(faults, seed: 6)
}

test "a cut stops one direction until it heals, including what's on its way" {
  var network = Network.new<Int>(1)
  network.send(0, outward, 1)
  network.cut(outward)
  network.send(1, back, 2)
  expect drain(edit network) == [2]
  network.send(2, outward, 3)
  network.heal()
  network.send(3, outward, 4)
  expect drain(edit network) == [4]
}
