// A simulated network, which loses, repeats, delays and reorders messages. The same seed gives the
// same faults. Times are in microseconds.
import random
import ./events { RegionId }

const latency = 10ms

pub type Percent = Int where 0 <= it <= 100

pub data Faults {
  loss: Percent = 0,
  duplicate: Percent = 0,
  delay: Duration = 0s,  // Each copy of a message takes up to this much longer than usual.
} where delay >= 0s

// One direction between two regions.
pub data Link { from: RegionId, to: RegionId }

pub data Packet<T> { arrival: Int, link: Link, payload: T }

pub type Network<T: Copy + Owned> {
  pub faults: Faults = Faults {},
  cut_links: Set<Link> = Set(),
  in_flight: Heap<Packet<T>>,
  rng: random.Rng,
}

pub spec fn Network.packets(self) -> [Packet<T>] { @in_flight.items() }

pub fn Network.new<T: Copy + Owned>(seed: Int) -> Network<T> {
  Network { in_flight: Heap<Packet<T>>(), rng: random.new(seed) }
}

// A link that's cut also loses the messages that are due to arrive on it.
pub fn Network.cut(edit self, link: Link) { @cut_links.add(link) }

pub fn Network.heal(edit self) { @cut_links.clear() }

pub fn Network.send(edit self, now: Int, link: Link, take message: T) {
  from message
  claim every packet in @packets() {
    (identical(packet.payload, old message) and packet.link == link)
      or any sent in (old self).packets() { identical(packet, sent) }
  }

  if @cut_links.has(link) or @happens(@faults.loss) { return }
  if @happens(@faults.duplicate) { @launch(now, link, message) }
  @launch(now, link, message)
}

fn Network.launch(edit self, now: Int, link: Link, take message: T) {
  from message

  arrival = now + latency.micros() + @rng.below(@faults.delay.micros() + 1)
  @in_flight.push(Packet { arrival, link, payload: message }, (a, b) => a.arrival < b.arrival)
}

// Returns the next message to arrive, if one does by the deadline.
pub fn Network.deliver(edit self, deadline: Int) -> Packet<T>? {
  // The network never makes up a message, or changes one.
  claim if result is some(packet) {
    any sent in (old self).packets() { identical(packet, sent) }
  }

  claim every packet in @packets() {
    any sent in (old self).packets() { identical(packet, sent) }
  }

  while @in_flight.peek() is some(next) and next.arrival <= deadline {
    packet = @in_flight.pop((a, b) => a.arrival < b.arrival) else panic("it was just seen")
    if not @cut_links.has(packet.link) { return packet }
  }

  none
}

fn Network.happens(edit self, chance: Percent) -> Bool { @rng.below(100) < chance }
