// Random races for one name, with clocks that are or were wrong. Unlike chaos.tests, these never
// look at a stamp. They go by who really asked first.
import random
import ./events { RegionId }
import ./helpers { name }
import ./network { Faults, Link }
import ./region { Request }
import ./simulation { Simulation }

// These are README.md's figures.
const gossip_interval = 100ms
const latency = 10ms

// A race outlasts the small ones.
const clock_errors: List<Duration> = [50ms, 700ms, 5s, 1h, 365 * 24h]

type Race { simulation: Simulation, rng: random.Rng, bystanders: Int = 0 }

fn Race.new(seed: Int) -> Race {
  Race { simulation: Simulation(2 + seed % 4, seed), rng: random.stream(seed, 1) }
}

fn Race.any_region(edit self) -> RegionId { @rng.below(@simulation.regions.size) }

fn Race.any_error(edit self) -> Duration { clock_errors[@rng.below(clock_errors.size)] }

fn Race.shuffled_regions(edit self) -> List<RegionId> {
  var ids = List.filled_by(@simulation.regions.size, id => RegionId(id))
  @rng.shuffle(edit ids)
  ids
}

// Half of all pauses take no time, so that things also happen between two rounds of gossip.
fn Race.pause(edit self) {
  if @rng.chance(0.5) { @simulation.wait(@rng.below(1500) * 1ms) }
}

fn Race.take_other_requests(edit self, region: RegionId, count: Int) {
  for _ in 0..count {
    @bystanders += 1
    @simulation.request(region, "owner{@bystanders}", :claim_name(name("n{@bystanders}")))
  }
}

fn Race.cut_all_but(edit self, kept: [Link]) {
  for from in 0..@simulation.regions.size {
    for to in 0..@simulation.regions.size {
      if not kept.has(Link { from, to }) { @simulation.network.cut(Link { from, to }) }
    }
  }
}

// Leaves a way from the first region to each other one, perhaps through others and with no way
// back. Returns the most links that any of those ways has.
fn Race.connect_from_first(edit self, order: [RegionId]) -> Int {
  var links = List<Link>(), depths: List<Int> = [0]
  for index in 1..order.size {
    parent = @rng.below(index)
    links.push(Link { from: order[parent], to: order[index] })
    depths.push(depths[parent] + 1)
  }

  for _ in 0..@rng.below(8) { links.push(Link { from: @any_region(), to: @any_region() }) }
  @cut_all_but(links)
  depths.max() else panic("there's a first region")
}

fn Race.ask_for_acme(edit self, region: RegionId, owner: Str) {
  has_name = @simulation.regions[region].shown.holdings.has(owner)
  request: Request = if has_name { :rename(name("acme")) } else { :claim_name(name("acme")) }
  @simulation.request(region, owner, request)
}

// Returns who ends up with the name. Ann always asks first.
fn winner(seed: Int) -> Text? {
  var race = Race(seed)
  [anns, bobs, ..] = race.shuffled_regions() else panic("a race has two regions")
  order = race.shuffled_regions()
  fast = order[0]
  slow = order[1]

  race.simulation.set_skew(slow, race.any_error() * -race.rng.below(2))
  for (region, owner) in [(anns, "ann"), (bobs, "bob")] {
    if race.rng.chance(0.5) {
      race.simulation.request(region, owner, :claim_name(name(owner)))
    }
  }

  race.pause()
  delay = race.rng.below(3) * 80ms
  race.simulation.network.faults = Faults { duplicate: 20, delay }
  hops = race.connect_from_first(order)
  if seed % 50 == 0 { race.take_other_requests(fast, 510) }  // It's more than a message holds.

  // Every region hears from the fast one, each time that it becomes fast.
  for _ in 0..race.rng.between(1, 3) {
    race.simulation.set_skew(fast, 0s)
    race.pause()
    race.simulation.set_skew(fast, race.any_error())
    race.simulation.wait((gossip_interval + latency + delay) * hops)
  }

  race.cut_all_but([])
  race.pause()
  race.simulation.set_skew(slow, 0s)
  if fast == anns or fast == bobs or race.rng.chance(0.5) { race.simulation.set_skew(fast, 0s) }

  race.pause()
  race.take_other_requests(anns, race.rng.below(4))
  race.ask_for_acme(anns, "ann")
  race.simulation.wait((latency + delay) * hops)
  race.pause()
  race.take_other_requests(bobs, race.rng.below(4))
  race.ask_for_acme(bobs, "bob")

  race.simulation.network.heal()
  race.simulation.wait(2s)
  regions = race.simulation.regions
  for region in regions {
    expect region.shown.holdings == regions[0].shown.holdings
    expect region.is_final("ann") and region.is_final("bob")
  }

  regions[0].shown.rival("nobody", name("acme"))
}

test "whoever asks first wins, once both regions have heard from a fast one" {
  set_time_limit(120s)
  var lost_seeds = List<Int>()
  for seed in 0..300 {
    if winner(seed) != "ann" { lost_seeds.push(seed) }
  }

  expect lost_seeds == []
}

test "on a sound network a name is final after two rounds of gossip, whatever the clocks do" {
  for seed in 0..40 {
    var race = Race(seed)
    for _ in 0..5 {
      race.simulation.set_skew(race.any_region(), race.any_error() * race.rng.between(-1, 1))
      race.pause()
      region = race.any_region()
      race.take_other_requests(region, 1)
      race.simulation.wait(gossip_interval * 2 + latency)
      expect race.simulation.regions[region].is_final("owner{race.bystanders}")
    }
  }
}
