// Random races for one name, with clocks that are or were wrong. Unlike chaos.tests, these never
// look at a stamp. They go by who really asked first.
import random
import ./events { RegionId }
import ./helpers { chosen_names, grant, name }
import ./network { Faults, Link }
import ./region { Region, Request }
import ./simulation { Simulation }

// These are README.md's figures.
const gossip_interval = 100ms
const latency = 10ms

// A race outlasts the small ones.
const clock_errors: List<Duration> = [50ms, 700ms, 5s, 1h, 365 * 24h]

// At this loss, a link that fails to deliver in this many rounds is one in fifty million.
const loss = 25
const lossy_rounds = 13

type Race { simulation: Simulation, rng: random.Rng, bystanders: Int = 0 }

// The two regions that race, and how far apart their requests have to be for the order to be known.
data Course { anns: RegionId, bobs: RegionId, margin: Duration }

fn Race.new(seed: Int) -> Race {
  Race { simulation: Simulation(2 + seed % 4, seed), rng: random.stream(seed, 1) }
}

fn Race.any_region(edit self) -> RegionId { @rng.below(@simulation.regions.size) }

fn Race.any_error(edit self) -> Duration { clock_errors[@rng.below(clock_errors.size)] }

fn Race.shuffled_regions(edit self) -> List<RegionId> {
  var ids = List.filled_by(@simulation.regions.size, id => RegionId(id))
  @rng.shuffle(edit ids)
  ids
}

// Half of all pauses take no time, so that things also happen between two rounds of gossip.
fn Race.pause(edit self) {
  if @rng.chance(0.5) { @simulation.wait(@rng.below(1500) * 1ms) }
}

fn Race.take_other_requests(edit self, region: RegionId, count: Int) {
  for _ in 0..count {
    @bystanders += 1
    @simulation.request(region, "owner{@bystanders}", :claim_name(name("n{@bystanders}")))
  }
}

fn Race.cut_all_but(edit self, kept: [Link]) {
  for from in 0..@simulation.regions.size {
    for to in 0..@simulation.regions.size {
      if not kept.has(Link { from, to }) { @simulation.cut(Link { from, to }) }
    }
  }
}

// Leaves a way from the first region to each other one, perhaps through others and with no way
// back. Returns the most links that any of those ways has.
fn Race.connect_from_first(edit self, order: [RegionId]) -> Int {
  var links = List<Link>(), depths: List<Int> = [0]
  for index in 1..order.size {
    parent = @rng.below(index)
    links.push(Link { from: order[parent], to: order[index] })
    depths.push(depths[parent] + 1)
  }

  for _ in 0..@rng.below(8) { links.push(Link { from: @any_region(), to: @any_region() }) }
  @cut_all_but(links)
  depths.max() else panic("there's a first region")
}

fn Race.ask_for_acme(edit self, region: RegionId, owner: Str) {
  has_name = @simulation.regions[region].timeline.shown.holdings.has(owner)
  request: Request = if has_name { :rename(name("acme")) } else { :claim_name(name("acme")) }
  @simulation.request(region, owner, request)
}

// Lets every region hear from a fast one, and then parts them. The two that race have right clocks.
fn Race.prepare(edit self, is_lossy: Bool, has_backlog: Bool) -> Course {
  [anns, bobs, ..] = @shuffled_regions() else panic("a race has two regions")
  order = @shuffled_regions()
  fast = order[0]
  slow = order[1]

  @simulation.set_skew(slow, @any_error() * -@rng.below(2))
  for (region, owner) in [(anns, "ann"), (bobs, "bob")] {
    if @rng.chance(0.5) { @simulation.request(region, owner, :claim_name(name(owner))) }
  }

  @pause()
  delay = @rng.below(3) * 80ms
  @simulation.set_faults(Faults { loss: if is_lossy { loss } else { 0 }, duplicate: 20, delay })

  rounds = if is_lossy { lossy_rounds } else { 1 }
  hops = @connect_from_first(order)
  if has_backlog { @take_other_requests(fast, 510) }  // It's more than a message holds.

  // Every region hears from the fast one, each time that it becomes fast.
  for _ in 0..@rng.between(1, 3) {
    @simulation.set_skew(fast, 0s)
    @pause()
    @simulation.set_skew(fast, @any_error())
    @simulation.wait((gossip_interval * rounds + latency + delay) * hops)
  }

  @cut_all_but([])
  @pause()
  @simulation.set_skew(slow, 0s)
  if fast == anns or fast == bobs or @rng.chance(0.5) { @simulation.set_skew(fast, 0s) }
  Course { anns, bobs, margin: (latency + delay) * hops }
}

// Returns who ends up with the name. Ann always asks first.
fn winner(seed: Int, is_lossy: Bool) -> Text? {
  var race = Race(seed)
  Course { anns, bobs, margin } = race.prepare(is_lossy, has_backlog: seed % 50 == 0)
  race.pause()
  race.take_other_requests(anns, race.rng.below(4))
  race.ask_for_acme(anns, "ann")
  race.simulation.wait(margin)
  race.pause()
  race.take_other_requests(bobs, race.rng.below(4))
  race.ask_for_acme(bobs, "bob")

  race.simulation.heal()
  race.simulation.wait(if is_lossy { 6s } else { 2s })
  regions = race.simulation.regions
  for region in regions {
    expect region.timeline.shown.holdings == regions[0].timeline.shown.holdings
    expect region.is_final("ann") and region.is_final("bob")
  }

  regions[0].timeline.shown.rival("nobody", name("acme"))
}

test "whoever asks first wins, once both regions have heard from a fast one" {
  set_time_limit(120s)
  var lost_seeds = List<Int>()
  for seed in 0..300 {
    if winner(seed, is_lossy: false) != "ann" { lost_seeds.push(seed) }
  }

  expect lost_seeds == []
}

test "whoever asks first wins, though messages are lost" {
  set_time_limit(120s)
  expect List.filled_by(100, seed => seed).filter(seed => winner(seed, is_lossy: true) != "ann")
    == []
}

// Two regions that are apart take claims, renames and releases, some of them from the same owner.
// Returns true if every region ends up with the chosen names that the true order gives.
fn follows_true_order(seed: Int) -> Bool {
  var race = Race(seed), expected = Map<Text, Text>()
  course = race.prepare(is_lossy: seed % 3 == 0, has_backlog: false)
  for region in race.simulation.regions {
    for owner, text in chosen_names(region.timeline.shown) { expected[owner] = text }
  }

  for _ in 0..10 {
    race.simulation.wait(course.margin)
    region = if race.rng.chance(0.5) { course.anns } else { course.bobs }
    owner = if race.rng.chance(0.5) { "ann" } else { "bob" }
    has_name = race.simulation.regions[region].timeline.shown.holdings.has(owner)
    if has_name and race.rng.chance(0.7) {
      race.simulation.request(region, owner, :release)
      grant(edit expected, owner, none)
    } else {
      race.ask_for_acme(region, owner) catch :taken_by(_) { continue }
      grant(edit expected, owner, "acme")
    }
  }

  race.simulation.heal()
  race.simulation.wait(3s)
  race.simulation.regions.all(region => chosen_names(region.timeline.shown) == expected)
}

test "releases count in the order that they were really made, too" {
  set_time_limit(120s)
  expect List.filled_by(150, seed => seed).filter(seed => not follows_true_order(seed)) == []
}

test "between regions that have never spoken, the clocks decide, whatever they show" (seed: u16) {
  var race = Race(seed), readings = List<(Int, RegionId)>()
  race.cut_all_but([])
  skews =
    List.filled_by(race.simulation.regions.size, _ => race.any_error() * race.rng.between(-1, 1))
  for region, skew in skews { race.simulation.set_skew(region, skew) }
  for region in race.shuffled_regions() {
    race.pause()
    race.take_other_requests(region, race.rng.below(4))
    race.ask_for_acme(region, "from{region}")
    readings.push((race.simulation.now + skews[region].micros(), region))
  }

  race.simulation.heal()
  race.simulation.wait(1s)
  (_, earliest) = readings.min() else panic("a race has regions")
  for region in race.simulation.regions {
    expect region.timeline.shown.rival("nobody", name("acme")) == "from{earliest}"
  }
}

test "on a sound network a name is final after two rounds of gossip, whatever the clocks do" {
  for seed in 0..40 {
    var race = Race(seed)
    for _ in 0..5 {
      race.simulation.set_skew(race.any_region(), race.any_error() * race.rng.between(-1, 1))
      race.pause()
      region = race.any_region()
      race.take_other_requests(region, 1)
      race.simulation.wait(gossip_interval * 2 + latency)
      expect race.simulation.regions[region].is_final("owner{race.bystanders}")
    }
  }
}

test "on a sound network a retirement frees names in one round, or two for a fallback" {
  var freed_fallbacks = 0
  for seed in 0..200 {
    var race = Race(seed)
    for region in race.shuffled_regions() {
      race.simulation.set_skew(region, race.any_error() * race.rng.between(-1, 1))
      race.ask_for_acme(region, "from{region}")
    }

    // It's retired in the middle of things, or some time after it was cut off.
    [retired, ..] = race.shuffled_regions() else panic("a race has regions")
    race.simulation.wait(race.rng.below(250) * 1ms)
    if race.rng.chance(0.5) {
      for other in 0..race.simulation.regions.size {
        race.simulation.cut(Link { from: retired, to: other })
      }

      race.simulation.wait(1s)
    }

    before = copy race.simulation.regions
    _ = race.simulation.retire(retired)
    var rounds = List<List<Region>>()
    since_gossip = (race.simulation.now % gossip_interval.micros()) * 1us
    race.simulation.wait(gossip_interval - since_gossip + latency)
    rounds.push(race.simulation.regions)
    race.simulation.wait(gossip_interval)
    rounds.push(race.simulation.regions)

    for id, region in before {
      for owner, held in region.timeline.shown.holdings {
        if id == retired or region.waiting_for(owner) != [retired] { continue }
        if before.any(
          other => other.journal.id != retired and other.timeline.shown.holdings.get(owner) != held
        ) {
          continue
        }

        is_unreserved =
          held.fallback is some(fallback) and fallback.awaited.any(other => other != retired)
        expect rounds[if is_unreserved { 1 } else { 0 }][id].is_final(owner)
        if held.fallback is not none and not is_unreserved { freed_fallbacks += 1 }
      }
    }
  }

  expect freed_fallbacks >= 10
}
