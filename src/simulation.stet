// Runs regions on a simulated network and clock. Times are in microseconds from the start.
import ./agreement { is_remaining, is_retired }
import ./events { Event, RegionId }
import ./farewells
import ./journal
import ./network { Faults, Link, Network, Packet }
import ./notices { Notice }
import ./notifier { Notifier }
import ./region { Gossip, Region, Request }
import ./soundness { are_sound, can_cross }
import ./timekeeper { Reading }

const gossip_interval = 100ms

// Each request takes this long, so that of two in a row, the first is the earlier.
const request_time = 1ms

pub data SentNotice { time: Int, region: RegionId, notice: Notice }

// Why a region can't be retired.
pub type RetirementRefusal =
  | already_retired
  | last_region
  | unfinished(RegionId)  // Some region still waits for this one, which was retired before.

pub type Simulation {
  pub readonly now: Int = 0,
  pub readonly regions: List<Region>,
  network: Network<Gossip>,
  pub readonly notifiers: List<Notifier>,
  skews: List<Duration>,
  next_gossip: Int,
  outbox: List<SentNotice> = [],
}
  claim are_sound(@regions)
  claim every packet in @network.packets() {
    can_cross(packet.payload.message, packet.link, @regions)
  }

pub fn Simulation.new(region_count: Size, seed: Int) -> Simulation {
  Simulation {
    regions: List.filled_by(region_count, id => Region.new(id, region_count)),
    network: Network.new<Gossip>(seed),
    notifiers: List.filled(region_count, Notifier(region_count)),
    skews: List.filled(region_count, 0s),
    next_gossip: gossip_interval.micros(),
  }
}

// Sets how far ahead of the true time a region's clock is.
pub fn Simulation.set_skew(edit self, region: RegionId, skew: Duration) { @skews[region] = skew }

pub fn Simulation.set_faults(edit self, faults: Faults) { @network.faults = faults }

pub fn Simulation.cut(edit self, link: Link) { @network.cut(link) }

pub fn Simulation.heal(edit self) { @network.heal() }

pub fn Simulation.request(edit self, region: RegionId, owner: Str, request: Request) {
  @wait(request_time)
  had = @regions[region].timeline.shown.holdings.get(owner)?.name
  spec before = @regions
  @regions[region].request(@reading(region), owner, request)
  proof soundness.recording_keeps_sound(before, @regions, region)
  @post(region, @notifiers[region].after_request(@regions[region], owner, had))
}

// Stops a region for good, and tells the others at once. Returns the requests that are lost.
pub fn Simulation.retire(edit self, retired: RegionId) -> List<Event> fails RetirementRefusal {
  claim if fails { identical(@regions, old @regions) }

  // A request is lost just if no remaining region had heard of it.
  claim if succeeds {
    every event: Event {
      result.has(event)
        == (event.stamp.region == retired
          and event.action is :choose(_) | :release
          and (old @regions)[retired].journal.knows(event)
          and every id, other in old @regions {
            id == retired or other.kept_through is not none or not other.journal.knows(event)
          })
    }
  }

  if @regions[retired].is_retired() { fail RetirementRefusal.already_retired }
  others = @remaining().filter(id => id != retired)
  best_informed =
    others.max_by(id => @regions[id].journal.heard[retired]) else fail RetirementRefusal.last_region
  if @unfinished_retirement() is some(earlier) { fail RetirementRefusal.unfinished(earlier) }

  lost = @regions[retired].retire(@regions[best_informed].journal.heard[retired])
  proof soundness.retiring_keeps_sound(old @regions, @regions, retired, best_informed)
  for region in others { @announce(region, retired) }

  lost
}

fn Simulation.remaining(self) -> List<RegionId> {
  claim every id: RegionId { result.has(id) == is_remaining(id, @regions) }

  var ids = List<RegionId>()
  for id, region in @regions {
    if not region.is_retired() { ids.push(id) }
  }

  ids
}

// Returns a retired region that some remaining one still waits for.
fn Simulation.unfinished_retirement(self) -> RegionId? {
  claim (result is none) == every id in 0..@regions.size {
    is_remaining(id, @regions) or farewells.is_finished(id, @regions)
  }

  @regions.find_where(gone => {
    gone.is_retired()
      and @regions.any(
        other => not other.is_retired() and not other.journal.is_closed(gone.journal.id)
      )
  })
}

spec fn have_same_retired(before: [Region], after: [Region]) -> Bool {
  after.size == before.size
    and every id, region in before { after[id].kept_through == region.kept_through }
}

fn Simulation.announce(edit self, region: RegionId, retired: RegionId) {
  proved require is_remaining(region, @regions) and is_retired(retired, @regions)
  claim have_same_retired(old @regions, @regions)

  @regions[region].bid_farewell(@reading(region), retired)
  proof soundness.recording_keeps_sound(old @regions, @regions, region)
  _ = @stop_waiting(region)
  @post(region, @notifiers[region].after_retirement(@regions[region]))
}

fn Simulation.stop_waiting(edit self, region: RegionId) -> Bool {
  proved require is_remaining(region, @regions)
  claim have_same_retired(old @regions, @regions)

  if not @regions[region].stop_waiting(@reading(region)) { return false }

  proof soundness.closing_keeps_sound(old @regions, @regions, region)
  true
}

pub fn Simulation.wait(edit self, duration: Duration) {
  require duration >= 0s

  deadline = @now + duration.micros()
  while @step(deadline) {}
}

// Returns the notices that regions have sent to owners since the last call.
pub fn Simulation.take_notices(edit self) -> List<SentNotice> { replace(edit @outbox, []) }

// Runs the next delivery or round of gossip. If none is due by the deadline, it moves the time
// there and returns false.
pub fn Simulation.step(edit self, deadline: Int) -> Bool {
  if @network.deliver(min(deadline, @next_gossip)) is some(packet) {
    @now = packet.arrival
    if @joins_remaining(packet.link) { @deliver(packet) }
  } else if @next_gossip <= deadline {
    @now = @next_gossip
    @next_gossip += gossip_interval.micros()
    @gossip()
  } else {
    @now = deadline
    return false
  }

  true
}

// Messages to or from a retired region are dropped, even those that were on their way.
fn Simulation.joins_remaining(self, link: Link) -> Bool {
  not @regions[link.from].is_retired() and not @regions[link.to].is_retired()
}

fn Simulation.deliver(edit self, packet: Packet<Gossip>) {
  proved require is_remaining(packet.link.from, @regions) and is_remaining(packet.link.to, @regions)
  proved require can_cross(packet.payload.message, packet.link, @regions)

  region = packet.link.to
  changes = @regions[region].receive(@reading(region), packet.payload)
  prove @regions[region].journal.heard[packet.link.from] < journal.end_of_time
  proof soundness.receiving_keeps_sound(old @regions, @regions, packet.link, packet.payload.message)
  if @stop_waiting(region) {
    @post(region, @notifiers[region].after_retirement(@regions[region]))
  } else {
    @post(region, @notifiers[region].after_message(@regions[region], changes))
  }
}

fn Simulation.gossip(edit self) {
  for from in 0..@regions.size {
    for to in 0..@regions.size {
      link = Link { from, to }
      if from != to and @joins_remaining(link) { @send(link) }
    }
  }
}

fn Simulation.send(edit self, link: Link) {
  proved require is_remaining(link.from, @regions)
    and is_remaining(link.to, @regions)
    and link.from != link.to

  gossip = @regions[link.from].gossip(@reading(link.from), link.to)
  proof soundness.sending_keeps_sound(old @regions, @regions, link, gossip.message)
  @network.send(@now, link, gossip)
}

fn Simulation.reading(self, region: RegionId) -> Reading {
  // The timers start apart, so that no region can get the true time from its own.
  Reading { clock: @now + @skews[region].micros(), timer: @now + (1h * (region + 1)).micros() }
}

fn Simulation.post(edit self, region: RegionId, take notices: List<Notice>) {
  for notice in take notices { @outbox.push(SentNotice { time: @now, region, notice }) }
}
