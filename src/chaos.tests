// Random requests on a random bad network. The rules in NOTES.md are checked after every message,
// against a record of what every region has granted.
import random
import ./events { RegionId }
import ./helpers { name, plain }
import ./network { Faults, Link }
import ./notices { Notice }
import ./region { Region, Request }
import ./simulation { Simulation }

const owners: List<Text> = ["ann", "bob", "cat", "dan", "eve", "fay"]

// These collide with each other and with each other's fallbacks.
const spellings: List<Text> = [
  "acme", "ACME", "a.c.m.e", "acme-2", "Acme2", "acme 3", "acme22", "b",
]

// A request that some region granted. `wanted` is none for a release.
data Grant { time: Int, region: RegionId, owner: Text, wanted: Text? }

// A region called this name final, for the request that was made at `asked`.
data Promise { region: RegionId, owner: Text, name: Text, asked: (Int, RegionId) }

type Trial {
  simulation: Simulation,
  rng: random.Rng,
  grants: List<Grant> = [],  // The earliest is first.
  promises: Set<Promise> = Set(),
  last_notices: Map<(RegionId, Text), Notice> = Map(),
}

// Who has which chosen name at a time, according to the model.
fn chosen_at(grants: [Grant], time: Int) -> Map<Text, Text> {
  var chosen = Map<Text, Text>()
  for grant in grants {
    if grant.time <= time { helpers.grant(edit chosen, grant.owner, grant.wanted) }
  }

  chosen
}

fn Trial.check_region(edit self, id: RegionId, region: Region) {
  holdings = region.shown.holdings
  expect Set.of(holdings.map((_, holding) => plain(holding.name.text))).size == holdings.size

  for owner, holding in holdings {
    expect region.is_final(owner) == region.waiting_for(owner).is_empty()
    if not region.is_final(owner) { continue }

    // Nothing that any region has granted, or still can, comes before a final name's request.
    asked = holding.asked
    expect @simulation.regions.all(other => other.journal.heard[other.journal.id] >= asked.time)
    chosen: Text? = if holding.fallback is none { holding.name.text } else { none }
    expect chosen_at(@grants, asked.time).get(owner) == chosen
    @promises.add(Promise {
      region: id,
      owner,
      name: holding.name.text,
      asked: (asked.time, asked.region),
    })
  }

  for promise in @promises {
    if promise.region != id or @has_asked_since(promise) { continue }
    expect holdings.get(promise.owner)?.name.text == promise.name and region.is_final(promise.owner)
  }
}

fn Trial.has_asked_since(self, promise: Promise) -> Bool {
  @grants.any(grant => grant.owner == promise.owner and (grant.time, grant.region) > promise.asked)
}

fn Trial.check(edit self) {
  for id, region in copy @simulation.regions { @check_region(id, region) }
  for sent in @simulation.take_notices() {
    @last_notices[(sent.region, sent.notice.owner)] = sent.notice
  }
}

fn Trial.run_for(edit self, duration: Duration) {
  deadline = @simulation.now + duration.micros()
  while @simulation.step(deadline) { @check() }
}

fn Trial.any_region(edit self) -> RegionId { @rng.below(@simulation.regions.size) }

fn Trial.make_request(edit self) {
  region = @any_region()
  owner = owners[@rng.below(owners.size)]
  text = spellings[@rng.below(spellings.size)]
  request: Request = if not @simulation.regions[region].shown.holdings.has(owner) {
    :claim_name(name(text))
  } else if @rng.chance(0.6) {
    :rename(name(text))
  } else {
    :release
  }

  @simulation.request(region, owner, request) catch :taken_by(_) | :reserved_for(_) { return }
  heard = @simulation.regions[region].journal.heard
  time = heard[region]

  // The request comes after every one that its region took or has heard of.
  known = @grants.filter(grant => grant.region == region or grant.time <= heard[grant.region])
  expect known.all(grant => grant.time < time)
  @grants.push(Grant { time, region, owner, wanted: if request is :release { none } else { text } })
  @grants.sort_by(grant => (grant.time, grant.region))
}

fn Trial.act(edit self) {
  match @rng.below(20) {
    0..=9 => @make_request()
    10..=14 => @run_for(@rng.below(400) * 1ms)
    15 | 16 => @simulation.cut(Link { from: @any_region(), to: @any_region() })
    17 => @simulation.heal()
    18 => @simulation.set_skew(@any_region(), @rng.between(-500, 500) * 1ms)
    else => @simulation.set_faults(Faults {
      loss: @rng.below(70),
      duplicate: @rng.below(50),
      delay: @rng.below(400) * 1ms,
    })
  }

  @check()
}

fn Trial.check_outcome(self) {
  expected = chosen_at(@grants, Int.max_value())
  for region in @simulation.regions {
    expect region.shown.holdings == @simulation.regions[0].shown.holdings
    for owner in owners {
      latest = @grants.last_where(grant => grant.owner == owner)
      if latest is some(grant) and grant.wanted is not none {
        holding = region.shown.holdings[owner]
        chosen: Text? = if holding.fallback is none { holding.name.text } else { none }
        expect chosen == expected.get(owner)
        expect region.is_final(owner)
        expect @last_notices.get((grant.region, owner))
          == Notice { owner, name: holding.name, news: :final }
      } else {
        expect not region.shown.holdings.has(owner)
      }
    }
  }
}

fn run_trial(seed: Int) {
  var trial = Trial { simulation: Simulation(2 + seed % 3, seed), rng: random.stream(seed, 1) }
  for _ in 0..60 { trial.act() }
  trial.simulation.heal()
  trial.simulation.set_faults(Faults {})
  trial.run_for(2s)
  trial.check_outcome()
}

test "the rules hold throughout, and the regions end up agreeing with the model" {
  set_time_limit(120s)
  for seed in 0..300 { run_trial(seed) }
}
