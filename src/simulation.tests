import random
import ./helpers { ap, eu, listing, name, sa, us }
import ./network { Faults, Link }
import ./report

test "regions settle a collision by themselves, and tell both owners" {
  var simulation = Simulation(2, seed: 1)
  simulation.request(us, "ann", :claim_name(name("acme")))
  simulation.request(eu, "bob", :claim_name(name("ACME")))
  simulation.wait(1s)
  for region in simulation.regions {
    expect listing(region.timeline.shown) == "ann=acme bob=ACME-2"
  }

  finals = simulation.take_notices().filter(sent => sent.notice.news is :final)
  expect finals.map(sent => (sent.region, sent.notice.owner)) == [(us, "ann"), (eu, "bob")]
}

test "which claim is earlier goes by the regions' clocks" {
  var simulation = Simulation(2, seed: 1)
  simulation.set_skew(us, 5s)
  simulation.request(us, "ann", :claim_name(name("acme")))
  simulation.request(eu, "bob", :claim_name(name("acme")))
  simulation.wait(1s)
  for region in simulation.regions {
    expect listing(region.timeline.shown) == "ann=acme-2 bob=acme"
  }
}

test "the earlier claim wins while slow clocks show a time before the start" {
  var simulation = Simulation(2, seed: 1)
  simulation.set_skew(eu, -2s)
  simulation.set_skew(us, -5s)
  simulation.request(us, "ann", :claim_name(name("acme")))
  simulation.request(eu, "bob", :claim_name(name("acme")))
  simulation.wait(1s)
  for region in simulation.regions {
    expect listing(region.timeline.shown) == "ann=acme bob=acme-2"
  }
}

test "a backlog of several batches gets through a bad network" {
  var simulation = Simulation(2, seed: 1)
  simulation.set_faults(Faults { loss: 100 })
  for number in 0..600 {
    simulation.request(eu, "first{number}", :claim_name(name("n{number}x")))
    simulation.request(us, "second{number}", :claim_name(name("n{number}x")))
  }

  simulation.set_faults(Faults { loss: 40, duplicate: 20, delay: 300ms })
  simulation.wait(20s)
  for region in simulation.regions {
    for number in 0..600 {
      expect region.timeline.shown.holdings["second{number}"].name.text == "n{number}x-2"
      expect region.is_final("first{number}") and region.is_final("second{number}")
    }
  }
}

test "a name isn't final while its owner's earlier release is at the end of a backlog" {
  var simulation = Simulation(2, seed: 1)
  simulation.request(eu, "ann", :claim_name(name("acme")))
  simulation.wait(1s)
  simulation.set_faults(Faults { loss: 100 })
  simulation.set_skew(us, 1h)
  for number in 0..1200 {
    simulation.request(us, "owner{number}", :claim_name(name("n{number}")))
  }

  simulation.request(us, "ann", :release)
  simulation.request(eu, "ann", :rename(name("beta")))
  _ = simulation.take_notices()
  simulation.set_faults(Faults {})
  simulation.wait(2s)
  anns = simulation.take_notices().filter(sent => sent.notice.owner == "ann")
  expect anns.map(sent => sent.notice.news) == [:gone(:elsewhere)]
}

test "names go on becoming final when messages can only go round a ring" {
  var simulation = Simulation(3, seed: 1)
  for (from, to) in [(us, eu), (ap, us), (eu, ap)] { simulation.cut(Link { from, to }) }
  for number in 0..500 {
    simulation.request(eu, "owner{number}", :claim_name(name("n{number}")))
  }

  simulation.request(us, "ann", :claim_name(name("acme")))
  simulation.wait(5s)
  expect simulation.regions.all(region => region.is_final("ann"))
}

// The regions that a message can get to from this one, directly or through others.
fn reach(from: RegionId, links: [Link]) -> Set<RegionId> {
  var reached = Set.of([from])
  while links.first_where(link => reached.has(link.from) and not reached.has(link.to))
      is some(next) {
    reached.add(next.to)
  }

  reached
}

test "a backlog gets wherever the links lead, whether or not there's a way back" {
  set_time_limit(120s)
  seed = each(0..12)
  count = 2 + seed % 3
  var simulation = Simulation(count, seed), rng = random.stream(seed, 1), links = List<Link>()
  for from in 0..count {
    for to in 0..count {
      if rng.chance(0.5) {
        links.push(Link { from, to })
      } else {
        simulation.cut(Link { from, to })
      }
    }
  }

  simulation.set_faults(Faults { loss: rng.below(25), duplicate: 10, delay: 150ms })
  busy: RegionId = rng.below(count)
  backlog = rng.between(501, 1500)
  for number in 0..backlog {
    simulation.request(busy, "owner{number}", :claim_name(name("n{number}")))
  }

  simulation.wait(15s)
  for id, region in simulation.regions {
    hears_all = List.filled_by(count, from => reach(from, links)).all(reached => reached.has(id))
    all_hear = reach(busy, links).size == count
    expect region.timeline.shown.holdings.size
      == if reach(busy, links).has(id) { backlog } else { 0 }
    expect region.timeline.shown.holdings.all(
      (owner, _) => region.is_final(owner) == (all_hear and hears_all)
    )
  }
}

// Returns what owners are told in the next second.
fn next_messages(edit simulation: Simulation) -> List<Text> {
  simulation.wait(1s)
  simulation.take_notices()
    .map(sent => "{sent.region} to {sent.notice.owner}: {report.wording(sent.notice)}")
}

fn cut_off(edit simulation: Simulation, region: RegionId) {
  for other in 0..simulation.regions.size {
    simulation.cut(Link { from: region, to: other })
    simulation.cut(Link { from: other, to: region })
  }
}

test "an owner whose release crosses with the news of a free name hears that they have none" {
  var simulation = Simulation(2, seed: 1)
  simulation.request(eu, "ann", :claim_name(name("acme")))
  simulation.request(us, "bob", :claim_name(name("ACME")))
  _ = next_messages(edit simulation)
  simulation.request(eu, "bob", :release)
  simulation.request(us, "ann", :release)
  expect next_messages(edit simulation).filter(message => message.contains("to bob")) == [
    "0 to bob: your name is released",
    `1 to bob: "ACME" is free again, so you may ask for it`,
    `1 to bob: "ACME-2" is final`,
    `1 to bob: you no longer have "ACME-2", after your release in another region`,
  ]
}

test "whoever takes over repeats that a name went to someone else" {
  var simulation = Simulation(3, seed: 1)
  simulation.request(us, "ann", :claim_name(name("acme")))
  simulation.request(ap, "bob", :claim_name(name("ACME")))
  _ = next_messages(edit simulation)
  _ = simulation.retire(ap)
  expect next_messages(edit simulation)
    == [`0 to bob: "ACME" went to ann, so you have "ACME-2" for now`, `0 to bob: "ACME-2" is final`]
}

test "whoever takes over repeats that a lost name is free" {
  var simulation = Simulation(3, seed: 1)
  simulation.request(us, "ann", :claim_name(name("acme")))
  simulation.request(ap, "bob", :claim_name(name("ACME")))
  simulation.request(us, "ann", :release)
  expect next_messages(edit simulation).has(`2 to bob: "ACME" is free again, so you may ask for it`)
  _ = simulation.retire(ap)
  expect next_messages(edit simulation) == [
    `0 to bob: "ACME" went to ann, so you have "ACME-2" for now`,
    `0 to bob: "ACME" is free again, so you may ask for it`,
    `0 to bob: "ACME-2" is final`,
  ]
}

test "whoever takes over says nothing of a release that the retired region had heard of" {
  var simulation = Simulation(3, seed: 1)
  simulation.request(ap, "ann", :claim_name(name("acme")))
  simulation.wait(1s)
  simulation.request(each(eu, us, ap), "ann", :release)
  _ = next_messages(edit simulation)
  _ = simulation.retire(ap)
  expect next_messages(edit simulation) == []
}

test "whoever takes over says nothing of a release made after the retired one heard of a rename" {
  var simulation = Simulation(3, seed: 1)
  simulation.request(ap, "ann", :claim_name(name("acme")))
  simulation.wait(1s)
  simulation.request(us, "ann", :rename(name("beta")))
  simulation.wait(1s)
  cut_off(edit simulation, ap)
  simulation.request(us, "ann", :release)
  _ = next_messages(edit simulation)
  _ = simulation.retire(ap)
  expect next_messages(edit simulation) == []
}

test "whoever takes over tells of a release if the retired one missed the rename before it" {
  var simulation = Simulation(3, seed: 1)
  simulation.request(ap, "ann", :claim_name(name("acme")))
  simulation.wait(200ms)
  simulation.request(us, "ann", :rename(name("beta")))
  simulation.request(us, "ann", :release)
  simulation.wait(10ms)
  cut_off(edit simulation, ap)
  expect next_messages(edit simulation).last() == `2 to ann: "acme" is final`
  _ = simulation.retire(ap)
  expect next_messages(edit simulation)
    == [`0 to ann: you no longer have "acme", after your release in another region`]
}

test "a release may cross with the notice of a region that had taken over" {
  var simulation = Simulation(4, seed: 1)
  simulation.request(sa, "ann", :claim_name(name("acme")))
  simulation.wait(50ms)
  simulation.cut(Link { from: sa, to: ap })
  simulation.wait(100ms)
  _ = simulation.retire(sa)
  simulation.wait(155ms)
  simulation.request(us, "ann", :release)
  simulation.wait(10ms)
  cut_off(edit simulation, eu)
  expect next_messages(edit simulation).last() == `0 to ann: "acme" is final`
  _ = simulation.retire(eu)
  expect next_messages(edit simulation)
    == [`1 to ann: you no longer have "acme", after your release`]
}

test "whoever takes over doesn't call a name final on the strength of a request that may be lost" {
  var simulation = Simulation(3, seed: 1)
  for (from, to) in [(us, eu), (ap, eu), (eu, ap), (us, ap)] { simulation.cut(Link { from, to }) }
  simulation.set_skew(ap, 1h)
  simulation.request(eu, "bob", :claim_name(name("acme")))
  simulation.request(ap, "ann", :claim_name(name("ACME")))
  simulation.wait(1s)
  _ = simulation.retire(ap)
  _ = next_messages(edit simulation)

  // This is stamped before Ann's claim, which then wins in eu, but nobody else hears of it.
  simulation.heal()
  simulation.cut(Link { from: eu, to: us })
  simulation.request(eu, "bob", :release)
  expect next_messages(edit simulation) == ["0 to bob: your name is released"]
  expect simulation.regions[eu].is_final("ann")

  if each(true, false) {
    simulation.heal()
    expect next_messages(edit simulation) == [`0 to ann: "ACME" is final`]
  } else {
    expect simulation.retire(eu).size == 1
    expect next_messages(edit simulation).last() == `1 to ann: "ACME-2" is final`
  }
}
