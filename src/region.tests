import ./helpers { Regions, ap, eu, listing, name, right_at, sa, us }

test "a region refuses what its own directory rules out" {
  var regions = Regions(2)
  regions.claim_name(eu, "ann", "Acme")
  expect regions.claim_name(eu, "bob", "a-c-m-e") fails :taken_by("ann")
  expect regions.claim_name(eu, "ann", "beta") fails :has_name(_)
  expect regions.ask(eu, "bob", :rename(name("beta"))) fails :has_no_name
  expect regions.ask(us, "ann", :release) fails :has_no_name
  regions.ask(eu, "ann", :release)
  regions.claim_name(eu, "bob", "a-c-m-e")
}

test "a region that has no peers makes a name final at once" {
  var regions = Regions(1)
  regions.claim_name(eu, "ann", "acme")
  expect regions.all[eu].is_final("ann")
}

test "a name waits for the last region, which may have an earlier claim" {
  var regions = Regions(3)
  regions.claim_name(ap, "ann", "ACME")
  regions.claim_name(eu, "bob", "acme")
  expect regions.all[eu].waiting_for("bob") == [us, ap]
  regions.sync([eu, us])
  expect not regions.all[eu].is_final("bob") and regions.all[eu].waiting_for("bob") == [ap]
  regions.sync([eu, us, ap])
  for region in regions.all {
    expect listing(region.timeline.shown) == "ann=ACME bob=acme-2"
    expect region.is_final("ann") and region.is_final("bob")
  }
}

test "of two claims at the same moment, the one in the first region wins" {
  var regions = Regions(2)
  regions.all[us].request(right_at(5), "ann", :claim_name(name("acme")))
  regions.all[eu].request(right_at(5), "bob", :claim_name(name("acme")))
  regions.sync([eu, us])
  for region in regions.all {
    expect listing(region.timeline.shown) == "ann=acme-2 bob=acme"
  }
}

test "a settled fallback isn't final while a region that hasn't heard of it might grant it" {
  var regions = Regions(3)
  regions.claim_name(eu, "ann", "acme")
  regions.claim_name(us, "bob", "acme")
  for _ in 0..2 {
    regions.send(ap, eu)  // This link only works one way.
    regions.sync([eu, us])
  }

  regions.send(ap, eu)
  expect listing(regions.all[eu].timeline.settled) == "ann=acme bob=acme-2"
  expect not regions.all[eu].is_final("ann") and not regions.all[eu].is_final("bob")
  expect regions.all[eu].waiting_for("bob") == [ap]

  regions.claim_name(ap, "cat", "Acme2")
  regions.sync([eu, us, ap])
  expect listing(regions.all[eu].timeline.shown) == "ann=acme bob=acme-3 cat=Acme2"
  expect regions.all[eu].is_final("bob")
}

test "a reserved fallback isn't granted while its owner's rename may still lose" {
  var regions = Regions(2)
  regions.claim_name(eu, "ann", "acme")
  regions.claim_name(us, "bob", "acme")
  regions.sync([eu, us])
  regions.ask(eu, "ann", :rename(name("beta")))
  regions.ask(us, "bob", :rename(name("beta")))
  expect regions.claim_name(us, "cat", "acme-2") fails :reserved_for("bob")
  regions.sync([eu, us])
  expect listing(regions.all[us].timeline.shown) == "ann=beta bob=acme-2"
  expect regions.all[us].is_final("bob")
}

test "a name that's kept after a lost rename waits for every region to hear of the rename" {
  var regions = Regions(3)
  regions.claim_name(eu, "ann", "acme")
  regions.claim_name(us, "bob", each("beta", "acme"))  // He has a chosen name, or a fallback.
  regions.sync([eu, us, ap])
  regions.claim_name(eu, "cat", "gamma")
  regions.ask(us, "bob", :rename(name("gamma")))
  regions.sync([eu, us])
  regions.send(ap, us)
  expect regions.all[us].timeline.settled.holdings["bob"].loss?.winner == "cat"
  expect not regions.all[us].is_final("bob") and regions.all[us].waiting_for("bob") == [ap]
  regions.send(us, ap)
  regions.send(ap, us)
  expect regions.all[us].is_final("bob")
}

test "of an owner's requests in two regions, the later one counts" {
  var regions = Regions(2)
  regions.claim_name(us, "ann", "acme")
  regions.claim_name(eu, "ann", "beta")
  regions.sync([eu, us])
  for region in regions.all { expect listing(region.timeline.shown) == "ann=beta" }
}

test "a burst of events that's stamped past the time doesn't put any region ahead for good" {
  var regions = Regions(2)
  for number in 0..50 {
    regions.all[eu].request(right_at(5), "owner{number}", :claim_name(name("n{number}")))
  }

  _ = regions.all[us].receive(right_at(6), regions.all[eu].gossip(right_at(5), us))
  regions.all[us].request(right_at(7), "ann", :claim_name(name("acme")))
  expect regions.all[us].timeline.shown.holdings["ann"].asked.time == 55
  regions.all[us].request(right_at(900), "bob", :claim_name(name("beta")))
  expect regions.all[us].timeline.shown.holdings["bob"].asked.time == 900
}

test "in place of a retired region, a name waits for the missing reports, by any route" {
  var regions = Regions(4)
  regions.claim_name(eu, "ann", "acme")
  regions.sync([eu, ap])
  expect regions.all[eu].waiting_for("ann") == [us, sa]
  regions.retire(us, remaining: [eu, ap, sa])
  expect regions.all[eu].waiting_for("ann") == [ap, sa]
  regions.sync([eu, ap])
  expect regions.all[eu].waiting_for("ann") == [sa]
  regions.sync([ap, sa])
  regions.send(ap, eu)
  expect regions.all[eu].is_final("ann")
}

test "a report that was made before a retirement doesn't end the wait" {
  var regions = Regions(3)
  regions.claim_name(ap, "ann", "ACME")
  regions.claim_name(eu, "bob", "acme")
  regions.sync([eu, us])
  delayed = regions.all[us].gossip(right_at(regions.now), eu)
  regions.send(ap, us)
  regions.retire(ap, remaining: [eu, us])
  _ = regions.all[eu].receive(right_at(regions.now), delayed)
  expect not regions.all[eu].stop_waiting(right_at(regions.now))
  expect regions.all[eu].waiting_for("bob") == [us]
  regions.sync([eu, us])
  expect listing(regions.all[eu].timeline.shown) == "ann=ACME bob=acme-2"
    and regions.all[eu].is_final("bob")
}

test "a retired region's claim moves a fallback that the others have reserved" {
  var regions = Regions(3)
  regions.claim_name(eu, "ann", "acme")
  regions.claim_name(us, "bob", "acme")
  regions.send(ap, eu)
  regions.sync([eu, us])
  expect regions.all[eu].timeline.shown.holdings["bob"].fallback?.awaited == [ap]

  // Its clock is far ahead, so the claim is stamped after the retirement.
  regions.all[ap].request(right_at(1h.micros()), "cat", :claim_name(name("Acme2")))
  regions.send(ap, us)
  regions.retire(ap, remaining: [eu, us])
  regions.sync([eu, us])
  for id in [eu, us] {
    expect listing(regions.all[id].timeline.shown) == "ann=acme bob=acme-3 cat=Acme2"
    expect regions.all[id].is_final("bob")
  }
}

test "a final fallback outlasts a lost rename, though the retired region's promise is lost" {
  var regions = Regions(3)
  regions.claim_name(eu, "ann", "acme")
  regions.claim_name(ap, "bob", "acme")
  regions.send(ap, eu)
  for _ in 0..2 {
    regions.sync([eu, us])
    regions.send(eu, ap)
  }

  expect regions.all[ap].is_final("bob")
  regions.claim_name(eu, "cat", "beta")
  regions.ask(us, "bob", :rename(name("beta")))
  regions.sync([eu, us])
  expect listing(regions.all[us].timeline.shown) == "ann=acme bob=beta-2 cat=beta"
  regions.retire(ap, remaining: [eu, us])
  regions.sync([eu, us])
  expect listing(regions.all[us].timeline.shown) == "ann=acme bob=acme-2 cat=beta"
}

test "the last region makes every name final at once" {
  var regions = Regions(2)
  regions.claim_name(us, "ann", "acme")
  regions.send(us, eu)
  regions.claim_name(eu, "bob", "beta")
  regions.retire(us, remaining: [eu])
  regions.claim_name(eu, "cat", "gamma")
  expect regions.all[eu].timeline.shown.holdings.all((owner, _) => regions.all[eu].is_final(owner))
}

test "a fallback that lacks a retired region's promise waits for all to pass its fast clock" {
  var regions = Regions(3)
  regions.claim_name(eu, "ann", "acme")
  regions.claim_name(us, "bob", "acme")
  regions.send(ap, eu)
  regions.sync([eu, us])
  fast = regions.all[ap].gossip(right_at(1h.micros()), eu)
  _ = regions.all[eu].receive(right_at(regions.now), fast)
  regions.retire(ap, remaining: [eu, us])
  regions.send(us, eu)
  expect regions.all[eu].is_final("ann") and regions.all[eu].waiting_for("bob") == [us]
  regions.send(eu, us)
  regions.send(us, eu)
  expect regions.all[eu].is_final("bob")
}
