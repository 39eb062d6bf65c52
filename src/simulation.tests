import ./helpers { ap, eu, listing, name, us }
import ./network { Faults, Link }

test "regions settle a collision by themselves, and tell both owners" {
  var simulation = Simulation(2, seed: 1)
  simulation.request(us, "ann", :claim_name(name("acme")))
  simulation.request(eu, "bob", :claim_name(name("ACME")))
  simulation.wait(1s)
  for region in simulation.regions { expect listing(region.shown) == "ann=acme bob=ACME-2" }
  finals = simulation.take_notices().filter(sent => sent.notice.news is :final)
  expect finals.map(sent => (sent.region, sent.notice.owner)) == [(us, "ann"), (eu, "bob")]
}

test "which claim is earlier goes by the regions' clocks" {
  var simulation = Simulation(2, seed: 1)
  simulation.set_skew(us, 5s)
  simulation.request(us, "ann", :claim_name(name("acme")))
  simulation.request(eu, "bob", :claim_name(name("acme")))
  simulation.wait(1s)
  for region in simulation.regions { expect listing(region.shown) == "ann=acme-2 bob=acme" }
}

test "the earlier claim wins while slow clocks show a time before the start" {
  var simulation = Simulation(2, seed: 1)
  simulation.set_skew(eu, -2s)
  simulation.set_skew(us, -5s)
  simulation.request(us, "ann", :claim_name(name("acme")))
  simulation.request(eu, "bob", :claim_name(name("acme")))
  simulation.wait(1s)
  for region in simulation.regions { expect listing(region.shown) == "ann=acme bob=acme-2" }
}

test "a backlog of several batches gets through a bad network" {
  var simulation = Simulation(2, seed: 1)
  simulation.set_faults(Faults { loss: 100 })
  for number in 0..600 {
    simulation.request(eu, "first{number}", :claim_name(name("n{number}x")))
    simulation.request(us, "second{number}", :claim_name(name("n{number}x")))
  }

  simulation.set_faults(Faults { loss: 40, duplicate: 20, delay: 300ms })
  simulation.wait(20s)
  for region in simulation.regions {
    for number in 0..600 {
      expect region.shown.holdings["second{number}"].name.text == "n{number}x-2"
      expect region.is_final("first{number}") and region.is_final("second{number}")
    }
  }
}

test "names go on becoming final when messages can only go round a ring" {
  var simulation = Simulation(3, seed: 1)
  for (from, to) in [(us, eu), (ap, us), (eu, ap)] { simulation.cut(Link { from, to }) }
  for number in 0..500 {
    simulation.request(eu, "owner{number}", :claim_name(name("n{number}")))
  }

  simulation.request(us, "ann", :claim_name(name("acme")))
  simulation.wait(5s)
  expect simulation.regions.all(region => region.is_final("ann"))
}
