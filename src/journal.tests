fn three_journals() -> (Journal, Journal, Journal) {
  (Journal.new(0, 3), Journal.new(1, 3), Journal.new(2, 3))
}

fn times(events: [Event]) -> List<Int> { events.map(event => event.stamp.time) }

test "an event is new only once, however its messages are repeated or overtaken" {
  var (eu, us, _) = three_journals()
  _ = eu.record(10, "ann", :release)
  first = eu.message_for(1)
  _ = eu.record(20, "bob", :release)
  second = eu.message_for(1)
  expect times(us.receive(second)) == [10, 20]
  expect us.receive(first).is_empty() and us.receive(second).is_empty()
  expect us.heard[0] == 20
}

test "an event is sent until it's acknowledged" {
  var (eu, us, _) = three_journals()
  _ = eu.record(10, "ann", :release)
  _ = us.receive(eu.message_for(1))
  expect times(eu.message_for(1).reports[0].events) == [10]
  _ = eu.receive(us.message_for(0))
  expect eu.message_for(1).reports[0].events.is_empty()
}

test "events and reports are passed on by a third region" {
  var (eu, us, ap) = three_journals()
  _ = eu.record(10, "ann", :release)
  expect ap.horizon() == 0 and ap.behind(10) == [0, 1, 2]
  _ = us.receive(eu.message_for(1))
  expect times(ap.receive(us.message_for(2))) == [10]
  expect ap.horizon() == 10 and ap.behind(10).is_empty()
}

test "a new event comes after all that's been heard or reported, even if the clock is slow" {
  var (eu, us, _) = three_journals()
  eu.advance_clock(500)
  _ = us.receive(eu.message_for(1))
  expect us.record(3, "bob", :release).stamp.time == 501
  eu.advance_clock(7)
  expect eu.record(7, "ann", :release).stamp.time == 501
}

test "a piece of a backlog reports no further than it goes, for any region" {
  var (eu, us, ap) = three_journals()
  for time in [10, 20, 30] { _ = eu.record(time, "ann", :release) }
  _ = us.receive(eu.message_for(1))
  _ = us.record(40, "bob", :release)
  expect times(ap.receive(us.message_for(2, batch_size: 2))) == [10, 20]
  expect ap.heard == [20, 20, 20]
  _ = us.receive(ap.message_for(1))
  expect times(ap.receive(us.message_for(2, batch_size: 2))) == [30, 40]
}
