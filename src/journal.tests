import random

fn three_journals() -> (Journal, Journal, Journal) {
  (Journal.new(0, 3), Journal.new(1, 3), Journal.new(2, 3))
}

fn times(events: [Event]) -> List<Int> { events.map(event => event.stamp.time) }

test "an event is new only once, however its messages are repeated or overtaken" {
  var (eu, us, _) = three_journals()
  _ = eu.record(10, "ann", :release)
  first = eu.message_for(1)
  _ = eu.record(20, "bob", :release)
  second = eu.message_for(1)
  expect times(us.receive(second)) == [10, 20]
  expect us.receive(first).is_empty() and us.receive(second).is_empty()
  expect us.heard[0] == 20
}

test "an event is sent until it's acknowledged" {
  var (eu, us, _) = three_journals()
  _ = eu.record(10, "ann", :release)
  _ = us.receive(eu.message_for(1))
  expect times(eu.message_for(1).reports[0].events) == [10]
  _ = eu.receive(us.message_for(0))
  expect eu.message_for(1).reports[0].events.is_empty()
}

test "events and reports are passed on by a third region" {
  var (eu, us, ap) = three_journals()
  _ = eu.record(10, "ann", :release)
  expect ap.horizon() == unreported and ap.behind(10) == [0, 1, 2]
  _ = us.receive(eu.message_for(1))
  expect times(ap.receive(us.message_for(2))) == [10]
  expect ap.horizon() == 10 and ap.behind(10).is_empty()
}

test "a new event comes after all that's been heard or reported, even if the clock is slow" {
  var (eu, us, _) = three_journals()
  eu.advance_clock(500)
  _ = us.receive(eu.message_for(1))
  expect us.record(3, "bob", :release).stamp.time == 501
  eu.advance_clock(7)
  expect eu.record(7, "ann", :release).stamp.time == 501
}

test "a piece of a backlog reports no further than it goes, for any region" {
  var (eu, us, ap) = three_journals()
  for time in [10, 20, 30] { _ = eu.record(time, "ann", :release) }
  _ = us.receive(eu.message_for(1))
  _ = us.record(40, "bob", :release)
  expect times(ap.receive(us.message_for(2, batch_size: 2))) == [10, 20]
  expect ap.heard == [20, 20, 20]
  _ = us.receive(ap.message_for(1))
  expect times(ap.receive(us.message_for(2, batch_size: 2))) == [30, 40]
}

test "a piece of a backlog confirms nothing ahead of an event that it leaves out" {
  var (eu, us, _) = three_journals()
  first = eu.record(10, "ann", :release).stamp
  _ = us.receive(eu.message_for(1))
  second = eu.record(20, "ann", :release).stamp
  for time in [30, 40] { _ = us.record(time, "ann", :release) }
  _ = us.receive(eu.message_for(1))
  _ = eu.receive(us.message_for(0, batch_size: 1))
  expect eu.heard[1] == 30 and eu.unconfirmed(first) == [2] and eu.unconfirmed(second) == [1, 2]
  _ = us.receive(eu.message_for(1))
  _ = eu.receive(us.message_for(0, batch_size: 1))
  expect eu.unconfirmed(second) == [2]
}

test "a closed feed ends in a seal, and holds nothing up" {
  var (eu, us, ap) = three_journals()
  _ = ap.record(10, "ann", :release)
  _ = eu.receive(ap.message_for(0))
  asked = eu.record(20, "bob", :release).stamp
  _ = us.receive(eu.message_for(1))
  _ = eu.receive(us.message_for(0))
  expect eu.horizon() == 10 and eu.unconfirmed(asked) == [2]
  expect eu.close(2) == Event.seal_of(2, kept_through: 10)
  expect eu.horizon() == 20 and eu.unconfirmed(asked).is_empty() and eu.receipted_through(0) == 20
}

test "a closed feed is passed on, and moves the clock no further than its seal" {
  var (eu, us, ap) = three_journals()
  _ = ap.record(10, "ann", :release)
  _ = eu.receive(ap.message_for(0))
  _ = eu.close(2)
  expect times(us.receive(eu.message_for(1))) == [10, 11] and us.is_closed(2)
  expect us.record(0, "bob", :release).stamp.time == 12
}

test "a feed has one seal, wherever a piece of a backlog ends" {
  var (eu, us, ap) = three_journals()
  _ = ap.record(10, "ann", :release)
  _ = eu.receive(ap.message_for(0))
  _ = eu.close(2)
  for time in [20, 30, 40] { _ = eu.record(time, "bob", :release) }
  _ = us.receive(eu.message_for(1, batch_size: each(1, 2)))
  expect not us.is_closed(2)
  _ = us.close(2)
  expect us.is_closed(2) and us.feeds[2] == eu.feeds[2]
}

// A region's confirmation comes after every event that it recorded without having heard, and no
// later than the first that it recorded afterward.
fn check_confirmations(journal: Journal, journals: [Journal], causes: Map<Stamp, List<Int>>) {
  for stamp in journal.feeds.flat_map(feed => feed.map(event => event.stamp)) {
    for region, maker in journals {
      knowing = maker.feeds[region].find_where(event => {
        event.stamp == stamp or causes[event.stamp][stamp.region] >= stamp.time
      }) else maker.feeds[region].size

      arrived = journal.feeds[region].size
      if journal.has_confirmation(region, stamp) {
        expect maker.heard[stamp.region] >= stamp.time and arrived >= knowing
      } else {
        expect region != journal.id and arrived <= knowing
      }
    }
  }
}

// Each journal has just the events that it has heard past, and all that led to each of them.
fn check_copies(journals: [Journal], causes: Map<Stamp, List<Int>>) {
  for journal in journals {
    check_confirmations(journal, journals, causes)
    for region, feed in journal.feeds {
      recorded = journals[region].feeds[region]
      covered = recorded.filter(event => event.stamp.time <= journal.heard[region])
      expect feed == covered
      for event in feed {
        for other, time in causes[event.stamp] { expect time <= journal.heard[other] }
      }
    }
  }
}

test "small batches that are lost, repeated and overtaken leave no gaps" (seed: Int) {
  var rng = random.new(seed), journals = List.filled_by(3, id => Journal.new(id, 3))
  var sent = List<(RegionId, Message)>(), causes = Map<Stamp, List<Int>>()
  for _ in 0..120 {
    at: RegionId = rng.below(3)
    match rng.below(6) {
      0 | 1 => {
        heard = copy journals[at].heard
        causes[journals[at].record(rng.below(99), "ann", :release).stamp] = heard
      }
      2 | 3 => {
        peer: RegionId = (at + 1 + rng.below(2)) % 3
        journals[at].advance_clock(rng.below(99))
        sent.push((peer, journals[at].message_for(peer, batch_size: 1 + rng.below(3))))
      }
      else => if rng.choice(sent.last_items(6)) is some((to, message)) {
        _ = journals[to].receive(message)
      }
    }

    check_copies(journals, causes)
  }
}
