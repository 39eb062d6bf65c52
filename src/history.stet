// What a list of events comes to. Only proofs use this module.
import ./directory { Directory, Entries, Holding }
import ./events { Event, RegionId, Stamp, has_seal, is_in_order, precedes }

// The entries of the directory that these events give, if they're applied in turn to an empty one.
// Each step has to be one that the real code can take, so that its claims hold of it. It's none
// only if memory would run out.
pub spec fn outcome(region_count: Size, events: [Event]) -> Entries? {
  opaque

  last = events.last() else return (try empty(region_count)).entries()
  before = try outcome(region_count, events[..events.size - 1])
  is_real = any directory: Directory {
    identical(directory.entries(), before) and applied(directory, last) is not none
  }

  if is_real { before.after(last) } else { none }
}

pub spec fn is_outcome(directory: Directory, events: [Event]) -> Bool {
  outcome(directory.region_count, events) is some(expected)
    and identical(directory.entries(), expected)
}

pub fn empty(region_count: Size) -> Directory? { Directory.new(region_count) }

pub fn applied(directory: Directory, event: Event) -> Directory? {
  var next = copy directory
  next.apply(event)
  next
}

// The events up to and including a time.
pub spec fn up_to(events: [Event], time: Int) -> [Event] {
  events.filter(event => event.stamp.time <= time)
}

pub spec fn has_same_up_to(a: [Event], b: [Event], time: Int) -> Bool {
  every event: Event { event.stamp.time > time or a.has(event) == b.has(event) }
}

// There's only one way to put the same events in order.
pub proof fn order_is_unique(a: [Event], b: [Event]) {
  require is_in_order(a), is_in_order(b), every event: Event { a.has(event) == b.has(event) }
  claim identical(a, b)
}

pub proof fn pasts_are_equal(a: [Event], b: [Event], time: Int) {
  require is_in_order(a), is_in_order(b), has_same_up_to(a, b, time)
  claim identical(up_to(a, time), up_to(b, time))

  order_is_unique(up_to(a, time), up_to(b, time))
}

// The events up to a time are either all of them, or leave out the last.
pub proof fn last_is_in_or_out(events: [Event], time: Int) {
  require is_in_order(events), events.size > 0
  claim if events[events.size - 1].stamp.time <= time {
    identical(up_to(events, time), events)
  } else {
    identical(up_to(events, time), up_to(events[..events.size - 1], time))
  }
}

pub spec fn holding_after(region_count: Size, events: [Event], owner: Text) -> Holding? {
  (try outcome(region_count, events)).holding(owner)
}

// A holding has been as it is ever since the time that it says it changed.
pub proof fn dates_from_its_change(region_count: Size, events: [Event], owner: Text, time: Int) {
  require is_in_order(events)
  claim if holding_after(region_count, events, owner) is some(held) and held.changed <= time {
    holding_after(region_count, up_to(events, time), owner) == held
  }

  if events.size > 0 {
    dates_from_its_change(region_count, events[..events.size - 1], owner, time)
  }
}

// A firm holding outlasts all later events but its owner's own requests.
pub proof fn firm_holding_lasts(region_count: Size, events: [Event], owner: Text, time: Int) {
  require is_in_order(events), outcome(region_count, events) is not none
  require every event in events { event.stamp.time <= time or not event.is_request_by(owner) }
  claim if holding_after(region_count, up_to(events, time), owner) is some(held)
      and held.is_firm() {
    holding_after(region_count, events, owner) == held
  }

  if events.size > 0 {
    last_is_in_or_out(events, time)
    firm_holding_lasts(region_count, events[..events.size - 1], owner, time)
  }
}

// A holding was asked for and given no later than it last changed, and that was the time of some
// event.
pub proof fn times_are_of_events(region_count: Size, events: [Event], owner: Text) {
  require is_in_order(events)
  claim if holding_after(region_count, events, owner) is some(held) {
    held.asked.time <= held.changed
      and (if held.fallback is some(fallback) { fallback.given.time <= held.changed })
      and (held.fallback is not none or held.asked.time == held.changed)
      and any event in events { event.stamp.time == held.changed }
  }

  if events.size > 0 {
    times_are_of_events(region_count, events[..events.size - 1], owner)
  }
}

pub spec fn has_promise(events: [Event], region: Int, owner: Text, given: Stamp) -> Bool {
  any event in events {
    event.is_promise(region, owner, given) and precedes(given, event.stamp)
  }
}

proof fn is_unsealed_until_its_seal(region_count: Size, events: [Event], region: RegionId) {
  require region < region_count
  claim if outcome(region_count, events) is some(entries) {
    entries.regions.unsealed.has(region) != has_seal(events, region)
  }

  if events.size > 0 {
    is_unsealed_until_its_seal(region_count, events[..events.size - 1], region)
  }
}

// Whether the region has reserved that very fallback, or has a seal, which is as good.
pub spec fn is_bound(events: [Event], region: Int, owner: Text, given: Stamp) -> Bool {
  has_promise(events, region, owner, given) or has_seal(events, region)
}

// A fallback waits for a region until that region has reserved it or has a seal, and no longer.
pub proof fn awaits_missing_promises(
  region_count: Size,
  events: [Event],
  owner: Text,
  region: RegionId,
) {
  require is_in_order(events), region < region_count
  claim if holding_after(region_count, events, owner) is some(held)
      and held.fallback is some(fallback) {
    fallback.awaited.has(region) != is_bound(events, region, owner, fallback.given)
      and any event in events { event.stamp == fallback.given }
  }

  if events.size > 0 {
    is_unsealed_until_its_seal(region_count, events[..events.size - 1], region)
    awaits_missing_promises(region_count, events[..events.size - 1], owner, region)
  }
}

// No request of an owner's comes after the one that their holding bears.
pub proof fn asked_is_latest_request(region_count: Size, events: [Event], owner: Text) {
  require is_in_order(events)
  claim if holding_after(region_count, events, owner) is some(held) {
    every event in events {
      not event.is_request_by(owner) or event.stamp.time <= held.asked.time
    }
  }

  if events.size > 0 {
    asked_is_latest_request(region_count, events[..events.size - 1], owner)
  }
}

// The stamp that a holding bears is that of one of its owner's requests.
pub proof fn asked_is_a_request(region_count: Size, events: [Event], owner: Text) {
  claim if holding_after(region_count, events, owner) is some(held) {
    any event in events { event.is_request_by(owner) and event.stamp == held.asked }
  }

  if events.size > 0 {
    asked_is_a_request(region_count, events[..events.size - 1], owner)
  }
}
