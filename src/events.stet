// What regions tell each other, and the order that they all put it in.
import ./names { Name }

// A region's position in the list of regions, which is the same everywhere.
pub type RegionId = Size

// Identifies an event. Its time is in microseconds, and is that of the region that recorded it.
// Stamps are ordered by time, and the region breaks a tie.
pub data Stamp { time: Int, region: RegionId }

pub Stamp is Ordered

// How far a region had heard from each, when it last learned of an event. It only changes then, so
// events and messages share it.
pub data Receipt { heard: Frozen<List<Int>> }

pub fn Receipt.of(heard: [Int]) -> Receipt { Receipt { heard: Frozen.of(copy heard) } }

// Returns true if the receipt's region had heard of the event that has this stamp.
pub fn Receipt.covers(self, stamp: Stamp) -> Bool {
  @heard.value.get(stamp.region) is some(time) and stamp.time <= time
}

pub spec fn Receipt.includes(self, other: Receipt) -> Bool {
  every stamp: Stamp {
    if other.covers(stamp) { @covers(stamp) }
  }
}

pub fn Receipt.is_newer_than(self, other: Receipt) -> Bool {
  claim if result { @includes(other) }

  if self == other { return false }
  for region, time in other.heard.value {
    if not @covers(Stamp { time, region }) { return false }
  }

  true
}

pub type Action =
  | choose(Name)  // A claim or a rename. Which it is may depend on events that haven't arrived.
  | release
  // The event's region promises to refuse anyone else the fallback that the owner got at this
  // stamp.
  | reserve(Stamp)
  // The event's region has just learned that another is retired, and had heard this far from it.
  | farewell(retired: RegionId, heard: Int)
  // The event's region is retired, and this comes after all its events that count. It will grant no
  // more names, so this is as good as a promise about every fallback.
  | seal

pub data Event {
  stamp: Stamp,
  owner: Text,  // This is empty if the action isn't about an owner.
  action: Action,
  // The time that every region had reported past, in this event's region, as it was recorded.
  horizon: Int,
  receipt: Receipt,  // Its region's, just before it was recorded.
}

// The seal of a retired region whose events count up to this time. Each remaining region makes this
// for itself, so it holds nothing that they could differ on.
pub fn Event.seal_of(region: RegionId, kept_through: Int) -> Event {
  claim every event: Event { event.is_seal_at(region, kept_through) == (event == result) }

  Event {
    stamp: Stamp { time: kept_through + 1, region },
    owner: "",
    action: :seal,
    horizon: Int.min_value(),
    receipt: Receipt.of([]),
  }
}

pub spec fn Event.is_seal_at(self, region: Int, kept_through: Int) -> Bool {
  @is_seal_of(region)
    and @stamp.time == kept_through + 1
    and @owner == ""
    and @horizon == Int.min_value()
    and @receipt.heard.value.size == 0
}

pub spec fn Event.is_seal_of(self, region: Int) -> Bool {
  @stamp.region == region and @action is :seal
}

pub spec fn has_seal(events: [Event], region: Int) -> Bool {
  any event in events { event.is_seal_of(region) }
}

// Returns true if this is that owner's own claim, rename or release.
pub fn Event.is_request_by(self, owner: Str) -> Bool {
  @owner == owner and @action is :choose(_) | :release
}

pub spec fn has_request_by(events: [Event], owner: Text) -> Bool {
  any event in events { event.is_request_by(owner) }
}

// Whether this is that region's promise about the fallback that this owner was given at this stamp.
pub spec fn Event.is_promise(self, region: Int, owner: Text, given: Stamp) -> Bool {
  @stamp.region == region and @owner == owner and @action == :reserve(given)
}

// The order that events count in. It's spelled out here so that no proof takes it from the code.
pub spec fn precedes(a: Stamp, b: Stamp) -> Bool {
  a.time < b.time or (a.time == b.time and a.region < b.region)
}

pub spec fn is_in_order(events: [Event]) -> Bool {
  every later in 0..events.size {
    every earlier in 0..later { precedes(events[earlier].stamp, events[later].stamp) }
  }
}
