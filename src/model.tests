// A plain, slow directory with fallbacks and promises, written from README.md and NOTES.md. It
// shares no code with the real one.
import ./events { Event, RegionId, Stamp }
import ./helpers { plain }

pub data Seat {
  name: Text,
  key: Text,
  stem: Text? = none,  // This is none for a chosen name.
  given: Stamp,
  missing: List<RegionId> = [],  // The regions whose promises it lacks.
  changed: Int,
}

pub data Model { region_count: Size, seats: Map<Text, Seat> = Map(), stale_promises: Int = 0 }

// Applies the events up to this time, from the earliest.
pub fn Model.of(feeds: [List<Event>], through: Int = Int.max_value()) -> Model {
  var model = Model { region_count: feeds.size }
  events = feeds.flat_map(feed => feed.filter(event => event.stamp.time <= through))
  for event in events.sorted_by(event => (event.stamp.time, event.stamp.region)) {
    match event.action {
      :choose(name) => model.choose(event.owner, name.text, event.stamp)
      :release => _ = model.seats.swap_remove(event.owner)
      :reserve(given) => model.reserve(event.owner, given, event.stamp)
    }
  }

  model
}

pub fn Model.holder(self, text: Str) -> Text? {
  key = plain(text)
  for owner, seat in @seats {
    if seat.key == key { return owner }
  }

  none
}

fn Model.choose(edit self, owner: Str, text: Str, stamp: Stamp) {
  rival = @holder(text) else owner
  if rival == owner or not @seats[rival].missing.is_empty() {
    @seats[owner] = Seat { name: text, key: plain(text), given: stamp, changed: stamp.time }
    if rival != owner {
      @move(rival, @seats[rival].stem else panic("it's a fallback"), stamp)
    }
  } else if @seats.get(owner)?.missing.size == 0 {
    @seats[owner].changed = stamp.time
  } else {
    @move(owner, text, stamp)
  }
}

fn Model.move(edit self, owner: Str, stem: Str, stamp: Stamp) {
  _ = @seats.swap_remove(owner)
  var number = 2
  while @holder("{stem}-{number}") is not none { number += 1 }
  name = "{stem}-{number}"
  missing = List.filled_by(@region_count, id => RegionId(id))
  @seats[owner] = Seat { name, key: plain(name), stem, given: stamp, missing, changed: stamp.time }
}

fn Model.reserve(edit self, owner: Str, given: Stamp, stamp: Stamp) {
  edit seat = @seats.get(owner) else return
  if not seat.missing.has(stamp.region) { return }
  if seat.given == given {
    seat.missing.retain(id => id != stamp.region)
    seat.changed = stamp.time
  } else {
    @stale_promises += 1
  }
}

// First the regions that may still have an earlier event, and then those that owe a promise.
pub fn Seat.waiting_for(self, heard: [Int]) -> List<RegionId> {
  behind = List.filled_by(heard.size, id => RegionId(id)).filter(id => heard[id] < @changed)
  if behind.is_empty() { @missing } else { behind }
}
