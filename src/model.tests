// A plain, slow directory with fallbacks and promises, written from README.md and NOTES.md. It
// shares no code with the real one.
import ./events { Event, RegionId, Stamp }
import ./helpers { plain }
import ./journal { Journal }

pub data Seat {
  name: Text,
  key: Text,
  stem: Text? = none,  // This is none for a chosen name.
  asked: Stamp,        // The owner's latest claim or rename.
  lost: Text? = none,  // The name that it was for, if it didn't win.
  given: Stamp,
  missing: List<RegionId> = [],  // The regions whose promises it lacks.
  changed: Int,
}

pub data Model {
  remaining: List<RegionId>,
  seats: Map<Text, Seat> = Map(),
  stale_promises: Int = 0,
}

// Applies the events up to this time, from the earliest.
pub fn Model.of(feeds: [List<Event>], through: Int = Int.max_value()) -> Model {
  var model = Model { remaining: List.filled_by(feeds.size, id => RegionId(id)) }
  events = feeds.flat_map(feed => feed.filter(event => event.stamp.time <= through))
  for event in events.sorted_by(event => (event.stamp.time, event.stamp.region)) {
    match event.action {
      :choose(name) => model.choose(event.owner, name.text, event.stamp)
      :release => _ = model.seats.swap_remove(event.owner)
      :reserve(given) => model.reserve(event.owner, given, event.stamp)
      :farewell(_, _) => {}
      :seal => model.retire(event.stamp)
    }
  }

  model
}

pub fn Model.holder(self, text: Str) -> Text? {
  key = plain(text)
  for owner, seat in @seats {
    if seat.key == key { return owner }
  }

  none
}

fn Model.choose(edit self, owner: Str, text: Str, stamp: Stamp) {
  rival = @holder(text) else owner
  if rival == owner or not @seats[rival].missing.is_empty() {
    @seats[owner] = Seat {
      name: text,
      key: plain(text),
      asked: stamp,
      given: stamp,
      changed: stamp.time,
    }

    if rival != owner {
      seat = @seats[rival]
      @move(rival, seat.stem else panic("it's a fallback"), seat.asked, seat.lost, stamp)
    }
  } else if @seats.get(owner)?.missing.size == 0 {
    @seats[owner].asked = stamp
    @seats[owner].lost = text
    @seats[owner].changed = stamp.time
  } else {
    @move(owner, text, stamp, text, stamp)
  }
}

fn Model.move(edit self, owner: Str, stem: Str, asked: Stamp, lost: Text?, stamp: Stamp) {
  _ = @seats.swap_remove(owner)
  var number = 2
  while @holder("{stem}-{number}") is not none { number += 1 }
  name = "{stem}-{number}"
  @seats[owner] = Seat {
    name,
    key: plain(name),
    stem,
    asked,
    lost,
    given: stamp,
    missing: @remaining,
    changed: stamp.time,
  }
}

fn Model.reserve(edit self, owner: Str, given: Stamp, stamp: Stamp) {
  edit seat = @seats.get(owner) else return
  if not seat.missing.has(stamp.region) { return }
  if seat.given == given {
    seat.missing.retain(id => id != stamp.region)
    seat.changed = stamp.time
  } else {
    @stale_promises += 1
  }
}

// From here on, "every region" means the remaining ones.
fn Model.retire(edit self, stamp: Stamp) {
  @remaining.retain(id => id != stamp.region)
  for _, edit seat in @seats {
    if seat.missing.find(stamp.region) is some(at) {
      _ = seat.missing.remove(at)
      seat.changed = stamp.time
    }
  }
}

// One region's latest report from another: how far it goes, and how far its maker had heard from
// each region by then.
pub data LatestReport { maker: RegionId, through: Int, maker_had_heard: List<Int> }

// A name waits for the regions whose reports were made before they had heard of the request. Before
// that, a fallback waits for those that may still have an earlier event, and then for promises.
pub fn Seat.waiting_for(self, reports: [LatestReport]) -> List<RegionId> {
  behind = reports.filter(report => report.through < @changed).map(report => report.maker)
  unaware = reports
    .filter(report => report.maker_had_heard[@asked.region] < @asked.time)
    .map(report => report.maker)
  if @stem is none { return unaware }
  [behind, copy @missing].first_where(list => not list.is_empty()) else unaware
}

// How things stood as a region was retired.
pub data Retirement { region: RegionId, kept_through: Int, witnesses: List<Witness> }

// A remaining region, its clock, and how far it had heard from the retired one.
pub data Witness { id: RegionId, clock: Int, heard: Int }

pub fn Retirement.of(region: RegionId, remaining: [Journal]) -> Retirement {
  witnesses = remaining.map(journal => Witness {
    id: journal.id,
    clock: journal.heard[journal.id],
    heard: journal.heard[region],
  })

  kept_through = witnesses.map(witness => witness.heard).max() else panic("a region remains")
  Retirement { region, kept_through, witnesses }
}

// The other regions from which this one lacks a report made since, or some of what they had heard.
pub fn Retirement.missing(self, id: RegionId, heard: [Int]) -> List<RegionId> {
  @witnesses
    .filter(
      other => other.id != id and (heard[other.id] <= other.clock or heard[@region] < other.heard)
    )
    .map(other => other.id)
}
