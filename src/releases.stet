// What one region knows of each owner's releases, so that a notice needn't search its events.
import ./events { Event }

pub type Releases {
  pub readonly latest: Map<Text, Event> = Map(),
  // The furthest that any of them has, which needn't be the latest.
  horizons: Map<Text, Int> = Map(),
}
  claim every owner, event in @latest { event.owner == owner and event.action is :release }

pub fn Releases.new() -> Releases { Releases {} }

// The events may arrive in any order.
pub fn Releases.note(edit self, events: [Event]) {
  claim every owner, event in @latest { (old @latest).get(owner) == event or events.has(event) }

  for event in events {
    if event.action is not :release { continue }
    edit horizon = @horizons.get_or_insert(event.owner, event.horizon)
    horizon = max(horizon, event.horizon)
    if @latest.get(event.owner) is some(known) and event.stamp < known.stamp { continue }
    @latest[event.owner] = event
  }
}

// Returns true if the owner has made a release that certainly came after this region's clock showed
// this time, whatever the other clocks do, since its region had had a later report from this one.
pub fn Releases.has_one_after(self, owner: Str, time: Int) -> Bool {
  @horizons.get(owner) is some(horizon) and horizon > time
}
