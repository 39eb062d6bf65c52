// What one region knows of each owner's releases, so that a notice needn't search its events.
import ./events { Event }

pub type Releases { pub readonly latest: Map<Text, Event> = Map() }
  claim every owner, event in @latest { event.owner == owner and event.action is :release }

pub fn Releases.new() -> Releases { Releases {} }

// The events may arrive in any order.
pub fn Releases.note(edit self, events: [Event]) {
  claim every owner, event in @latest { (old @latest).get(owner) == event or events.has(event) }

  for event in events {
    if event.action is not :release { continue }
    if @latest.get(event.owner) is some(known) and event.stamp < known.stamp { continue }
    @latest[event.owner] = event
  }
}
