// Which regions one region knows to be retired, and whose reports it needs before it can stop
// waiting for the latest of those.
//
// Each remaining region records a farewell as it learns of a retirement. That's gossiped like any
// event, so a report that brings it was made since the retirement, and leaves out nothing earlier.
import ./events { Event, RegionId }
import ./journal { Journal }

pub type Roster {
  pub readonly retired: List<RegionId> = [],  // The latest is last.
  // The latest that has arrived from each region.
  pub readonly farewells: Map<RegionId, Event> = Map(),
}
  claim every region, farewell in @farewells { farewell.stamp.region == region }

pub fn Roster.new() -> Roster { Roster {} }

pub fn Roster.retire(edit self, region: RegionId) { @retired.push(region) }

pub fn Roster.note(edit self, events: [Event]) {
  claim @retired == old @retired
  claim every region, farewell in @farewells {
    (old @farewells).get(region) == farewell or events.has(farewell)
  }

  for event in events {
    if event.action is :farewell(_, _) { @farewells[event.stamp.region] = event }
  }
}

// Returns the retired regions whose owners this one takes over, which is all or none of them.
pub fn Roster.inherited_by(self, heir: RegionId) -> [RegionId] {
  is_first_remaining = @retired.count(region => region < heir) == heir
  if is_first_remaining { @retired } else { @retired[..0] }
}

// Returns the retired region that the journal still waits for. There's only one at a time.
pub fn Roster.awaited(self, journal: Journal) -> RegionId? {
  latest = try @retired.last()
  if journal.is_closed(latest) { none } else { latest }
}

// Returns true if a remaining region's farewell has yet to arrive, or any of what it had heard from
// the retired one.
pub fn Roster.lacks_report(self, from: RegionId, retired: RegionId, journal: Journal) -> Bool {
  if @retired.has(from) { return false }

  farewell = @farewells.get(from) else return true
  not (farewell.action is :farewell(region, heard)
    and region == retired
    and heard <= journal.heard[retired])
}

// Returns the regions whose reports are missing, in order.
pub fn Roster.missing(self, retired: RegionId, journal: Journal) -> List<RegionId> {
  claim every region: RegionId {
    result.has(region) == (region < journal.heard.size and @lacks_report(region, retired, journal))
  }

  claim result.is_empty()
    == every region in 0..journal.heard.size { not @lacks_report(region, retired, journal) }

  var regions = List<RegionId>()
  for region in 0..journal.heard.size {
    if @lacks_report(region, retired, journal) { regions.push(region) }
  }

  regions
}
