// How the first remaining region takes over the owners of those that are retired.
import ./directory { Holding }
import ./events { Event, Receipt, RegionId }
import ./journal { Journal }
import ./region { Region }

// A claim or a rename that a retired region granted. Its owner may have had notices of it until
// this time.
pub data Grant { request: Event, spoken_until: Int }

// How many of each retired region's events have been gone through.
pub type Handover { seen: Map<RegionId, Size> = Map() }

pub fn Handover.new() -> Handover { Handover {} }

// Returns true if this region took the request behind the holding, or has taken over from the one
// that did. It then sends that owner's notices.
pub fn speaks_for(region: Region, holding: Holding) -> Bool {
  holding.asked.region == region.journal.id
    or region.roster.inherited_by(region.journal.id).has(holding.asked.region)
}

// A retired region's fast clock can put its request after one that this region takes later. That
// would be lost if this region were retired before any other had heard of it, and the name might go
// with it. Events before its farewell are safe, since it can't be retired until those have arrived.
pub fn may_rest_on_lost_event(region: Region, holding: Holding) -> Bool {
  farewell = region.roster.farewells.get(region.journal.id) else return false
  region.journal.first_unshared(after: farewell.stamp.time) is some(event)
    and event.stamp < holding.asked
}

// Returns the grants that this region has to carry on from and hasn't yet seen, in order.
pub fn Handover.new_grants(edit self, region: Region) -> List<Grant> {
  var requests = List<Event>()
  for retired in region.roster.inherited_by(region.journal.id) {
    feed = region.journal.feeds[retired]
    seen = @seen.put(retired, feed.size) else 0
    requests.extend(feed[seen..].filter(event => event.action is :choose(_)))
  }

  if requests.is_empty() { return [] }

  // If these are from several regions, then the last to be retired had taken over the others.
  speaker = region.roster.retired.last() else panic("a retired region took those requests")
  receipt = region.journal.receipts[speaker]
  known = latest_requests(region.journal, receipt)
  requests.sort_by(event => event.stamp)
  var grants = List<Grant>()
  for request in take requests {
    var spoken_until = region.journal.heard[region.journal.id]
    if receipt.covers(request.stamp) and known.get(request.owner) is some(latest) {
      // The speaker knew that the owner had no name, and had said so if it needed to.
      if latest.action is :release { continue }

      // If the owner had moved to a remaining region, the speaker fell silent when it heard that.
      if not region.roster.retired.has(latest.stamp.region) {
        spoken_until = receipt.heard.value[speaker]
      }
    }

    grants.push(Grant { request, spoken_until })
  }

  grants
}

// Returns each owner's latest request that the receipt covers. It's empty if some of those may be
// further on in a backlog.
fn latest_requests(journal: Journal, receipt: Receipt) -> Map<Text, Event> {
  var latest = Map<Text, Event>()
  if not Receipt.of(journal.heard).is_newer_than(receipt) { return latest }

  covered = journal.feeds.flat_map(feed => feed.filter(event => receipt.covers(event.stamp)))
  for event in covered.sorted_by(event => event.stamp) {
    if event.action is :choose(_) | :release { latest[event.owner] = event }
  }

  latest
}
