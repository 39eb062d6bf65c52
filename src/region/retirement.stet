// How a region stops for good, and how the others stop waiting for it.
part of region

// Whether a later state knows of no more retirements, and has recorded nothing but due promises.
pub spec fn Region.has_only_promised(self, after: Region) -> Bool {
  after.roster.retired == @roster.retired and every event: Event {
    if event.stamp.region == @journal.id and after.journal.knows(event) {
      @journal.knows(event) or after.is_due_promise(event)
    }
  }
}

// Whether a later state knows of one more retirement, and has recorded nothing but its farewell.
pub spec fn Region.has_bid_farewell(self, after: Region, retired: RegionId) -> Bool {
  after.roster.retired == @roster.retired + [retired] and every event: Event {
    if after.journal.knows(event) and not @journal.knows(event) {
      event.action is :farewell(region, heard)
        and region == retired
        and @journal.heard.get(retired) == heard
    }
  }
}

// Whether the other region is retired too, or its farewell has arrived with all that it had heard
// from this one.
pub spec fn Region.has_report_on(self, retired: RegionId, other: RegionId) -> Bool {
  @roster.retired.has(other)
    or (@roster.farewells.get(other) is some(event)
      and event.action is :farewell(region, heard)
      and region == retired
      and @journal.heard.get(retired) is some(through)
      and heard <= through)
}

pub spec fn Region.has_farewells_to(self, retired: RegionId) -> Bool {
  every other in 0..@journal.heard.size { @has_report_on(retired, other) }
}

pub fn Region.is_retired(self) -> Bool { @kept_through is not none }

pub spec fn Region.is_same_but_retired(self, after: Region) -> Bool {
  identical(after, Region { ..self, kept_through: after.kept_through })
}

// Stops this region for good, and returns its requests that are lost, in the order made.
pub fn Region.retire(edit self, kept_through: Int) -> List<Event> {
  claim @kept_through == kept_through and (old self).is_same_but_retired(self)
  claim every event: Event {
    result.has(event)
      == (event.stamp.region == @journal.id
        and @journal.knows(event)
        and event.stamp.time > kept_through
        and event.action is :choose(_) | :release)
  }

  @kept_through = kept_through
  @journal.feeds[@journal.id].filter(event => {
    event.stamp.time > kept_through and event.action is :choose(_) | :release
  })
}

// Learns that another region is retired. No earlier retirement may be unfinished.
pub fn Region.bid_farewell(edit self, now: Reading, retired: RegionId) {
  require retired != @journal.id and not @journal.is_closed(retired)
  claim every owner: Text { stays_final(old self, self, owner) }
  claim (old self).has_bid_farewell(self, retired)
  claim has_only_recorded(old @journal, @journal) and has_receipts_from(old @journal, @journal, [])
  claim if (old self).is_caught_up() { @is_caught_up() }

  @roster.retire(retired)
  @record(now, "", :farewell(retired, @journal.heard[retired]))
}

// Stops waiting for a retired region if no report is missing, and returns true if it did. This is
// due after each farewell and each message.
pub fn Region.stop_waiting(edit self, now: Reading) -> Bool {
  claim every owner: Text { stays_final(old self, self, owner) }
  claim result
    == ((old @roster).awaited(old @journal) is some(retired)
      and (old self).has_farewells_to(retired))
  claim if result {
    (old @roster.retired).last() is some(retired)
      and journal.has_closed(old @journal, @journal, retired)
  } else {
    identical(self, old self)
  }

  claim (old self).has_only_promised(self) and (not result or @is_caught_up())
  claim has_receipts_from(old @journal, @journal, [])
    and @journal.heard_by_peers == old @journal.heard_by_peers

  retired = @roster.awaited(@journal) else return false
  if not @roster.missing(retired, @journal).is_empty() { return false }

  old_horizon = @journal.horizon()
  @close(retired)
  if @settle() is some(changes) {
    @reserve_fallbacks(now, changes.owners, given_after: old_horizon)
  }

  _ = @settle()  // The last region's promises needn't wait.
  true
}

fn Region.close(edit self, retired: RegionId) {
  claim every owner: Text { stays_final(old self, self, owner) }
  claim journal.has_closed(old @journal, @journal, retired)
    and has_receipts_from(old @journal, @journal, [])
  claim @journal.heard_by_peers == old @journal.heard_by_peers
  claim every event: Event {
    event.stamp.region != @journal.id or @journal.knows(event) == (old @journal).knows(event)
  }

  seal = @journal.close(retired) else return
  _ = @timeline.merge([seal])  // Any name may depend on a retirement, so these aren't passed on.
}
