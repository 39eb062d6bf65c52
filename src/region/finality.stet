// When a name is final, and which regions it waits for until then.
part of region

// Whether this owner has a final name, and no request that's still open.
pub spec fn is_at_rest(region: Region, owner: Text) -> Bool {
  region.is_final(owner) and not has_request_by(region.timeline.pending, owner)
}

spec fn stays_final(before: Region, after: Region, owner: Text) -> Bool {
  if is_at_rest(before, owner) {
    is_at_rest(after, owner)
      and after.timeline.shown.holdings.get(owner) == before.timeline.shown.holdings.get(owner)
  }
}

// A name is final if it's firm and settled, and its owner hasn't since asked to change it. Every
// region also has to have confirmed the request, since one that the owner made there before that
// may have any stamp.
pub fn Region.is_final(self, owner: Str) -> Bool {
  // Every region that's still waited for has reported past the owner's request, and had heard of
  // it.
  claim if result {
    @timeline.shown.holdings.get(owner) is some(held)
      and @journal.heard.all(time => held.asked.time <= time)
      and every region, receipt in @journal.receipts {
        receipt.covers(held.asked) or @journal.is_closed(region)
      }
  }

  holding = @timeline.shown.holdings.get(owner) else return false
  holding.is_firm()
    and @timeline.settled.holdings.get(owner) == holding
    and @journal.unconfirmed(holding.asked).is_empty()
}

// Every region has also reported past the last event that a final name depends on.
pub proof fn final_name_is_reported_past(region: Region, owner: Text) {
  require region.is_final(owner)
  claim region.timeline.shown.holdings.get(owner) is some(held)
    and held.is_firm()
    and region.has_reports_past(held.changed)

  settled_is_reported_past(region)
}

// Returns the regions that have to be heard from next, before this owner's name can be final.
pub fn Region.waiting_for(self, owner: Str) -> List<RegionId> {
  @without_retired(@needed_for(owner))
}

pub spec fn Region.lists_for(self, needed: [RegionId], region: RegionId) -> Bool {
  if @roster.awaited(@journal) is some(retired)
      and needed.has(retired)
      and not @has_farewells_to(retired) {
    (needed.has(region) and region != retired) or not @has_report_on(retired, region)
  } else {
    needed.has(region)
  }
}

// In place of a retired region, this lists those whose reports would end the wait for it.
fn Region.without_retired(self, needed: [RegionId]) -> List<RegionId> {
  claim result.is_empty() == needed.is_empty()
  claim every region in 0..@journal.heard.size { result.has(region) == @lists_for(needed, region) }

  retired = @roster.awaited(@journal) else return needed
  missing = @roster.missing(retired, @journal)
  if missing.is_empty() or not needed.has(retired) { return needed }

  (needed.filter(region => region != retired and not missing.has(region)) + missing).sorted()
}

// Returns the regions, retired or not, that this owner's name next needs a word from.
pub fn Region.needed_for(self, owner: Str) -> List<RegionId> {
  holding = @timeline.shown.holdings.get(owner) else return []
  if holding.fallback is some(fallback) {
    behind = @journal.behind(holding.changed)
    if not behind.is_empty() { return behind }
    if not fallback.awaited.is_empty() { return fallback.awaited }
  }

  @journal.unconfirmed(holding.asked)
}
