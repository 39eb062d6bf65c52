// Sends one region's notices. Each owner hears from the region that took their latest claim or
// rename, or from the first remaining region if that one is retired.
//
// The watchlist says which owners to look at, and the ledger what's news to each.
import ./directory { Changes }
import ./handover { Handover }
import ./ledger { Ledger }
import ./names { Name }
import ./notices { Notice, are_justified }
import ./region { Region }
import ./watchlist { Watchlist }

pub type Notifier {
  watchlist: Watchlist,
  ledger: Ledger = Ledger(),
  handover: Handover = Handover(),
}

pub fn Notifier.new(region_count: Size) -> Notifier {
  Notifier { watchlist: Watchlist(region_count) }
}

// Answers a request that the region has just granted, given the name that its owner had before. Any
// news for other owners follows.
pub fn Notifier.after_request(edit self, region: Region, owner: Str, had: Name?) -> List<Notice> {
  claim are_justified(result, region)

  has = region.timeline.shown.holdings.get(owner)?.name
  var sent = @tell_holder(region, owner)
  if has is none {
    @ledger.forget(owner)
    name = had else panic("only an owner who has a name can release it")
    sent.push(Notice { owner, name, news: :released })
  }

  // The request may have freed one name and taken another, unless it only changed the spelling.
  if had?.key == has?.key { return sent }
  if had is some(name) { sent.append(@tell_losers(region, name)) }
  if has is some(name) { sent.append(@tell_losers(region, name)) }
  sent
}

// Looks only at the owners that the message can have affected, given what it changed. It's
// inline because most messages bring nothing new, and a call for each slows a long wait.
pub inline fn Notifier.after_message(
  edit self,
  region: Region,
  take changes: Changes?,
) -> List<Notice> {
  claim are_justified(result, region)

  if changes is none and not @watchlist.has_new_receipts(region) { return [] }

  @take_over(region)
  owners = @watchlist.affected(region, changes else Changes {})
  @catch_up(region, owners)
}

// Looks at every owner, since any name may depend on a retirement. This is due when the region
// learns of one, and when it stops waiting for the retired region.
pub fn Notifier.after_retirement(edit self, region: Region) -> List<Notice> {
  claim are_justified(result, region)

  @take_over(region)
  @catch_up(region, Set.of(@ledger.owners() + region.timeline.shown.holdings.keys()))
}

fn Notifier.take_over(edit self, region: Region) {
  for grant in @handover.new_grants(region) {
    @ledger.assume_granted(grant.request, grant.spoken_until)
  }
}

// Brings these owners up to date: first those who have no name, and then the rest in the
// directory's order.
fn Notifier.catch_up(edit self, region: Region, owners: Set<Text>) -> List<Notice> {
  claim are_justified(result, region)

  var sent = List<Notice>()
  for owner in owners {
    if @ledger.news_of_release(region, owner) is some(notice) { sent.push(notice) }
  }

  for position in region.timeline.shown.positions(owners) {
    sent.append(@tell_holder(region, region.timeline.shown.holdings.key_at(position)))
  }

  sent
}

fn Notifier.tell_losers(edit self, region: Region, name: Name) -> List<Notice> {
  claim are_justified(result, region)

  var sent = List<Notice>()
  for owner in @watchlist.losers_of(region, name) { sent.append(@tell_holder(region, owner)) }
  sent
}

// Gives an owner any news of the name that they hold, if it's for this region to do so.
fn Notifier.tell_holder(edit self, region: Region, owner: Str) -> List<Notice> {
  claim are_justified(result, region)

  holding = region.timeline.shown.holdings.get(owner) else return []
  if not handover.speaks_for(region, holding) { return [] }

  var is_final = region.is_final(owner)
  if is_final and handover.may_rest_on_lost_event(region, holding) {
    @watchlist.hold_back(owner)
    is_final = false
  }

  sent = @ledger.news_of_holding(region, owner, holding, is_final)
  for notice in sent {
    if notice.news is :lost(loss) { @watchlist.add_loser(owner, loss.wanted) }
  }

  sent
}
