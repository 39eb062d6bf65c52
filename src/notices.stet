// Tells owners what has become of their names. Each owner hears from the region that took their
// latest claim or rename, or from the first remaining region if that one is retired.
import ./directory { Changes, Holding, Loss }
import ./events { Event }
import ./handover { Handover }
import ./names { Name }
import ./region { Region, is_allowed }
import ./watchlist { Watchlist }

pub type News =
  | granted      // The name is the one that the owner asked for.
  | lost(Loss)   // It's what they have in place of that.
  | moved(Name)  // It replaces this one, which they were told of before.
  | free(Name)   // It's what they keep for now, though they may ask again for this one.
  | final
  | released     // They've just given it up in this region.
  | gone(Place)  // Their latest release took it, perhaps before they were told of it.

pub type Place = here | elsewhere

pub data Notice { owner: Text, name: Name, news: News }

data Told {
  holding: Holding,
  is_final: Bool,
  is_free: Bool = false,  // They know that the name they lost is free, and it has stayed so.
  time: Int,              // The region's own, as it sent the notice.
}

// Remembers what one region has told its owners, so that it says each thing once.
pub type Notifier {
  told: Map<Text, Told> = Map(),
  watchlist: Watchlist,
  handover: Handover = Handover(),
}

pub fn Notifier.new(region_count: Size) -> Notifier {
  Notifier { watchlist: Watchlist(region_count) }
}

// Whether the region lists the owner as having lost this very name, and would grant it to them.
spec fn is_free_again(region: Region, owner: Text, name: Name) -> Bool {
  region.timeline.shown.holdings.get(owner) is some(held)
    and held.loss is some(loss)
    and loss.wanted == name
    and is_allowed(region, owner, :rename(name))
}

spec fn knows_release_elsewhere(region: Region, owner: Text) -> Bool {
  any event: Event {
    region.journal.knows(event)
      and event.owner == owner
      and event.action is :release
      and event.stamp.region != region.journal.id
  }
}

// Whether each notice that calls a name final, free or gone is right about it.
spec fn is_truthful(notices: [Notice], region: Region) -> Bool {
  every notice in notices {
    if notice.news is :final {
      region.is_final(notice.owner)
        and region.timeline.shown.holdings.get(notice.owner)?.name == notice.name
    } else if notice.news is :free(name) {
      is_free_again(region, notice.owner, name)
    } else {
      (notice.news is :released | :gone(_)) != region.timeline.shown.holdings.has(notice.owner)
        and if notice.news is :gone(:elsewhere) { knows_release_elsewhere(region, notice.owner) }
    }
  }
}

// Looks at every owner, since any name may depend on a retirement.
pub fn Notifier.news_for_all(edit self, region: Region) -> List<Notice> {
  claim is_truthful(result, region)

  @take_over(region)
  @news_for_each(region, Set.of(@told.keys() + region.timeline.shown.holdings.keys()))
}

// Gives the same news after a message, but looks only at the owners that it can have affected.
pub fn Notifier.news_after(edit self, region: Region, take changes: Changes?) -> List<Notice> {
  claim is_truthful(result, region)

  owners = @watchlist.affected(region, changes) else return []
  @take_over(region)
  @news_for_each(region, owners)
}

fn Notifier.news_for_each(edit self, region: Region, owners: Set<Text>) -> List<Notice> {
  claim is_truthful(result, region)

  var notices = List<Notice>()
  for owner in owners {
    if not region.timeline.shown.holdings.has(owner)
        and @told.swap_remove(owner) is some(told)
        and not region.releases.has_one_after(owner, told.time) {
      notices.push(Notice {
        owner,
        name: told.holding.name,
        news: :gone(place_of_release(region, owner)),
      })
    }
  }

  for position in region.timeline.shown.positions(owners) {
    notices.append(@news_for(region, region.timeline.shown.holdings.key_at(position)))
  }

  notices
}

// Answers a request that the region has just granted, given the name that its owner had before. Any
// news for other owners follows.
pub fn Notifier.answer(edit self, region: Region, owner: Str, had: Name?) -> List<Notice> {
  claim is_truthful(result, region)

  has = region.timeline.shown.holdings.get(owner)?.name
  var notices = @news_for(region, owner)
  if has is none {
    _ = @told.swap_remove(owner)
    name = had else panic("only an owner who has a name can release it")
    notices.push(Notice { owner, name, news: :released })
  }

  // The request may have freed one name and taken another, unless it only changed the spelling.
  if had?.key == has?.key { return notices }
  if had is some(name) { notices.append(@news_for_losers(region, name)) }
  if has is some(name) { notices.append(@news_for_losers(region, name)) }
  notices
}

fn Notifier.news_for_losers(edit self, region: Region, name: Name) -> List<Notice> {
  claim is_truthful(result, region)

  var notices = List<Notice>()
  for owner in @watchlist.losers_of(region, name) { notices.append(@news_for(region, owner)) }
  notices
}

fn Notifier.news_for(edit self, region: Region, owner: Str) -> List<Notice> {
  claim is_truthful(result, region)

  holding = region.timeline.shown.holdings.get(owner) else return []
  if not handover.speaks_for(region, holding) { return [] }

  told: read Told? = @told.get(owner)
  change = change_since(told?.holding, holding)
  var is_final = region.is_final(owner)
  if is_final and handover.may_rest_on_lost_event(region, holding) {
    @watchlist.hold_back(owner)
    is_final = false
  }

  var notices = List<Notice>()
  if change is some(news) { notices.push(Notice { owner, name: holding.name, news }) }
  if change is some(:lost(loss)) { @watchlist.add_loser(owner, loss.wanted) }

  free = lost_name_if_free(region, owner, holding)
  knows_free = told?.is_free == true and change is not some(:lost(_))
  if free is some(wanted) and not knows_free {
    notices.push(Notice { owner, name: holding.name, news: :free(wanted) })
  }

  // "Final" has to be the last thing that an owner is told, so it's repeated after any other news.
  if is_final and (not notices.is_empty() or told?.is_final != true) {
    notices.push(Notice { owner, name: holding.name, news: :final })
  }

  if not notices.is_empty() {
    time = region.journal.heard[region.journal.id]
    @told[owner] = Told { holding, is_final, is_free: free is not none, time }
  } else if knows_free and free is none {
    @told[owner].is_free = false
  }

  notices
}

fn place_of_release(region: Region, owner: Str) -> Place {
  claim if result is :elsewhere { knows_release_elsewhere(region, owner) }

  release = region.releases.latest.get(owner) else panic("only a release leaves an owner no name")
  if release.stamp.region == region.journal.id { :here } else { :elsewhere }
}

fn lost_name_if_free(region: Region, owner: Str, holding: Holding) -> Name? {
  loss = try holding.loss
  if region.would_grant(owner, loss.wanted) { loss.wanted } else { none }
}

fn Notifier.take_over(edit self, region: Region) {
  for grant in @handover.new_grants(region) { @assume_granted(grant.request, grant.spoken_until) }
}

// Remembers a claim or a rename as if this region had said "yours for now" as late as this time.
fn Notifier.assume_granted(edit self, request: Event, time: Int) {
  :choose(name) = request.action else panic("only claims and renames are taken over")
  holding = Holding.chosen(name, request.stamp)
  edit told = @told.get_or_insert(request.owner, Told { holding, is_final: false, time })
  told.time = max(told.time, time)
  if told.holding.asked < request.stamp {
    told.holding = holding
    told.is_final = false
    told.is_free = false
  }
}

fn change_since(told: Holding?, now: Holding) -> News? {
  if told is some(was) and was.asked == now.asked and was.loss == now.loss {
    return if was.name == now.name { none } else { :moved(was.name) }
  }

  if now.loss is some(loss) { :lost(loss) } else { :granted }
}
