// Decides what to tell one owner, from what they were told before, so that each thing is said once.
import ./directory { Holding }
import ./events { Event }
import ./names { Name }
import ./notices { News, Notice, Place, are_justified, knows_release_elsewhere }
import ./region { Region }

data Told {
  holding: Holding,
  is_final: Bool,
  is_free: Bool = false,  // They know that the name they lost is free, and it has stayed so.
  time: Int,              // The region's own, as it sent the notice.
}

// What one region last told each owner who had a name.
pub type Ledger { told: Map<Text, Told> = Map() }

pub fn Ledger.new() -> Ledger { Ledger {} }

pub fn Ledger.owners(self) -> List<Text> { @told.keys() }

// For an owner who has just released their name in this region, and so knows that they have none.
pub fn Ledger.forget(edit self, owner: Str) { _ = @told.swap_remove(owner) }

// Returns what an owner hasn't yet been told of their holding, and notes that they now have been.
pub fn Ledger.news_of_holding(
  edit self,
  region: Region,
  owner: Str,
  holding: Holding,
  is_final: Bool,
) -> List<Notice> {
  proved require region.timeline.shown.holdings.get(owner) == holding
  proved require not is_final or region.is_final(owner)
  claim are_justified(result, region)

  told: read Told? = @told.get(owner)
  change = change_since(told?.holding, holding)
  var sent = List<Notice>()
  if change is some(news) { sent.push(Notice { owner, name: holding.name, news }) }

  free = lost_name_if_free(region, owner, holding)
  knows_free = told?.is_free == true and change is not some(:lost(_))
  if free is some(wanted) and not knows_free {
    sent.push(Notice { owner, name: holding.name, news: :free(wanted) })
  }

  // "Final" has to be the last thing that an owner is told, so it's repeated after any other news.
  if is_final and (not sent.is_empty() or told?.is_final != true) {
    sent.push(Notice { owner, name: holding.name, news: :final })
  }

  if not sent.is_empty() {
    time = region.journal.heard[region.journal.id]
    @told[owner] = Told { holding, is_final, is_free: free is not none, time }
  } else if knows_free and free is none {
    @told[owner].is_free = false
  }

  sent
}

// Forgets an owner who has no name any more. Returns the notice of that, unless their release
// plainly came after all that they were told.
pub fn Ledger.news_of_release(edit self, region: Region, owner: Str) -> Notice? {
  claim if result is some(notice) { are_justified([notice], region) }

  if region.timeline.shown.holdings.has(owner) { return none }

  told = try @told.swap_remove(owner)
  if region.releases.has_one_after(owner, told.time) { return none }

  Notice { owner, name: told.holding.name, news: :gone(place_of_release(region, owner)) }
}

// Remembers a claim or a rename as if this region had said "yours for now" as late as this time.
pub fn Ledger.assume_granted(edit self, request: Event, time: Int) {
  :choose(name) = request.action else panic("only claims and renames are taken over")
  holding = Holding.chosen(name, request.stamp)
  edit told = @told.get_or_insert(request.owner, Told { holding, is_final: false, time })
  told.time = max(told.time, time)
  if told.holding.asked < request.stamp {
    told.holding = holding
    told.is_final = false
    told.is_free = false
  }
}

fn change_since(told: Holding?, now: Holding) -> News? {
  if told is some(was) and was.asked == now.asked and was.loss == now.loss {
    return if was.name == now.name { none } else { :moved(was.name) }
  }

  if now.loss is some(loss) { :lost(loss) } else { :granted }
}

fn place_of_release(region: Region, owner: Str) -> Place {
  claim if result is :elsewhere { knows_release_elsewhere(region, owner) }

  release = region.releases.latest.get(owner) else panic("only a release leaves an owner no name")
  if release.stamp.region == region.journal.id { :here } else { :elsewhere }
}

fn lost_name_if_free(region: Region, owner: Str, holding: Holding) -> Name? {
  loss = try holding.loss
  if region.would_grant(owner, loss.wanted) { loss.wanted } else { none }
}
