// Which owners a region has to look at for news, so that a request or a message needn't cost time
// for every name. Looking at one who has no news does no harm.
import ./directory { Changes }
import ./events { RegionId }
import ./journal { Journal }
import ./names { Name }
import ./region { Region }

pub type Watchlist {
  // Who has been told of losing each name, by its key. Some may have moved on since.
  losers: Map<Text, Set<Text>> = Map(),
  // The time up to which each region's events are known to be covered by every receipt.
  receipted_through: List<Int>,
  held_back: Set<Text> = Set(),
}

pub fn Watchlist.new(region_count: Size) -> Watchlist {
  Watchlist { receipted_through: List.filled(region_count, Int.min_value()) }
}

// The owner will be looked at whenever this name is taken or freed.
pub fn Watchlist.add_loser(edit self, owner: Str, lost: Name) {
  @losers.get_or_insert(lost.key, Set()).add(owner)
}

// The owner will be looked at after the next message that affects anyone, as does each that
// confirms more of this region's events.
pub fn Watchlist.hold_back(edit self, owner: Str) { @held_back.add(owner) }

// Returns the owners who are still listed as having lost this name.
pub fn Watchlist.losers_of(edit self, region: Region, name: Name) -> List<Text> {
  edit losers = @losers.get(name.key) else return []
  losers.retain(owner => region.timeline.shown.holdings.get(owner)?.loss?.wanted.key == name.key)
  losers.keys()
}

// Returns true if the receipts have come to cover more of the events whose owners hear from this
// region, since `affected` was last called.
pub fn Watchlist.has_new_receipts(self, region: Region) -> Bool {
  @has_moved(region.journal, region.journal.id)
    or region.roster.inherited_by(region.journal.id)
      .any(retired => @has_moved(region.journal, retired))
}

fn Watchlist.has_moved(self, journal: Journal, origin: RegionId) -> Bool {
  journal.receipted_through(origin) > @receipted_through[origin]
}

// Returns the owners that a message can have affected, given what it changed in the directories.
pub fn Watchlist.affected(edit self, region: Region, take changes: Changes) -> Set<Text> {
  var owners = take changes.owners
  for key in changes.keys {
    if @losers.get(key) is some(losers) { owners.add_all(losers) }
  }

  @add_newly_confirmed(region.journal, region.journal.id, edit owners)
  for retired in region.roster.inherited_by(region.journal.id) {
    @add_newly_confirmed(region.journal, retired, edit owners)
  }

  owners.add_all(replace(edit @held_back, Set()))
  owners
}

// Adds the owners of those of the origin's events that every receipt has come to cover.
fn Watchlist.add_newly_confirmed(
  edit self,
  journal: Journal,
  origin: RegionId,
  edit owners: Set<Text>,
) {
  through = journal.receipted_through(origin)
  after = replace(edit @receipted_through[origin], through)
  for event in journal.events_between(origin, after, through) { owners.add(event.owner) }
}
