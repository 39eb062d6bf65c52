// What a region can tell an owner, and what has to be so when it does.
import ./directory { Loss }
import ./events { Event }
import ./names { Name }
import ./region { Region, is_allowed }

pub type News =
  | granted      // The name is the one that the owner asked for.
  | lost(Loss)   // It's what they have in place of that.
  | moved(Name)  // It replaces this one, which they were told of before.
  | free(Name)   // It's what they keep for now, though they may ask again for this one.
  | final
  | released     // They've just given it up in this region.
  | gone(Place)  // Their latest release took it, perhaps before they were told of it.

pub type Place = here | elsewhere

pub data Notice { owner: Text, name: Name, news: News }

// Whether the region lists the owner as having lost this very name, and would grant it to them.
spec fn is_free_again(region: Region, owner: Text, name: Name) -> Bool {
  region.timeline.shown.holdings.get(owner) is some(held)
    and held.loss is some(loss)
    and loss.wanted == name
    and is_allowed(region, owner, :rename(name))
}

pub spec fn knows_release_elsewhere(region: Region, owner: Text) -> Bool {
  any event: Event {
    region.journal.knows(event)
      and event.owner == owner
      and event.action is :release
      and event.stamp.region != region.journal.id
  }
}

// Whether each notice that calls a name final, free or gone is right about it.
pub spec fn are_justified(notices: [Notice], region: Region) -> Bool {
  every notice in notices {
    if notice.news is :final {
      region.is_final(notice.owner)
        and region.timeline.shown.holdings.get(notice.owner)?.name == notice.name
    } else if notice.news is :free(name) {
      is_free_again(region, notice.owner, name)
    } else {
      (notice.news is :released | :gone(_)) != region.timeline.shown.holdings.has(notice.owner)
        and if notice.news is :gone(:elsewhere) { knows_release_elsewhere(region, notice.owner) }
    }
  }
}
