// Who has which name. A directory depends only on the events that it was given and their order, so
// regions that apply the same events in order of their stamps settle collisions the same way.
part directory/entries

import ./edits { Edits }
import ./events { Event, RegionId, Stamp }
import ./names { Name }
import ./numbers { Block, FullBlocks }

// The name that an owner asked for and didn't get, and who had it.
pub data Loss { wanted: Name, winner: Text }

pub data Fallback {
  stem: Name,               // The name that it was made from.
  given: Stamp,             // The event that caused it. An event causes at most one.
  awaited: List<RegionId>,  // The regions that haven't reserved it, and so might still grant it.
}

pub data Holding {
  name: Name,
  fallback: Fallback?,  // This is none if the owner chose the name.
  asked: Stamp,         // The owner's latest claim or rename.
  loss: Loss?,          // This is none if that request won.
  changed: Int,         // The time of the latest event that changed this holding.
}

// What a claim or a rename gets if it wins.
pub fn Holding.chosen(name: Name, asked: Stamp) -> Holding {
  Holding { name, fallback: none, asked, loss: none, changed: asked.time }
}

// A firm name can't be taken by anyone else's later claim. A fallback is only firm once no region
// would grant such a claim.
pub fn Holding.is_firm(self) -> Bool {
  claim result == (@fallback is none or @fallback?.awaited.size == 0)

  if @fallback is some(fallback) { fallback.awaited.is_empty() } else { true }
}

pub type Directory {
  pub readonly region_count: Size,
  // A region goes through these in order to send notices and to make promises. The order of its
  // promises decides which are in each piece of a backlog, and so when each fallback is final.
  pub readonly holdings: Map<Text, Holding>,
  owners_by_key: Map<Text, Text>,
  full_blocks: FullBlocks = Map(),        // Of those keys.
  pub readonly unsealed: List<RegionId>,  // The regions that have to reserve a new fallback.
}
  // Each key leads to one owner, so no two owners have the same name.
  claim every owner, holding in @holdings { @owners_by_key.get(holding.name.key) == owner }
  claim every key, owner in @owners_by_key { @holdings.get(owner)?.name.key == key }

// What it takes to put a directory back as it was before one event. Most events change a few
// entries, so those are logged. A seal changes `unsealed`, and may change every holding where it
// stands, which a log has no edits for. It goes through them all anyway, and there's only one for
// each retirement, so it keeps a whole copy.
pub type Undo = edited(Log) | sealed(before: Box<Directory>)

type Log {
  holdings: Edits<Text, Holding> = Edits(),
  owners_by_key: Edits<Text, Text> = Edits(),
  full_blocks: Edits<Block, ()> = Edits(),
}

// Whether both have the same entries in the same order. Their hash tables may still differ, but no
// code can see those.
pub spec fn Directory.has_entries_of(self, other: Directory) -> Bool {
  @region_count == other.region_count
    and @unsealed == other.unsealed
    and identical(@holdings.entry_list(), other.holdings.entry_list())
    and identical(@owners_by_key.entry_list(), other.owners_by_key.entry_list())
    and identical(@full_blocks.entry_list(), other.full_blocks.entry_list())
}

pub spec fn Undo.leads_back(self, after: Directory, before: Directory) -> Bool {
  match self {
    :edited(log) => after.region_count == before.region_count
      and after.unsealed == before.unsealed
      and identical(log.holdings.origin(after.holdings), before.holdings.entry_list())
      and identical(
        log.owners_by_key.origin(after.owners_by_key),
        before.owners_by_key.entry_list(),
      )
      and identical(log.full_blocks.origin(after.full_blocks), before.full_blocks.entry_list())
    :sealed(saved) => saved.value.has_entries_of(before)
  }
}

// Whether undoing each directory's log would give the same entries in the same order.
spec fn have_same_origin(a: Directory, a_log: Log, b: Directory, b_log: Log) -> Bool {
  a.region_count == b.region_count
    and a.unsealed == b.unsealed
    and identical(a_log.holdings.origin(a.holdings), b_log.holdings.origin(b.holdings))
    and identical(
      a_log.owners_by_key.origin(a.owners_by_key),
      b_log.owners_by_key.origin(b.owners_by_key),
    )
    and identical(a_log.full_blocks.origin(a.full_blocks), b_log.full_blocks.origin(b.full_blocks))
}

// The owners whose holdings may have changed, and the keys of the names that may have been taken,
// freed or chosen.
pub data Changes { owners: Set<Text> = Set(), keys: Set<Text> = Set() }

// Adds what an event changed, which is also what undoing it changes.
pub fn Changes.note(edit self, undo: Undo) {
  match undo {
    :edited(log) => {
      for change in log.holdings.list { @owners.add(change.key()) }
      for change in log.owners_by_key.list { @keys.add(change.key()) }
    }
    :sealed(before) => for owner, _ in before.value.holdings { @owners.add(owner) }
  }
}

pub fn Changes.add_all(edit self, other: Changes) {
  @owners.add_all(other.owners)
  @keys.add_all(other.keys)
}

pub proof fn names_are_unique(directory: Directory, a: Text, b: Text) {
  claim if a != b and directory.holdings.has(a) and directory.holdings.has(b) {
    names.normalize(directory.holdings[a].name.text)
      != names.normalize(directory.holdings[b].name.text)
  }
}

pub fn Directory.new(region_count: Size) -> Directory {
  claim result.unsealed.size == region_count and every region in 0..region_count {
    result.unsealed[region] == region and result.unsealed.has(region)
  }

  unsealed = List.filled_by(region_count, region => RegionId(region))
  Directory { region_count, holdings: Map(), owners_by_key: Map(), unsealed }
}

// Returns who has this name, unless that's nobody or `owner`.
pub fn Directory.rival(self, owner: Str, name: Name) -> Text? {
  holder = try @owners_by_key.get(name.key)
  if holder == owner { none } else { holder }
}

// Returns the positions in `holdings` of those of these owners who have a name, in order.
pub fn Directory.positions(self, owners: Set<Text>) -> List<Int> {
  owners.filter_map(owner => @holdings.position(owner)).sorted()
}

// Whether someone other than `owner` has a firm hold on this name.
pub spec fn is_taken(directory: Directory, owner: Text, name: Name) -> Bool {
  any other, held in directory.holdings {
    other != owner and held.name.key == name.key and held.is_firm()
  }
}

// The owner's name, unless that's a fallback.
pub spec fn Directory.chosen_name(self, owner: Text) -> Name? {
  held = try @holdings.get(owner)
  if held.fallback is none { held.name } else { none }
}

pub spec fn is_others_fallback(name: Name, owner: Text, directory: Directory) -> Bool {
  any other, held in directory.holdings {
    other != owner and held.fallback is not none and held.name.key == name.key
  }
}

spec fn has_reserved(region: Int, directory: Directory, owner: Text, given: Stamp) -> Bool {
  directory.holdings.get(owner) is some(held)
    and held.fallback is some(fallback)
    and fallback.given == given
    and not fallback.awaited.any(awaited => awaited == region)
}

// Whether both are one fallback, from which the event has struck off its region if it reserves it
// or is a seal.
spec fn is_same_fallback(before: Holding, after: Holding, owner: Text, event: Event) -> Bool {
  before.fallback is some(was)
    and after.fallback is some(now)
    and after.name == before.name
    and now.given == was.given
    and every region: RegionId {
      now.awaited.has(region)
        == (was.awaited.has(region)
          and not event.is_promise(region, owner, was.given)
          and not event.is_seal_of(region))
    }
}

pub fn Directory.apply(edit self, event: Event) -> ignorable Undo {
  // A chosen or fully reserved name is left alone by everything but its owner's own requests.
  claim every owner, held in old @holdings {
    if held.is_firm() and not event.is_request_by(owner) { @holdings.get(owner) == held }
  }

  // A request wins unless the name is taken, so a fallback that isn't firm never stands in its way.
  claim if event.action is :choose(name) and not is_taken(old self, event.owner, name) {
    @holdings.get(event.owner) is some(now) and now.name == name and now.fallback is none
  }

  // A request that loses doesn't cost its owner a firm name.
  claim if event.action is :choose(name) and is_taken(old self, event.owner, name) {
    if (old @holdings).get(event.owner) is some(held) and held.is_firm() {
      @holdings.get(event.owner) is some(now) and now.name == held.name and now.is_firm()
    }
  }

  // Nor does it get them a name that counts as chosen.
  claim if event.action is :choose(name) and is_taken(old self, event.owner, name) {
    @chosen_name(event.owner) == (old self).chosen_name(event.owner)
  }

  // A region only counts as having reserved a fallback after its own promise about that very one,
  // or its seal.
  claim every owner, now in @holdings {
    every region in 0..@region_count {
      if now.fallback is some(fallback) and has_reserved(region, self, owner, fallback.given) {
        has_reserved(region, old self, owner, fallback.given)
          or (event.action == :reserve(fallback.given) and event.stamp.region == region)
          or not @unsealed.has(region)
      }
    }
  }

  claim @unsealed
    == if event.action is :seal {
      (old @unsealed).filter(region => region != event.stamp.region)
    } else {
      old @unsealed
    }

  // Everyone who has asked has some name, until they release it.
  claim every owner: Text {
    @holdings.has(owner)
      == if event.is_request_by(owner) {
        event.action is :choose(_)
      } else {
        (old @holdings).has(owner)
      }
  }

  // A holding bears the stamp of its owner's latest request.
  claim every owner, now in @holdings {
    if event.is_request_by(owner) {
      now.asked == event.stamp
    } else {
      (old @holdings).get(owner)?.asked == now.asked
    }
  }

  // It also bears the time of the latest event that changed it. For a chosen name, that's the
  // request.
  claim every owner, now in @holdings {
    (old @holdings).get(owner) == now
      or (now.changed == event.stamp.time
        and (now.fallback is not none or event.is_request_by(owner)))
  }

  // A fallback is either new, and awaits every region that has no seal, or is the one that its
  // owner had before.
  claim every owner, now in @holdings {
    now.fallback is none
      or (awaits_all(self, owner, event.stamp) and event.action is :choose(_))
      or ((old @holdings).get(owner) is some(held) and is_same_fallback(held, now, owner, event))
  }

  claim result.leads_back(self, old self)
  claim identical(@entries(), (old self).entries().after(event))

  var log = Log {}
  match event.action {
    :choose(name) => @choose(event.owner, name, event.stamp, edit log)
    :release => @remove(event.owner, edit log)
    :reserve(given) => @reserve(event.owner, given, event.stamp, edit log)
    :farewell(_, _) => {}
    :seal => {
      before = Box.of(copy self)
      @seal(event.stamp)
      return :sealed(before)
    }
  }

  :edited(log)
}

// Takes back the latest event that was applied.
pub fn Directory.undo(edit self, take undo: Undo) {
  proved require any before: Directory { undo.leads_back(self, before) }
  claim every before: Directory {
    if (old undo).leads_back(old self, before) { @has_entries_of(before) }
  }

  match take undo {
    :edited(log) => {
      Log { holdings, owners_by_key, full_blocks } = take log
      holdings.undo(edit @holdings)
      owners_by_key.undo(edit @owners_by_key)
      full_blocks.undo(edit @full_blocks)
    }
    :sealed(before) => self = before.value
  }
}

fn Directory.choose(edit self, owner: Str, name: Name, stamp: Stamp, edit log: Log) {
  claim have_same_origin(self, log, old self, old log)
  claim identical(@entries(), (old self).entries().after_choose(owner, name, stamp))

  chosen = Holding.chosen(name, stamp)
  rival = @rival(owner, name) else return @put(owner, chosen, edit log)
  held = @holdings[rival]
  if held.is_firm() {
    return @lose(owner, Loss { wanted: name, winner: rival }, stamp, edit log)
  }

  // The rival only had the name as a fallback, and so moves on to another.
  fallback = held.fallback else panic("a chosen name is firm")
  @remove(rival, edit log)
  @put(owner, chosen, edit log)
  @give_fallback(rival, fallback.stem, held.asked, held.loss, stamp, edit log)
}

fn Directory.lose(edit self, owner: Str, loss: Loss, stamp: Stamp, edit log: Log) {
  claim have_same_origin(self, log, old self, old log)
  claim identical(@entries(), (old self).entries().after_lose(owner, loss, stamp))
  claim same_but_for(owner, old self, self)
  claim @holdings.get(owner) is some(now) and now.asked == stamp and now.changed == stamp.time
  claim if (old @holdings).get(owner) is some(held) and held.is_firm() {
    @holdings.get(owner) is some(now) and now.name == held.name and now.fallback == held.fallback
  } else {
    awaits_all(self, owner, stamp)
  }

  if @holdings.get(owner) is some(held) and held.is_firm() {
    @put(owner, Holding { ..held, asked: stamp, loss, changed: stamp.time }, edit log)
  } else {
    @remove(owner, edit log)
    @give_fallback(owner, loss.wanted, stamp, loss, stamp, edit log)
  }
}

fn Directory.give_fallback(
  edit self,
  owner: Str,
  stem: Name,
  asked: Stamp,
  loss: Loss?,
  now: Stamp,
  edit log: Log,
) {
  claim have_same_origin(self, log, old self, old log)
  claim identical(@entries(), (old self).entries().after_fallback(owner, stem, asked, loss, now))
  claim same_but_for(owner, old self, self)
  claim @holdings.get(owner) is some(given) and given.asked == asked and given.changed == now.time
  claim awaits_all(self, owner, now)

  name = @first_free_fallback(stem)
  fallback = Fallback { stem, given: now, awaited: @unsealed }
  @put(owner, Holding { name, fallback, asked, loss, changed: now.time }, edit log)
}

// A promise counts for nothing if its fallback has gone, even if the owner has that name again.
fn Directory.reserve(edit self, owner: Str, given: Stamp, stamp: Stamp, edit log: Log) {
  claim have_same_origin(self, log, old self, old log)
  claim identical(@entries(), (old self).entries().after_reserve(owner, given, stamp))

  position = @holdings.position(owner) else return
  held = @holdings.value_at(position)
  fallback = held.fallback else return
  if fallback.given != given or not fallback.awaited.has(stamp.region) { return }

  // The holding goes to the end, as it would if it were `put`. Changing it in place would give
  // another order, which could change when fallbacks are final.
  log.holdings.move_to_end(edit @holdings, position, held.without_awaiting(stamp))
}

fn Directory.seal(edit self, stamp: Stamp) {
  claim identical(@entries(), (old self).entries().after_seal(stamp))
  claim @unsealed == (old @unsealed).filter(region => region != stamp.region)
  claim every owner: Text { @holdings.has(owner) == (old @holdings).has(owner) }
  claim every owner, now in @holdings {
    (old @holdings).get(owner) is some(held) and is_struck_off(stamp, held, now)
  }

  @unsealed.retain(region => region != stamp.region)
  for _, edit holding in @holdings {
    invariant @holdings.size == old @holdings.size
      and every at, was in (old @holdings).entry_list() {
        now = @holdings.entry_list()[at]
        now.key == was.key
          and identical(
            now.value,
            if _rest.has(was.key) { was.value } else { was.value.without_awaiting(stamp) },
          )
      }

    holding = holding.without_awaiting(stamp)
  }
}

// Whether the stamp's region is no longer awaited, and nothing else has changed.
spec fn is_struck_off(stamp: Stamp, before: Holding, after: Holding) -> Bool {
  if before.fallback is some(was) and was.awaited.has(stamp.region) {
    after.fallback is some(now)
      and after.name == before.name
      and after.asked == before.asked
      and after.changed == stamp.time
      and now.given == was.given
      and every region: RegionId {
        now.awaited.has(region) == (was.awaited.has(region) and region != stamp.region)
      }
  } else {
    after == before
  }
}

// Returns this holding as it is once it no longer awaits the stamp's region.
fn Holding.without_awaiting(self, stamp: Stamp) -> Holding {
  claim is_struck_off(stamp, self, result)

  fallback = @fallback else return self
  if not fallback.awaited.has(stamp.region) { return self }

  // With many regions, this is quicker than a filter, which grows its list as it goes.
  var awaited = copy fallback.awaited
  awaited.retain(region => region != stamp.region)
  Holding { ..self, fallback: Fallback { ..fallback, awaited }, changed: stamp.time }
}

fn Directory.first_free_fallback(self, stem: Name) -> Name {
  claim not @owners_by_key.has(result.key)
  claim identical(@entries().free_fallback(stem, 2), some(result))

  // This ends in its first round. It's a loop so that names are unique whatever the blocks say.
  var number = 2
  loop {
    invariant identical(@entries().free_fallback(stem, number), @entries().free_fallback(stem, 2))

    number = numbers.first_free(@full_blocks, stem.key, number, @owners_by_key)
    name = stem.numbered(number)
    if not @owners_by_key.has(name.key) { return name }
    number += 1
  }
}

// Whether every owner but this one has the same holding in both, or has none in both.
spec fn same_but_for(owner: Text, before: Directory, after: Directory) -> Bool {
  every other: Text {
    other == owner or after.holdings.get(other) == before.holdings.get(other)
  }
}

spec fn awaits_all(directory: Directory, owner: Text, given: Stamp) -> Bool {
  directory.holdings.get(owner) is some(held)
    and held.fallback is some(fallback)
    and fallback.given == given
    and fallback.awaited == directory.unsealed
}

// Frees any name that the owner had before.
fn Directory.put(edit self, owner: Str, take holding: Holding, edit log: Log) {
  proved require (@owners_by_key.get(holding.name.key) else owner) == owner
  claim have_same_origin(self, log, old self, old log)
  claim identical(@entries(), (old self).entries().after_put(owner, old holding))
  claim same_but_for(owner, old self, self) and @holdings.get(owner) == old holding

  @remove(owner, edit log)
  log.owners_by_key.add(edit @owners_by_key, holding.name.key, owner)
  numbers.fill(edit @full_blocks, holding.name.key, @owners_by_key, edit log.full_blocks)
  log.holdings.add(edit @holdings, owner, holding)
}

fn Directory.remove(edit self, owner: Str, edit log: Log) {
  claim have_same_origin(self, log, old self, old log)
  claim identical(@entries(), (old self).entries().after_remove(owner))
  claim same_but_for(owner, old self, self) and not @holdings.has(owner)

  holding = @holdings.get(owner) else return
  log.owners_by_key.remove(edit @owners_by_key, holding.name.key)
  numbers.free(edit @full_blocks, holding.name.key, edit log.full_blocks)
  log.holdings.remove(edit @holdings, owner)
}
