// What an event does to a directory, in terms of its maps' entries alone. An undo restores those,
// but not a map's hash table, and this shows that nothing depends on that. Only proofs use this
// part.
part of directory

pub spec data Entries {
  holdings: [MapEntry<Text, Holding>],
  owners_by_key: [MapEntry<Text, Text>],
  full_blocks: [MapEntry<Block, ()>],
  regions: Regions,
}

// This is an ordinary record, so that its list can go in a fallback.
pub data Regions { count: Size, unsealed: List<RegionId> }

pub spec fn Directory.entries(self) -> Entries {
  Entries {
    holdings: @holdings.entry_list(),
    owners_by_key: @owners_by_key.entry_list(),
    full_blocks: @full_blocks.entry_list(),
    regions: Regions { count: @region_count, unsealed: @unsealed },
  }
}

pub spec fn Entries.holding(self, owner: Text) -> Holding? { map_get(@holdings, owner) }

pub spec fn Entries.after(self, event: Event) -> Entries {
  opaque

  match event.action {
    :choose(name) => @after_choose(event.owner, name, event.stamp)
    :release => @after_remove(event.owner)
    :reserve(given) => @after_reserve(event.owner, given, event.stamp)
    :farewell(_, _) => self
    :seal => @after_seal(event.stamp)
  }
}

spec fn Entries.after_choose(self, owner: Text, name: Name, stamp: Stamp) -> Entries {
  opaque

  chosen = Holding.chosen(name, stamp)
  rival = map_get(@owners_by_key, name.key) else owner
  if rival == owner { return @after_put(owner, chosen) }

  held = @holding(rival) else return self
  if held.fallback is some(fallback) and not held.is_firm() {
    @after_remove(rival)
      .after_put(owner, chosen)
      .after_fallback(rival, fallback.stem, held.asked, held.loss, stamp)
  } else {
    @after_lose(owner, Loss { wanted: name, winner: rival }, stamp)
  }
}

spec fn Entries.after_lose(self, owner: Text, loss: Loss, stamp: Stamp) -> Entries {
  opaque

  if @holding(owner) is some(held) and held.is_firm() {
    @after_put(owner, Holding { ..held, asked: stamp, loss, changed: stamp.time })
  } else {
    @after_remove(owner).after_fallback(owner, loss.wanted, stamp, loss, stamp)
  }
}

spec fn Entries.after_fallback(
  self,
  owner: Text,
  stem: Name,
  asked: Stamp,
  loss: Loss?,
  now: Stamp,
) -> Entries {
  opaque

  name = @free_fallback(stem, 2) else return self
  fallback = Fallback { stem, given: now, awaited: @regions.unsealed }
  @after_put(owner, Holding { name, fallback, asked, loss, changed: now.time })
}

// It's none if the search would overflow.
spec fn Entries.free_fallback(self, stem: Name, from: Int) -> Name? {
  opaque

  decreases Int.max_value() - from

  number = try numbers.first_free_in(@full_blocks, stem.key, from, @owners_by_key)
  if number < from or number < Int.min_value() or number > Int.max_value() { return none }

  name = stem.numbered(number)
  if map_index(@owners_by_key, name.key) < 0 { return name }
  if number == Int.max_value() { none } else { @free_fallback(stem, number + 1) }
}

spec fn Entries.after_reserve(self, owner: Text, given: Stamp, stamp: Stamp) -> Entries {
  opaque

  held = @holding(owner) else return self
  fallback = held.fallback else return self
  if fallback.given != given or not fallback.awaited.has(stamp.region) { return self }

  others = map_without_key(@holdings, owner)
  Entries { ..self, holdings: map_with_entry(others, owner, held.without_awaiting(stamp)) }
}

spec fn Entries.after_seal(self, stamp: Stamp) -> Entries {
  opaque

  Entries {
    ..self,
    holdings: @holdings.map(entry => MapEntry {
      key: entry.key,
      value: entry.value.without_awaiting(stamp),
    }),
    regions: Regions {
      ..@regions,
      unsealed: @regions.unsealed.filter(region => region != stamp.region),
    },
  }
}

spec fn Entries.after_put(self, owner: Text, holding: Holding) -> Entries {
  opaque

  rest = @after_remove(owner)
  owners_by_key = map_with_entry(rest.owners_by_key, holding.name.key, owner)
  Entries {
    ..rest,
    holdings: map_with_entry(rest.holdings, owner, holding),
    owners_by_key,
    full_blocks: numbers.filled(rest.full_blocks, holding.name.key, owners_by_key, 1),
  }
}

spec fn Entries.after_remove(self, owner: Text) -> Entries {
  opaque

  holding = @holding(owner) else return self
  Entries {
    ..self,
    holdings: map_without_key(@holdings, owner),
    owners_by_key: map_without_key(@owners_by_key, holding.name.key),
    full_blocks: numbers.freed(@full_blocks, holding.name.key, 1),
  }
}
