// Changes to a map that can be undone exactly, so that its entries are back in their old order too.
// A directory's order has effects (see `Directory.holdings`), so it mustn't depend on what was
// undone.

pub type Edit<K, V> =
  | added(K)
  // The entry left this position, either for good or for the end of the map. Putting it back and
  // swapping it with the last entry undoes either.
  | vacated(K, V, position: Size)

pub fn Edit.key(self) -> read K {
  match self {
    :added(key) | :vacated(key, _, _) => key
  }
}

// The changes that have been made to one map. The latest is last.
pub type Edits<K: Key + Copy + Owned, V: Copy + Owned> { pub readonly list: List<Edit<K, V>> = [] }

pub fn Edits.new<K: Key + Copy + Owned, V: Copy + Owned>() -> Edits<K, V> { Edits {} }

// The entries that the map had before these changes, in their order.
pub spec fn Edits.origin(self, map: Map<K, V>) -> [MapEntry<K, V>] {
  opaque

  undone(map.entry_list(), @list)
}

spec fn undone<K: Key, V: Any>(entries: [MapEntry<K, V>], list: [Edit<K, V>]) -> [MapEntry<K, V>] {
  last = list.last() else return entries
  undone(before_edit(entries, last), list[..list.size - 1])
}

spec fn before_edit<K: Key, V: Any>(
  entries: [MapEntry<K, V>],
  last: Edit<K, V>,
) -> [MapEntry<K, V>] {
  match last {
    :added(key) => map_without_key(entries, key)
    :vacated(key, value, position) => swapped(map_with_entry(entries, key, value), position)
  }
}

spec fn swapped<T: Any>(items: [T], position: Int) -> [T] {
  last = items.size - 1
  if 0 <= position < last {
    items.with_item_at(position, items[last]).with_item_at(last, items[position])
  } else {
    items
  }
}

pub fn Edits.add(edit self, edit map: Map<K, V>, take key: K, take value: V) {
  claim identical(@origin(map), (old self).origin(old map))

  @list.push(:added(key))
  if map.put(key, value) is not none { panic("only a new key is added") }
}

pub fn Edits.remove(edit self, edit map: Map<K, V>, key: K) {
  claim identical(@origin(map), (old self).origin(old map))

  position = map.position(key) else return
  value = map.swap_remove(key) else panic("it was just seen")
  @list.push(:vacated(key, value, position))
}

// Gives an entry a new value, and leaves the entries in the same order as a removal and an addition
// would. It's quicker to undo than those, since it logs one edit.
pub fn Edits.move_to_end(edit self, edit map: Map<K, V>, position: Size, take value: V) {
  claim identical(@origin(map), (old self).origin(old map))

  key = copy map.key_at(position)
  was = map.swap_remove(key) else panic("it was just seen")
  map.put(key, value)
  @list.push(:vacated(key, was, position))
}

pub fn Edits.undo(take self, edit map: Map<K, V>) {
  claim identical(map.entry_list(), (old self).origin(old map))

  var list = take @list
  while list.pop() is some(last) {
    invariant identical(undone(map.entry_list(), list), (old self).origin(old map))

    match take last {
      :added(key) => map.swap_remove(key)
      :vacated(key, value, position) => {
        map.put(key, value)
        swap_with_last(edit map, position)
      }
    }
  }
}

fn swap_with_last<K: Key + Copy + Owned, V: Copy + Owned>(edit map: Map<K, V>, position: Size) {
  claim identical(map.entry_list(), swapped((old map).entry_list(), position))

  if position == map.size - 1 { return }

  key = copy map.key_at(position)
  value = map.swap_remove(key) else panic("it was just seen")
  map.put(key, value)
}
