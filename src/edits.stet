// Changes to a map that can be undone exactly, so that its entries are back in their old order too.

pub type Edit<K, V> = added(K) | removed(K, V, position: Size)

// The changes that have been made to one map. The latest is last.
pub type Edits<K: Key + Copy + Owned, V: Copy + Owned> { pub readonly list: List<Edit<K, V>> = [] }

pub fn Edits.new<K: Key + Copy + Owned, V: Copy + Owned>() -> Edits<K, V> { Edits {} }

pub fn Edits.add(edit self, edit map: Map<K, V>, take key: K, take value: V) {
  proved require not map.has(key)

  @list.push(:added(key))
  map.put(key, value)
}

pub fn Edits.remove(edit self, edit map: Map<K, V>, key: K) {
  position = map.position(key) else return
  value = map.swap_remove(key) else panic("it was just seen")
  @list.push(:removed(key, value, position))
}

pub fn Edits.undo(take self, edit map: Map<K, V>) {
  var list = take @list
  while list.pop() is some(last) {
    match take last {
      :added(key) => map.swap_remove(key)
      :removed(key, value, position) => put_back(edit map, key, value, position)
    }
  }
}

// The removal moved the last entry into this position, so that one has to go back to the end.
fn put_back<K: Key + Copy + Owned, V: Copy + Owned>(
  edit map: Map<K, V>,
  take key: K,
  take value: V,
  position: Size,
) {
  map.put(key, value)
  if position == map.size - 1 { return }

  moved = copy map.key_at(position)
  moved_value = map.swap_remove(moved) else panic("it was just seen")
  map.put(moved, moved_value)
}
