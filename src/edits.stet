// Changes to a map that can be undone exactly, so that its entries are back in their old order too.

pub type Edit<K, V> =
  | added(K)
  | removed(K, V, position: Size)  // The key may have been put back at the end, with a new value.

pub fn Edit.key(self) -> read K {
  match self {
    :added(key) | :removed(key, _, _) => key
  }
}

// The changes that have been made to one map. The latest is last.
pub type Edits<K: Key + Copy + Owned, V: Copy + Owned> { pub readonly list: List<Edit<K, V>> = [] }

pub fn Edits.new<K: Key + Copy + Owned, V: Copy + Owned>() -> Edits<K, V> { Edits {} }

pub fn Edits.add(edit self, edit map: Map<K, V>, take key: K, take value: V) {
  proved require not map.has(key)

  @list.push(:added(key))
  map.put(key, value)
}

pub fn Edits.remove(edit self, edit map: Map<K, V>, key: K) {
  position = map.position(key) else return
  value = map.swap_remove(key) else panic("it was just seen")
  @list.push(:removed(key, value, position))
}

// Does the same as a removal and an addition, but is quicker to undo.
pub fn Edits.renew(edit self, edit map: Map<K, V>, position: Size, take value: V) {
  key = copy map.key_at(position)
  was = map.swap_remove(key) else panic("it was just seen")
  map.put(key, value)
  @list.push(:removed(key, was, position))
}

pub fn Edits.undo(take self, edit map: Map<K, V>) {
  var list = take @list
  while list.pop() is some(last) {
    match take last {
      :added(key) => map.swap_remove(key)
      :removed(key, value, position) => {
        map.put(key, value)
        swap_with_last(edit map, position)
      }
    }
  }
}

fn swap_with_last<K: Key + Copy + Owned, V: Copy + Owned>(edit map: Map<K, V>, position: Size) {
  if position == map.size - 1 { return }

  key = copy map.key_at(position)
  value = map.swap_remove(key) else panic("it was just seen")
  map.put(key, value)
}
