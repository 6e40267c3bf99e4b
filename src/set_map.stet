// A map from keys to sets, in which a key with no values takes no room.

pub type SetMap<K: Key + Copy + Owned, V: Key + Copy + Owned> { sets: Map<K, Set<V>> }

pub fn SetMap.new<K: Key + Copy + Owned, V: Key + Copy + Owned>() -> SetMap<K, V> {
  SetMap { sets: Map() }
}

pub fn SetMap.is_empty(self) -> Bool { @sets.is_empty() }

pub fn SetMap.has(self, key: K) -> Bool { @sets.has(key) }

pub fn SetMap.get(self, key: K) -> List<V> {
  if @sets.get(key) is some(values) { values.keys() } else { [] }
}

// Like `get`, without making a list for each key.
pub fn SetMap.collect(self, key: K, edit found: List<V>) {
  if @sets.get(key) is some(values) {
    for value in values { found.push(value) }
  }
}

pub fn SetMap.add(edit self, key: K, take value: V) { @sets.get_or_insert(key, Set()).add(value) }

pub fn SetMap.remove(edit self, key: K, value: V) {
  edit values = @sets.get(key) else return
  values.swap_remove(value)
  if values.is_empty() { @remove_all(key) }
}

pub fn SetMap.remove_all(edit self, key: K) { _ = @sets.swap_remove(key) }

test "a key lasts as long as it has a value" {
  var map = SetMap<Int, Int>()
  for value in [1, 2, 1] { map.add(7, value) }
  for value in [1, 3] { map.remove(7, value) }
  expect map.get(7) == [2] and map.has(7)

  map.remove(7, 2)
  expect map.get(7).is_empty() and map.is_empty()
}
