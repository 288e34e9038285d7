// A table for the things that callers hold handles to. Indexes are reused, but serial numbers never
// are, so an old handle finds nothing.

pub data Key { index: Int, serial: Int }

type Entry<T: Owned> { serial: Int, value: T? }

pub type Pool<T: Owned> { entries: List<Entry<T>>, vacant: List<Int>, next_serial: Int }

pub fn Pool.new() -> Pool<T> { Pool { entries: [], vacant: [], next_serial: 0 } }

pub fn Pool.count(self) -> Int { @entries.size - @vacant.size }

pub fn Pool.add(edit self, take value: T) -> Key {
  serial = @next_serial
  @next_serial += 1
  index = @vacant.pop() else {
    @entries.push(Entry { serial, value: none })
    @entries.size - 1
  }

  @entries[index] = Entry { serial, value }
  Key { index, serial }
}

pub fn Pool.get(self, key: Key) -> edit T? {
  edit entry = try @entries.get(key.index)
  if entry.serial == key.serial { try entry.value } else { none }
}

// Returns whatever is at an index now.
pub fn Pool.at(self, index: Int) -> edit T? { try (try @entries.get(index)).value }

pub fn Pool.key_at(self, index: Int) -> Key { Key { index, serial: @entries[index].serial } }

pub fn Pool.remove(edit self, key: Key) {
  require @get(key) is not none

  @entries[key.index].value = none
  @vacant.push(key.index)
}

pub fn Pool.each(edit self, visit: fn(edit T)) {
  for edit entry in @entries {
    if edit entry.value is some(value) { visit(edit value) }
  }
}
