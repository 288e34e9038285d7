// A table for the things that callers hold handles to. Indexes are reused, but serial numbers never
// are, so an old handle finds nothing.

pub data Key { index: Int, serial: Int }

// A vacant entry has this serial number, and still holds its last value.
const vacant_serial = -1

type Entry<T: Plain> { serial: Int, value: T }

pub type Pool<T: Plain> { entries: List<Entry<T>>, vacant: List<Int>, next_serial: Int }
  claim @next_serial > vacant_serial
  claim every entry in @entries { entry.serial < @next_serial }
  // An index is only handed out while it's vacant.
  claim every position, index in @vacant {
    0 <= index < @entries.size
      and @entries[index].serial == vacant_serial
      and every earlier in 0..position { @vacant[earlier] != index }
  }

pub spec fn Pool.item(self, index: Int) -> T? {
  entry = try @entries.get(index)
  if entry.serial != vacant_serial { entry.value } else { none }
}

pub spec fn Pool.count_where(self, is_wanted: fn(T) -> Bool) -> Int {
  @entries.count(entry => entry.serial != vacant_serial and is_wanted(entry.value))
}

// Whether the same keys are good, and the same ones will be handed out next.
pub spec fn Pool.has_keys_of(self, was: Pool<T>) -> Bool {
  @vacant == was.vacant
    and @next_serial == was.next_serial
    and @entries.size == was.entries.size
    and every index, entry in @entries { entry.serial == was.entries[index].serial }
}

// The serial number of the next key. Each key has a higher one than those before it.
pub spec fn Pool.serial_limit(self) -> Int { @next_serial }

pub fn Pool.new() -> Pool<T> { Pool { entries: [], vacant: [], next_serial: 0 } }

pub fn Pool.count(self) -> Int { @entries.size - @vacant.size }

pub fn Pool.index_count(self) -> Int { @entries.size }

pub fn Pool.add(edit self, value: T) -> Key {
  serial = @next_serial
  @next_serial += 1
  index = @vacant.pop() else @entries.size
  entry = Entry { serial, value }
  if index == @entries.size { @entries.push(entry) } else { @entries[index] = entry }
  Key { index, serial }
}

pub fn Pool.get(self, key: Key) -> edit T? {
  edit entry = try @entries.get(key.index)
  if entry.serial == key.serial and key.serial != vacant_serial { entry.value } else { none }
}

pub fn Pool.is_in_use(self, index: Int) -> Bool { @entries[index].serial != vacant_serial }

// Returns whatever is at an index now.
pub fn Pool.at(self, index: Int) -> edit T {
  require @is_in_use(index)

  @entries[index].value
}

pub inline fn Pool.prefetch(self, index: Int) {
  @entries.prefetch(index)
  @entries.prefetch(index + 1)  // The entry may run on into the next cache line.
}

pub fn Pool.key_at(self, index: Int) -> Key { Key { index, serial: @entries[index].serial } }

pub fn Pool.remove(edit self, key: Key) {
  require @get(key) is not none

  @entries[key.index].serial = vacant_serial
  @vacant.push(key.index)
}

pub fn Pool.each(self, visit: fn(T)) {
  for entry in @entries {
    if entry.serial != vacant_serial { visit(entry.value) }
  }
}
