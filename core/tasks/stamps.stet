// Tells a fresh Link from a stale one. The heap and each task have a stamp, which each Link into
// them carries, and giving them a new one makes all those Links stale.

part of tasks

// A task that hasn't been current since the last collection has the stamp that was set aside for
// it.
pub spec fn Tasks.stamp(self, index: Int) -> Int {
  stored = @pool.item(index) else return no_stamp
  if index == @key.index { @current.stamp } else { max(stored.stamp, @heap_stamp + 1 + index) }
}

// Whether a stamp has been handed out, and now belongs to neither the heap nor any task.
pub spec fn Tasks.has_retired(self, stamp: Int) -> Bool {
  0 <= stamp <= @last_stamp and stamp != @heap_stamp and every index: Int { @stamp(index) != stamp }
}

spec fn Tasks.has_retired_all_that(self, was: Tasks) -> Bool {
  every stamp: Int {
    if was.has_retired(stamp) { @has_retired(stamp) }
  }
}

inline fn Tasks.new_stamp(edit self) -> Int {
  @last_stamp += 1
  @last_stamp
}

pub inline fn Tasks.stamp_at(self, index: Int) -> Int {
  claim result == @stamp(index)

  if index == @key.index { return @current.stamp }
  if not @pool.is_in_use(index) { return no_stamp }
  max(@pool.at(index).stamp, @heap_stamp + 1 + index)
}

// Makes every Link stale without visiting the tasks, by setting aside a new stamp for each index.
fn Tasks.renew_stamps(edit self) {
  proved require @key == nobody

  @heap_stamp = @new_stamp()
  @last_stamp += @pool.index_count()
}
