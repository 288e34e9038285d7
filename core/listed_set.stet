// A set of small numbers that also keeps them in a list. So visiting or clearing it takes time for
// just its members, however high they are and however many it once had.

import ./index_set { IndexSet }

pub type ListedSet { bits: IndexSet = IndexSet.new(), pub readonly list: List<Int> = [] }
  claim every index: Int { @bits.has(index) == @list.has(index) }
  claim every j in 0..@list.size {
    every i in 0..j { @list[i] != @list[j] }
  }

pub fn ListedSet.new() -> ListedSet {
  claim every index: Int { not result.has(index) }

  ListedSet {}
}

pub inline fn ListedSet.has(self, index: Int) -> Bool { @bits.has(index) }

pub inline fn ListedSet.add(edit self, index: Size) {
  claim every other: Int { @has(other) == (other == index or (old self).has(other)) }

  if @has(index) { return }
  @bits.add(index)
  @list.push(index)
}

pub fn ListedSet.retain(edit self, is_wanted: pure fn(Int) -> Bool) {
  claim every index: Int { @has(index) == ((old self).has(index) and is_wanted(index)) }

  for index in @list {
    if not is_wanted(index) { @bits.remove(index) }
  }

  @list.retain(index => @bits.has(index))
}

pub fn ListedSet.clear(edit self) {
  claim every index: Int { not @has(index) }

  @retain(_ => false)
}

pub spec fn is_rising(indexes: [Int]) -> Bool {
  every j in 0..indexes.size {
    every i in 0..j { indexes[i] < indexes[j] }
  }
}

pub fn ListedSet.members(self) -> List<Int> {
  claim is_rising(result) and every index: Int { result.has(index) == @has(index) }

  var indexes = copy @list
  indexes.sort_by_int(index => index)
  indexes
}
