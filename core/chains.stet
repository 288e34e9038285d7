// Lists of indexes, each under a key and in the order that they were added. An index is in at most
// one list, and can be taken out of it without a search.

const nowhere = -1

data Ends { first: Int, last: Int }
data Neighbors { ahead: Int = nowhere, behind: Int = nowhere }

pub type Chains<K: Key + Plain> {
  ends: Map<K, Ends>,  // A key is only here while its list has something in it.
  neighbors: List<Neighbors>,
}

pub fn Chains.new() -> Chains<K> { Chains { ends: Map(), neighbors: [] } }

pub fn Chains.has(self, key: K) -> Bool { @ends.has(key) }
pub fn Chains.keys(self) -> List<K> { @ends.keys() }
pub fn Chains.first(self, key: K) -> Int? { @ends.get(key)?.first }

// Appends a key's list to `indexes`.
pub fn Chains.list_into(self, key: K, edit indexes: List<Int>) {
  var index = @first(key) else return
  while index != nowhere {
    indexes.push(index)
    index = @neighbors[index].behind
  }
}

// Puts an index that's in no list at the back of this key's.
pub fn Chains.add(edit self, key: K, index: Int) {
  @neighbors.grow_to(index + 1, Neighbors {})
  edit ends = @ends.get_or_insert(key, Ends { first: index, last: nowhere })
  ahead = replace(edit ends.last, index)
  if ahead != nowhere { @neighbors[ahead].behind = index }
  @neighbors[index] = Neighbors { ahead }
}

// The index has to be in this key's list.
pub fn Chains.remove(edit self, key: K, index: Int) {
  Neighbors { ahead, behind } = @neighbors[index]
  if ahead == nowhere and behind == nowhere {
    @ends.swap_remove(key)
    return
  }

  if ahead == nowhere { @ends[key].first = behind } else { @neighbors[ahead].behind = behind }
  if behind == nowhere { @ends[key].last = ahead } else { @neighbors[behind].ahead = ahead }
}
