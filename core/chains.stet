// Lists of indexes, each under a key and in the order that they were added. An index is in at most
// one list, and can be taken out of it without a search.

const nowhere = -1

data Ends { first: Int, last: Int }
data Neighbors { ahead: Int = nowhere, behind: Int = nowhere }

// Which list each index is in, and when it was last added to one.
spec data Ledger<K: Exact> { keys: [K?] = [], turns: [Int] = [], next_turn: Int = 0 }

pub type Chains<K: Key + Plain> {
  ends: Map<K, Ends>,  // A key is only here while its list has something in it.
  neighbors: List<Neighbors>,
  ledger: ProofOnly<Ledger<K>>,
}
  claim @ledger.keys.size == @neighbors.size and @ledger.turns.size == @neighbors.size
  claim every key: K {
    if @ends.get(key) is some(ends) { @key_of(ends.first) == key and @key_of(ends.last) == key }
  }
  claim every index in 0..@neighbors.size { @is_linked(index) }
  // Going from one neighbor to the next skips nothing.
  claim every index in 0..@neighbors.size {
    every other in 0..@neighbors.size {
      if other != index and @key_of(index) is some(key) and @key_of(other) == key {
        @turn(other) != @turn(index)
          and (if @turn(index) < @turn(other) { @turn(@neighbors[index].behind) <= @turn(other) })
      }
    }
  }

pub spec fn Chains.key_of(self, index: Int) -> K? { try @ledger.keys.get(index) }
pub spec fn Chains.turn(self, index: Int) -> Int { @ledger.turns.get(index) else 0 }

// Whether an index lies between the ends of its list, and its neighbors lead back to it.
spec fn Chains.is_linked(self, index: Int) -> Bool {
  key = @key_of(index) else return true
  ends = @ends.get(key) else return false
  Neighbors { ahead, behind } = @neighbors.get(index) else return false
  @turn(ends.first) <= @turn(index) <= @turn(ends.last)
    and @turn(index) < @ledger.next_turn
    and (if index == ends.first { ahead == nowhere } else { @are_linked(key, ahead, index) })
    and (if index == ends.last { behind == nowhere } else { @are_linked(key, index, behind) })
}

spec fn Chains.are_linked(self, key: K, ahead: Int, behind: Int) -> Bool {
  @key_of(ahead) == key
    and @key_of(behind) == key
    and @neighbors.get(ahead)?.behind == behind
    and @neighbors.get(behind)?.ahead == ahead
    and @turn(ahead) < @turn(behind)
}

// Whether every other index is in the list that it was in, and has the same turn.
pub spec fn Chains.has_only_changed(self, index: Int, was: Chains<K>) -> Bool {
  every other: Int {
    other == index or (@key_of(other) == was.key_of(other) and @turn(other) == was.turn(other))
  }
}

pub fn Chains.new() -> Chains<K> {
  claim every index: Int { result.key_of(index) is none }

  Chains { ends: Map(), neighbors: [], ledger: proof_only(Ledger<K> {}) }
}

pub fn Chains.has(self, key: K) -> Bool { @ends.has(key) }

pub fn Chains.keys(self) -> List<K> {
  claim every index: Int {
    if @key_of(index) is some(key) { result.has(key) }
  }

  @ends.keys()
}

pub fn Chains.first(self, key: K) -> Int? {
  claim if result is some(first) { @key_of(first) == key }
  claim every index: Int {
    if @key_of(index) == key { result is some(first) and @turn(first) <= @turn(index) }
  }

  @ends.get(key)?.first
}

// Appends a key's list to `indexes`.
pub fn Chains.list_into(self, key: K, edit indexes: List<Int>) {
  claim every index: Int {
    indexes.has(index) == ((old indexes).has(index) or @key_of(index) == key)
  }

  var index = @first(key) else return
  while index != nowhere {
    invariant index == nowhere or @key_of(index) == key
    invariant every other: Int {
      is_done = @key_of(other) == key and (index == nowhere or @turn(other) < @turn(index))
      indexes.has(other) == ((old indexes).has(other) or is_done)
    }

    indexes.push(index)
    index = @neighbors[index].behind
  }
}

// Puts an index at the back of a key's list.
pub fn Chains.add(edit self, key: K, index: Size) {
  proved require @key_of(index) is none
  claim @key_of(index) == key and @has_only_changed(index, old self)
  claim every other: Int {
    if (old self).key_of(other) is not none { @turn(other) < @turn(index) }
  }

  @neighbors.grow_to(index + 1, Neighbors {})
  edit ends = @ends.get_or_insert(key, Ends { first: index, last: nowhere })
  ahead = replace(edit ends.last, index)
  if ahead != nowhere { @neighbors[ahead].behind = index }
  @neighbors[index] = Neighbors { ahead }
  @ledger = proof_only(@ledger.with_key(index, key, @neighbors.size))
}

pub fn Chains.remove(edit self, key: K, index: Int) {
  proved require @key_of(index) == key
  claim @key_of(index) is none and @has_only_changed(index, old self)

  @ledger = proof_only(Ledger { ..@ledger, keys: @ledger.keys.with_item_at(index, none) })
  Neighbors { ahead, behind } = @neighbors[index]
  if ahead == nowhere and behind == nowhere {
    @ends.swap_remove(key)
    return
  }

  if ahead == nowhere { @ends[key].first = behind } else { @neighbors[ahead].behind = behind }
  if behind == nowhere { @ends[key].last = ahead } else { @neighbors[behind].ahead = ahead }
}

spec fn Ledger.with_key(self, index: Int, key: K, size: Size) -> Ledger<K> {
  Ledger {
    keys: range_list(0, size)
      .map(at => if at == index { some(key) } else { @keys.get(at) else none }),
    turns: range_list(0, size)
      .map(at => if at == index { @next_turn } else { @turns.get(at) else 0 }),
    next_turn: @next_turn + 1,
  }
}
