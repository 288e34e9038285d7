// The loans that are out.

import ./listed_set { ListedSet }
import ./pool { Key, Pool }

// The owner of a link or a loan is the index of the task whose stack it points into, or else this.
pub const in_heap = -1

// `frame` is the offset of the frame that holds a lent record. It stays right, since the stack
// can't move.
pub data Lent { bits: u64, fields: Int, owner: Int, frame: Int = 0 }

pub type Loans {
  pool: Pool<Lent> = Pool.new(),
  by_frame: Map<(Int, Int), Int> = Map(),  // How many there are from each frame that has any.
  // The index of each loan that's out, and of those given back since they were last visited.
  listed: ListedSet = ListedSet.new(),
}
  claim every index: Int {
    if @pool.item(index) is not none { @listed.has(index) }
  }
  claim every owner: Int {
    every frame: Int {
      spec count = @pool.count_where(lent => lent.owner == owner and lent.frame == frame)
      owner == in_heap or @by_frame.get((owner, frame)) == if count > 0 { count } else { none }
    }
  }

pub fn Loans.new() -> Loans { Loans {} }

pub spec fn Loans.count_from(self, owner: Int) -> Int {
  @pool.count_where(lent => lent.owner == owner)
}

pub fn Loans.get(self, key: Key) -> Lent? {
  claim if result is some(lent) { @count_from(lent.owner) > 0 }

  @pool.get(key)
}

pub fn Loans.has_any_from(self, owner: Int, frame: Int) -> Bool {
  require owner != in_heap
  claim every key: Key {
    if @get(key) is some(lent) and lent.owner == owner and lent.frame == frame { result }
  }

  claim if result { @count_from(owner) > 0 }

  @by_frame.has((owner, frame))
}

pub fn Loans.each(edit self, visit: fn(Lent)) {
  claim identical(self, Loans { ..old self, listed: @listed })

  if @listed.list.size > @pool.count() { @listed.retain(index => @pool.is_in_use(index)) }
  for index in @listed.list { visit(@pool.at(index)) }
}

pub fn Loans.add(edit self, lent: Lent) -> Key {
  claim @get(result) == lent
  claim every key: Key {
    if (old self).get(key) is some(other) { @get(key) == other }
  }

  claim every owner: Int {
    @count_from(owner) == (old self).count_from(owner) + Int(owner == lent.owner)
  }

  if lent.owner != in_heap { @by_frame.get_or_insert((lent.owner, lent.frame), 0) += 1 }
  key = @pool.add(lent)
  @listed.add(key.index)
  key
}

pub fn Loans.remove(edit self, key: Key) {
  claim every other: Key {
    @get(other) == if other == key { none } else { (old self).get(other) }
  }

  claim (old self).get(key) is some(lent) and every owner: Int {
    @count_from(owner) == (old self).count_from(owner) - Int(owner == lent.owner)
  }

  lent = @get(key) else panic("the loan is out")
  @pool.remove(key)
  if lent.owner == in_heap { return }
  edit count = @by_frame.get((lent.owner, lent.frame)) else panic("its frame has a count")
  count -= 1
  if count == 0 { @by_frame.swap_remove((lent.owner, lent.frame)) }
}
