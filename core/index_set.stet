// A set of small numbers, with a bit for each.

pub type IndexSet { groups: List<u64> = [] }

pub fn IndexSet.new() -> IndexSet {
  claim every index: Int { not result.has(index) }

  IndexSet {}
}

pub fn IndexSet.of(indexes: [Int]) -> IndexSet {
  claim every index: Int { result.has(index) == indexes.has(index) }

  var set = IndexSet.new()
  for index in indexes { set.add(index) }
  set
}

pub inline fn IndexSet.has(self, index: Int) -> Bool {
  @groups.get(index >> 6) is some(bits) and has_bit(bits, index & 63)
}

inline fn has_bit(bits: u64, bit: Int) -> Bool { ((bits >> bit) & 1) == 1 }

pub inline fn IndexSet.add(edit self, index: Size) {
  claim every other: Int { @has(other) == (other == index or (old self).has(other)) }

  if index >> 6 >= @groups.size { @groups.grow_to((index >> 6) + 1, 0) }
  @groups[index >> 6] = with_bit(@groups[index >> 6], index & 63)
}

inline fn with_bit(bits: u64, bit: Int) -> u64 {
  require 0 <= bit < 64
  claim every k in 0..64 { has_bit(result, k) == (k == bit or has_bit(bits, k)) }

  bits | (u64(1) << bit)
}

pub fn IndexSet.clear(edit self) {
  claim every index: Int { not @has(index) }

  @groups.fill(0)
}

pub spec fn is_rising(indexes: [Int]) -> Bool {
  every j in 0..indexes.size {
    every i in 0..j { indexes[i] < indexes[j] }
  }
}

pub fn IndexSet.members(self) -> List<Int> {
  claim is_rising(result) and every index: Int { result.has(index) == @has(index) }

  var indexes = List<Int>()
  for group, bits in @groups {
    var left = bits
    spec var done = 0
    while left != 0 {
      invariant 0 <= done <= 64 and is_rising(indexes)
      invariant every k in 0..64 { has_bit(left, k) == (k >= done and has_bit(bits, k)) }
      invariant every index: Int {
        indexes.has(index) == (@has(index) and index < 64 * group + done)
      }

      decreases left

      bit = take_lowest(edit left)
      indexes.push(64 * group + bit)
      spec done = bit + 1
    }
  }

  indexes
}

inline fn take_lowest(edit bits: u64) -> Int {
  require bits != 0
  claim 0 <= result < 64 and has_bit(old bits, result) and bits < old bits
  claim every k in 0..64 {
    if k < result { not has_bit(old bits, k) }
  }

  claim every k in 0..64 { has_bit(bits, k) == (k > result and has_bit(old bits, k)) }

  bit = bits.trailing_zeros()
  bits &= bits - 1
  bit
}
