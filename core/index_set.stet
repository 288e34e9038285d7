// A set of small numbers, with a bit for each.

pub type IndexSet { groups: List<u64> = [] }

pub fn IndexSet.new() -> IndexSet {
  claim every index: Int { not result.has(index) }

  IndexSet {}
}

pub fn IndexSet.of(indexes: [Int]) -> IndexSet {
  claim every index: Int { result.has(index) == indexes.has(index) }

  var set = IndexSet.new()
  for index in indexes { set.add(index) }
  set
}

pub inline fn IndexSet.has(self, index: Int) -> Bool {
  @groups.get(index >> 6) is some(bits) and has_bit(bits, index & 63)
}

inline fn has_bit(bits: u64, bit: Int) -> Bool { ((bits >> bit) & 1) == 1 }

pub inline fn IndexSet.add(edit self, index: Size) {
  claim every other: Int { @has(other) == (other == index or (old self).has(other)) }

  if index >> 6 >= @groups.size { @groups.grow_to((index >> 6) + 1, 0) }
  @groups[index >> 6] = with_bit(@groups[index >> 6], index & 63)
}

inline fn with_bit(bits: u64, bit: Int) -> u64 {
  require 0 <= bit < 64
  claim every k in 0..64 { has_bit(result, k) == (k == bit or has_bit(bits, k)) }

  bits | (u64(1) << bit)
}

pub inline fn IndexSet.remove(edit self, index: Int) {
  claim every other: Int { @has(other) == (other != index and (old self).has(other)) }

  if edit @groups.get(index >> 6) is some(bits) { bits = without_bit(bits, index & 63) }
}

inline fn without_bit(bits: u64, bit: Int) -> u64 {
  require 0 <= bit < 64
  claim every k in 0..64 { has_bit(result, k) == (k != bit and has_bit(bits, k)) }

  bits & ~(u64(1) << bit)
}
