// The large objects, which each have memory of their own.

import ../listed_set { ListedSet }
import ../tags { Tag, Word }

// Its words start as zeros, so even an unwritten one has its real bits.
pub data Large { words: List<u64> = [], tags: List<Tag> = [] }

// A loan may have changed a word that's still tagged as unwritten.
pub inline fn Large.load(self, at: Int) -> Word {
  Word { bits: @words[at], tag: max(@tags[at] & tags.kinds, tags.number) }
}

// How many of an object's tags a trace of the whole heap has to clear and flag again. If it's
// linkless, its fields are already flagged, and can stay so. They won't be reused if it's dead.
fn flags_to_renew(all: [Tag]) -> Int {
  if all.first() is some(header) and tags.is_one_of(header, tags.linkless) { 1 } else { all.size }
}

pub type LargeObjects {
  pub entries: List<Large> = [],  // One that has been released has no words.
  released: List<Int> = [],
  unswept: ListedSet = ListedSet.new(),  // Those that are new or may have died.
  pub readonly words: Int = 0,
}

pub fn LargeObjects.new() -> LargeObjects { LargeObjects {} }

pub fn LargeObjects.count(self) -> Int { @entries.size - @released.size }

pub fn LargeObjects.words_to_trace(self) -> Int {
  @entries.sum(large => flags_to_renew(large.tags))
}

// Makes an object of this many words, counting its header, and returns its index.
pub fn LargeObjects.add(edit self, words: Int) -> Int {
  index = @released.pop() else @entries.size
  @entries.grow_to(index + 1, Large {})
  @entries[index] = Large { words: List.filled(words, 0), tags: List.filled(words, 0) }
  @unswept.add(index)
  @words += words
  index
}

// Flags the object that runs from `start` to `end`, so that it survives the sweep.
pub inline fn LargeObjects.keep(edit self, index: Int, start: Int, end: Int) {
  edit all = @entries[index].tags[start..end]
  tags.set_kept(edit all[..flags_to_renew(all)])
}

// Frees an object that was kept.
pub inline fn LargeObjects.free(edit self, index: Int, start: Int, end: Int) {
  @entries[index].tags[start..end].fill(tags.unwritten)
  @unswept.add(index)
}

pub fn LargeObjects.keep_nothing(edit self) {
  claim @has_cleared(old self)

  for index in 0..@entries.size {
    edit all = @entries[index].tags
    if all.is_empty() { continue }
    tags.clear_kept(edit all[..flags_to_renew(all)])
    @unswept.add(index)
  }
}

// Whether no object is kept any more. A field's flag may have stayed.
spec fn LargeObjects.has_cleared(self, was: LargeObjects) -> Bool {
  @entries.size == was.entries.size and every index, large in @entries {
    before = was.entries[index]
    large.words == before.words
      and large.tags.size == before.tags.size
      and every at, tag in large.tags {
        tag == (before.tags[at] & ~tags.kept) or (at != 0 and tag == before.tags[at])
      }
  }
}

// Gives back the memory of each object that isn't kept.
pub fn LargeObjects.sweep(edit self) {
  for index in @unswept.members() {
    edit large = @entries[index]
    if large.tags[0] >= tags.kept { continue }
    @words -= large.words.size
    large = Large {}
    @released.push(index)
  }

  @unswept.clear()
}
