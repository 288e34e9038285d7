// Decides a stack's size, and how much memory it holds.
//
// Its *size* is what callers see, and how deep it can go while it's lent out. Its *block* is the
// memory that it's really in, whose length can differ from that: a running stack borrows a roomy
// block, and a sleeping one is packed. The code never calls a block's length its size.

import ./classes { class_of, max_words, page_words }

pub const min_size = 64

pub type StackSize = Int where min_size <= it <= max_words
pub type BlockWords = Int where 0 <= it <= max_words
pub type UsedWords = Int where 0 <= it <= max_words

// Returns the size that a stack needs in order to hold this many words.
pub fn grown(size: StackSize, needed: UsedWords) -> StackSize {
  require size.is_power_of_two()
  claim never panics
  claim result.is_power_of_two() and result >= needed and result >= size
  claim result == size or result < 2 * needed

  var words: Int = size
  while words < needed {
    decreases max_words - words

    words *= 2
  }

  words
}

// Returns the size that a stack should have after a collection. It goes all the way in one step,
// so a task that has gone to sleep is small after the first collection.
pub fn shrunk(size: StackSize, used: UsedWords, is_lent: Bool) -> StackSize {
  require size.is_power_of_two()
  claim never panics
  claim result.is_power_of_two() and result <= size
  claim (result < size) == (4 * used < size and size > min_size and not is_lent)

  // Unless it's lent out, it ends up small.
  claim is_lent or result == min_size or result <= 4 * used

  // Its frames still fit, and they can double before it has to grow again.
  claim result == size or result > 2 * used

  if is_lent { return size }
  var words: Int = size
  while words > min_size and 4 * used < words {
    decreases words

    words /= 2
  }

  words
}

// A packed stack is copied again when it next calls, so this bounds what a wake can cost.
const max_packed_words = 256

// Returns the length of the block that a stack should be in while it's neither running nor lent
// out.
pub fn resting_block_words(
  size: StackSize,
  block_words: BlockWords,
  used: UsedWords,
  is_idle: Bool,
) -> BlockWords {
  require size.is_power_of_two(), used <= size, used <= block_words
  claim used <= result <= min(size, block_words)

  // Apart from giving back what it borrowed, it only shrinks if it's using less than a quarter.
  claim result == min(size, block_words) or 4 * used < block_words

  // A shallow sleeper ends up small.
  claim if is_idle and used <= max_packed_words { result <= 4 * used }

  is_packed = is_idle and used <= max_packed_words and 4 * used < block_words
  if is_packed { classes.words_of(class_of(used)) } else { min(size, block_words) }
}

// Returns the most words that all the stacks may hold after a collection. Compacting leaves far
// less: their sizes, a span for each that's lent out, and a part of one for each of 36 lengths of
// block. So it takes a good deal of work before they have to be compacted again.
pub fn most_reserved(stack_words: Int, lent_stacks: Int) -> Int {
  stack_words * 3 / 2 + (lent_stacks + 64) * page_words
}

// A stack whose use is steady doesn't move back and forth.
pub proof fn growth_is_not_undone(size: StackSize, used: UsedWords) {
  require size.is_power_of_two() and used > size
  claim shrunk(grown(size, used), used, false) == grown(size, used)
}
