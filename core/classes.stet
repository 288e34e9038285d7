// The lengths that memory is handed out in.

// Small cells or blocks of one length are cut from a page or a span of this many words.
pub const page_words = 8192

// The largest stack or heap object. A link has 32 bits for an offset, and a stack's size is a power
// of two.
pub const max_words = 1 << 31

// Every length up to 16 words has a class, and after that there are four for each doubling.
pub fn class_of(words: Int) -> Int {
  if words <= 16 { return words }
  shift = u64(words - 1).bit_width() - 3
  4 * shift + 5 + ((words - 1) >> shift)
}

pub fn words_of(class: Int) -> Int {
  if class <= 16 { class } else { (5 + (class - 17) % 4) << (2 + (class - 17) / 4) }
}
