// Finds the heap objects that have died, from what has changed since the last collection.
//
// The header of each object that has survived a collection counts the links that led to it then.
// A collection adds the links that are new, which traces the new objects, and takes away those that
// have gone. An object is dead if that leaves it with none, or with only links from dead cycles.
// The result is exactly that of tracing everything again, which is done instead if it looks
// quicker.

import ./heap { Heap, Pointer }
import ./tags { Tag, Word }

// These flags are in a header, above its count. They're only set during a collection.
const rooted: u64 = 1 << 63    // A stack, a queue or a loan is known to lead straight to it.
const on_trial: u64 = 1 << 62  // Its links have been taken away, to see whether it's still wanted.
const count_bits = on_trial - 1

pub type Counts {
  dropped: List<Pointer> = [],  // Links that are counted, and may have gone.
  changed: List<Pointer> = [],  // The fields of old objects that have lost or gained a link.
}

pub fn Counts.new() -> Counts { Counts {} }

// Takes away a link that the last collection counted, when the next one runs.
pub fn Counts.drop(edit self, link: Pointer) { @dropped.push(link) }

// Writes a field. However often it changes, it's noted once for each collection.
pub inline fn Counts.store(edit self, edit objects: Heap, field: Pointer, word: Word) {
  objects.open_field(field, (edit bits, edit tag) => {
    is_counted = (tag & (tags.kept | tags.changed)) == tags.kept
    if is_counted and is_link(tag | word.tag) {
      if is_link(tag) { @dropped.push(Pointer(bits)) }
      @changed.push(field)
      tag |= tags.changed
    }

    bits = word.bits
    tag = (tag & ~tags.kinds) | word.tag
  })
}

// Adds links from outside the heap, and then leaves the live objects kept, and no others.
//
// Dropping one link can lead to visiting the whole heap twice. So this gives up, and returns false,
// once the dropped links have led to `budget` more. The counts are then wrong until a `recount`.
pub fn Counts.update(edit self, edit objects: Heap, roots: [Pointer], budget: Int) -> Bool {
  var pending = List<Pointer>()
  each_object(edit objects, roots, (_, edit words, edit flags) => {
    add_link(edit words, edit flags, edit pending)
    words[0] |= rooted
  })

  changed = @changed.take()
  for index, field in changed {
    if changed.get(index + lookahead) is some(later) { objects.prefetch(later) }
    objects.open_field(field, (edit bits, edit tag) => {
      tag &= ~tags.changed
      if is_link(tag) { pending.push(Pointer(bits)) }
    })
  }

  add_links(edit objects, edit pending)
  var left = budget + @dropped.size
  suspects = take_away(edit objects, @dropped.take(), edit left)
  if left >= 0 { free_cycles(edit objects, suspects, edit left) }
  each_object(edit objects, roots, (_, edit words, edit _) => { words[0] &= ~rooted })
  left >= 0
}

// Traces the whole heap from all the links outside it, and counts every link afresh.
pub fn recount(edit objects: Heap, take roots: List<Pointer>) {
  objects.keep_nothing()
  add_links(edit objects, edit roots)
}

fn add_links(edit objects: Heap, edit links: List<Pointer>) {
  drain(edit objects, edit links, (_, edit words, edit flags, edit more) => {
    add_link(edit words, edit flags, edit more)
  })
}

// Counts a link to an object. If the object is new, it's kept, and its own links have to be added.
inline fn add_link(edit words: [u64], edit flags: [Tag], edit pending: List<Pointer>) {
  if flags[0] >= tags.kept {
    words[0] += 1
    return
  }

  words[0] = 1
  push_links(words, flags, edit pending)
  for edit tag in flags { tag |= tags.kept }
}

// Takes these links away, and frees what's left with none. Returns the objects that lost a link and
// survived, since a cycle may be all that they have left.
fn take_away(edit objects: Heap, take links: List<Pointer>, edit budget: Int) -> List<Pointer> {
  var suspects = List<Pointer>()
  drain(edit objects, edit links, (link, edit words, edit flags, edit more) => {
    budget -= 1
    if budget < 0 { return more.clear() }
    words[0] -= 1
    if words[0] == 0 {
      push_links(words, flags, edit more)
      flags.fill(tags.unwritten)
    } else if (words[0] & rooted) == 0 {
      suspects.push(link)
    }
  })

  suspects
}

// This is trial deletion. It takes away the links inside all that the suspects lead to. Whatever
// still has a count is wanted from outside, so it gets its links back, as does all that it leads
// to.
fn free_cycles(edit objects: Heap, suspects: [Pointer], edit budget: Int) {
  var tried = List<Pointer>(), pending = List<Pointer>()
  each_object(edit objects, suspects, (link, edit words, edit flags) => {
    if flags[0] >= tags.kept and put_on_trial(edit words, flags, edit pending) { tried.push(link) }
  })

  drain(edit objects, edit pending, (link, edit words, edit flags, edit more) => {
    budget -= 1
    if budget < 0 { return more.clear() }
    words[0] -= 1
    if put_on_trial(edit words, flags, edit more) { tried.push(link) }
  })

  if budget < 0 { return }
  var undecided = tried.size
  for index, link in tried {
    if undecided == 0 { return }
    if tried.get(index + lookahead) is some(later) { objects.prefetch(later) }
    objects.open(link, (edit words, edit flags) => {
      if (words[0] & count_bits) > 0 { undecided -= Int(acquit(edit words, flags, edit pending)) }
    })

    drain(edit objects, edit pending, (_, edit words, edit flags, edit more) => {
      words[0] += 1
      undecided -= Int(acquit(edit words, flags, edit more))
    })
  }

  each_object(edit objects, tried, (_, edit words, edit flags) => {
    if (words[0] & on_trial) != 0 { flags.fill(tags.unwritten) }
  })
}

// Returns whether the object has just been put on trial, so that its links have to be taken away.
inline fn put_on_trial(edit words: [u64], flags: [Tag], edit pending: List<Pointer>) -> Bool {
  if (words[0] & (rooted | on_trial)) != 0 { return false }
  words[0] |= on_trial
  push_links(words, flags, edit pending)
  true
}

// Returns whether the object was on trial, so that its links have to be added again.
inline fn acquit(edit words: [u64], flags: [Tag], edit pending: List<Pointer>) -> Bool {
  if (words[0] & on_trial) == 0 { return false }
  words[0] &= ~on_trial
  push_links(words, flags, edit pending)
  true
}

// ---- Visiting objects ----

// Objects are fetched this many ahead, so that their cache misses overlap.
const lookahead = 16

inline fn is_link(tag: Tag) -> Bool { (tag & tags.heap_link) != 0 }

inline fn push_links(words: [u64], flags: [Tag], edit links: List<Pointer>) {
  for at in 1..flags.size {
    if is_link(flags[at]) { links.push(Pointer(words[at])) }
  }
}

inline fn each_object(
  edit objects: Heap,
  links: [Pointer],
  visit: fn(Pointer, edit [u64], edit [Tag]),
) {
  for index, link in links {
    if links.get(index + lookahead) is some(later) { objects.prefetch(later) }
    objects.open(link, (edit words, edit flags) => visit(link, edit words, edit flags))
  }
}

// Visits each link's object, until none are left. A visit may add more.
inline fn drain(
  edit objects: Heap,
  edit links: List<Pointer>,
  visit: fn(Pointer, edit [u64], edit [Tag], edit List<Pointer>),
) {
  var fetched = [Pointer(0); lookahead], first = 0, end = 0
  loop {
    while end - first < lookahead and links.pop() is some(link) {
      objects.prefetch(link)
      fetched[end & (lookahead - 1)] = link
      end += 1
    }

    if first == end { return }
    link = fetched[first & (lookahead - 1)]
    first += 1
    objects.open(link, (edit words, edit flags) => visit(link, edit words, edit flags, edit links))
  }
}
