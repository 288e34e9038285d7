import random
import ./classes { class_of }

fn Heap.keep_only(edit self, kept: [Pointer]) {
  @keep_nothing()
  for object in kept { @keep(@cell_of(object), has_links: true) }
  @sweep()
}

test "a sweep frees what isn't kept, and its cell comes back empty" {
  var heap = Heap.new()
  objects = List.filled_by(3, _ => heap.allocate(2))
  expect heap.try_store(objects[1], 0, Word { bits: 5, tag: tags.heap_link })
  expect heap.try_store(objects[2], 0, Word { bits: 6, tag: tags.number })
  heap.keep_only([objects[0], objects[2].skip(1)])
  expect heap.total() == Total { objects: 2, words: 6 }

  expect heap.allocate(2) == objects[1]
  expect heap.load(objects[1]).tag == tags.unwritten
  expect heap.load(objects[2]) == Word { bits: 6, tag: tags.number }
  expect u64(heap.allocate(2)) == u64(objects[2]) + 3
}

test "objects never overlap, and pages are given back once they're empty" {
  fields = each(1, 17, 700, max_cell_words - 1, max_cell_words)
  count = 2 * page_words / fields + 3
  var heap = Heap.new()
  first = List.filled_by(count, _ => heap.allocate(fields))
  var objects = List.filled_by(count / 2, i => first[2 * i])
  heap.keep_only(objects)
  for _ in 0..count { objects.push(heap.allocate(fields)) }

  expect heap.total().objects == objects.size
  objects.sort()
  for i in 1..objects.size { expect u64(objects[i - 1]) + u64(fields) < u64(objects[i]) }
  expect objects.all(object => heap.words_from(object).size == fields)

  heap.keep_only([])
  expect heap.total() == Total {} and heap.reserved_words() == 0
  expect heap.pages.entries.all(page => page is none)
    and heap.large.entries.all(large => large.words.is_empty())
}

test "free cells come back empty and in order, unless a page has too few to be worth it" (
  seed: u32,
) {
  var heap = Heap.new(), rng = random.new(seed)
  fields = [1, 2, 9, 200][rng.below(4)]
  capacity = page_words / classes.words_of(class_of(fields + 1))
  objects = List.filled_by(capacity, _ => heap.allocate(fields))
  word = Word { bits: 7, tag: tags.number }
  for object in objects { expect heap.try_store(object, fields - 1, word) }
  odds = [2, 10, 128][rng.below(3)]
  dead = Set.of(objects.filter(_ => rng.below(odds) == 0))
  live = objects.filter(object => not dead.has(object))
  heap.keep_only(live)

  made = List.filled_by(dead.size + 1, _ => heap.allocate(fields))
  reused = made.filter(object => object.page() == 0)
  expect reused == if 128 * dead.size > capacity { dead.keys() } else { [] }
  expect made.all(object => heap.tags_from(object).all(tag => tag == tags.unwritten))
  expect live.all(object => heap.load(object.skip(fields - 1)) == word)
  expect heap.total().objects == capacity + 1
}

test "the numbers of pages and of large objects are used again" {
  var heap = Heap.new()
  for _ in 0..3 {
    _ = [heap.allocate(1), heap.allocate(max_cell_words)]
    heap.keep_only([])
  }

  expect heap.pages.entries.size == 1 and heap.large.entries.size == 1
}

test "empty pages are only kept while they're being reused, and come back empty for any size" {
  var heap = Heap.new()
  live = List.filled_by(12, _ => heap.allocate(max_cell_words - 1))
  for (fields, garbage_pages, spare_pages) in [
    (1, 2, 0),
    (3, 2, 2),
    (7, 5, 2),
    (1, 5, 3),
    (1, 0, 0),
  ] {
    for _ in 0..garbage_pages * page_words / (fields + 1) {
      object = heap.allocate(fields)
      expect heap.tags_from(object).all(tag => tag == tags.unwritten)
      expect heap.try_store(object, fields - 1, Word { bits: 1, tag: tags.heap_link })
    }

    heap.keep_only(live)
    expect heap.reserved_words() == (3 + spare_pages) * page_words
  }
}

// Measures the pages and the large objects themselves, for tests/assumptions.tests.
pub fn words_in(objects: Heap) -> Int {
  objects.pages.entries.sum(page => page?.value.words.size else 0)
    + objects.large.entries.sum(large => large.words.size)
}
