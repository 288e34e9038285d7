import ./memory { Word }

test "each size gets the smallest class that fits, which wastes less than a quarter" {
  for words in 2..=max_cell_words {
    class = class_of(words)
    expect cell_words_of(class - 1) < words <= cell_words_of(class)
    expect 4 * (cell_words_of(class) - words) < words
  }
}

fn mark(edit memory: Memory, object: Address) {
  _ = memory.spans[object.span()].mark(object.offset() - 1)
}

test "a sweep frees what isn't marked, and its cell comes back empty" {
  var memory = Memory.new(), heap = Heap.new()
  objects = List.filled_by(3, _ => heap.allocate(edit memory, 2))
  memory.spans[0].store(objects[1].offset(), Word { bits: 5, is_link: true })
  mark(edit memory, objects[0])
  mark(edit memory, objects[2])
  heap.sweep(edit memory)
  expect heap.objects == 2 and heap.words == 6

  expect heap.allocate(edit memory, 2) == objects[1]
  expect memory.spans[0].load(objects[1].offset()) == Word { bits: 0, is_link: false }
  expect heap.allocate(edit memory, 2) == objects[2].plus(3)
}

test "objects never overlap, and spans are given back once they're empty" {
  fields = each(1, 17, 700, max_cell_words - 1, max_cell_words)
  count = 2 * span_words / fields + 3
  var memory = Memory.new(), heap = Heap.new()
  first = List.filled_by(count, _ => heap.allocate(edit memory, fields))
  var objects = List.filled_by(count / 2, i => first[2 * i])
  for object in objects { mark(edit memory, object) }
  heap.sweep(edit memory)
  for _ in 0..count { objects.push(heap.allocate(edit memory, fields)) }

  expect heap.objects == objects.size
  objects.sort()
  for i in 1..objects.size { expect objects[i - 1].plus(fields) < objects[i] }
  expect objects.all(object => object.offset() + fields <= memory.spans[object.span()].words.size)

  heap.sweep(edit memory)
  expect heap.objects == 0 and heap.words == 0 and memory.reserved_words == 0
}
