import ./tags { Word }

// Counts the steps that a budget allows in a heap of 64 pages, where a ring of this length is
// alive.
fn steps_allowed(alive: Int, buffer_fields: Int) -> Int {
  var objects = Heap.new(), steps = 0, searches = 0
  nodes = List.filled_by(64 * 4096, _ => objects.allocate(1))
  for index, node in nodes[..alive] {
    word = Word { bits: u64(nodes[(index + 1) % alive]), tag: tags.heap_link }
    expect objects.try_store(node, 0, word)
  }

  buffer = objects.allocate(buffer_fields)
  objects.keep(objects.cell_of(buffer), has_links: false)
  var budget = Budget.new(0, 0, objects, 0, 0)
  while budget.spend(objects, () => {
    searches += 1
    [nodes[0], buffer]
  }) {
    steps += 1
  }

  expect searches == 1
  steps
}

test "it gives up early only if little is alive, and never before a good part of a trace's work" {
  alive = each(1, 1000, 10_000, 64 * 4096)
  steps = steps_allowed(alive, 2048)
  expect steps == steps_allowed(alive, 1 << 22)
  expect (steps < 10_000) == (alive <= 1000)
  expect 5 * steps > alive and steps < 100_000
}

// For taskstacks.tests.
pub fn spent_budget() -> Budget { Budget { limit: 0, stage: :links, stack_words: 0 } }
