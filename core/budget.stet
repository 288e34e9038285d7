// Decides when a collection should stop following the links that were dropped, and trace the whole
// heap instead. That's only once it has done a good part of the work that the trace will take, so
// giving up never makes a small job pay for a large Runtime.
//
// A *step* is about the work of following one link.

import ./heap { Cell, Heap, Pointer }

pub type Budget {
  left: Int,
  first: Int,   // After this many steps, it gives up if little is alive.
  second: Int,  // After this many more, it gives up anyway.
}

// `changed_links` is how many the collection adds or takes away in any case, and `task_entries`
// includes the places of finished tasks.
pub fn Budget.new(
  changed_links: Int,
  objects: Heap,
  stack_words: Int,
  task_entries: Int,
) -> Budget {
  // However little is alive, a trace goes through every table, and the tag of every word.
  entries = objects.entry_count() + task_entries
  first = changed_links + entries + objects.reserved_words / 64 + stack_words / 16

  // At worst, every word is a link for it to follow.
  Budget { left: first, first, second: (objects.reserved_words + stack_words) / 10 }
}

// Takes a step, or returns false if it's time to give up. `roots` gives all the links from outside
// the heap, and is called at most once.
pub inline fn Budget.spend(edit self, objects: Heap, roots: fn() -> List<Pointer>) -> Bool {
  @left -= 1
  if @left >= 0 { return true }
  if @second == 0 or is_traced_within(objects, roots(), @first / 4) { return false }
  @left = replace(edit @second, 0)
  true
}

// Whether all that these links lead to could be traced in so many steps. It takes no more than that
// to find out.
fn is_traced_within(objects: Heap, take links: List<Pointer>, steps: Int) -> Bool {
  var left = steps, seen = Set<Cell>()
  while links.pop() is some(link) {
    cell = objects.cell_of(link)
    is_new = seen.add(cell)
    left -= if is_new { 1 + (cell.end - cell.start) / 16 } else { 1 }
    if left < links.size { return false }
    if is_new { objects.push_links(cell, edit links) }
  }

  true
}
