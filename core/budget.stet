// Decides when a collection should stop following the links that were dropped, and trace the whole
// heap instead. That's only once it has done a good part of the work that the trace will take, so
// giving up never makes a small job pay for a large Runtime.
//
// A *step* is about the work of following one link.

import ./heap { Cell, Heap, Pointer }

// What the steps so far will have paid for, once they reach the limit. However little is alive, a
// trace goes through the tables of tasks, pages and large objects, and the tags of the words. At
// worst, each word is also a link for it to follow.
type Stage = tables | tags | links

pub type Budget { spent: Int = 0, limit: Int, stage: Stage = :tables, stack_words: Int }

// `changed_links` is how many the collection adds or takes away in any case, and `task_entries`
// includes the places of finished tasks.
pub fn Budget.new(
  changed_links: Int,
  objects: Heap,
  stack_words: Int,
  task_entries: Int,
) -> Budget {
  Budget { limit: changed_links + objects.entry_count() + task_entries, stack_words }
}

// Takes a step, or returns false if it's time to give up. `roots` gives all the links from outside
// the heap, and is called at most once.
pub inline fn Budget.spend(edit self, objects: Heap, roots: fn() -> List<Pointer>) -> Bool {
  @spent += 1
  @spent <= @limit or @extend(objects, roots)
}

fn Budget.extend(edit self, objects: Heap, roots: fn() -> List<Pointer>) -> Bool {
  match @stage {
    :tables => {
      @limit += objects.words_to_trace() / 64 + @stack_words / 16
      @stage = :tags
    }
    :tags => {
      if is_traced_within(objects, roots(), @spent / 4) { return false }
      @limit += (objects.words_to_trace() + @stack_words) / 10
      @stage = :links
    }
    :links => return false
  }

  true
}

// Whether all that these links lead to could be traced in so many steps. It takes no more than that
// to find out.
fn is_traced_within(objects: Heap, take links: List<Pointer>, steps: Int) -> Bool {
  var left = steps, seen = Set<Cell>()
  while links.pop() is some(link) {
    cell = objects.cell_of(link)
    is_new = seen.add(cell)
    is_searched = is_new and not objects.is_linkless(cell)
    left -= 1 + if is_searched { (cell.end - cell.start) / 16 } else { 0 }
    if left < links.size { return false }
    if is_searched { objects.push_links(cell, edit links) }
  }

  true
}
