// Decides when a collection should stop following the links that were dropped, and trace the whole
// heap instead. That's only once it has done a good part of the work that the trace will take, so
// giving up never makes a small job pay for a large Runtime.
//
// A *step* is about the work of following one link. The numbers here are rough, and only affect how
// long a collection takes, since either way frees the same objects.

import ./heap { Cell, Heap, Pointer }

// A root is visited twice: to count it, and to unconfirm what it leads to.
const steps_per_root = 2

// A trace clears the heap's flags a cache line of tags at a time. Searching a stack or an object
// for links has to test the tags too, so it covers fewer in a step.
const cleared_words_per_step = 64
const searched_words_per_step = 16

// Finding out whether little is alive needs a set of the objects seen, so its steps are slow ones.
// It gets one for every so many that have been spent.
const spent_per_search_step = 4

// If much is alive, a trace could follow a link for each word, though most words aren't links. So
// the steps have paid for a good part of it once there's been one for every so many words.
const words_per_link = 10

// What the steps so far will have paid for, once they reach the limit. However little is alive, a
// trace goes through the tables of tasks, pages and large objects, and the tags of the words. At
// worst, each word is also a link for it to follow.
type Stage = tables | tags | links

pub type Budget { spent: Int = 0, limit: Int, stage: Stage = :tables, stack_words: Int }

// It starts with the steps that the collection takes in any case, for its new roots and its dropped
// links, and one for each entry in the tables. `task_entries` includes those of finished tasks.
pub fn Budget.new(
  roots: Int,
  dropped: Int,
  objects: Heap,
  stack_words: Int,
  task_entries: Int,
) -> Budget {
  limit = steps_per_root * roots + dropped + objects.entry_count() + task_entries
  Budget { limit, stack_words }
}

// Takes a step, or returns false if it's time to give up. `roots` gives all the links from outside
// the heap, and is called at most once.
pub inline fn Budget.spend(edit self, objects: Heap, roots: fn() -> List<Pointer>) -> Bool {
  @spent += 1
  @spent <= @limit or @extend(objects, roots)
}

fn Budget.extend(edit self, objects: Heap, roots: fn() -> List<Pointer>) -> Bool {
  match @stage {
    :tables => {
      @limit += objects.words_to_trace() / cleared_words_per_step
      @limit += @stack_words / searched_words_per_step
      @stage = :tags
    }
    :tags => {
      if is_traced_within(objects, roots(), @spent / spent_per_search_step) { return false }
      @limit += (objects.words_to_trace() + @stack_words) / words_per_link
      @stage = :links
    }
    :links => return false
  }

  true
}

// Whether all that these links lead to could be traced in so many steps. It takes no more than that
// to find out.
fn is_traced_within(objects: Heap, take links: List<Pointer>, steps: Int) -> Bool {
  var left = steps, seen = Set<Cell>()
  while links.pop() is some(link) {
    cell = objects.cell_of(link)
    is_new = seen.add(cell)
    is_searched = is_new and not objects.is_linkless(cell)
    left -= 1 + if is_searched { (cell.end - cell.start) / searched_words_per_step } else { 0 }
    if left < links.size { return false }
    if is_searched { objects.push_links(cell, edit links) }
  }

  true
}
