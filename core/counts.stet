// Finds the heap objects that have died, from what has changed since the last collection.
//
// The header of each object that has survived a collection counts the links that led to it then.
// A collection adds the links that are new, which traces the new objects, and takes away those that
// have gone. An object is dead if that leaves it with none, or with only links from dead cycles.
// The result is exactly that of tracing everything again, which is done instead if it looks
// quicker.

import ./graph as graphs { Graph, Node, on_trial, one_link, rooted }
import ./heap { Heap, Pointer }
import ./tags { Tag, Word }
import ./worklist { Worklist, lookahead }

pub type Counts {
  dropped: List<Pointer> = [],  // Links that are counted, and may have gone.
  changed: List<Pointer> = [],  // The fields of old objects that have lost or gained a link.
}

pub fn Counts.new() -> Counts { Counts {} }

// The claims below hold for each graph that describes the heap. No code can read one, so a caller
// needn't pass it.
fn any_graph() -> ProofOnly<Graph> { proof_only(Graph {}) }

// Takes away a link that the last collection counted, when the next one runs.
pub fn Counts.drop(edit self, link: Pointer) { @dropped.push(link) }

// Writes a field. However often it changes, it's noted once for each collection.
pub inline fn Counts.store(edit self, edit objects: Heap, field: Pointer, word: Word) {
  objects.open_field(field, (edit bits, edit tag) => {
    is_counted = (tag & (tags.kept | tags.changed)) == tags.kept
    if is_counted and is_link(tag | word.tag) {
      if is_link(tag) { @dropped.push(Pointer(bits)) }
      @changed.push(field)
      tag |= tags.changed
    }

    bits = word.bits
    tag = (tag & ~tags.kinds) | word.tag
  })
}

// Adds links from outside the heap, and then leaves the live objects kept, and no others.
//
// Dropping one link can lead to visiting the whole heap twice. So this gives up, and returns false,
// once the dropped links have led to `budget` more. The counts are then wrong until a `recount`.
pub fn Counts.update(
  edit self,
  edit objects: Heap,
  roots: [Pointer],
  budget: Int,
  graph: ProofOnly<Graph> = any_graph(),
) -> Bool {
  spec is_sound = (old self).is_ready(old objects, graph) and roots == graph.roots
  claim if is_sound and result {
    graph.fits(objects) and graph.is_collected(graph.nodes(objects))
  }

  // If it gives up, it has still freed nothing that's reachable, which is all that `recount` needs.
  claim if is_sound {
    graph.fits(objects) and graph.has_reachable_intact(graph.nodes(objects))
  }

  claim @changed.is_empty() and @dropped.is_empty()

  spec dropped = @dropped
  gained = links_gained(edit objects, @changed.take())
  proof if is_sound { graphs.changes_no_node(graph, old objects, objects) }
  add_roots(edit objects, roots, gained, graph, proof_only(dropped))
  spec added = objects
  var left = budget + @dropped.size
  suspects = take_away(edit objects, @dropped.take(), edit left, graph) else return false
  tried = put_on_trial(edit objects, suspects, left, graph, proof_only(graph.nodes(added)))
    else return false
  proof if is_sound { graphs.trial_has_all_garbage(graph, added, objects, dropped) }
  if acquit_wanted(edit objects, tried, graph) > 0 { free_unwanted(edit objects, tried, graph) }
  prove if is_sound { graph.has_verdicts(objects, []) }
  unmark_roots(edit objects, roots, graph)
  proof if is_sound { graphs.reachable_is_kept(graph, graph.nodes(objects), []) }
  true
}

// Whether all that has changed since the last collection has been noted. The counts then only lack
// the graph's roots and the links in the changed fields, and still have the dropped links.
pub spec fn Counts.is_ready(self, objects: Heap, graph: Graph) -> Bool {
  graph.has_roots_outside() and graph.is_adding(objects, @gained(objects) + graph.roots, @dropped)
}

pub spec fn Counts.gained(self, objects: Heap) -> [Pointer] {
  heap.links_in(@changed.map(field => objects.field(field)))
}

// Traces the whole heap from all the links outside it, and counts every link afresh.
pub fn recount(
  edit objects: Heap,
  take roots: List<Pointer>,
  graph: ProofOnly<Graph> = any_graph(),
) {
  spec is_sound = graph.fits(old objects)
    and graph.has_reachable_intact(graph.nodes(old objects))
    and every index: Int {
      graph.tally(old roots, index) == graph.tally(graph.outside, index)
    }

  claim if is_sound {
    graph.fits(objects) and graph.is_collected(graph.nodes(objects))
  }

  objects.keep_nothing()
  proof if is_sound {
    graphs.starts_afresh(graph, old objects, objects)
    prove graph.is_adding(objects, roots, [])
  }

  add_links(edit objects, roots, graph, proof_only([]))
  proof if is_sound { graphs.reachable_is_kept(graph, graph.nodes(objects), []) }
}

// Returns the links that these fields hold now, and lets each be noted again.
fn links_gained(edit objects: Heap, changed: [Pointer]) -> List<Pointer> {
  spec fields = changed.map(field => (old objects).field(field))
  claim result == heap.links_in(fields) and objects.has_contents_of(old objects)

  var links = List<Pointer>()
  for index, field in changed {
    invariant links == heap.links_in(fields[..index]) and objects.has_contents_of(old objects)

    prefetch_after(objects, changed, index)
    word = objects.take_change(field)
    if is_link(word.tag) { links.push(Pointer(word.bits)) }
  }

  links
}

// ---- Adding links ----

fn add_roots(
  edit objects: Heap,
  roots: [Pointer],
  take links: List<Pointer>,
  graph: ProofOnly<Graph>,
  dropped: ProofOnly<List<Pointer>>,
) {
  spec is_sound = graph.is_adding(old objects, old links + roots, dropped) and roots == graph.roots
  claim if is_sound { graph.is_adding(objects, [], dropped) }

  for index, root in roots {
    invariant if is_sound { graph.is_adding(objects, links + roots[index..], dropped) }

    prefetch_after(objects, roots, index)
    spec (was, pending, later) = (objects, links, roots[index + 1..])
    add_link(edit objects, root, rooted, edit links, graph)
    proof if is_sound {
      prove every at: Int {
        graph.tally(pending + later + [root], at) == graph.tally(pending + roots[index..], at)
      }

      graphs.keeps_adding(graph, was, objects, root, true, pending, links, later, dropped)
    }
  }

  add_links(edit objects, links, graph, dropped)
}

fn add_links(
  edit objects: Heap,
  take links: List<Pointer>,
  graph: ProofOnly<Graph>,
  dropped: ProofOnly<List<Pointer>>,
) {
  spec is_sound = graph.is_adding(old objects, old links, dropped)
  spec first = graph.nodes(old objects)
  claim if is_sound { graph.is_adding(objects, [], dropped) }
  claim if is_sound {
    every index, node in graph.nodes(objects) { node.is_rooted == first[index].is_rooted }
  }

  var work = Worklist.of(links)
  loop {
    // The counts lack just the links that are still in the worklist.
    invariant if is_sound { graph.is_adding(objects, work.items(), dropped) }

    spec was = objects
    link = work.next(objects) else return
    spec pending = work.added
    add_link(edit objects, link, 0, edit work.added, graph)
    proof if is_sound {
      graphs.keeps_adding(
        graph,
        was,
        objects,
        link,
        false,
        pending,
        work.added,
        work.fetched(),
        dropped,
      )
    }
  }
}

// Counts a link to an object. If the object is new, it's kept, and its own links have to be added.
inline fn add_link(
  edit objects: Heap,
  link: Pointer,
  flag: u64,
  edit pending: List<Pointer>,
  graph: ProofOnly<Graph>,
) {
  proved require flag == 0 or flag == rooted
  claim graph.has_added(old objects, objects, link, flag == rooted, old pending, pending)

  cell = objects.cell_of(link)
  if objects.is_kept(cell) {
    objects.set_header(cell, (objects.header(cell) + one_link) | flag)
  } else {
    objects.push_links(cell, edit pending)
    objects.set_header(cell, one_link | flag)
    objects.keep(cell)
  }

  proof graphs.changes_one_object(graph, old objects, objects, link, cell)
}

fn unmark_roots(edit objects: Heap, roots: [Pointer], graph: ProofOnly<Graph>) {
  spec is_sound =
    graph.has_verdicts(old objects, []) and roots == graph.roots and graph.has_roots_outside()
  claim if is_sound {
    graph.has_verdicts(objects, []) and every node in graph.nodes(objects) { not node.is_rooted }
  }

  for index, root in roots {
    invariant if is_sound { graph.has_verdicts(objects, []) }
    invariant if is_sound {
      every at, node in graph.nodes(objects) {
        graph.tally(roots[index..], at) > 0 or not node.is_rooted
      }
    }

    prefetch_after(objects, roots, index)

    unmark(edit objects, root, graph)
  }
}

inline fn unmark(edit objects: Heap, root: Pointer, graph: ProofOnly<Graph>) {
  claim if graph.node_at(old objects, root) is some(node) {
    graph.has_changed(old objects, objects, graph.index(root), Node { ..node, is_rooted: false })
  }

  cell = objects.cell_of(root)
  objects.set_header(cell, objects.header(cell) & ~rooted)
  proof graphs.changes_one_object(graph, old objects, objects, root, cell)
}

// ---- Taking links away ----

// Takes these links away, and frees what's left with none. Returns the objects that lost a link and
// survived, since a cycle may be all that they have left, or none if the budget ran out.
fn take_away(
  edit objects: Heap,
  take links: List<Pointer>,
  edit budget: Int,
  graph: ProofOnly<Graph>,
) -> List<Pointer>? {
  spec is_sound = graph.is_removing(old objects, old links)
  spec first = graph.nodes(old objects)
  claim if is_sound {
    graph.fits(objects) and graph.has_reachable_intact(graph.nodes(objects))
  }

  claim if is_sound and result is some(suspects) {
    graph.is_removing(objects, []) and graph.suspects_all(first, graph.nodes(objects), suspects)
  }

  var work = Worklist.of(links), suspects = List<Pointer>()
  loop {
    invariant if is_sound { graph.is_removing(objects, work.items()) }
    invariant if is_sound { graph.suspects_all(first, graph.nodes(objects), suspects) }

    proof if is_sound {
      graphs.reachable_is_kept(graph, graph.nodes(objects), work.items())
    }

    link = work.next(objects) else return suspects
    budget -= 1
    if budget < 0 { return none }
    spec (was, pending) = (objects, work.added)
    is_suspect = remove_link(edit objects, link, edit work.added, graph)
    proof if is_sound {
      graphs.keeps_removing(
        graph,
        was,
        objects,
        link,
        is_suspect,
        pending,
        work.added,
        work.fetched(),
      )
    }

    if is_suspect { suspects.push(link) }
  }
}

// Returns whether the object is left in doubt. If it's freed, its own links have to be taken away.
inline fn remove_link(
  edit objects: Heap,
  link: Pointer,
  edit pending: List<Pointer>,
  graph: ProofOnly<Graph>,
) -> Bool {
  claim graph.has_removed(old objects, objects, link, result, old pending, pending)

  cell = objects.cell_of(link)
  header = objects.header(cell) - one_link
  if header != 0 {
    objects.set_header(cell, header)
  } else {
    objects.push_links(cell, edit pending)
    objects.free(cell)
  }

  proof graphs.changes_one_object(graph, old objects, objects, link, cell)
  header != 0 and (header & rooted) == 0
}

// ---- Trial deletion ----

// Takes away the links inside all that the suspects lead to. Returns those objects, or none if the
// budget ran out.
fn put_on_trial(
  edit objects: Heap,
  suspects: [Pointer],
  budget: Int,
  graph: ProofOnly<Graph>,
  first: ProofOnly<List<Node>>,
) -> List<Pointer>? {
  spec is_sound = graph.is_removing(old objects, [])
    and graph.suspects_all(first, graph.nodes(old objects), suspects)
  claim if is_sound {
    graph.fits(objects) and graph.has_reachable_intact(graph.nodes(objects))
  }

  claim if is_sound and result is some(tried) {
    graph.is_trying(objects, [], [], tried)
      and graph.undecided(objects) == tried.size
      and graph.suspects_all(first, graph.nodes(objects), [])
  }

  proof if is_sound { graphs.reachable_is_kept(graph, graph.nodes(objects), []) }
  var pending = List<Pointer>(), tried = List<Pointer>()
  for index, link in suspects {
    invariant if is_sound {
      graph.is_trying(objects, [], pending, tried) and graph.undecided(objects) == tried.size
    }

    invariant if is_sound {
      graph.suspects_all(first, graph.nodes(objects), suspects[index..])
    }

    prefetch_after(objects, suspects, index)
    spec (was, pushed) = (objects, pending)
    is_new = accuse(edit objects, link, 0, edit pending, graph)
    proof if is_sound {
      graphs.keeps_accusing(graph, was, objects, link, 0, is_new, pushed, pending, [], tried)
    }

    if is_new { tried.push(link) }
  }

  var work = Worklist.of(pending), left = budget
  loop {
    invariant if is_sound {
      graph.is_trying(objects, [], work.items(), tried) and graph.undecided(objects) == tried.size
    }

    invariant if is_sound { graph.suspects_all(first, graph.nodes(objects), []) }

    link = work.next(objects) else return tried
    left -= 1
    if left < 0 { return none }
    spec (was, pushed) = (objects, work.added)
    is_new = accuse(edit objects, link, 1, edit work.added, graph)
    proof if is_sound {
      graphs.keeps_accusing(
        graph,
        was,
        objects,
        link,
        1,
        is_new,
        pushed,
        work.added,
        work.fetched(),
        tried,
      )
    }

    if is_new { tried.push(link) }
  }
}

// Takes some links from an object's count. Returns whether it has just been put on trial, so that
// its own links have to be taken away.
inline fn accuse(
  edit objects: Heap,
  link: Pointer,
  lost: u64,
  edit pending: List<Pointer>,
  graph: ProofOnly<Graph>,
) -> Bool {
  proved require lost <= 1
  claim graph.has_accused(old objects, objects, link, lost, result, old pending, pending)

  cell = objects.cell_of(link)
  var is_new = false
  if objects.is_kept(cell) {
    header = objects.header(cell) - lost * one_link
    is_new = (header & (rooted | on_trial)) == 0
    if is_new { objects.push_links(cell, edit pending) }
    objects.set_header(cell, if is_new { header | on_trial } else { header })
    proof {
      graphs.flags_are_apart((old objects).contents(cell).header)
      graphs.flags_are_apart(header)
      graphs.flags_are_apart(header | on_trial)
    }
  }

  proof graphs.changes_one_object(graph, old objects, objects, link, cell)
  is_new
}

// Whatever still has a count is wanted from outside the trial. So it gets its links back, as does
// all that it leads to. Returns how many objects are still on trial.
fn acquit_wanted(edit objects: Heap, tried: [Pointer], graph: ProofOnly<Graph>) -> Int {
  spec is_sound =
    graph.is_acquitting(old objects, [], tried) and graph.undecided(old objects) == tried.size
  claim if is_sound {
    graph.has_verdicts(objects, tried) and result == graph.undecided(objects)
  }

  var work = Worklist.of([]), undecided = tried.size
  for index, suspect in tried {
    invariant work.items().is_empty()
    invariant if is_sound {
      graph.is_acquitting(objects, [], tried) and graph.undecided(objects) == undecided
    }

    // An object that has been looked at only stays on trial if nothing wants it.
    invariant if is_sound { graph.has_judged(objects, tried[..index]) }

    if undecided == 0 { break }
    prefetch_after(objects, tried, index)
    spec first = objects
    is_wanted = acquit(edit objects, suspect, 0, edit work.added, graph)
    proof if is_sound {
      graphs.keeps_acquitting(
        graph,
        first,
        objects,
        suspect,
        0,
        is_wanted,
        [],
        work.added,
        work.fetched(),
        tried,
        tried[..index],
      )
    }

    undecided -= Int(is_wanted)
    loop {
      invariant if is_sound {
        graph.is_acquitting(objects, work.items(), tried) and graph.undecided(objects) == undecided
      }

      invariant if is_sound { graph.has_judged(objects, tried[..index + 1]) }

      link = work.next(objects) else break
      spec (was, pushed) = (objects, work.added)
      is_cleared = acquit(edit objects, link, 1, edit work.added, graph)
      proof if is_sound {
        graphs.keeps_acquitting(
          graph,
          was,
          objects,
          link,
          1,
          is_cleared,
          pushed,
          work.added,
          work.fetched(),
          tried,
          tried[..index + 1],
        )
      }

      undecided -= Int(is_cleared)
    }
  }

  undecided
}

// Adds some links to an object's count. Returns whether that ends its trial, so that its own links
// have to be added again.
inline fn acquit(
  edit objects: Heap,
  link: Pointer,
  gained: u64,
  edit pending: List<Pointer>,
  graph: ProofOnly<Graph>,
) -> Bool {
  proved require gained <= 1
  claim graph.has_acquitted(old objects, objects, link, gained, result, old pending, pending)

  cell = objects.cell_of(link)
  header = objects.header(cell) + gained * one_link
  is_cleared = (header & on_trial) != 0 and header >= one_link
  if is_cleared { objects.push_links(cell, edit pending) }
  objects.set_header(cell, if is_cleared { header & ~on_trial } else { header })
  proof {
    graphs.flags_are_apart((old objects).contents(cell).header)
    graphs.flags_are_apart(header)
    graphs.flags_are_apart(header & ~on_trial)
  }

  proof graphs.changes_one_object(graph, old objects, objects, link, cell)
  is_cleared
}

fn free_unwanted(edit objects: Heap, tried: [Pointer], graph: ProofOnly<Graph>) {
  spec is_sound = graph.has_verdicts(old objects, tried)
  claim if is_sound { graph.has_verdicts(objects, []) }

  for index, link in tried {
    invariant if is_sound { graph.has_verdicts(objects, tried[index..]) }

    prefetch_after(objects, tried, index)
    free_if_on_trial(edit objects, link, graph)
  }
}

inline fn free_if_on_trial(edit objects: Heap, link: Pointer, graph: ProofOnly<Graph>) {
  claim if graph.node_at(old objects, link) is some(node) {
    freed = Node { is_intact: graph.nodes(objects)[graph.index(link)].is_intact }
    graph.has_changed(
      old objects,
      objects,
      graph.index(link),
      if node.is_on_trial { freed } else { node },
    )
  }

  cell = objects.cell_of(link)
  if objects.is_kept(cell) and (objects.header(cell) & on_trial) != 0 { objects.free(cell) }
  proof graphs.changes_one_object(graph, old objects, objects, link, cell)
}

inline fn is_link(tag: Tag) -> Bool { tags.is_one_of(tag, tags.heap_link) }

inline fn prefetch_after(objects: Heap, links: [Pointer], index: Int) {
  if links.get(index + lookahead) is some(later) { objects.prefetch(later) }
}
