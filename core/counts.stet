// Finds the heap objects that have died, from what has changed since the last collection.
//
// The header of each object that has survived a collection counts the links that led to it then.
// A collection adds the links that are new, which traces the new objects, and takes away those that
// have gone. An object is dead if that leaves it with none, or with only links from dead cycles.
// The result is exactly that of tracing everything again, which is done instead once this has cost
// a good part of that (budget.stet).
//
// `stet doc core/counts.stet --code` prints this without its proofs.

part cycles

import ./budget { Budget }
import ./graph as graphs { Graph, Node }
import ./header { confirmed, on_trial, one_link }
import ./heap { Heap, Pointer }
import ./tags { Tag, Word }
import ./worklist { Worklist, lookahead }

pub type Counts {
  pub readonly dropped: List<Pointer> = [],  // Links that are counted, and may have gone.
  changed: List<Pointer> = [],  // The fields of old objects that have lost or gained a link.
}

pub fn Counts.new() -> Counts { Counts {} }

// The claims below hold for each graph that describes the heap. No code can read one, so a caller
// needn't pass it.
fn any_graph() -> ProofOnly<Graph> { proof_only(Graph {}) }

// Takes away a link that the last collection counted, when the next one runs.
pub fn Counts.drop(edit self, link: Pointer) { @dropped.push(link) }

// Writes a field. However often it changes, it's noted once for each collection.
pub inline fn Counts.store(edit self, edit objects: Heap, field: Pointer, word: Word) {
  var replaces_number = false
  objects.open_field(field, (edit bits, edit tag) => {
    is_counted = (tag & (tags.kept | tags.changed)) == tags.kept
    if is_counted and is_link(tag | word.tag) {
      if is_link(tag) { @dropped.push(Pointer(bits)) } else { replaces_number = true }
      @changed.push(field)
      tag |= tags.changed
    }

    bits = word.bits
    tag = (tag & ~tags.kinds) | word.tag
  })

  if replaces_number { objects.note_link(field) }
}

// Leaves the live objects kept, and no others. `roots` are the links from outside the heap that
// aren't counted yet, and `all_roots` gives every one. Returns whether the budget ran out, so that
// the whole heap was traced.
pub inline fn Counts.collect(
  edit self,
  edit objects: Heap,
  roots: [Pointer],
  edit budget: Budget,
  all_roots: fn() -> List<Pointer>,
) -> Bool {
  if @update(edit objects, roots, now => budget.spend(now, all_roots)) { return false }
  recount(edit objects, all_roots())
  true
}

// Adds links from outside the heap, and then leaves the live objects kept, and no others.
//
// Dropping one link can lead to visiting the whole heap twice. So this gives up, and returns false,
// if `may_go_on` says no. That's asked before each link is taken away, and may read the objects
// that are reachable. The counts are then wrong until a `recount`.
fn Counts.update(
  edit self,
  edit objects: Heap,
  roots: [Pointer],
  may_go_on: fn(Heap) -> Bool,
  graph: ProofOnly<Graph> = any_graph(),
) -> Bool {
  spec is_sound = (old self).is_ready(old objects, graph) and roots == graph.roots
  claim if is_sound and result {
    graph.fits(objects) and graph.is_collected(graph.nodes(objects))
  }

  // If it gives up, it has still freed nothing that's reachable, which is all that `recount` needs.
  claim if is_sound {
    graph.fits(objects) and graph.has_reachable_intact(graph.nodes(objects))
  }

  claim @changed.is_empty() and @dropped.is_empty()

  spec dropped = @dropped
  gained = links_gained(edit objects, @changed.take())
  proof if is_sound { graphs.changes_no_node(graph, old objects, objects) }

  // An old object that has gained a link may itself be dead, so only the roots show what's alive.
  // They go first, while each new object that they lead to is still to be traced.
  confirmed_links =
    add_links(edit objects, roots, confirms: true, graph, proof_only(gained), proof_only(dropped))
  _ = add_links(edit objects, gained, confirms: false, graph, proof_only([]), proof_only(dropped))
  spec added = objects
  suspects = take_away(edit objects, @dropped.take(), may_go_on, graph) else return false
  tried = put_on_trial(edit objects, suspects, may_go_on, graph, proof_only(graph.nodes(added)))
    else return false
  prove if is_sound { graph.lists_confirmed(objects, confirmed_links) }
  proof if is_sound { graphs.trial_has_all_garbage(graph, added, objects, dropped) }
  if acquit_wanted(edit objects, tried, graph) > 0 { free_unwanted(edit objects, tried, graph) }
  prove if is_sound {
    graph.has_verdicts(objects, []) and graph.lists_confirmed(objects, confirmed_links)
  }

  unconfirm_all(edit objects, confirmed_links, graph)
  proof if is_sound { graphs.reachable_is_kept(graph, graph.nodes(objects), []) }
  true
}

// Whether all that has changed since the last collection has been noted. The counts then only lack
// the graph's roots and the links in the changed fields, and still have the dropped links.
spec fn Counts.is_ready(self, objects: Heap, graph: Graph) -> Bool {
  graph.has_roots_outside()
    and graph.lists_confirmed(objects, [])
    and graph.is_adding(objects, @gained(objects) + graph.roots, @dropped)
}

pub spec fn Counts.gained(self, objects: Heap) -> [Pointer] {
  heap.links_in(@changed.map(field => objects.field(field)))
}

// Traces the whole heap from all the links outside it, and counts every link afresh.
fn recount(edit objects: Heap, take roots: List<Pointer>, graph: ProofOnly<Graph> = any_graph()) {
  spec is_sound = graph.fits(old objects)
    and graph.has_reachable_intact(graph.nodes(old objects))
    and every index: Int {
      graph.tally(old roots, index) == graph.tally(graph.outside, index)
    }

  claim if is_sound {
    graph.fits(objects) and graph.is_collected(graph.nodes(objects))
  }

  objects.keep_nothing()
  proof if is_sound {
    graphs.starts_afresh(graph, old objects, objects)
    prove graph.is_adding(objects, roots, [])
  }

  _ = add_links(edit objects, roots, confirms: false, graph, proof_only([]), proof_only([]))
  proof if is_sound { graphs.reachable_is_kept(graph, graph.nodes(objects), []) }
}

// Returns the links that these fields hold now, and lets each be noted again.
fn links_gained(edit objects: Heap, changed: [Pointer]) -> List<Pointer> {
  spec fields = changed.map(field => (old objects).field(field))
  claim result == heap.links_in(fields) and objects.has_contents_of(old objects)

  var links = List<Pointer>()
  for index, field in changed {
    invariant links == heap.links_in(fields[..index]) and objects.has_contents_of(old objects)

    prefetch_after(objects, changed, index)
    word = objects.take_change(field)
    if is_link(word.tag) { links.push(Pointer(word.bits)) }
  }

  links
}

// ---- Adding links ----

// Counts these links, and those in the new objects that they lead to. If it `confirms`, the links
// have to be reachable ones. It then confirms each object that it meets when that's already kept,
// and returns a link to each. The counts may also lack some `later` links.
fn add_links(
  edit objects: Heap,
  take links: List<Pointer>,
  confirms: Bool,
  graph: ProofOnly<Graph>,
  later: ProofOnly<List<Pointer>>,
  dropped: ProofOnly<List<Pointer>>,
) -> List<Pointer> {
  spec is_sound = graph.is_adding(old objects, later + old links, dropped)
    and (not confirms or graph.reaches_all(old links))
  spec first = graph.nodes(old objects)
  claim if is_sound { graph.is_adding(objects, later, dropped) }
  claim if is_sound {
    graph.has_only_confirmed(first, graph.nodes(objects), result)
  }

  claim confirms or result.is_empty()

  var work = Worklist.of(links), confirmed_links = List<Pointer>()
  loop {
    // The counts lack just the links that are still in the worklist, and the later ones.
    invariant if is_sound { graph.is_adding(objects, later + work.items(), dropped) }
    invariant if is_sound { not confirms or graph.reaches_all(work.items()) }
    invariant if is_sound {
      graph.has_only_confirmed(first, graph.nodes(objects), confirmed_links)
    }

    spec was = objects
    link = work.next(objects) else return confirmed_links
    spec pending = work.added
    is_newly_confirmed = add_link(edit objects, link, confirms, edit work.added, graph)
    proof if is_sound {
      graphs.keeps_adding(
        graph,
        was,
        objects,
        link,
        confirms,
        is_newly_confirmed,
        pending,
        work.added,
        work.fetched(),
        later,
        dropped,
      )
    }

    if is_newly_confirmed { confirmed_links.push(link) }
  }
}

// Counts a link to an object. If the object is new, it's kept, and its own links have to be added.
// Otherwise it may be confirmed, and this returns whether that has just happened.
inline fn add_link(
  edit objects: Heap,
  link: Pointer,
  confirms: Bool,
  edit pending: List<Pointer>,
  graph: ProofOnly<Graph>,
) -> Bool {
  claim graph.has_added(old objects, objects, link, confirms, result, old pending, pending)
  claim confirms or not result

  cell = objects.cell_of(link)
  var is_newly_confirmed = false
  if objects.is_kept(cell) {
    header = objects.header(cell)
    is_newly_confirmed = confirms and (header & confirmed) == 0
    objects.set_header(cell, (header + one_link) | if confirms { confirmed } else { 0 })
  } else {
    earlier = pending.size
    objects.push_links(cell, edit pending)
    objects.set_header(cell, one_link)
    objects.keep(cell, has_links: pending.size > earlier)
  }

  proof graphs.changes_one_object(graph, old objects, objects, link, cell)
  is_newly_confirmed
}

fn unconfirm_all(edit objects: Heap, confirmed_links: [Pointer], graph: ProofOnly<Graph>) {
  spec is_sound =
    graph.has_verdicts(old objects, []) and graph.lists_confirmed(old objects, confirmed_links)
  claim if is_sound {
    graph.has_verdicts(objects, []) and graph.lists_confirmed(objects, [])
  }

  for index, link in confirmed_links {
    invariant if is_sound { graph.has_verdicts(objects, []) }
    invariant if is_sound { graph.lists_confirmed(objects, confirmed_links[index..]) }

    prefetch_after(objects, confirmed_links, index)
    unconfirm(edit objects, link, graph)
  }
}

inline fn unconfirm(edit objects: Heap, link: Pointer, graph: ProofOnly<Graph>) {
  claim if graph.node_at(old objects, link) is some(node) {
    graph.has_changed(old objects, objects, graph.index(link), Node { ..node, is_confirmed: false })
  }

  cell = objects.cell_of(link)
  objects.set_header(cell, objects.header(cell) & ~confirmed)
  proof graphs.changes_one_object(graph, old objects, objects, link, cell)
}

// ---- Taking links away ----

// Takes these links away, and frees what's left with none. Returns the objects that lost a link and
// survived, since a cycle may be all that they have left, or none if it gave up.
fn take_away(
  edit objects: Heap,
  take links: List<Pointer>,
  may_go_on: fn(Heap) -> Bool,
  graph: ProofOnly<Graph>,
) -> List<Pointer>? {
  spec is_sound = graph.is_removing(old objects, old links)
  spec first = graph.nodes(old objects)
  claim if is_sound {
    graph.fits(objects) and graph.has_reachable_intact(graph.nodes(objects))
  }

  claim if is_sound and result is some(suspects) {
    graph.is_removing(objects, []) and graph.suspects_all(first, graph.nodes(objects), suspects)
  }

  var work = Worklist.of(links), suspects = List<Pointer>()
  loop {
    invariant if is_sound { graph.is_removing(objects, work.items()) }
    invariant if is_sound { graph.suspects_all(first, graph.nodes(objects), suspects) }

    proof if is_sound {
      graphs.reachable_is_kept(graph, graph.nodes(objects), work.items())
    }

    link = work.next(objects) else return suspects
    if not may_go_on(objects) { return none }
    spec (was, pending) = (objects, work.added)
    is_suspect = remove_link(edit objects, link, edit work.added, graph)
    proof if is_sound {
      graphs.keeps_removing(
        graph,
        was,
        objects,
        link,
        is_suspect,
        pending,
        work.added,
        work.fetched(),
      )
    }

    if is_suspect { suspects.push(link) }
  }
}

// Returns whether the object is left in doubt. If it's freed, its own links have to be taken away.
inline fn remove_link(
  edit objects: Heap,
  link: Pointer,
  edit pending: List<Pointer>,
  graph: ProofOnly<Graph>,
) -> Bool {
  claim graph.has_removed(old objects, objects, link, result, old pending, pending)

  cell = objects.cell_of(link)
  header = objects.header(cell) - one_link
  if header != 0 {
    objects.set_header(cell, header)
  } else {
    objects.push_links(cell, edit pending)
    objects.free(cell)
  }

  proof graphs.changes_one_object(graph, old objects, objects, link, cell)
  header != 0 and (header & confirmed) == 0
}

inline fn is_link(tag: Tag) -> Bool { tags.is_one_of(tag, tags.heap_link) }

inline fn prefetch_after(objects: Heap, links: [Pointer], index: Int) {
  if links.get(index + lookahead) is some(later) { objects.prefetch(later) }
}
