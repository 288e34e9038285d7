// Lemmas about graphs and their counts.

part of graph

// The reachable objects are themselves closed.
pub spec fn Graph.leads_to_all_it_must(self, more: [Pointer]) -> Bool {
  (every index in 0..@objects.size {
    if @tally(@outside, index) + @tally(more, index) > 0 { @leads_to(index, more) }
  })
    and every holder in 0..@objects.size {
      every index in 0..@objects.size {
        if @leads_to(holder, more) and @tally(@links(holder), index) > 0 { @leads_to(index, more) }
      }
    }
}

pub proof fn reachable_is_closed(graph: Graph, more: [Pointer]) {
  claim graph.leads_to_all_it_must(more)
}

pub proof fn reachable_is_least(graph: Graph, set: List<Bool>, more: [Pointer]) {
  require graph.is_closed(set), graph.has_roots(set, more), set.size <= 1 << 48
  claim every index in 0..set.size {
    if graph.leads_to(index, more) { set[index] }
  }
}

// How a change to one object changes the links that are counted.
pub proof fn inflow_follows(graph: Graph, nodes: [Node], at: Int, node: Node, index: Int) {
  require 0 <= at < nodes.size
  decreases nodes.size
  claim graph.inflow(nodes.with_item_at(at, node), index)
    == graph.inflow(nodes, index)
      + (if node.is_counted() { graph.tally(graph.links(at), index) } else { 0 })
      - (if nodes[at].is_counted() { graph.tally(graph.links(at), index) } else { 0 })

  last = nodes.size - 1
  if at < last { inflow_follows(graph, nodes[..last], at, node, index) }
}

// Whether a counted object links to this one.
pub proof fn inflow_has_holder(graph: Graph, nodes: [Node], index: Int) {
  decreases nodes.size
  claim (graph.inflow(nodes, index) > 0) == any holder in 0..nodes.size {
    nodes[holder].is_counted() and graph.tally(graph.links(holder), index) > 0
  }

  if not nodes.is_empty() { inflow_has_holder(graph, nodes[..nodes.size - 1], index) }
}

// With no links left to add, each reachable object has a count, so it's kept.
pub proof fn reachable_is_kept(graph: Graph, nodes: [Node], removed: [Pointer]) {
  require graph.is_balanced(nodes, [], removed), nodes.size <= 1 << 48
  require every node in nodes { not node.is_on_trial and (node.is_kept or node.count == 0) }
  claim every index, node in nodes {
    if graph.reaches(index) { node.is_kept }
  }

  claim graph.is_closed(nodes.map(node => node.is_kept))

  kept = nodes.map(node => node.is_kept)
  prove every index in 0..nodes.size {
    every holder in 0..nodes.size {
      if kept[holder] and graph.tally(graph.links(holder), index) > 0 { kept[index] }
    }
  }

  // The kept objects are closed and have the roots, and the reachable ones are the least such set.
  reachable_is_least(graph, kept, [])
}

// A link's cell is its object's.
proof fn finds_object(graph: Graph, objects: Heap, link: Pointer, cell: Cell) {
  require graph.fits(objects), graph.index(link) != unknown, objects.leads_into(link, cell)
  claim cell == graph.objects[graph.index(link)].cell
  claim graph.nodes(objects)[graph.index(link)]
    == Node.of(objects.contents(cell), graph.objects[graph.index(link)])
  claim if graph.nodes(objects)[graph.index(link)].is_intact {
    objects.contents(cell).links() == graph.links(graph.index(link))
  }
}

// Whether one object has become this node, and the others are as they were.
pub spec fn Graph.has_changed(self, was: Heap, now: Heap, at: Int, node: Node) -> Bool {
  (before, after) = (@nodes(was), @nodes(now))
  @fits(now)
    and 0 <= at < before.size
    and after == before.with_item_at(at, node)
    and every index: Int {
      @inflow(after, index)
        == @inflow(before, index)
          + (if node.is_counted() { @tally(@links(at), index) } else { 0 })
          - (if before[at].is_counted() { @tally(@links(at), index) } else { 0 })
    }
}

// A change inside an object's cell changes just its node.
proof fn changes_one_node(graph: Graph, was: Heap, now: Heap, at: Int) {
  require graph.fits(was),
    0 <= at < graph.objects.size,
    now.has_only_changed(graph.objects[at].cell, was)
  claim graph.has_changed(
    was,
    now,
    at,
    Node.of(now.contents(graph.objects[at].cell), graph.objects[at]),
  )

  node = Node.of(now.contents(graph.objects[at].cell), graph.objects[at])
  prove graph.nodes(now) == graph.nodes(was).with_item_at(at, node)
  prove every index: Int {
    graph.inflow(graph.nodes(now), index)
      == graph.inflow(graph.nodes(was), index)
        + (if node.is_counted() { graph.tally(graph.links(at), index) } else { 0 })
        - (if graph.nodes(was)[at].is_counted() { graph.tally(graph.links(at), index) } else { 0 })
  } by {
    inflow_follows(graph, graph.nodes(was), at, node, index)
  }
}

// Taking the flags off every object leaves nothing counted.
pub proof fn starts_afresh(graph: Graph, was: Heap, now: Heap) {
  require graph.fits(was), now.has_cells_of(was)
  require every cell: Cell {
    if cell.could_be_object() {
      now.contents(cell) == heap.Contents { ..was.contents(cell), is_kept: false }
    }
  }

  claim graph.fits(now) and every index, node in graph.nodes(now) {
    node == Node { is_intact: graph.nodes(was)[index].is_intact }
      and graph.inflow(graph.nodes(now), index) == 0
  }

  prove every index in 0..graph.objects.size { graph.inflow(graph.nodes(now), index) == 0 } by {
    inflow_has_holder(graph, graph.nodes(now), index)
  }
}

// What a change inside the cell that a link leads into does to the graph's nodes.
pub proof fn changes_one_object(graph: Graph, was: Heap, now: Heap, link: Pointer, cell: Cell) {
  require was.leads_into(link, cell), now.has_only_changed(cell, was)
  claim if graph.node_at(was, link) is some(node) {
    (at, before) = (graph.index(link), was.contents(cell))
    node == Node.of(before, graph.objects[at])
      and (not node.is_intact or before.links() == graph.links(at))
      and graph.has_changed(was, now, at, Node.of(now.contents(cell), graph.objects[at]))
  }

  if graph.node_at(was, link) is not none {
    finds_object(graph, was, link, cell)
    changes_one_node(graph, was, now, graph.index(link))
  }
}

// ---- Adding a link ----

pub spec fn Graph.has_added(
  self,
  was: Heap,
  now: Heap,
  link: Pointer,
  confirms: Bool,
  is_newly_confirmed: Bool,
  pending: [Pointer],
  more: [Pointer],
) -> Bool {
  if @node_at(was, link) is some(node) and node.is_intact {
    counted = Node {
      ..node,
      is_kept: true,
      count: node.count + 1,
      is_confirmed: node.is_confirmed or is_newly_confirmed,
    }

    return @has_changed(was, now, @index(link), counted)
      and @has_pushed(link, not node.is_kept, pending, more)
      and is_newly_confirmed == (confirms and node.is_kept and not node.is_confirmed)
  }

  true
}

// Whether an object's links have been added to a list if they had to be, and nothing else has.
pub spec fn Graph.has_pushed(
  self,
  link: Pointer,
  is_needed: Bool,
  pending: [Pointer],
  more: [Pointer],
) -> Bool {
  more == pending + if is_needed { @links(@index(link)) } else { [] }
}

// What one turn of a worklist does to the links in it.
pub proof fn tallies_follow(
  graph: Graph,
  link: Pointer,
  is_needed: Bool,
  pending: [Pointer],
  more: [Pointer],
  others: [Pointer],
) {
  require graph.has_pushed(link, is_needed, pending, more)
  claim every index: Int {
    graph.tally(more + others, index)
      == graph.tally(pending + others + [link], index)
        - Int(index == graph.index(link))
        + if is_needed { graph.tally(graph.links(graph.index(link)), index) } else { 0 }
  }
}

pub proof fn keeps_adding(
  graph: Graph,
  was: Heap,
  now: Heap,
  link: Pointer,
  confirms: Bool,
  is_newly_confirmed: Bool,
  pending: [Pointer],
  more: [Pointer],
  others: [Pointer],
  later: [Pointer],
  dropped: [Pointer],
) {
  require graph.is_adding(was, later + (pending + others + [link]), dropped)
  require graph.has_added(was, now, link, confirms, is_newly_confirmed, pending, more)
  require not confirms or graph.reaches_all(pending + others + [link])
  claim graph.is_adding(now, later + (more + others), dropped)
  claim not confirms or graph.reaches_all(more + others)
  claim graph.has_only_confirmed(
    graph.nodes(was),
    graph.nodes(now),
    if is_newly_confirmed { [link] } else { [] },
  )

  at = graph.index(link)
  prove graph.tally(pending + others + [link], at) > 0
  prove at != unknown and graph.leads_to(at, dropped)
  reachable_is_closed(graph, [])
  tallies_follow(graph, link, not graph.nodes(was)[at].is_kept, pending, more, others)
}

// A change to flags alone leaves every node as it was.
pub proof fn changes_no_node(graph: Graph, was: Heap, now: Heap) {
  require graph.fits(was), now.has_contents_of(was)
  claim graph.fits(now) and graph.nodes(now) == graph.nodes(was)

  unfold graph.nodes(was)
}

// ---- Taking a link away ----

pub spec fn Graph.is_removing(self, objects: Heap, removed: [Pointer]) -> Bool {
  @is_counting(objects, [], removed) and every node in @nodes(objects) { not node.is_on_trial }
}

// Whether no object has been kept or confirmed since, and each that has lost a link is confirmed,
// is a suspect, is on trial or is freed.
pub spec fn Graph.suspects_all(self, was: [Node], now: [Node], suspects: [Pointer]) -> Bool {
  @tally(suspects, unknown) == 0 and now.size == was.size and every index, node in now {
    (was[index].is_kept or not node.is_kept)
      and (was[index].is_confirmed or not node.is_confirmed)
      and (node.count == was[index].count
        or node.is_confirmed
        or @tally(suspects, index) > 0
        or not node.is_counted())
  }
}

pub spec fn Graph.has_removed(
  self,
  was: Heap,
  now: Heap,
  link: Pointer,
  is_suspect: Bool,
  pending: [Pointer],
  more: [Pointer],
) -> Bool {
  if @node_at(was, link) is some(node)
      and node.is_kept
      and node.is_intact
      and not node.is_on_trial {
    is_freed = node.count == 1 and not node.is_confirmed
    freed = Node { is_intact: @nodes(now)[@index(link)].is_intact }
    return @has_changed(
      was,
      now,
      @index(link),
      if is_freed { freed } else { Node { ..node, count: node.count - 1 } },
    )
      and @has_pushed(link, is_freed, pending, more)
      and is_suspect == not (is_freed or node.is_confirmed)
  }

  true
}

pub proof fn keeps_removing(
  graph: Graph,
  was: Heap,
  now: Heap,
  link: Pointer,
  is_suspect: Bool,
  pending: [Pointer],
  more: [Pointer],
  others: [Pointer],
) {
  require graph.is_removing(was, pending + others + [link])
  require graph.has_removed(was, now, link, is_suspect, pending, more)
  claim graph.is_removing(now, more + others)
  claim graph.suspects_all(graph.nodes(was), graph.nodes(now), if is_suspect { [link] } else { [] })
  claim every index, node in graph.nodes(now) {
    not node.is_kept or node.is_confirmed == graph.nodes(was)[index].is_confirmed
  }

  at = graph.index(link)
  prove at != unknown and graph.nodes(was)[at].is_kept
  tallies_follow(graph, link, not graph.nodes(now)[at].is_kept, pending, more, others)
  prove graph.is_balanced(graph.nodes(now), [], more + others)
}

// ---- Trial deletion ----

pub spec fn Graph.is_trying(
  self,
  objects: Heap,
  added: [Pointer],
  removed: [Pointer],
  tried: [Pointer],
) -> Bool {
  @is_counting(objects, added, removed)
    and @tally(tried, unknown) == 0
    and every index, node in @nodes(objects) {
      (node.is_kept or not (@reaches(index) or @tally(tried, index) > 0))
        and (@tally(tried, index) > 0 or not node.is_on_trial)
    }
}

pub spec fn Graph.undecided(self, objects: Heap) -> Int {
  @nodes(objects).count(node => node.is_on_trial)
}

pub spec fn Graph.has_accused(
  self,
  was: Heap,
  now: Heap,
  link: Pointer,
  lost: Int,
  is_new: Bool,
  pending: [Pointer],
  more: [Pointer],
) -> Bool {
  if @node_at(was, link) is some(node) and (node.is_intact or not node.is_kept) {
    accused = Node { ..node, count: node.count - lost, is_on_trial: node.is_on_trial or is_new }
    return @has_changed(was, now, @index(link), if node.is_kept { accused } else { node })
      and @has_pushed(link, is_new, pending, more)
      and is_new == (node.is_counted() and not node.is_confirmed)
  }

  true
}

// `lost` is 1 for a link from the worklist, and 0 for a suspect.
pub proof fn keeps_accusing(
  graph: Graph,
  was: Heap,
  now: Heap,
  link: Pointer,
  lost: Int,
  is_new: Bool,
  pending: [Pointer],
  more: [Pointer],
  others: [Pointer],
  tried: [Pointer],
) {
  require lost == 1 or (lost == 0 and graph.index(link) != unknown)
  require graph.is_trying(was, [], pending + others + if lost == 1 { [link] } else { [] }, tried)
  require graph.has_accused(was, now, link, lost, is_new, pending, more)
  claim graph.is_trying(now, [], more + others, tried + if is_new { [link] } else { [] })
  claim graph.undecided(now) == graph.undecided(was) + Int(is_new)
  claim every index, node in graph.nodes(now) {
    if index == graph.index(link) {
      node.is_kept == graph.nodes(was)[index].is_kept
        and (node.is_confirmed or not node.is_counted())
    } else {
      node == graph.nodes(was)[index]
    }
  }

  at = graph.index(link)
  prove lost == 0 or graph.tally(pending + others + [link], at) > 0
  prove at != unknown and (lost == 0 or graph.nodes(was)[at].is_kept)
  tallies_follow(graph, link, is_new, pending, more, others)
  prove graph.is_balanced(graph.nodes(now), [], more + others)
}

// An object that's no longer counted takes its links with it.
proof fn inflow_falls(graph: Graph, was: [Node], now: [Node], holder: Int, index: Int) {
  require was.size == now.size,
    every at, node in now { was[at].is_counted() or not node.is_counted() }
  decreases was.size
  claim graph.inflow(now, index) <= graph.inflow(was, index)
  claim if 0 <= holder < was.size and was[holder].is_counted() and not now[holder].is_counted() {
    graph.inflow(now, index) + graph.tally(graph.links(holder), index) <= graph.inflow(was, index)
  }

  if not was.is_empty() {
    inflow_falls(graph, was[..was.size - 1], now[..now.size - 1], holder, index)
  }
}

// Whether each object that's counted, or that a link to be added leads to, is reachable.
pub spec fn Graph.counts_only_reachable(self, objects: Heap, added: [Pointer]) -> Bool {
  every index, node in @nodes(objects) {
    if node.is_counted() or @tally(added, index) > 0 { @reaches(index) }
  }
}

// This is why no dead cycle is missed. Whatever only the dropped links led to has been freed or put
// on trial, since each object on the way to it has lost a link.
pub proof fn trial_has_all_garbage(graph: Graph, was: Heap, now: Heap, dropped: [Pointer]) {
  require graph.is_adding(was, [], dropped),
    graph.is_counting(now, [], []),
    graph.has_roots_outside()
  require graph.suspects_all(graph.nodes(was), graph.nodes(now), [])
  claim graph.counts_only_reachable(now, [])

  (before, after) = (graph.nodes(was), graph.nodes(now))
  set = range_list(0, before.size)
    .map(at => graph.reaches(at) or (before[at].is_kept and not after[at].is_counted()))
  reachable_is_closed(graph, [])
  prove every index in 0..set.size {
    every holder in 0..set.size {
      if set[holder] and graph.tally(graph.links(holder), index) > 0 { set[index] }
    }
  } by {
    inflow_falls(graph, before, after, holder, index)
  }

  prove every index in 0..set.size {
    if graph.tally(dropped, index) > 0 { set[index] }
  } by {
    inflow_falls(graph, before, after, 0, index)
  }

  reachable_is_least(graph, set, dropped)
}

pub spec fn Graph.has_acquitted(
  self,
  was: Heap,
  now: Heap,
  link: Pointer,
  gained: Int,
  is_cleared: Bool,
  pending: [Pointer],
  more: [Pointer],
) -> Bool {
  if @node_at(was, link) is some(node) and node.is_kept and node.is_intact {
    acquitted = Node {
      ..node,
      count: node.count + gained,
      is_on_trial: node.is_on_trial and not is_cleared,
    }

    return @has_changed(was, now, @index(link), acquitted)
      and @has_pushed(link, is_cleared, pending, more)
      and is_cleared == (node.is_on_trial and acquitted.count > 0)
  }

  true
}

// Whether each of these objects is either off trial, or has no links left.
pub spec fn Graph.has_judged(self, objects: Heap, links: [Pointer]) -> Bool {
  every index, node in @nodes(objects) {
    if node.is_on_trial and @tally(links, index) > 0 { node.count == 0 }
  }
}

pub spec fn Graph.is_acquitting(self, objects: Heap, added: [Pointer], tried: [Pointer]) -> Bool {
  @is_trying(objects, added, [], tried) and @counts_only_reachable(objects, added)
}

// `gained` is 1 for a link from the worklist, and 0 for an object that was tried.
pub proof fn keeps_acquitting(
  graph: Graph,
  was: Heap,
  now: Heap,
  link: Pointer,
  gained: Int,
  is_cleared: Bool,
  pending: [Pointer],
  more: [Pointer],
  others: [Pointer],
  tried: [Pointer],
  judged: [Pointer],
) {
  require gained == 1 or (gained == 0 and tried.has(link) and (pending + others).is_empty())
  require graph.is_acquitting(was, pending + others + if gained == 1 { [link] } else { [] }, tried)
  require graph.has_acquitted(was, now, link, gained, is_cleared, pending, more),
    graph.has_judged(was, judged)
  claim graph.is_acquitting(now, more + others, tried) and graph.has_judged(now, judged + [link])
  claim graph.undecided(now) == graph.undecided(was) - Int(is_cleared)
  claim graph.has_only_confirmed(graph.nodes(was), graph.nodes(now), [])

  at = graph.index(link)
  prove if gained == 1 {
    graph.tally(pending + others + [link], at) > 0
  } else {
    graph.tally(tried, at) > 0
  }

  prove at != unknown and graph.nodes(was)[at].is_kept
  reachable_is_closed(graph, [])
  inflow_has_holder(graph, graph.nodes(was), at)
  prove not is_cleared or graph.reaches(at)
  tallies_follow(graph, link, is_cleared, pending, more, others)
  prove graph.is_balanced(graph.nodes(now), more + others, [])
  prove graph.counts_only_reachable(now, more + others)
}

// Whether the counts are right, only reachable objects are counted, and each that's still on trial
// is one of these and has no links left.
pub spec fn Graph.has_verdicts(self, objects: Heap, condemned: [Pointer]) -> Bool {
  @is_counting(objects, [], [])
    and @counts_only_reachable(objects, [])
    and @tally(condemned, unknown) == 0
    and every index, node in @nodes(objects) {
      if node.is_on_trial { node.count == 0 and @tally(condemned, index) > 0 }
    }
}

// A header's count and its flags don't affect each other.
pub proof fn flags_are_apart(header: u64) {
  claim header == one_link * (header / one_link) + (header & on_trial) + (header & confirmed)
  claim (header & on_trial) is 0 | 2 and (header & confirmed) is 0 | 1
  claim (header | on_trial) == header - (header & on_trial) + on_trial
  claim (header & ~on_trial) == header - (header & on_trial)
  claim (header & (confirmed | on_trial)) == (header & on_trial) + (header & confirmed)
}
