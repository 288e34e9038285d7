// A plain description of the heap's objects, and of which are reachable. Only claims use this, so
// none of it is built.

part proofs/graph

import ./header { confirmed, on_trial, one_link }
import ./heap { Cell, Heap, Pointer, links_in }
import ./tags { Word }

pub spec data Object { cell: Cell, fields: [Word] }

// `indexes` says which object each link points into. `outside` is every link to the heap from a
// stack, a queue or a loan, and `roots` are the ones among those that aren't counted yet.
pub spec data Graph {
  objects: [Object] = [],
  indexes: SpecMap<Pointer, Int> = SpecMap(),
  outside: [Pointer] = [],
  roots: [Pointer] = [],
}

// The index of a link that leads to none of the objects.
pub const unknown = -1

pub spec fn Graph.index(self, link: Pointer) -> Int {
  opaque

  claim unknown <= result < @objects.size

  if @indexes.get(link) is some(index) and 0 <= index < @objects.size { index } else { unknown }
}

// How many of these links lead to an object.
pub spec fn Graph.tally(self, links: [Pointer], index: Int) -> Int {
  links.count(link => @index(link) == index)
}

// The links in an object's fields.
pub spec fn Graph.links(self, index: Int) -> [Pointer] {
  opaque

  if @objects.get(index) is some(object) { links_in(object.fields) } else { [] }
}

// Whether the objects don't overlap, and every link leads to one of them.
pub spec fn Graph.is_well_formed(self) -> Bool {
  @objects.size <= 1 << 48 and @tally(@outside, unknown) == 0 and every index, object in @objects {
    object.cell.could_be_object()
      and @tally(@links(index), unknown) == 0
      and every other in 0..index { @objects[other].cell.is_apart_from(object.cell) }
  }
}

// Whether the objects are where this says in a real heap.
pub spec fn Graph.fits(self, objects: Heap) -> Bool {
  opaque

  claim if result { @is_well_formed() }

  @is_well_formed() and every link, index in @indexes {
    @objects.get(index) is some(object) and objects.leads_into(link, object.cell)
  }
}

pub spec fn Graph.has_roots_outside(self) -> Bool {
  every index in unknown..@objects.size { @tally(@roots, index) <= @tally(@outside, index) }
}

// ---- What's reachable ----

// Whether a set of objects has all that it links to.
pub spec fn Graph.is_closed(self, set: [Bool]) -> Bool {
  set.size == @objects.size and every holder in 0..set.size {
    every index in 0..set.size {
      if set[holder] and @tally(@links(holder), index) > 0 { set[index] }
    }
  }
}

// Whether a set has all that the outside links lead straight to, and all that `more` do.
pub spec fn Graph.has_roots(self, set: [Bool], more: [Pointer]) -> Bool {
  every index in 0..set.size {
    if @tally(@outside, index) + @tally(more, index) > 0 { set[index] }
  }
}

pub spec fn Graph.reaches(self, index: Int) -> Bool { @leads_to(index, []) }

pub spec fn Graph.reaches_all(self, links: [Pointer]) -> Bool {
  every index in 0..@objects.size {
    if @tally(links, index) > 0 { @reaches(index) }
  }
}

// Whether the outside links, or these others, lead to an object. They do if no closed set that has
// their targets can do without it.
pub spec fn Graph.leads_to(self, index: Int, more: [Pointer]) -> Bool {
  opaque

  every set: List<Bool> {
    if @is_closed(set) and @has_roots(set, more) { set.get(index) == true }
  }
}

// ---- The counts ----

// The state of an object in a real heap. It's intact if its fields are what the graph says, and it
// isn't flagged as linkless while they have a link.
pub spec data Node {
  is_intact: Bool,
  is_kept: Bool = false,
  count: Int = 0,
  is_confirmed: Bool = false,
  is_on_trial: Bool = false,
}

pub spec fn Node.of(contents: heap.Contents, object: Object) -> Node {
  is_intact = contents.fields == object.fields and contents.links() == links_in(object.fields)
  if not contents.is_kept { return Node { is_intact } }
  Node {
    is_intact,
    is_kept: true,
    count: contents.header / one_link,
    is_confirmed: (contents.header & confirmed) != 0,
    is_on_trial: (contents.header & on_trial) != 0,
  }
}

pub spec fn Graph.nodes(self, objects: Heap) -> [Node] {
  opaque

  claim result.size == @objects.size
  claim every node in result {
    node.count >= 0 and (node.is_kept or node == Node { is_intact: node.is_intact })
  }

  @objects.map(object => Node.of(objects.contents(object.cell), object))
}

// Whether an object's own links are in the counts.
pub spec fn Node.is_counted(self) -> Bool { @is_kept and not @is_on_trial }

// How many links lead to an object from the counted ones.
pub spec fn Graph.inflow(self, nodes: [Node], index: Int) -> Int {
  opaque

  claim result >= 0

  if nodes.is_empty() { return 0 }
  last = nodes.size - 1
  @inflow(nodes[..last], index)
    + if nodes[last].is_counted() { @tally(@links(last), index) } else { 0 }
}

// Whether each count will be right once some links have been added to it, and some taken away.
pub spec fn Graph.is_balanced(self, nodes: [Node], added: [Pointer], removed: [Pointer]) -> Bool {
  nodes.size == @objects.size
    and @tally(added, unknown) == 0
    and @tally(removed, unknown) == 0
    and every index, node in nodes {
      node.count + @tally(added, index) - @tally(removed, index)
        == @tally(@outside, index) + @inflow(nodes, index)
    }
}

// What a collection has to leave. The objects that are kept are just the reachable ones, their
// fields are as they were, and their counts are right.
pub spec fn Graph.is_collected(self, nodes: [Node]) -> Bool {
  @is_balanced(nodes, [], []) and every index, node in nodes {
    node.is_kept == @reaches(index)
      and (node.is_intact or not node.is_kept)
      and not node.is_confirmed
      and not node.is_on_trial
  }
}

// Whether each count will be right once some links have been added and some taken away, and each
// object that's kept is intact.
pub spec fn Graph.is_counting(self, objects: Heap, added: [Pointer], removed: [Pointer]) -> Bool {
  @fits(objects)
    and @is_balanced(@nodes(objects), added, removed)
    and every index, node in @nodes(objects) {
      (node.is_intact or not node.is_kept) and (not node.is_confirmed or @reaches(index))
    }
}

// Whether each object that's confirmed is one of these.
pub spec fn Graph.lists_confirmed(self, objects: Heap, links: [Pointer]) -> Bool {
  @tally(links, unknown) == 0
    and every index, node in @nodes(objects) { not node.is_confirmed or @tally(links, index) > 0 }
}

// Whether each object that has been confirmed since is one of these.
pub spec fn Graph.has_only_confirmed(self, was: [Node], now: [Node], links: [Pointer]) -> Bool {
  @tally(links, unknown) == 0 and now.size == was.size and every index, node in now {
    not node.is_confirmed or was[index].is_confirmed or @tally(links, index) > 0
  }
}

pub spec fn Graph.has_reachable_intact(self, nodes: [Node]) -> Bool {
  every index, node in nodes {
    if @reaches(index) { node.is_intact }
  }
}

// Whether the counts only lack the `added` links, and still have the `dropped` ones. All that's
// kept or added would be reachable if those were still there.
pub spec fn Graph.is_adding(self, objects: Heap, added: [Pointer], dropped: [Pointer]) -> Bool {
  @is_counting(objects, added, dropped) and every index, node in @nodes(objects) {
    not node.is_on_trial
      and if @leads_to(index, dropped) {
        node.is_intact
      } else {
        not node.is_kept and @tally(added, index) == 0
      }
  }
}

// The state of the object that a link leads to.
pub spec fn Graph.node_at(self, objects: Heap, link: Pointer) -> Node? {
  if @fits(objects) and @index(link) != unknown { @nodes(objects)[@index(link)] } else { none }
}
