// Finds dead cycles by trial deletion.

part of counts

// Takes away the links inside all that the suspects lead to, going no further than a confirmed
// object. Returns the objects that it has put on trial, or none if it gave up.
fn put_on_trial(
  edit objects: Heap,
  suspects: [Pointer],
  may_go_on: fn(Heap) -> Bool,
  graph: ProofOnly<Graph>,
  first: ProofOnly<List<Node>>,
) -> List<Pointer>? {
  spec is_sound = graph.is_removing(old objects, [])
    and graph.suspects_all(first, graph.nodes(old objects), suspects)
  claim if is_sound {
    graph.fits(objects) and graph.has_reachable_intact(graph.nodes(objects))
  }

  claim if is_sound and result is some(tried) {
    graph.is_trying(objects, [], [], tried)
      and graph.undecided(objects) == tried.size
      and graph.suspects_all(first, graph.nodes(objects), [])
  }

  proof if is_sound { graphs.reachable_is_kept(graph, graph.nodes(objects), []) }
  var pending = List<Pointer>(), tried = List<Pointer>()
  for index, link in suspects {
    invariant if is_sound {
      graph.is_trying(objects, [], pending, tried) and graph.undecided(objects) == tried.size
    }

    invariant if is_sound {
      graph.suspects_all(first, graph.nodes(objects), suspects[index..])
    }

    prefetch_after(objects, suspects, index)
    spec (was, pushed) = (objects, pending)
    is_new = accuse(edit objects, link, 0, edit pending, graph)
    proof if is_sound {
      graphs.keeps_accusing(graph, was, objects, link, 0, is_new, pushed, pending, [], tried)
    }

    if is_new { tried.push(link) }
  }

  var work = Worklist.of(pending)
  loop {
    invariant if is_sound {
      graph.is_trying(objects, [], work.items(), tried) and graph.undecided(objects) == tried.size
    }

    invariant if is_sound { graph.suspects_all(first, graph.nodes(objects), []) }

    link = work.next(objects) else return tried
    if not may_go_on(objects) { return none }
    spec (was, pushed) = (objects, work.added)
    is_new = accuse(edit objects, link, 1, edit work.added, graph)
    proof if is_sound {
      graphs.keeps_accusing(
        graph,
        was,
        objects,
        link,
        1,
        is_new,
        pushed,
        work.added,
        work.fetched(),
        tried,
      )
    }

    if is_new { tried.push(link) }
  }
}

// Takes some links from an object's count. Returns whether it has just been put on trial, so that
// its own links have to be taken away.
inline fn accuse(
  edit objects: Heap,
  link: Pointer,
  lost: u64,
  edit pending: List<Pointer>,
  graph: ProofOnly<Graph>,
) -> Bool {
  proved require lost <= 1
  claim graph.has_accused(old objects, objects, link, lost, result, old pending, pending)

  cell = objects.cell_of(link)
  var is_new = false
  if objects.is_kept(cell) {
    header = objects.header(cell) - lost * one_link
    is_new = (header & (confirmed | on_trial)) == 0
    if is_new { objects.push_links(cell, edit pending) }
    objects.set_header(cell, if is_new { header | on_trial } else { header })
    proof {
      graphs.flags_are_apart((old objects).contents(cell).header)
      graphs.flags_are_apart(header)
    }
  }

  proof graphs.changes_one_object(graph, old objects, objects, link, cell)
  is_new
}

// Whatever still has a count is wanted from outside the trial. So it gets its links back, as does
// all that it leads to. Returns how many objects are still on trial.
fn acquit_wanted(edit objects: Heap, tried: [Pointer], graph: ProofOnly<Graph>) -> Int {
  spec is_sound =
    graph.is_acquitting(old objects, [], tried) and graph.undecided(old objects) == tried.size
  claim if is_sound {
    graph.has_verdicts(objects, tried) and result == graph.undecided(objects)
  }

  spec accused = graph.nodes(old objects)
  claim if is_sound { graph.has_only_confirmed(accused, graph.nodes(objects), []) }

  var work = Worklist.of([]), undecided = tried.size
  for index, suspect in tried {
    invariant work.items().is_empty()
    invariant if is_sound {
      graph.is_acquitting(objects, [], tried) and graph.undecided(objects) == undecided
    }

    // An object that has been looked at only stays on trial if nothing wants it.
    invariant if is_sound { graph.has_judged(objects, tried[..index]) }
    invariant if is_sound { graph.has_only_confirmed(accused, graph.nodes(objects), []) }

    if undecided == 0 { break }
    prefetch_after(objects, tried, index)
    spec first = objects
    is_wanted = acquit(edit objects, suspect, 0, edit work.added, graph)
    proof if is_sound {
      graphs.keeps_acquitting(
        graph,
        first,
        objects,
        suspect,
        0,
        is_wanted,
        [],
        work.added,
        work.fetched(),
        tried,
        tried[..index],
      )
    }

    undecided -= Int(is_wanted)
    loop {
      invariant if is_sound {
        graph.is_acquitting(objects, work.items(), tried) and graph.undecided(objects) == undecided
      }

      invariant if is_sound { graph.has_judged(objects, tried[..index + 1]) }
      invariant if is_sound { graph.has_only_confirmed(accused, graph.nodes(objects), []) }

      link = work.next(objects) else break
      spec (was, pushed) = (objects, work.added)
      is_cleared = acquit(edit objects, link, 1, edit work.added, graph)
      proof if is_sound {
        graphs.keeps_acquitting(
          graph,
          was,
          objects,
          link,
          1,
          is_cleared,
          pushed,
          work.added,
          work.fetched(),
          tried,
          tried[..index + 1],
        )
      }

      undecided -= Int(is_cleared)
    }
  }

  undecided
}

// Adds some links to an object's count. Returns whether that ends its trial, so that its own links
// have to be added again.
inline fn acquit(
  edit objects: Heap,
  link: Pointer,
  gained: u64,
  edit pending: List<Pointer>,
  graph: ProofOnly<Graph>,
) -> Bool {
  proved require gained <= 1
  claim graph.has_acquitted(old objects, objects, link, gained, result, old pending, pending)

  cell = objects.cell_of(link)
  header = objects.header(cell) + gained * one_link
  is_cleared = (header & on_trial) != 0 and header >= one_link
  if is_cleared { objects.push_links(cell, edit pending) }
  objects.set_header(cell, if is_cleared { header & ~on_trial } else { header })
  proof {
    graphs.flags_are_apart((old objects).contents(cell).header)
    graphs.flags_are_apart(header)
    graphs.flags_are_apart(header & ~on_trial)
  }

  proof graphs.changes_one_object(graph, old objects, objects, link, cell)
  is_cleared
}

fn free_unwanted(edit objects: Heap, tried: [Pointer], graph: ProofOnly<Graph>) {
  spec is_sound = graph.has_verdicts(old objects, tried)
  spec first = graph.nodes(old objects)
  claim if is_sound { graph.has_verdicts(objects, []) }
  claim if is_sound { graph.has_only_confirmed(first, graph.nodes(objects), []) }

  for index, link in tried {
    invariant if is_sound { graph.has_verdicts(objects, tried[index..]) }
    invariant if is_sound { graph.has_only_confirmed(first, graph.nodes(objects), []) }

    prefetch_after(objects, tried, index)
    free_if_on_trial(edit objects, link, graph)
  }
}

inline fn free_if_on_trial(edit objects: Heap, link: Pointer, graph: ProofOnly<Graph>) {
  claim if graph.node_at(old objects, link) is some(node) {
    freed = Node { is_intact: graph.nodes(objects)[graph.index(link)].is_intact }
    graph.has_changed(
      old objects,
      objects,
      graph.index(link),
      if node.is_on_trial { freed } else { node },
    )
  }

  cell = objects.cell_of(link)
  if objects.is_kept(cell) and (objects.header(cell) & on_trial) != 0 { objects.free(cell) }
  proof graphs.changes_one_object(graph, old objects, objects, link, cell)
}
