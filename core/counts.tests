import random

// A heap whose objects each use three fields, beside a plain graph of the same objects.
data Mirror {
  objects: Heap = Heap.new(),
  counts: Counts = Counts.new(),
  links: Map<Pointer, [Pointer?; 3]> = Map(),
  roots: List<Pointer> = [],  // The collector has counted these.
  new_roots: List<Pointer> = [],
}

fn Mirror.add(edit self, fields: Int = 3) -> Pointer {
  object = @objects.allocate(fields)
  @links[object] = [none, none, none]
  object
}

fn Mirror.set(edit self, holder: Pointer, field: Int, target: Pointer?) {
  word = match target {
    some(object) => Word { bits: u64(object.skip(field)), tag: tags.heap_link }
    none => Word { bits: u64(holder), tag: tags.number }
  }

  @counts.store(edit @objects, holder.skip(field), word)
  (@links.get(holder) else panic("no such object"))[field] = target
}

// Expects the objects that are kept to be those that a full trace reaches.
fn Mirror.collect(edit self, budget: Int = 10_000) {
  were_kept = @links.keys().filter(object => @objects.is_kept(@objects.cell_of(object)))
  var left = budget + @counts.dropped.size
  is_done = @counts.update(edit @objects, @new_roots, _ => {
    left -= 1
    left >= 0
  })

  @roots.append(@new_roots.take())
  expect is_done or budget < 10_000
  if not is_done { recount(edit @objects, @roots) }
  var pending = copy @roots, reached = Set<Pointer>()
  while pending.pop() is some(object) {
    if reached.add(object) and @links.get(object) is some(targets) {
      pending.extend(targets.filter_map(target => target))
    }
  }

  for object, _ in @links {
    expect @objects.is_kept(@objects.cell_of(object)) == reached.has(object)
    if reached.has(object) {
      expect @objects.tags_from(object).all(tag => tag >= tags.kept)
    }
  }

  // An update lists each old object that it frees, and any new one that it kept for a moment.
  for object, _ in @links {
    times = @objects.freed.count(cell => cell == @objects.cell_of(object))
    expect times <= Int(not reached.has(object))
    if is_done and were_kept.has(object) { expect times == Int(not reached.has(object)) }
  }

  @objects.sweep()
  expect @objects.freed.is_empty()
  @links.retain((object, _) => reached.has(object))
  expect @objects.total().objects == reached.size
}

test "a ring lives while anything leads to it, and dies with what hangs from it" {
  var graph = Mirror {}
  ring = List.filled_by(each(1, 2, 40), _ => graph.add())
  for index, object in ring { graph.set(object, 0, ring[(index + 1) % ring.size]) }
  graph.set(ring[0], 1, graph.add())
  graph.new_roots = [ring[0], ring[ring.size - 1]]
  for objects in [ring.size + 1, ring.size + 1, 0] {
    graph.collect()
    expect graph.links.size == objects
    if graph.roots.pop() is some(root) { graph.counts.drop(root) }
  }
}

test "a field that changes many times is noted once" {
  var graph = Mirror {}
  holder = graph.add()
  graph.set(holder, 0, holder)
  graph.new_roots = [holder]
  graph.collect()
  for _ in 0..100 { graph.set(holder, 0, graph.add()) }
  expect graph.counts.changed.size == 1 and graph.counts.dropped.size == 1
  graph.collect()
}

test "a collection keeps just what a full trace would, however the graph changes" (seed: u32) {
  var graph = Mirror {}, rng = random.new(seed)
  for _ in 0..20 {
    for _ in 0..rng.below(8) {
      _ = graph.add(if rng.below(50) == 0 { 2048 } else { 3 })
    }

    objects = graph.links.keys()
    for _ in 0..rng.below(24) {
      holder = rng.choice(objects) else break
      match rng.below(10) {
        0 => graph.new_roots.push(holder)
        1 | 2 => if not graph.roots.is_empty() {
          graph.counts.drop(graph.roots.swap_remove(rng.below(graph.roots.size)))
        }
        3 => graph.set(holder, rng.below(3), none)
        else => graph.set(holder, rng.below(3), rng.choice(objects))
      }
    }

    if rng.below(4) == 0 { graph.collect(rng.below(10)) } else { graph.collect() }
  }
}
