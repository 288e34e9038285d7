// The links whose objects are still to be visited.

import ./heap { Heap, Pointer }

// Objects are fetched this many ahead, so that their cache misses overlap.
pub const lookahead = 16

// Links are pushed onto `added`, and then wait in a ring while their objects are fetched.
pub type Worklist { pub added: List<Pointer>, ring: Ring = Ring {} }

type Ring { links: [Pointer; lookahead] = [Pointer(0); lookahead], first: Int = 0, end: Int = 0 }
  claim 0 <= @first <= @end <= @first + lookahead

pub fn Worklist.of(take links: List<Pointer>) -> Worklist {
  claim result.added == links and result.fetched().is_empty()

  Worklist { added: links }
}

// The links in the ring, from the newest to the oldest.
pub spec fn Worklist.fetched(self) -> [Pointer] { @ring.items() }

pub spec fn Worklist.items(self) -> [Pointer] { @added + @fetched() }

spec fn Ring.items(self) -> [Pointer] {
  range_list(0, @end - @first).map(age => @links[(@end - 1 - age) & (lookahead - 1)])
}

// No link is lost or handed out twice.
pub inline fn Worklist.next(edit self, objects: Heap) -> Pointer? {
  claim (old self).items() == if result is some(link) { @items() + [link] } else { [] }
  claim result is not none or @items().is_empty()

  while @ring.end - @ring.first < lookahead and @added.pop() is some(link) {
    invariant @items() == (old self).items()

    objects.prefetch(link)
    @ring.push(link)
  }

  @ring.pop()
}

inline fn Ring.push(edit self, link: Pointer) {
  proved require @end - @first < lookahead
  claim @items() == [link] + (old self).items()

  @links[@end & (lookahead - 1)] = link
  @end += 1
}

inline fn Ring.pop(edit self) -> Pointer? {
  claim (old self).items() == if result is some(link) { @items() + [link] } else { [] }
  claim result is not none or @items().is_empty()

  if @first == @end { return none }
  @first += 1
  @links[(@first - 1) & (lookahead - 1)]
}
