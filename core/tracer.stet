// Marks what can be reached, starting from the live slots of each frame.
//
// Nothing outside a stack's own task points into it. So each stack is finished in one visit, while
// it's in the cache, and the links that leave it are put aside until the heap is traced.

import ./bits
import ./layouts { Layouts }
import ./memory { Address, Memory, Span, dead_link }
import ./stack { Stack, frame_header }

const batch_size = 16

// The links that have been found and not yet followed.
pub type Tracer { in_stack: List<Address> = [], in_heap: List<Address> = [] }

pub fn Tracer.new() -> Tracer { Tracer {} }

// Notes a link that's kept in a stack, or on its behalf. The stack is in the span numbered `home`.
pub inline fn Tracer.found(edit self, link: Address, home: Int) {
  if link.span() == home { @in_stack.push(link) } else if link != dead_link { @in_heap.push(link) }
}

// Keeps a lent record alive. If it's in a stack, this has to come before that stack is traced.
pub fn Tracer.found_loan(edit self, edit memory: Memory, link: Address, is_in_stack: Bool) {
  if is_in_stack {
    @in_stack.push(link)
    @follow_in_stack(edit memory.spans[link.span()], link.span())
  } else {
    @in_heap.push(link)
  }
}

// Traces one stack, kills the links in its dead slots and records, and leaves it unmarked. Returns
// the number of dead records.
pub fn Tracer.trace_stack(edit self, edit memory: Memory, layouts: Layouts, frames: Stack) -> Int {
  if frames.used == 0 { return 0 }
  home = frames.base.span()
  base = frames.base.offset()
  edit span = memory.spans[home]
  var dead_records = 0, frame = frames.top_frame
  loop {
    start = base + frame
    header = frame_header(span, start)
    site = layouts.sites[header.site]
    shape = layouts.shapes[site.shape]
    bits.each_group(start, start + 1 + shape.slots, (group, mask) => {
      bits.each_set(span.flags[group].links & mask, bit => {
        at = 64 * group + bit
        if site.is_live(at - start) {
          @found(Address(span.words[at]), home)
        } else {
          span.words[at] = u64(dead_link)
        }
      })
    })

    // A link never points at a newer frame, so after this no more of this frame can be reached.
    @follow_in_stack(edit span, home)
    for record in shape.records {
      at = start + record.header
      if not span.is_marked(at) {
        kill_links(edit span, at + 1, at + 1 + record.fields)
        dead_records += 1
      }
    }

    if frame == 0 { break }
    frame = header.caller
  }

  for group in (base >> 6)..=((base + frames.used - 1) >> 6) { span.flags[group].marks = 0 }
  dead_records
}

fn Tracer.follow_in_stack(edit self, edit span: Span, home: Int) {
  while @in_stack.pop() is some(link) { scan_once(edit span, link, next => @found(next, home)) }
}

// Marks every heap object that the links found so far lead to.
pub fn Tracer.trace_heap(edit self, edit memory: Memory) {
  // Links are taken in batches, so that their cache misses overlap.
  var batch = [dead_link; batch_size]
  while not @in_heap.is_empty() {
    var count = 0
    while count < batch_size and @in_heap.pop() is some(link) {
      span = memory.spans[link.span()]
      span.flags.prefetch(link.offset() >> 6)
      span.words.prefetch(link.offset())
      batch[count] = link
      count += 1
    }

    for link in batch[..count] {
      scan_once(edit memory.spans[link.span()], link, next => @in_heap.push(next))
    }
  }
}

// Marks the record that a link points into. If it wasn't marked yet, this visits each link in it.
inline fn scan_once(edit span: Span, link: Address, visit: fn(Address)) {
  header = span.header_before(link.offset())
  if not span.mark(header) { return }
  bits.each_group(header + 1, header + 1 + span.header(header).fields, (group, mask) => {
    bits.each_set(span.flags[group].links & mask, bit => {
      visit(Address(span.words[64 * group + bit]))
    })
  })
}

fn kill_links(edit span: Span, from: Int, to: Int) {
  bits.each_group(from, to, (group, mask) => {
    bits.each_set(span.flags[group].links & mask, bit => {
      span.words[64 * group + bit] = u64(dead_link)
    })
  })
}
