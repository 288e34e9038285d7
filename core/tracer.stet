// Traces a stack from the live slots of each frame, and kills the links that can't be reached.
//
// A link never points at a newer frame. So one walk from the top finishes each frame in turn, and
// a link to an older frame just leaves a mark for the walk to find.

part proofs/tracer

import ./blocks { Span }
import ./layouts { Layouts, PlacedRecord, no_site }
import ./reachable { Snapshot, killed }
import ./stack { Frame, Pointer, Stack }
import ./tags { Tag, reached }

// Keeps a record alive when its stack is next traced. Returns false if it was already marked.
pub inline fn mark(edit span: Span, link: Pointer) -> ignorable Bool {
  replace(edit span.tags[link.end()], reached) != reached
}

pub type Tracer {
  pending: List<PlacedRecord> = [],   // The current frame's that are reached and not yet scanned.
  pub readonly dead: List<Int> = [],  // The trailers of the records that the last trace found dead.
}
  claim @pending.is_empty()

pub fn Tracer.new() -> Tracer { Tracer {} }

// Kills the links in a stack's dead slots and records, and leaves it unmarked.
pub fn Tracer.trace(edit self, edit span: Span, layouts: Layouts, frames: Stack) {
  spec before = Snapshot.of(old span, layouts, frames)
  spec is_sound = before.is_well_formed(layouts, frames)

  // It kills each link in a dead slot or an unreachable record, and no other.
  claim span.words == old span.words
  claim if is_sound {
    every at, tag in span.tags { tag == before.traced_tag(at) }
  }

  // It lists each unreachable record, and no other.
  claim if is_sound {
    every at: Int {
      @dead.has(at) == (before.part(at) is :trailer(_) and not before.reaches(at))
    }
  }

  proof reachable.reachable_is_closed(before)
  @dead.clear()
  var frame = frames.top_frame()
  spec var limit: Int = frames.top
  spec var kept = span.tags.map(tag => tag == reached)
  while frame.site != no_site {
    invariant if is_sound { before.has_frames(layouts, frame, limit) }
    invariant if is_sound { has_finished(before, span.tags, kept, limit) }
    invariant if is_sound {
      every at: Int {
        @dead.has(at) == (at >= limit and before.part(at) is :trailer(_) and kept.get(at) == false)
      }
    }

    site = layouts.sites[frame.site]
    records = layouts.records_of(site)
    trace_slots(edit span, layouts, frame, site.slots, proof_only(before), proof_only(limit))
    scan_records(
      edit span,
      frame.start,
      records,
      edit @pending,
      proof_only(before),
      proof_only(limit),
    )
    spec scanned = span.tags
    kill_dead_records(
      edit span,
      frame.start,
      records,
      edit @dead,
      proof_only(before),
      proof_only(limit),
    )
    spec kept = range_list(0, kept.size)
      .map(at => if at < limit { scanned.get(at) == reached } else { kept[at] })
    spec limit = frame.start
    frame = frame.caller(span)
  }

  // Only reachable records were marked, and they're closed, so they're all of the reachable ones.
  proof if is_sound {
    prove before.is_closed(kept)
    reachable.reachable_is_least(before, kept)
  }
}

// Kills the links in a frame's dead slots, and marks what its live ones point at.
inline fn trace_slots(
  edit span: Span,
  layouts: Layouts,
  frame: Frame,
  slots: u32,
  before: ProofOnly<Snapshot>,
  limit: ProofOnly<Int>,
) {
  spec was = old span.tags
  spec is_sound = before.has_frame(layouts, frame, limit)
    and before.reaches_all_it_must()
    and layouts.sites[frame.site].slots == slots
    and old span.words == before.span.words
    and every at in frame.start..limit {
      before.part(at) is :trailer(_) or was[at] == before.tag(at)
    }

  claim span.words == old span.words
  claim if is_sound {
    has_traced_slots(before, was, span.tags, frame.start + 1, frame.start + 1 + slots, limit)
  }

  first_slot = Int(frame.start) + 1
  for slot in 0..slots {
    invariant if is_sound {
      has_traced_slots(before, was, span.tags, first_slot, first_slot + slot, limit)
    }

    tag = span.tags[first_slot + slot]
    if (tag & tags.live_links) == 0 { continue }
    if not layouts.is_live(frame.site, slot) {
      span.tags[first_slot + slot] = tags.dead_link
    } else if tag == tags.stack_link {
      mark(edit span, Pointer(span.words[first_slot + slot]))
    }
  }
}

// Marks all that a frame's marked records lead to.
inline fn scan_records(
  edit span: Span,
  frame: Int,
  records: [PlacedRecord],
  edit pending: List<PlacedRecord>,
  before: ProofOnly<Snapshot>,
  limit: ProofOnly<Int>,
) {
  spec was = old span.tags
  spec is_sound = 0 <= frame
    and limit <= min(was.size, before.parts.size)
    and before.lists_records(frame, records, limit)
    and before.has_links(frame, limit)
    and before.reaches_all_it_must()
    and old span.words == before.span.words
    and every at in frame..limit {
      (if before.part(at) is :field(_) { was[at] == before.tag(at) })
        and (if before.part(at) is :trailer(_) and was[at] == reached { before.reaches(at) })
    }

  proved require pending.is_empty()
  claim span.words == old span.words and pending.is_empty()
  claim if is_sound { has_only_marked(before, was, span.tags, limit) }
  claim if is_sound {
    every at in frame..limit { is_followed(before, span.tags, [], at) }
  }

  for done, record in records {
    invariant if is_sound {
      every earlier in records[..done] {
        if was[frame + earlier.end()] == reached { pending.has(earlier) }
      }
    }

    if span.tags[frame + record.end()] == reached { pending.push(record) }
  }

  loop {
    invariant if is_sound { are_marked(pending, records, span.tags, frame) }
    invariant if is_sound {
      every at in frame..limit { is_followed(before, span.tags, pending, at) }
    }

    record = pending.pop() else return
    for field in frame + record.start..frame + record.end() {
      invariant if is_sound { has_only_marked(before, was, span.tags, limit) }
      invariant if is_sound {
        are_marked(pending, records, span.tags, frame)
          and span.tags[frame + record.end()] == reached
      }

      invariant if is_sound {
        every at in frame..limit {
          field <= at < frame + record.end() or is_followed(before, span.tags, pending, at)
        }
      }

      if span.tags[field] != tags.stack_link { continue }
      link = Pointer(span.words[field])
      if mark(edit span, link) and link.at() > frame {
        pending.push(record_ending_at(records, link.end() - frame))
      }
    }
  }
}

inline fn record_ending_at(records: [PlacedRecord], end: Int) -> PlacedRecord {
  claim if reachable.are_in_order(records) {
    every record in records {
      if record.end() == end { result == record }
    }
  }

  records[records.partition_point(record => record.end() < end)]
}

// Kills the links in a frame's unmarked records, and adds those to `dead`. It unmarks the rest.
inline fn kill_dead_records(
  edit span: Span,
  frame: Int,
  records: [PlacedRecord],
  edit dead: List<Int>,
  before: ProofOnly<Snapshot>,
  limit: ProofOnly<Int>,
) {
  spec was = old span.tags
  spec is_sound = 0 <= frame and limit <= was.size and before.lists_records(frame, records, limit)
  claim span.words == old span.words
  claim if is_sound { has_killed(before, was, span.tags, frame, limit) }
  claim if is_sound { has_listed(before, was, old dead, dead, frame, limit) }

  for done, record in records {
    spec next = if done < records.size { frame + records[done].start } else { limit }

    invariant if is_sound { has_killed(before, was, span.tags, frame, next) }
    invariant if is_sound { has_listed(before, was, old dead, dead, frame, next) }

    end = frame + record.end()
    if replace(edit span.tags[end], tags.unwritten) != reached {
      kill_links(edit span.tags, frame + record.start, end)
      dead.push(end)
    }
  }
}

inline fn kill_links(edit all: [Tag], from: Int, to: Int) {
  claim every at, tag in all {
    tag == if from <= at < to { killed((old all)[at]) } else { (old all)[at] }
  }

  var link = tags.next_of(all, from, to, tags.live_links)
  while link < to {
    invariant from <= link <= to and (link == to or tags.is_one_of(all[link], tags.live_links))

    all[link] = tags.dead_link
    link = tags.next_of(all, link + 1, to, tags.live_links)
  }
}
