// Traces a stack from the live slots of each frame, and kills the links that can't be reached.
//
// A link never points at a newer frame. So one walk from the top finishes each frame in turn, and
// a link to an older frame just leaves a mark for the walk to find.

import ./blocks { Span }
import ./layouts { Layouts, PlacedRecord, no_site }
import ./stack { Pointer, Stack }
import ./tags

// The tag of a record's trailer, from when the record is reached until its frame is finished.
const reached = tags.number

// Keeps a record alive when its stack is next traced. Returns false if it was already marked.
pub inline fn mark(edit span: Span, link: Pointer) -> ignorable Bool {
  replace(edit span.tags[link.end()], reached) != reached
}

// The records in the current frame that have been reached and not yet scanned.
pub type Tracer { pending: List<PlacedRecord> = [] }

pub fn Tracer.new() -> Tracer { Tracer {} }

// Kills the links in a stack's dead slots and records, and leaves it unmarked. Returns the number
// of dead records.
pub fn Tracer.trace(edit self, edit span: Span, layouts: Layouts, frames: Stack) -> Int {
  var dead_records = 0, frame = frames.top_frame()
  while frame.site != no_site {
    site = layouts.sites[frame.site]
    first_slot = Int(frame.start) + 1
    for slot in 0..site.slots {
      tag = span.tags[first_slot + slot]
      if (tag & tags.live_links) == 0 { continue }
      if not layouts.is_live(frame.site, slot) {
        span.tags[first_slot + slot] = tags.dead_link
      } else if tag == tags.stack_link {
        mark(edit span, Pointer(span.words[first_slot + slot]))
      }
    }

    dead_records += @trace_records(edit span, frame.start, layouts.records_of(site))
    frame = frame.caller(span)
  }

  dead_records
}

inline fn Tracer.trace_records(
  edit self,
  edit span: Span,
  frame: Int,
  records: [PlacedRecord],
) -> Int {
  for record in records {
    if span.tags[frame + record.end()] == reached { @pending.push(record) }
  }

  while @pending.pop() is some(record) {
    for at in frame + record.start..frame + record.end() {
      if span.tags[at] != tags.stack_link { continue }
      link = Pointer(span.words[at])
      if mark(edit span, link) and link.at() > frame {
        @pending.push(records[records.partition_point(other => frame + other.end() < link.end())])
      }
    }
  }

  var dead_records = 0
  for record in records {
    end = frame + record.end()
    if replace(edit span.tags[end], tags.unwritten) != reached {
      var link = tags.next_of(span.tags, frame + record.start, end, tags.live_links)
      while link < end {
        span.tags[link] = tags.dead_link
        link = tags.next_of(span.tags, link + 1, end, tags.live_links)
      }

      dead_records += 1
    }
  }

  dead_records
}
