// Says which of a stack's records are reachable, and what tracing it has to leave. Only claims use
// this, so none of it is built.

import ./blocks { Span }
import ./layouts { Layouts, PlacedRecord, no_site }
import ./stack { Frame, Pointer, Stack }
import ./tags { Tag, is_one_of, reached }

// What a word of a span is to one stack. A record is known by its trailer's offset, which is what a
// field holds here.
pub spec type Part = other | live_slot | dead_slot | field(Int) | trailer(PlacedRecord)

// A stack as it was before it was traced. The records that queues and loans point at are marked.
pub spec data Snapshot { span: Span, parts: [Part] }

pub spec fn Snapshot.part(self, at: Int) -> Part { @parts.get(at) else :other }
pub spec fn Snapshot.tag(self, at: Int) -> Tag { @span.tags.get(at) else tags.unwritten }
pub spec fn Snapshot.link(self, at: Int) -> Pointer { Pointer(@span.words.get(at) else 0) }

// ---- What has to be kept ----

// Whether a word is a live slot, or a field of one of these records.
pub spec fn Snapshot.is_held_by(self, records: [Bool], at: Int) -> Bool {
  @part(at) is :live_slot or (@part(at) is :field(end) and records.get(end) == true)
}

// Whether these records include the marked ones, and each that they or a live slot point at.
pub spec fn Snapshot.is_closed(self, records: [Bool]) -> Bool {
  every at in 0..@parts.size {
    (if @part(at) is :trailer(_) and @tag(at) == reached { records.get(at) == true })
      and (if @is_held_by(records, at) and @tag(at) == tags.stack_link {
        records.get(@link(at).end()) == true
      })
  }
}

// A record is reachable if no closed set can do without it.
pub spec fn Snapshot.reaches(self, end: Int) -> Bool {
  opaque

  every records: List<Bool> {
    if @is_closed(records) { records.get(end) == true }
  }
}

pub spec fn killed(tag: Tag) -> Tag {
  if is_one_of(tag, tags.live_links) { tags.dead_link } else { tag }
}

// The tag that a trace has to leave on a word.
pub spec fn Snapshot.traced_tag(self, at: Int) -> Tag {
  match @part(at) {
    :other | :live_slot => @tag(at)
    :dead_slot => killed(@tag(at))
    :field(end) => if @reaches(end) { @tag(at) } else { killed(@tag(at)) }
    :trailer(_) => tags.unwritten
  }
}

// ---- What a trace relies on ----

// Whether a frame that ends at `limit`, and each below it, is well formed.
pub spec fn Snapshot.has_frames(self, layouts: Layouts, frame: Frame, limit: Int) -> Bool {
  decreases max(limit, 0)

  if frame.site == no_site {
    return every at in 0..limit { @part(at) is :other }
  }

  @has_frame(layouts, frame, limit)
    and frame.start < limit
    and caller_of(@span, frame) is some(caller)
    and @has_frames(layouts, caller, frame.start)
}

pub spec fn Snapshot.has_frame(self, layouts: Layouts, frame: Frame, limit: Int) -> Bool {
  site = layouts.sites.get(frame.site) else return false
  first_slot = frame.start + 1
  first_slot + site.slots <= limit <= min(@parts.size, @span.words.size)
    and @part(frame.start) is :other
    and (every at in first_slot..first_slot + site.slots {
      @part(at)
        == if layouts.has_live(frame.site, at - first_slot) { :live_slot } else { :dead_slot }
    })
    and site.first_record + site.record_count <= layouts.records.size
    and (every at in first_slot + site.slots..limit { @part(at) is :field(_) | :trailer(_) })
    and @lists_records(
      frame.start,
      layouts.records[site.first_record..site.first_record + site.record_count],
      limit,
    )
    and @has_links(frame.start, limit)
}

// Whether these are just the records of the frame that runs from `frame` to `limit`.
pub spec fn Snapshot.lists_records(self, frame: Int, records: [PlacedRecord], limit: Int) -> Bool {
  are_in_order(records)
    and (every record in records {
      frame + record.end() < limit
        and @part(frame + record.end()) == :trailer(record)
        and every at in frame + record.start..frame + record.end() {
          @part(at) == :field(frame + record.end())
        }
    })
    and (every at in frame..limit {
      match @part(at) {
        :field(end) => @part(end) is :trailer(record) and frame + record.start <= at < end < limit
        :trailer(record) => records.has(record) and at == frame + record.end()
        else => true
      }
    })
}

pub spec fn are_in_order(records: [PlacedRecord]) -> Bool {
  every j in 0..records.size {
    every i in 0..j { records[i].end() < records[j].start }
  }
}

// Whether each of a frame's links leads to a record in it, or in an older frame.
pub spec fn Snapshot.has_links(self, frame: Int, limit: Int) -> Bool {
  every at in frame..limit {
    if @tag(at) == tags.stack_link {
      @part(@link(at).end()) is :trailer(_)
        and @link(at).end() < limit
        and (@link(at).at() > frame) == (@link(at).end() >= frame)
    }
  }
}

spec fn caller_of(span: Span, frame: Frame) -> Frame? {
  header = try span.words.get(frame.start)
  if header >> 32 > frame.start { return none }
  Frame { start: u32(frame.start - (header >> 32)), site: u32(header & 0xffff_ffff) }
}

// ---- Taking a snapshot ----

pub spec fn Snapshot.of(span: Span, layouts: Layouts, frames: Stack) -> Snapshot {
  Snapshot { span, parts: parts_below(span, layouts, frames.top_frame(), frames.top) }
}

pub spec fn Snapshot.is_well_formed(self, layouts: Layouts, frames: Stack) -> Bool {
  @parts.size == frames.top and @has_frames(layouts, frames.top_frame(), frames.top)
}

// `is_well_formed` checks what this returns, so no proof looks inside it.
spec fn parts_below(span: Span, layouts: Layouts, frame: Frame, limit: Int) -> [Part] {
  opaque

  decreases max(limit, 0)

  if frame.site != no_site and frame.start < limit and caller_of(span, frame) is some(caller) {
    return parts_below(span, layouts, caller, frame.start)
      + range_list(0, limit - frame.start).map(offset => part_of(layouts, frame, offset))
  }

  range_list(0, max(limit, 0)).map(_ => Part.other)
}

spec fn part_of(layouts: Layouts, frame: Frame, offset: Int) -> Part {
  site = layouts.sites.get(frame.site) else return :other
  if offset <= 0 { return :other }
  if offset <= site.slots {
    return if layouts.has_live(frame.site, offset - 1) { :live_slot } else { :dead_slot }
  }

  for index in site.first_record..site.first_record + site.record_count {
    record = layouts.records.get(index) else return :other
    if offset < record.end() { return :field(frame.start + record.end()) }
    if offset == record.end() { return :trailer(record) }
  }

  :other
}

// ---- Lemmas ----

// The reachable records are themselves closed.
pub spec fn Snapshot.reaches_all_it_must(self) -> Bool {
  every at in 0..@parts.size {
    is_held = @part(at) is :live_slot or (@part(at) is :field(end) and @reaches(end))
    (if @part(at) is :trailer(_) and @tag(at) == reached { @reaches(at) })
      and (if is_held and @tag(at) == tags.stack_link { @reaches(@link(at).end()) })
  }
}

pub proof fn reachable_is_closed(before: Snapshot) { claim before.reaches_all_it_must() }

pub proof fn reachable_is_least(before: Snapshot, records: List<Bool>) {
  require before.is_closed(records), records.size <= 1 << 48
  claim every end: Int {
    if before.reaches(end) { records.get(end) == true }
  }
}
