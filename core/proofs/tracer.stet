// How far a trace has got, for its loops' invariants.

part of tracer

// Whether the frames above `limit` are finished. `kept` has each record that's been marked so far.
spec fn has_finished(before: Snapshot, now: [Tag], kept: [Bool], limit: Int) -> Bool {
  now.size == before.span.tags.size and kept.size == now.size and every at, tag in now {
    match before.part(at) {
      :trailer(_) => (if at < limit { kept[at] == (tag == reached) } else { tag == tags.unwritten })
        and (if before.tag(at) == reached { kept[at] })
        and (if kept[at] { before.reaches(at) })
      :other => tag == before.tag(at)
      else => if at < limit {
        tag == before.tag(at)
      } else if before.is_held_by(kept, at) {
        tag == before.tag(at)
          and (if tag == tags.stack_link {
            kept.get(before.link(at).end()) == true
              and before.part(before.link(at).end()) is :trailer(_)
          })
      } else {
        tag == killed(before.tag(at))
      }
    }
      and (if at >= limit and before.part(at) is :field(end) {
        end >= limit and before.part(end) is :trailer(_) and end < now.size
      })
  }
}

// Whether a tag is as it was, or is a new mark on a reachable record below `limit`.
spec fn is_same_or_marked(before: Snapshot, was: Tag, tag: Tag, at: Int, limit: Int) -> Bool {
  tag == was
    or (tag == reached and at < limit and before.part(at) is :trailer(_) and before.reaches(at))
}

spec fn has_traced_slots(
  before: Snapshot,
  was: [Tag],
  now: [Tag],
  from: Int,
  to: Int,
  limit: Int,
) -> Bool {
  now.size == was.size and every at, tag in now {
    if not from <= at < to {
      is_same_or_marked(before, was[at], tag, at, limit)
    } else if before.part(at) is :dead_slot {
      tag == killed(was[at])
    } else {
      tag == was[at] and (if tag == tags.stack_link { now.get(before.link(at).end()) == reached })
    }
  }
}

spec fn has_only_marked(before: Snapshot, was: [Tag], now: [Tag], limit: Int) -> Bool {
  now.size == was.size
    and every at, tag in now { is_same_or_marked(before, was[at], tag, at, limit) }
}

spec fn are_marked(
  pending: [PlacedRecord],
  records: [PlacedRecord],
  now: [Tag],
  frame: Int,
) -> Bool {
  every record in pending {
    records.has(record) and now.get(frame + record.end()) == reached
  }
}

// Whether a link in a marked record has marked its target, or is still to be scanned.
spec fn is_followed(before: Snapshot, now: [Tag], pending: [PlacedRecord], at: Int) -> Bool {
  if before.part(at) is :field(end)
      and now.get(end) == reached
      and before.tag(at) == tags.stack_link {
    return now.get(before.link(at).end()) == reached
      or (before.part(end) is :trailer(record) and pending.has(record))
  }

  true
}

spec fn has_killed(before: Snapshot, was: [Tag], now: [Tag], from: Int, to: Int) -> Bool {
  now.size == was.size and every at, tag in now {
    tag == match before.part(at) {
      :trailer(_) if from <= at < to => tags.unwritten
      :field(end) if from <= at < to and was.get(end) != reached => killed(was[at])
      else => was[at]
    }
  }
}

// Whether just the unmarked records in `from..to` have been added to a list.
spec fn has_listed(
  before: Snapshot,
  marks: [Tag],
  was: [Int],
  now: [Int],
  from: Int,
  to: Int,
) -> Bool {
  every at: Int {
    is_dead = from <= at < to and before.part(at) is :trailer(_) and marks.get(at) != reached
    now.has(at) == (was.has(at) or is_dead)
  }
}
