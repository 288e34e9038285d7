// What a compiler declares about each function's frame, in the form that the collector reads.
//
// A frame is a header word, then its slots, and then its records. Each record is its fields and
// then a trailer word.

import ./classes { max_words }
import ./index_set { IndexSet }
import ./refusal { Refusal }

pub data Layout {
  // How many variables the frame has whose address is never taken. Each is one word.
  slots: Int = 0,
  // The number of fields in each variable whose address may be taken.
  records: List<Int> = [],
  // For each place where the function can be paused, the slots that it may read afterward. A new
  // frame starts at the first.
  safepoints: List<List<Int>>,
}

// `start` is the offset of the first field from the start of the frame.
pub data PlacedRecord { start: u32, fields: u32 }

// Returns the offset of the trailer.
pub fn PlacedRecord.end(self) -> Int { Int(@start) + @fields }

// A safepoint of some function. One number names both, so a frame's header fits in a word. Each
// site repeats its function's sizes, so that changing the top frame needs just one lookup.
pub data Site {
  slots: u32 = 0,
  words: u32 = 0,
  first_site: u32 = 0,
  site_count: u32 = 0,
  first_record: Size = 0,
  record_count: u32 = 0,
}

// The site of a task with no frames. It has no slots, records or safepoints.
pub const no_site: u32 = 0

pub type Layouts {
  pub readonly sites: List<Site> = [Site {}],
  pub readonly records: List<PlacedRecord> = [],
  live: List<IndexSet> = [IndexSet.new()],  // Each site's live slots.
}
  claim @live.size == @sites.size

pub fn Layouts.new() -> Layouts { Layouts {} }

pub fn Layouts.records_of(self, site: Site) -> [PlacedRecord] {
  @records[site.first_record..site.first_record + site.record_count]
}

pub spec fn Layouts.has_live(self, site: Int, slot: Int) -> Bool {
  @live.get(site) is some(slots) and 0 <= slot < 1 << 32 and slots.has(slot)
}

pub fn Layouts.is_live(self, site: u32, slot: Int) -> Bool { @live[site].has(slot) }

// Returns the new function's first site.
pub fn Layouts.add(edit self, layout: Layout) -> u32 {
  // At each safepoint, the live slots are the ones that it lists.
  claim if succeeds {
    every index, slots in layout.safepoints {
      every slot in 0..layout.slots { @has_live(result + index, slot) == slots.has(slot) }
    }
  }

  claim every site in 0..(old self).sites.size { @live.get(site) == (old self).live.get(site) }

  if not 0 <= layout.slots < max_words { fail Refusal.bad_size }
  var words = 1 + layout.slots, records = List<PlacedRecord>()
  for fields in layout.records {
    // A link to an empty record would point at whatever came after it.
    if not 0 < fields < max_words - words { fail Refusal.bad_size }
    records.push(PlacedRecord { start: u32(words), fields: u32(fields) })
    words += fields + 1
  }

  if layout.safepoints.is_empty() { fail Refusal.no_safepoints }
  if layout.safepoints.any(live => live.any(slot => not 0 <= slot < layout.slots)) {
    fail Refusal.no_such_slot
  }

  site = Site {
    slots: u32(layout.slots),
    words: u32(words),
    first_site: u32(@sites.size),
    site_count: u32(layout.safepoints.size),
    first_record: @records.size,
    record_count: u32(records.size),
  }

  @records.extend(records)
  for slots in layout.safepoints {
    @sites.push(site)
    @live.push(IndexSet.of(slots))
  }

  site.first_site
}
