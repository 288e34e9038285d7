test "a search finds just the tags of its kinds in its range" (picks: List<u8>, a: u8, b: u8) {
  all = picks.map(pick => [unwritten, number, heap_link, stack_link, dead_link][pick % 5])
  from = Int(a) % (all.size + 1)
  to = from + Int(b) % (all.size - from + 1)
  var found = List<Int>(), next = next_of(all, from, to, live_links)
  while next < to {
    found.push(next)
    next = next_of(all, next + 1, to, live_links)
  }

  expect found == List
    .filled_by(to - from, i => from + i)
    .filter(at => all[at] == heap_link or all[at] == stack_link)
}

test "writing out changes only the unwritten words" {
  var words: List<u64> = [7, 8, 9], all: List<Tag> = [number, unwritten, heap_link]
  write_out(edit words, edit all)
  expect words == [7, 0, 9] and all == [number, number, heap_link]
  expect has_link(all) and not has_link(all[..2]) and has_link([dead_link])
}
