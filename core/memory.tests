fn span_of(size: Int) -> Span {
  var memory = Memory.new()
  number = memory.add_span(size, size)
  memory.spans[number]
}

test "a word is read back with its flag, and leaves the others alone" (stores: List<(u8, Word)>) {
  var span = span_of(256), plain = List.filled(256, Word { bits: 0, is_link: false })
  for (at, word) in stores {
    span.store(at, word)
    plain[at] = word
  }

  expect List.filled_by(256, at => span.load(at)) == plain
}

test "clearing a range leaves its neighbors alone" (from: u8, extra: u8) {
  to = Int(from) + Int(extra) + 1
  link = Word { bits: 7, is_link: true }
  var span = span_of(512)
  for at in 0..512 { span.store(at, link) }
  span.clear(from, to)
  for at in 0..512 {
    expect span.load(at) == if from <= at < to { Word { bits: 0, is_link: false } } else { link }
  }
}

test "each field leads to its own record's header" {
  var span = span_of(512)
  for (at, fields) in [(0, 62), (63, 1), (65, 300), (366, 1)] {
    span.put_header(at, Header { fields, frame: 9 })
  }

  for (at, fields) in [(0, 62), (63, 1), (65, 300), (366, 1)] {
    expect span.header(at) == Header { fields, frame: 9 }
    for field in 1..=fields { expect span.header_before(at + field) == at }
  }
}

test "a released span's words are given back, and its number is reused" {
  var memory = Memory.new()
  first = memory.add_span(100, 10)
  _ = memory.add_span(50, 10)
  memory.release_span(first)
  expect memory.reserved_words == 50
  expect memory.add_span(20, 10) == first and memory.reserved_words == 70
}
