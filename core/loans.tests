test "a frame is lent out until its last loan is given back" {
  var loans = Loans.new()
  _ = [
    loans.add(Lent { bits: 1, fields: 1, owner: 3, frame: 0 }),
    loans.add(Lent { bits: 2, fields: 1, owner: 4, frame: 9 }),
  ]
  for key in List.filled_by(2, _ => loans.add(Lent { bits: 3, fields: 1, owner: 3, frame: 9 })) {
    expect loans.has_any_from(3, 9)
    loans.remove(key)
    expect loans.get(key) is none
  }

  expect not loans.has_any_from(3, 9) and loans.has_any_from(3, 0) and loans.has_any_from(4, 9)
}

test "just the loans that are out are visited, and each once, even in an entry that's reused" {
  var loans = Loans.new(), visited = List<u64>()
  keys = List.filled_by(3, bits => loans.add(Lent { bits: u64(bits), fields: 1, owner: in_heap }))
  for key in keys[..2] { loans.remove(key) }
  if each(true, false) {
    loans.each(_ => {})
  }

  _ = loans.add(Lent { bits: 3, fields: 1, owner: in_heap })
  loans.each(lent => visited.push(lent.bits))
  expect visited.sorted() == [2, 3]
}
