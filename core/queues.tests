test "a task's extra places are used again once it has woken" {
  var queues = Queues.new()
  queue = queues.open()
  for _ in 0..3 {
    for is_asleep in [false, true, true] {
      queues.join(queue.index, 0, is_asleep, Word { bits: 0, tag: tags.number })
    }

    queues.leave_all(0)
    expect queues.first(queue) is none and queues.extra_places.size == 2
  }
}
