// Bursts of every shape: stacks of any length, asleep or not, of which any share stays or is lent.

import random
import taskstacks { Layout, Link, Loan, Position, Queue, Runtime, Task, Value, block_of }
import ./helpers { link_in }

// Its first frame's record holds `number`. A deep one has a second frame, with a link to that.
data Member { task: Task, number: u64, is_deep: Bool = true, loan: Loan? = none }

data Crowd { runtime: Runtime, queue: Queue, members: List<Member> = [], rng: random.Rng }

fn Crowd.new(seed: u32) -> Crowd {
  var runtime = Runtime.new()
  queue = runtime.open_queue()
  Crowd { runtime, queue, rng: random.new(seed) }
}

// Adds up to 2,000,000 words of stacks, which have a few lengths or many.
fn Crowd.arrive(edit self) {
  first = @runtime.declare(Layout { records: [1], safepoints: [[]] })
  lengths = List.filled_by([1, 2, 5, 60][@rng.below(4)], _ => 1 + @rng.below(16 << @rng.below(11)))
  functions = lengths.map(slots => @runtime.declare(Layout { slots, safepoints: [[0]] }))
  for _ in 0..min(2_000_000 * lengths.size / lengths.sum(), 6000) {
    member = Member { task: @runtime.spawn(), number: @rng.next() }
    @runtime.call(member.task, first)
    record = @runtime.record(member.task, 0)
    @runtime.write(record, 0, :number(member.number))
    @runtime.call(member.task, functions[@rng.below(functions.size)], [:link(record)])
    if @rng.below(4) > 0 { @runtime.wait(member.task, @queue) }
    @members.push(member)
  }
}

// Some members stay as they are, or lend their record. The others finish or come back up.
fn Crowd.thin_out(edit self) {
  (staying, lending) = ([1, 10, 35, 50, 65][@rng.below(5)], [0, 0, 2, 30][@rng.below(4)])
  for member in @members.take() {
    var next = member
    if member.loan is some(loan) {
      @runtime.give_back(loan)
      next.loan = none
    }

    if @rng.below(100) < staying {
      if @rng.below(100) < lending { next.loan = @runtime.lend(@record_of(member)) }
    } else if member.is_deep and @rng.below(4) == 0 {
      @runtime.wake(member.task)
      @runtime.leave(member.task)
      @runtime.wait(member.task, @queue)
      next.is_deep = false
    } else {
      @runtime.finish(member.task)
      continue
    }

    @members.push(next)
  }
}

fn Crowd.record_of(self, member: Member) -> Link {
  if not member.is_deep { return @runtime.record(member.task, 0) }
  link_in(@runtime.slot(member.task, 0))
}

fn Crowd.collect(edit self) {
  lenders = @members.filter(member => member.loan is not none)
  lent_blocks = lenders.map(member => block_of(@runtime, member.task))
  @runtime.collect()
  usage = @runtime.usage()
  expect usage.reserved_stack_words <= usage.stack_words * 3 / 2 + 8192 * lenders.size + 524_288
  expect lenders.map(member => block_of(@runtime, member.task)) == lent_blocks
  for member in @members {
    record = @record_of(member)
    expect @runtime.locate(record) == Position { task: member.task, frame: 0, offset: 2 }
    expect @runtime.read(record, 0) == Value.number(member.number)
    if member.loan is some(loan) { expect @runtime.lent_words(loan) == [member.number] }
  }
}

test "one collection brings the stacks' memory within its limit, whichever tasks stay" (seed: u32) {
  set_time_limit(120s)
  var crowd = Crowd.new(seed)
  for _ in 0..4 {
    if crowd.members.is_empty() or crowd.rng.below(3) > 0 { crowd.arrive() }
    if crowd.rng.below(2) == 0 { crowd.collect() }
    crowd.thin_out()
    crowd.collect()

    blocks = crowd.members.map(member => block_of(crowd.runtime, member.task))
    crowd.collect()
    expect crowd.members.map(member => block_of(crowd.runtime, member.task)) == blocks
  }

  // No memory is lost along the way.
  for member in crowd.members {
    if member.loan is some(loan) { crowd.runtime.give_back(loan) }
    crowd.runtime.finish(member.task)
  }

  crowd.runtime.collect()
  expect crowd.runtime.usage().reserved_words == 0
}
