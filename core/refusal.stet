// Why a call was refused. A refused call changes nothing.
pub table Refusal   | message: Str {
  bad_size          | "a size is too small, or more than 2^31 words"
  no_safepoints     | "a function needs at least one safepoint"
  no_such_task      | "the task has finished"
  no_frame          | "the task isn't in any function"
  no_such_slot      | "the frame has no such slot"
  no_such_record    | "the frame has no such record"
  no_such_field     | "the record has no such field"
  no_such_safepoint | "the function has no such safepoint"
  no_such_queue     | "the queue has been closed"
  queue_in_use      | "a task is waiting in the queue"
  asleep            | "the task is waiting in a queue"
  no_such_loan      | "the loan has been given back"
  lent_out          | "that would move or free memory that's lent out"
  holds_link        | "memory with a link in it can't be used as raw words"
  stale_link        | "the link was read before a collection, or before its task's latest call or return"
  dead_link         | "the link was in a slot or a record that a collection found dead"
  would_dangle      | "a link to a stack can't leave its task, or be kept where it would outlive its frame"
  no_such_watch     | "the watch has been cancelled, or its notice has been taken"
}

pub Refusal is Shown {
  fn text(self) -> Text { @message }
}
