// Why a call was refused. A refused call changes nothing.
pub type Refusal = bad_size | no_safepoints | no_such_slot

pub Refusal is Shown {
  fn text(self) -> Text {
    match self {
      :bad_size => "a size is too small, or more than 2^31 words"
      :no_safepoints => "a function needs at least one safepoint"
      :no_such_slot => "the frame has no such slot"
    }
  }
}
