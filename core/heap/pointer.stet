// What a link to the heap holds.

// Its high half is the number of a page. Its low half is 16 bits for how many fields the object has
// from this one on, and 16 for the field's offset in the page.
//
// A large object counts as a page of its own, whose number is `first_large` plus its index. The low
// half is then just the offset.
pub type Pointer = distinct u64

pub const first_large = 1 << 31

// A link into a page reaches no fields until it has been through `with_fields`.
pub inline fn Pointer.new(page: Int, offset: Int) -> Pointer {
  Pointer((u64(page) << 32) | u64(offset))
}

pub inline fn Pointer.with_fields(self, fields: Int) -> Pointer {
  Pointer(u64(self) + (u64(fields) << 16))
}

pub fn Pointer.page(self) -> Int { Int(u64(self) >> 32) }
pub fn Pointer.is_large(self) -> Bool { @page() >= first_large }

pub inline fn Pointer.offset(self) -> Int {
  if @is_large() { @large_at() } else { @at() }
}

// These two are only for a small object, and the third only for a large one.
pub fn Pointer.at(self) -> Int { Int(u64(self) & 0xffff) }
pub fn Pointer.fields(self) -> Int { Int((u64(self) & 0xffff_ffff) >> 16) }
pub fn Pointer.large_at(self) -> Int { Int(u64(self) & 0xffff_ffff) }

pub fn Pointer.skip(self, fields: Int) -> Pointer {
  moved = u64(self) + u64(fields)
  Pointer(if @is_large() { moved } else { moved - (u64(fields) << 16) })
}
