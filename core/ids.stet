// An index keeps positions in 32 bits, to stay small.

// The index ran out of numbers for its reserves, vertices, cells or lists.
pub data TooLarge {}

TooLarge is Shown {
  fn text(self) -> Text {
    "the index would need 2^32 or more reserves, vertices or cells"
  }
}

// This isn't the number of anything, so one more than any position still fits.
const no_id: u32 = 0xffff_ffff

pub fn to_id(position: Size) -> u32 fails TooLarge {
  claim fails == (position >= no_id)
  claim if succeeds { result == position }

  if position >= no_id { fail TooLarge {} }
  u32(position)
}

// Some consecutive items of a list.
pub data Span { start: u32 = 0, count: u32 = 0 }

pub fn Span.new(start: Size, count: Size) -> Span fails TooLarge {
  _ = to_id(start + count)
  Span { start: u32(start), count: u32(count) }
}

pub inline fn Span.of<T>(self, items: [T]) -> [T] {
  from items

  items[Int(@start)..Int(@start) + @count]
}

// Whether some items are in a list, from a position on.
pub spec fn has_at<T: Exact>(list: [T], items: [T], start: Int) -> Bool {
  0 <= start
    and start + items.size <= list.size
    and every i, item in items { identical(list[start + i], item) }
}

// A short span that starts early in its list, in 31 bits. Its count is in the low ones.
pub type Packed = u32

pub const count_bits = 6

// No span is packed with this count, so it can stand for something else.
pub const count_mask = (1 << count_bits) - 1

pub const max_packed_start = 1 << (31 - count_bits)

pub inline fn pack(start: Size, count: Size) -> Packed? {
  claim if result is some(packed) {
    packed < 1 << 31
      and count < count_mask
      and Span.unpack(packed).start == start
      and Span.unpack(packed).count == count
  }

  if count >= count_mask or start >= max_packed_start { return none }
  u32((start << count_bits) + count)
}

pub inline fn Span.unpack(packed: Packed) -> Span {
  Span { start: packed >> count_bits, count: packed & count_mask }
}
