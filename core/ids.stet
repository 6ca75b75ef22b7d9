// An index keeps positions in 32 bits, to stay small.

// The index ran out of numbers for its reserves, vertices, cells or lists.
pub data TooLarge {}

TooLarge is Shown {
  fn text(self) -> Text {
    "the index would need more than 2^32 reserves, vertices or cells"
  }
}

pub fn to_id(position: Size) -> u32 fails TooLarge { u32.of(position) else fail TooLarge {} }
