// Remembers the word for each union of lists that has been stored, so that it's only stored once.

import ./answers { Word }
import ./ids { Packed }

// Two or three lists. The first two aren't both empty, so no union is all zeros.
pub data Union { first: Packed = 0, second: Packed = 0, third: Packed = 0 }

// A hash table with linear probing. Unlike a Map, it can be asked to fetch an entry in advance.
pub type Unions { entries: List<Entry> = [], shift: Int = 64, count: Size = 0 }

// It's free if its word is 0, which is the word of the empty list.
type Entry { union: Union = Union {}, word: Word = 0 }

pub fn Unions.new() -> Unions { Unions {} }

inline fn Unions.home(self, union: Union) -> Int {
  mixed = ((u64(union.first) << 32) | union.second) ^ (u64(union.third) << 16)
  Int(((mixed ^ (mixed >> 29)) *% 0x9e37_79b9_7f4a_7c15) >> @shift)
}

pub inline fn Unions.prefetch(self, union: Union) { @entries.prefetch(@home(union)) }

// Makes sure that the table stays at most half full, if this many are added.
pub fn Unions.make_room(edit self, more: Size) {
  if 2 * (@count + more) <= @entries.size { return }

  bits = (2 * (@count + more)).bit_width()
  before = replace(edit @entries, List.filled(1 << bits, Entry {}))
  (@shift, @count) = (64 - bits, 0)
  for entry in before {
    if entry.word != 0 { _ = @get_or_add(entry.union, () => entry.word) }
  }
}

// Returns a union's word, and calls `store` for it if it's new. There has to be room for it.
pub inline fn Unions.get_or_add(edit self, union: Union, store: fn() -> Word) -> Word {
  var at = @home(union)
  while @entries[at].word != 0 {
    if @entries[at].union == union { return @entries[at].word }
    at = (at + 1) & (@entries.size - 1)
  }

  @entries[at] = Entry { union, word: store() }
  @count += 1
  @entries[at].word
}
