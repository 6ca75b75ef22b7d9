// Remembers the word for each union of lists that has been stored, so that it's only stored once.

import ./answers { Word }
import ./ids { Packed }

// Two or three lists. The first two aren't both empty, so no union is all zeros.
pub data Union { first: Packed = 0, second: Packed = 0, third: Packed = 0 }

// A hash table with linear probing. Unlike a Map, it can be asked to fetch an entry in advance.
pub type Unions { entries: List<Entry> = [], shift: Int = 64, pub readonly count: Size = 0 }
  claim @entries.is_empty() or (16 <= @shift < 64 and @entries.size == 1 << (64 - @shift))
  claim @entries.count(entry => entry.word != 0) <= @count

// It's free if its word is 0, which is the word of the empty list.
type Entry { union: Union = Union {}, word: Word = 0 }

pub fn Unions.new() -> Unions {
  claim every union: Union {
    every word: Word { not result.has(union, word) }
  }

  claim result.count == 0

  Unions {}
}

inline fn Unions.home(self, union: Union) -> Int {
  proved require not @entries.is_empty()
  claim 0 <= result < @entries.size
  claim never panics

  mixed = ((u64(union.first) << 32) | union.second) ^ (u64(union.third) << 16)
  Int(((mixed ^ (mixed >> 29)) *% 0x9e37_79b9_7f4a_7c15) >> @shift)
}

internal inline fn Unions.prefetch(self, union: Union) {
  proved require @has_room_for(0)
  claim never panics

  @entries.prefetch(@home(union))
}

pub spec fn Unions.has_room_for(self, more: Int) -> Bool { @count + more < @entries.size }

pub spec fn Unions.has(self, union: Union, word: Word) -> Bool {
  word != 0 and @entries.has(Entry { union, word })
}

// Makes sure that the table stays at most half full, if this many are added.
internal fn Unions.make_room(edit self, more: Size) {
  proved require more > 0 and @count + more <= 1 << 32
  claim never panics
  claim @has_room_for(more) and @count <= old @count
  claim every union: Union {
    every word: Word {
      if @has(union, word) { (old self).has(union, word) }
    }
  }

  if 2 * (@count + more) <= @entries.size { return }

  bits = (2 * (@count + more)).bit_width()
  before =
    replace(edit self, Unions { entries: List.filled(1 << bits, Entry {}), shift: 64 - bits })
  for i, entry in before.entries {
    invariant @entries.size == 1 << bits
      and @count <= before.entries[..i].count(other => other.word != 0)

    if entry.word != 0 { @add(entry.union, entry.word) }
  }
}

internal inline fn Unions.get(self, union: Union) -> Word? {
  proved require @has_room_for(0)
  claim never panics
  claim if result is some(word) { @has(union, word) }

  entry = @entries[@place_for(union)]
  if entry.word != 0 { entry.word } else { none }
}

// Adds a union that's new. There has to be room for it.
internal fn Unions.add(edit self, union: Union, word: Word) {
  proved require @has_room_for(0)
  claim never panics
  claim @count == old @count + 1 and @entries.size == (old @entries).size
  claim every other: Union {
    every its_word: Word {
      if @has(other, its_word) {
        (old self).has(other, its_word) or (other == union and its_word == word)
      }
    }
  }

  @entries[@place_for(union)] = Entry { union, word }
  @count += 1
}

// Returns the position of a union's entry, or else of the free one where it would go.
inline fn Unions.place_for(self, union: Union) -> Size {
  proved require @has_room_for(0)
  claim never panics
  claim result < @entries.size and (@entries[result].word == 0 or @entries[result].union == union)
  claim terminates

  var at = @home(union)
  spec home = at
  for step in 0..@entries.size {
    invariant at
      == if home + step < @entries.size { home + step } else { home + step - @entries.size }
    invariant every i in 0..@entries.size {
      if home <= i < home + step or i + @entries.size < home + step { @entries[i].word != 0 }
    }

    if @entries[at].word == 0 or @entries[at].union == union { return at }
    prove (at + 1) & (@entries.size - 1) == if at + 1 < @entries.size { at + 1 } else { 0 } by {
      cases @shift
    }

    at = (at + 1) & (@entries.size - 1)
  }

  prove every entry in @entries { entry.word != 0 }
  panic("make_room leaves a free entry")
}
