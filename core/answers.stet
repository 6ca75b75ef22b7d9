// The answers for many points, as one word each.
//
// A word is a packed span. Most are of the index's own table. If the top bit is set, it's of the
// table that the point's part has for the lists that the index doesn't, such as those where
// reserves overlap.

import ./ids { Packed, Span, count_bits, count_mask }
import ./lists { Match }

pub type Word = u32

const own_bit: Word = 1 << 31

// The lists that were made for one part of the points.
pub type OwnLists {
  table: List<Match> = [],
  // Where each list starts and ends, if that couldn't be packed. Its word has a position here in
  // place of a start, and `count_mask` in place of a count.
  unpacked: List<(Size, Size)> = [],
}

pub fn OwnLists.new() -> OwnLists { OwnLists {} }

pub fn OwnLists.add(edit self, list: [Match]) -> Word {
  start = @table.size
  @table.extend(list)
  if ids.pack(start, list.size) is some(packed) { return own_bit | packed }

  @unpacked.push((start, @table.size))
  own_bit | u32((@unpacked.size - 1) << count_bits) | count_mask
}

// Copies in the lists of the index's table that these words name, so that they no longer need it.
pub fn OwnLists.adopt(edit self, shared: [Match], edit words: [Word]) {
  for edit word in words {
    if word & own_bit == 0 { word = @add(Span.unpack(word).of(shared)) }
  }
}

// A word has to have room for two positions in `unpacked` for each point of a part.
pub const max_part_bits = 30 - count_bits

pub type Answers {
  words: List<Word>,
  // Each part has 2^part_bits points.
  part_bits: Size,
  // A copy of the index's table if any word needs it, and then each part's.
  tables: List<List<Match>>,
  unpacked: List<List<(Size, Size)>>,
}

pub fn Answers.new(
  take words: List<Word>,
  part_bits: Size,
  take shared: List<Match>,
  take parts: List<OwnLists>,
) -> Answers {
  var answers = Answers { words, part_bits, tables: [shared], unpacked: [] }
  for part in take parts {
    OwnLists { table, unpacked } = take part
    answers.tables.push(table)
    answers.unpacked.push(unpacked)
  }

  answers
}

pub inline fn Answers.at(self, position: Size) -> [Match] {
  (word, part) = (@words[position], position >> @part_bits)

  // This has no branch, since it would go either way.
  table = @tables[(part + 1) * Int(word >> 31)][..]
  span = Span.unpack(word & ~own_bit)
  if span.count != count_mask { return span.of(table) }

  (start, end) = @unpacked[part][span.start]
  table[start..end]
}
