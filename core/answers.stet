// The answers for many points, as one word each. Those for rectangles are kept in the same way.
//
// A word is a packed span. Most are of the index's own table. If the top bit is set, it's of the
// table that the point's batch has for the lists that the index doesn't, such as those where
// reserves overlap.

import ./ids { Span, count_bits, count_mask, max_packed_start }
import ./lists { list_at }
import ./matching { Match }

pub type Word = u32

const own_bit: Word = 1 << 31

// The lists that were made for one batch of the points, with only one copy of each.
pub type OwnLists {
  table: List<Match> = [],
  // Where each list starts and ends, if that couldn't be packed. Its word has a position here in
  // place of a start, and `count_mask` in place of a count.
  unpacked: List<(Size, Size)> = [],
  // Each list's word, by its hash. With the lists as keys, each would be in memory twice.
  words: Map<u64, Word> = Map(),
}
  claim every _, word in @words { is_own(word) and @list(word, []) is not none }

pub fn OwnLists.new() -> OwnLists { OwnLists {} }

// The list that a word stands for, if the index has this table.
pub spec fn OwnLists.list(self, word: Word, shared: [Match]) -> [Match]? {
  opaque

  table = if word >= own_bit { @table } else { shared }
  span = Span.unpack(word % own_bit)
  if span.count != count_mask {
    return if span.start + span.count <= table.size { list_at(table, span) } else { none }
  }

  if word < own_bit or span.start >= @unpacked.size { return none }
  (start, end) = @unpacked[span.start]
  if start <= end <= table.size { table[start..end] } else { none }
}

// Whether each word that stood for a list in `before` still stands for it.
pub spec fn OwnLists.keeps(self, before: OwnLists) -> Bool {
  before.table.is_prefix_of(@table) and before.unpacked.is_prefix_of(@unpacked)
}

// How much of its room is used. Adding a list uses one more at most.
pub spec fn OwnLists.count(self) -> Int { @unpacked.size }

// Whether this many more lists would each get a word, even if none could be packed.
pub spec fn OwnLists.has_room_for(self, more: Int) -> Bool { @count() + more <= max_packed_start }

pub spec fn is_own(word: Word) -> Bool { word >= own_bit }

// Returns a list's word, after storing the list if it's new.
internal fn OwnLists.add(edit self, list: [Match]) -> Word {
  proved require @has_room_for(1)
  claim never panics
  claim is_own(result) and @keeps(old self) and @count() <= (old self).count() + 1
  claim @list(result, []) == list

  key = hash(list)
  if @words.get(key) is some(word) and @stored(word) == list { return word }

  word = @store(list)
  @words.put(key, word)
  word
}

fn hash(list: [Match]) -> u64 {
  var mixed = u64(list.size)
  for found in list {
    both = 2 * u64(found.reserve) + u64(found.is_on_boundary)
    mixed = ((mixed *% 0x9e37_79b9_7f4a_7c15).rotate_left(29)) ^ both
  }

  mixed
}

// Returns the list of a word that `store` gave.
inline fn OwnLists.stored(self, word: Word) -> [Match] {
  claim if is_own(word) and @list(word, []) is some(list) { result == list }

  span = Span.unpack(word - own_bit)
  if span.count != count_mask { return span.of(@table) }

  (start, end) = @unpacked[span.start]
  @table[start..end]
}

inline fn OwnLists.store(edit self, list: [Match]) -> Word {
  start = @table.size
  @table.extend(list)
  if ids.pack(start, list.size) is some(packed) { return own_bit + packed }

  @unpacked.push((start, @table.size))
  u32(Int(own_bit) + ((@unpacked.size - 1) << count_bits) + count_mask)
}

// Copies in the lists of the index's table that these words name, so that they no longer need it.
internal fn OwnLists.adopt(edit self, shared: [Match], edit words: [Word]) {
  proved require @has_room_for(words.size)
    and every word in words { @list(word, shared) is not none }
  claim never panics
  claim every i in 0..words.size {
    if (old self).list((old words)[i], shared) is some(list) { @list(words[i], []) == list }
  }

  for i in 0..words.size {
    invariant @keeps(old self)
      and @count() <= (old self).count() + i
      and every k in i..words.size { words[k] == (old words)[k] }
    invariant every k in 0..i {
      if (old self).list((old words)[k], shared) is some(list) { @list(words[k], []) == list }
    }

    if words[i] < own_bit { words[i] = @add(Span.unpack(words[i]).of(shared)) }
  }
}

// A batch's OwnLists needs room for three lists a point: two from the stages, and one from `adopt`.
// So a batch has at most a quarter as many points as that has room for.
pub const max_batch_size = max_packed_start / 4
pub const max_batch_bits = max_batch_size.trailing_zeros()

pub type Answers {
  words: List<Word>,
  // Each batch has 2^batch_bits points.
  batch_bits: Size,
  // A copy of the index's table if any word needs it, and then each batch's.
  tables: List<List<Match>>,
  unpacked: List<List<(Size, Size)>>,
}
  claim every position in 0..@words.size { @list(position) is not none }

internal fn Answers.new(
  take words: List<Word>,
  batch_bits: Size,
  take shared: List<Match>,
  take batches: List<OwnLists>,
) -> Answers {
  proved require batch_bits <= max_batch_bits
  proved require every i, word in words {
    i >> batch_bits < batches.size and batches[i >> batch_bits].list(word, shared) is not none
  }

  claim result.size() == words.size
  claim every i, word in words {
    result.list(i) == batches[i >> batch_bits].list(word, shared)
  }

  spec (given, table_0) = (batches, shared)
  var tables: List<List<Match>> = [shared], all_unpacked = List<List<(Size, Size)>>()
  for i, batch in take batches {
    invariant tables.size == i + 1 and all_unpacked.size == i and tables[0] == table_0

    OwnLists { table, unpacked, .. } = take batch
    tables.push(table)
    all_unpacked.push(unpacked)
  }

  Answers { words, batch_bits, tables, unpacked: all_unpacked }
}

pub fn Answers.size(self) -> Size { @words.size }

// The list of the point at a position.
pub spec fn Answers.list(self, position: Int) -> [Match]? {
  if position < 0 or position >= @words.size or @batch_bits > max_batch_bits { return none }
  batch = position >> @batch_bits
  if batch + 1 >= @tables.size or batch >= @unpacked.size { return none }
  OwnLists { table: @tables[batch + 1], unpacked: @unpacked[batch] }.list(
    @words[position],
    @tables[0],
  )
}

pub inline fn Answers.at(self, position: Size) -> [Match] {
  require position < @size()
  claim never panics
  claim if @list(position) is some(list) { result == list }

  proof {
    at = position >> @batch_bits
    unfold OwnLists { table: @tables[at + 1], unpacked: @unpacked[at] }.list(
      @words[position],
      @tables[0],
    )
  }

  (word, batch) = (@words[position], position >> @batch_bits)

  // This has no branch, since it would go either way.
  table = @tables[(batch + 1) * Int(word >> 31)][..]
  span = Span.unpack(word & ~own_bit)
  if span.count != count_mask { return span.of(table) }

  (start, end) = @unpacked[batch][span.start]
  table[start..end]
}
