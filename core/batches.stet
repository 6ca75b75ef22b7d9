// Divides a job of tagging among the cores, whatever its observations are.

import parallel
import ./answers { Answers, OwnLists, Word, max_batch_bits, max_batch_size }
import ./matching { Match }

// How one kind of observation is tagged.
internal trait Tagger {
  type Observation: Plain

  spec is_answer(self, list: [Match], observation: Self.Observation) -> Bool

  // The lists that any batch's words may stand for, besides its own. The answers keep a copy.
  shared_table(self) -> [Match]
    claim never panics

  // Sets the word of each observation, and returns the lists that it made for them.
  tag_batch(self, observations: [Self.Observation], edit words: [Word]) -> OwnLists
    require words.size == observations.size <= max_batch_size
    claim never panics
    claim every i, observation in observations { is_final_tag(words[i], result, self, observation) }
}

// Whether a word stands for an observation's answer, given the table that the tags will keep.
spec fn is_final_tag<T: Tagger>(
  word: Word,
  own: OwnLists,
  tagger: T,
  observation: T.Observation,
) -> Bool {
  opaque

  own.list(word, tagger.shared_table()) is some(list) and tagger.is_answer(list, observation)
}

internal fn tag_all<T: Tagger>(tagger: T, observations: [T.Observation]) -> Answers {
  claim never panics
  claim result.size() == observations.size
  claim every i, observation in observations {
    result.list(i) is some(list) and tagger.is_answer(list, observation)
  }

  (batch_bits, starts) = divide(observations.size)
  var words = List.filled(observations.size, Word(0))
  spec var made: List<OwnLists> = []
  batches = parallel.map_parts(edit words, starts, (batch, edit batch_words) => {
    invariant made.size == batch

    // Each word of the earlier batches stands for its answer, in its own batch's lists.
    invariant every i in 0..starts[batch] {
      i >> batch_bits < batch
        and is_final_tag(words[i], made[i >> batch_bits], tagger, observations[i])
    }

    own = tagger.tag_batch(observations[starts[batch]..starts[batch + 1]], edit batch_words)
    spec made = made + [own]

    own
  })

  // These keep the proof quick and steady.
  proof {
    prove batches == made
    prove every i, observation in observations {
      i >> batch_bits < batches.size
        and batches[i >> batch_bits].list(words[i], tagger.shared_table()) is some(list)
        and tagger.is_answer(list, observation)
    } by {
      unfold is_final_tag(words[i], made[i >> batch_bits], tagger, observation)
    }
  }

  Answers(words, batch_bits, tagger.shared_table(), batches)
}

// There are enough batches to keep the cores evenly busy. More would each store the same unions
// again.
const batch_count = 16
const min_batch_bits = 12

// Divides some observations into batches of 2^n each. Returns n, and where the batches start and
// end.
fn divide(count: Size) -> (Size, List<Int>) {
  claim result.0 <= max_batch_bits and result.1.first() == 0 and result.1.last() == count
  claim every batch in 0..result.1.size - 1 {
    (start, end) = (result.1[batch], result.1[batch + 1])
    0 <= start <= end <= min(start + max_batch_size, count)
      and every i in start..end { i >> result.0 == batch }
  }

  bits = (count / batch_count / 2).bit_width().clamp(min_batch_bits, max_batch_bits)
  (bits, List.filled_by(count.ceil_div(1 << bits) + 1, batch => min(batch << bits, count)))
}
