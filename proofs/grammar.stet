// Shows that the division that's kept for each start of a word has the fewest syllables, and
// among those the longest last one.
part of grammar

spec fn Grammar.is_division(self, division: Division?, word: [Sound], end: Int) -> Bool {
  found = division else return not @divides(word, end)
  @divides(word, end)
    and found.syllables <= end
    and (end == 0
      or (@divides(word, found.last_start) and any shape in @shapes {
        shape.slots.size == end - found.last_start and shape.ends_at(word, end)
      }))
}

// `shorter` has the divisions of the starts before `end`.
spec fn Grammar.is_best(
  self,
  division: Division?,
  word: [Sound],
  end: Int,
  shorter: [Division?],
) -> Bool {
  if end == 0 { return division is some(found) and found.syllables == 0 }
  (if division is some(found) { found.follows(shorter) })
    and every shape in @shapes { shape.is_no_better(division, word, shorter) }
}

spec fn Division.follows(self, shorter: [Division?]) -> Bool {
  @last_start < shorter.size
    and shorter[@last_start] is some(before)
    and @syllables == before.syllables + 1
}

// Whether ending in a syllable of this shape would take more syllables than `best` does, or as many
// with a last one that's no longer.
spec fn Shape.is_no_better(self, best: Division?, word: [Sound], shorter: [Division?]) -> Bool {
  if @ends_at(word, shorter.size) and shorter[shorter.size - @slots.size] is some(before) {
    best is some(found)
      and found.syllables <= before.syllables + 1
      and (found.syllables <= before.syllables or found.last_start <= shorter.size - @slots.size)
  } else {
    true
  }
}

spec fn Grammar.are_best(self, divisions: [Division?], word: [Sound]) -> Bool {
  divisions.size == word.size + 1
    and every end, division in divisions { @is_best(division, word, end, divisions[..end]) }
}

proof fn none_is_shorter(grammar: Grammar, word: [Sound], divisions: [Division?]) {
  require grammar.are_best(divisions, word)
  claim if divisions[word.size] is some(whole) { grammar.has_fewest(whole.syllables, word) }

  prove every other: List<List<Sound>> {
    if grammar.is_breakdown(other, word) {
      divisions[word.size] is some(whole) and whole.syllables <= other.size
    }
  } by {
    is_not_shorter(grammar, word, divisions, other, word.size)
  }
}

proof fn is_not_shorter(
  grammar: Grammar,
  word: [Sound],
  divisions: [Division?],
  other: [List<Sound>],
  end: Int,
) {
  require grammar.are_best(divisions, word)
  require 0 <= end <= word.size and grammar.is_breakdown(other, word[..end])
  claim divisions[end] is some(best) and best.syllables <= other.size
  decreases other.size

  if other.last() is some(last) {
    rest = other[..other.size - 1]
    start = end - last.size
    is_not_shorter(grammar, word, divisions, rest, start)
  }
}

proof fn last_is_longest(
  grammar: Grammar,
  word: [Sound],
  divisions: [Division?],
  other: [List<Sound>],
  end: Int,
) {
  require grammar.are_best(divisions, word)
  require 0 <= end <= word.size and grammar.is_breakdown(other, word[..end])
  claim if divisions[end] is some(best)
      and best.syllables == other.size
      and other.last() is some(last) {
    last.size <= end - best.last_start
  }

  if other.last() is some(last) {
    is_not_shorter(grammar, word, divisions, other[..other.size - 1], end - last.size)
  }
}

proof fn one_more_is_longest(
  grammar: Grammar,
  word: [Sound],
  divisions: [Division?],
  ends: [List<Sound>],
  syllable: List<Sound>,
  end: Int,
  count: Int,
) {
  require grammar.are_best(divisions, word) and 0 < end <= word.size
  require grammar.is_breakdown(ends, word[end..]) and grammar.has_longest_ends(ends, count, word)
  require divisions[end] is some(best)
    and best.syllables + ends.size == count
    and syllable.size == end - best.last_start
  claim grammar.has_longest_ends([syllable] + ends, count, word)

  left = count - ends.size
  prove every other: List<List<Sound>> {
    if grammar.is_breakdown(other, word) and other.size == count {
      ends_no_shorter([syllable] + ends, other[left - 1..])
    }
  } by {
    if grammar.is_breakdown(other, word) and other.size == count {
      if other[left..] == ends {
        last_is_longest(grammar, word, divisions, other[..left], end)
      }
    }
  }
}
