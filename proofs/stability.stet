// Shows that a word's position depends on which words are accepted, and not on the automaton's
// states.
part of numbering

pub spec fn accept_alike(a: Automaton, b: Automaton) -> Bool {
  a.sound_count == b.sound_count
    and every word: List<Sound> { word.size == 0 or a.accepts(word) == b.accepts(word) }
}

// The most sounds that a list can hold.
const longest = 1 << 48

pub proof fn same_positions(a: Automaton, b: Automaton, word: [Sound]) {
  require accept_alike(a, b) and a.has_sounds(word) and word.size <= longest
  claim position(a, word) == position(b, word)

  same_totals(a, b, word.size - 1)
  same_ranks(a, b, [], word)
}

pub proof fn same_totals(a: Automaton, b: Automaton, length: Int) {
  require accept_alike(a, b) and length <= longest
  claim words_up_to(a, length) == words_up_to(b, length)

  if length > 0 {
    same_totals(a, b, length - 1)
    same_endings(a, b, [], length)
  }
}

proof fn same_ranks(a: Automaton, b: Automaton, start: [Sound], rest: [Sound]) {
  require accept_alike(a, b) and a.has_sounds(start) and a.has_sounds(rest)
  require start.size + rest.size <= longest
  claim rank(a, a.run(0, start), rest) == rank(b, b.run(0, start), rest)
  decreases rest.size

  if rest.size > 0 {
    same_endings_before(a, b, start, rest.size - 1, rest[0])
    one_more_sound(a, 0, start, rest[0], 0)
    one_more_sound(b, 0, start, rest[0], 0)
    same_ranks(a, b, start + [rest[0]], rest[1..])
  }
}

proof fn same_endings(a: Automaton, b: Automaton, start: [Sound], length: Int) {
  require accept_alike(a, b) and a.has_sounds(start)
  require length >= 0 and 1 <= start.size + length <= longest
  claim endings(a, a.run(0, start), length) == endings(b, b.run(0, start), length)
  decreases (length, 0, 0)

  if length > 0 { same_endings_before(a, b, start, length - 1, a.sound_count) }
}

proof fn same_endings_before(a: Automaton, b: Automaton, start: [Sound], length: Int, sound: Int) {
  require accept_alike(a, b) and a.has_sounds(start) and 0 <= sound <= a.sound_count
  require length >= 0 and start.size + length < longest
  claim endings_before(a, a.run(0, start), length, sound)
    == endings_before(b, b.run(0, start), length, sound)
  decreases (length, 1, sound)

  if sound > 0 {
    same_endings_before(a, b, start, length, sound - 1)
    one_more_sound(a, 0, start, sound - 1, 0)
    one_more_sound(b, 0, start, sound - 1, 0)
    same_endings(a, b, start + [sound - 1], length)
  }
}
