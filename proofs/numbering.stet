// Shows that `position` gives each accepted word a number of its own, below the count.
part of numbering

pub proof fn positions_are_distinct(automaton: Automaton, a: [Sound], b: [Sound]) {
  require a.size > 0 and b.size > 0 and automaton.accepts(a) and automaton.accepts(b)
  require position(automaton, a) == position(automaton, b)
  claim a == b

  rank_is_in_range(automaton, 0, a)
  rank_is_in_range(automaton, 0, b)
  ranks_are_distinct(automaton, 0, a, b)
}

pub proof fn positions_are_in_order(automaton: Automaton, a: [Sound], b: [Sound]) {
  require a.size > 0 and b.size > 0 and automaton.accepts(a) and automaton.accepts(b)
  claim (position(automaton, a) < position(automaton, b)) == comes_before(a, b)

  rank_is_in_range(automaton, 0, a)
  if a.size == b.size { ranks_are_in_order(automaton, 0, a, b) }
}

pub proof fn position_is_in_range(automaton: Automaton, word: [Sound], max_sounds: Int) {
  require 1 <= word.size <= max_sounds and automaton.accepts(word)
  claim 0 <= position(automaton, word) < words_up_to(automaton, max_sounds)

  rank_is_in_range(automaton, 0, word)
}

pub proof fn longer_words_come_later(automaton: Automaton, word: [Sound], max_sounds: Int) {
  require 0 <= max_sounds < word.size
  claim position(automaton, word) >= words_up_to(automaton, max_sounds)
}

// The endings that start with one sound all come before those that start with a later one.
proof fn blocks_are_in_order(
  automaton: Automaton,
  state: Int,
  length: Int,
  sound: Int,
  later: Int,
) {
  require 0 <= sound < later
  claim endings_before(automaton, state, length, sound)
      + endings(automaton, automaton.step(state, sound), length)
    <= endings_before(automaton, state, length, later)

  if sound + 1 < later {
    blocks_are_in_order(automaton, state, length, sound, later - 1)
  }
}

proof fn rank_is_in_range(automaton: Automaton, state: Int, word: [Sound]) {
  require automaton.has_sounds(word) and automaton.is_final(automaton.run(state, word))
  claim rank(automaton, state, word) < endings(automaton, state, word.size)

  if word.size > 0 {
    rank_is_in_range(automaton, automaton.step(state, word[0]), word[1..])
    blocks_are_in_order(automaton, state, word.size - 1, word[0], automaton.sound_count)
  }
}

proof fn ranks_are_distinct(automaton: Automaton, state: Int, a: [Sound], b: [Sound]) {
  require automaton.has_sounds(a) and automaton.is_final(automaton.run(state, a))
  require automaton.has_sounds(b) and automaton.is_final(automaton.run(state, b))
  require a.size == b.size and rank(automaton, state, a) == rank(automaton, state, b)
  claim a == b

  if a.size > 0 {
    rank_is_in_range(automaton, automaton.step(state, a[0]), a[1..])
    rank_is_in_range(automaton, automaton.step(state, b[0]), b[1..])
    if a[0] < b[0] {
      blocks_are_in_order(automaton, state, a.size - 1, a[0], b[0])
    }

    if b[0] < a[0] {
      blocks_are_in_order(automaton, state, a.size - 1, b[0], a[0])
    }

    ranks_are_distinct(automaton, automaton.step(state, a[0]), a[1..], b[1..])
  }
}

proof fn ranks_are_in_order(automaton: Automaton, state: Int, a: [Sound], b: [Sound]) {
  require automaton.has_sounds(a) and automaton.is_final(automaton.run(state, a))
  require automaton.has_sounds(b) and automaton.is_final(automaton.run(state, b))
  require a.size == b.size
  claim (rank(automaton, state, a) < rank(automaton, state, b)) == comes_before(a, b)

  if a.size > 0 {
    rank_is_in_range(automaton, automaton.step(state, a[0]), a[1..])
    if a[0] < b[0] {
      blocks_are_in_order(automaton, state, a.size - 1, a[0], b[0])
    }

    if b[0] < a[0] {
      blocks_are_in_order(automaton, state, a.size - 1, b[0], a[0])
    }

    if a[0] == b[0] {
      ranks_are_in_order(automaton, automaton.step(state, a[0]), a[1..], b[1..])
    }
  }
}

// The rank of the first ending of `length` sounds that begins with `start`.
spec fn rank_of_start(automaton: Automaton, state: Int, start: [Sound], length: Int) -> Int {
  if start.size == 0 { return 0 }
  endings_before(automaton, state, length - 1, start[0])
    + rank_of_start(automaton, automaton.step(state, start[0]), start[1..], length - 1)
}

proof fn rank_of_whole(automaton: Automaton, state: Int, word: [Sound]) {
  claim rank_of_start(automaton, state, word, word.size) == rank(automaton, state, word)

  if word.size > 0 {
    rank_of_whole(automaton, automaton.step(state, word[0]), word[1..])
  }
}

proof fn one_more_sound(
  automaton: Automaton,
  state: Int,
  start: [Sound],
  sound: Sound,
  length: Int,
) {
  claim automaton.run(state, start + [sound]) == automaton.step(automaton.run(state, start), sound)
  claim rank_of_start(automaton, state, start + [sound], length)
    == rank_of_start(automaton, state, start, length)
      + endings_before(automaton, automaton.run(state, start), length - start.size - 1, sound)

  if start.size > 0 {
    one_more_sound(automaton, automaton.step(state, start[0]), start[1..], sound, length - 1)
  }
}
