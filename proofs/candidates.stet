// Shows that the search finds every candidate, and nothing else.
part of candidates

// States.

spec fn Search.are_states(self, states: Set<Size>) -> Bool {
  every state in states { state < @rules.states.size }
}

spec fn Search.leads(self, states: Set<Size>, piece: Piece, reached: [Set<Size>]) -> Bool {
  piece.end < reached.size
    and every state in states { reached[piece.end].has(@rules.step(state, piece.sound)) }
}

// Whether the pieces that start before `end` only lead to states that are listed.
spec fn Search.are_reached(self, reached: [Set<Size>], end: Int) -> Bool {
  end <= @typed.letters.size
    and reached.size == @typed.letters.size + 1
    and reached[0].has(0)
    and (every states in reached { @are_states(states) })
    and every at in 0..end {
      every piece in @typed.starting[at] { @leads(reached[at], piece, reached) }
    }
}

// Endings.

// Whether the sounds are spelled as the letters from `at` on, and lead from `state` to an end.
spec fn Search.finishes(self, at: Int, state: Int, sounds: [Sound]) -> Bool {
  @typed.spell_from(at, sounds) and @rules.is_final(@rules.run(state, sounds))
}

spec fn lists_head(endings: [Ending], head: [u8]) -> Bool {
  any ending in endings { ending.head == head }
}

spec fn Search.are_true(self, at: Int, state: Int, endings: [Ending]) -> Bool {
  every ending in endings {
    @finishes(at, state, ending.sounds) and ending.head == @typed.head_of(ending.sounds)
  }
}

spec fn Search.are_endings(self, at: Int, state: Int, endings: [Ending]) -> Bool {
  @are_true(at, state, endings) and every sounds: List<Sound> {
    if @finishes(at, state, sounds) { lists_head(endings, @typed.head_of(sounds)) }
  }
}

// Whether `found` has the head of the piece and each rest that it can come before.
spec fn Search.extends(self, piece: Piece, rests: [Ending], found: [Ending]) -> Bool {
  every rest in rests {
    if @typed.can_precede(piece, rest.head) {
      lists_head(found, @typed.head_with(piece, rest.head))
    }
  }
}

// Whether the table has the state that each piece from here leads to.
spec fn Search.goes_on(self, table: [Endings], at: Int, state: Int) -> Bool {
  0 <= at <= @typed.letters.size
    and 0 <= state < @rules.states.size
    and (at == @typed.letters.size or every piece in @typed.starting[at] {
      at < piece.end < table.size and table[piece.end].has(@rules.step(state, piece.sound))
    })
}

spec fn Search.is_filled_from(self, table: [Endings], start: Int) -> Bool {
  0 <= start and table.size == @typed.letters.size + 1 and every at in start..table.size {
    every state, endings in table[at] {
      @goes_on(table, at, state) and @are_endings(at, state, endings)
    }
  }
}

proof fn ending_grows(search: Search, at: Int, state: Int, piece: Piece, rest: Ending) {
  spec typed = search.typed
  spec sounds = [piece.sound] + rest.sounds

  require typed.is_at(at, piece) and typed.can_precede(piece, rest.head)
  require search.finishes(piece.end, search.rules.step(state, piece.sound), rest.sounds)
  require rest.head == typed.head_of(rest.sounds)

  claim search.finishes(at, state, sounds) and typed.starts(piece, sounds)
  claim typed.head_of(sounds) == typed.head_with(piece, rest.head)

  pieces.head_decides(typed, piece, typed.alphabet.spelled(rest.sounds))
  pieces.piece_then_rest(typed, at, piece, sounds)
}

proof fn no_ending_is_lost(search: Search, later: [Endings], at: Int, state: Int, found: [Ending]) {
  spec typed = search.typed

  require at < typed.letters.size and search.goes_on(later, at, state)
  require search.is_filled_from(later, at + 1)
  require every piece in typed.starting[at] {
    search.extends(piece, later[piece.end][search.rules.step(state, piece.sound)], found)
  }

  claim every sounds: List<Sound> {
    if search.finishes(at, state, sounds) { lists_head(found, typed.head_of(sounds)) }
  } by {
    pieces.splits(typed, at, sounds)
  }
}

// Following the candidates.

spec fn Search.is_candidate(self, word: [Sound]) -> Bool {
  is_candidate(@typed.alphabet, @rules, @typed.keys(), word)
}

// Whether each of its endings makes a candidate, which is spelled as `text` and then that ending.
spec fn Search.is_real(self, progress: Progress) -> Bool {
  progress.endings.size > 0
    and progress.at <= @typed.letters.size
    and is_utf8(progress.text)
    and caseless(progress.text) == @typed.keys()[..progress.at]
    and @typed.alphabet.has_sounds(progress.start)
    and progress.state == @rules.run(0, progress.start)
    and @are_true(progress.at, progress.state, progress.endings)
    and every ending in progress.endings {
      @typed.alphabet.spelled(progress.start + ending.sounds)
        == progress.text + @typed.alphabet.spelled(ending.sounds)
    }
}

spec fn Search.has(self, progress: Progress, word: [Sound]) -> Bool {
  progress.start.is_prefix_of(word)
    and @finishes(progress.at, progress.state, word[progress.start.size..])
    and lists_head(progress.endings, @typed.head_of(word[progress.start.size..]))
}

spec fn Search.has_all(self, progress: Progress) -> Bool {
  every word: List<Sound> {
    if @is_candidate(word) { @has(progress, word) }
  }
}

spec fn Search.continues(self, progress: Progress, piece: Piece, rest: Ending) -> Bool {
  @typed.can_precede(piece, rest.head)
    and lists_head(progress.endings, @typed.head_with(piece, rest.head))
}

spec fn Search.is_after(self, progress: Progress, piece: Piece, next: Progress) -> Bool {
  next.at == piece.end
    and next.state == @rules.step(progress.state, piece.sound)
    and next.start == progress.start + [piece.sound]
    and next.text == progress.text + @typed.alphabet.piece(piece.sound, piece.is_separated)
    and every rest in next.endings { @continues(progress, piece, rest) }
}

spec fn Search.is_next(self, progress: Progress, piece: Piece, next: Progress) -> Bool {
  @is_after(progress, piece, next) and @is_real(next)
}

// Whether `next` has each word of `progress` that goes on with the piece.
spec fn Search.passes_on(self, progress: Progress, piece: Piece, next: Progress?) -> Bool {
  every word: List<Sound> {
    if @has(progress, word) and @typed.starts(piece, word[progress.start.size..]) {
      next is some(after) and @has(after, word)
    }
  }
}

proof fn none_is_lost(
  search: Search,
  progress: Progress,
  piece: Piece,
  rests: [Ending],
  next: Progress,
) {
  require search.typed.is_at(progress.at, piece) and search.is_after(progress, piece, next)
  require search.are_endings(next.at, next.state, rests)
  require every rest in rests {
    if search.continues(progress, piece, rest) { next.endings.has(rest) }
  }

  claim search.passes_on(progress, piece, next)

  prove every word: List<Sound> {
    if search.has(progress, word) and search.typed.starts(piece, word[progress.start.size..]) {
      search.has(next, word)
    }
  } by {
    sounds = word[progress.start.size..]
    pieces.piece_then_rest(search.typed, progress.at, piece, sounds)
  }
}

proof fn runs_on_from(rules: Automaton, state: Int, start: [Sound], rest: [Sound]) {
  claim rules.run(state, start + rest) == rules.run(rules.run(state, start), rest)
  decreases start.size

  if start.size > 0 {
    runs_on_from(rules, rules.step(state, start[0]), start[1..], rest)
  }
}

proof fn next_is_real(search: Search, progress: Progress, piece: Piece, next: Progress) {
  spec letters = search.typed.alphabet

  require search.is_real(progress) and search.typed.is_at(progress.at, piece)
  require search.is_after(progress, piece, next) and next.endings.size > 0
  require search.are_true(next.at, next.state, next.endings)

  claim search.is_real(next)

  runs_on_from(search.rules, 0, progress.start, [piece.sound])
  utf8_join(progress.text, letters.piece(piece.sound, piece.is_separated))
  prove every rest in next.endings {
    letters.spelled(next.start + rest.sounds) == next.text + letters.spelled(rest.sounds)
  } by {
    sounds = [piece.sound] + rest.sounds
    ending_grows(search, progress.at, progress.state, piece, rest)
    prove next.start + rest.sounds == progress.start + sounds
    prove every like in progress.endings {
      if like.head == search.typed.head_of(sounds) {
        letters.spelled(progress.start + sounds) == progress.text + letters.spelled(sounds)
      }
    } by {
      alphabet.same_heads(letters, letters.spelled(like.sounds), letters.spelled(sounds))
      alphabet.starts_alike(letters, progress.start, progress.text, like.sounds, sounds)
    }
  }
}

proof fn makes_a_candidate(search: Search, progress: Progress) {
  require search.is_real(progress)

  spec rest = progress.endings[0].sounds
  spec word = progress.start + rest

  claim search.is_candidate(word)
    and search.has(progress, word)
    and word.size <= search.typed.letters.size

  runs_on_from(search.rules, 0, progress.start, rest)
  casing.typing_is_longer(search.typed.alphabet, word)
}

proof fn has_a_way(search: Search, progress: Progress, way: Progress?) {
  require search.is_real(progress)
    and search.has_all(progress)
    and progress.at < search.typed.letters.size
  require every piece in search.typed.starting[progress.at] {
    search.passes_on(progress, piece, way)
  }

  claim way is some(next) and search.has_all(next)

  makes_a_candidate(search, progress)
  prove every word: List<Sound> {
    if search.is_candidate(word) { way is some(after) and search.has(after, word) }
  } by {
    pieces.splits(search.typed, progress.at, word[progress.start.size..])
  }
}

proof fn ways_part(
  search: Search,
  progress: Progress,
  piece: Piece,
  next: Progress,
  other_piece: Piece,
  other: Progress,
) {
  require search.is_real(progress)
    and search.has_all(progress)
    and search.typed.is_at(progress.at, piece)
    and search.typed.is_at(progress.at, other_piece)
  require search.is_next(progress, piece, next) and search.is_next(progress, other_piece, other)
  require piece.sound != other_piece.sound or piece.is_separated != other_piece.is_separated
  claim part_after(search.typed.alphabet, search.rules, search.typed.keys(), progress.text)

  makes_a_candidate(search, next)
  makes_a_candidate(search, other)
  a = next.start + next.endings[0].sounds
  b = other.start + other.endings[0].sounds
  index = progress.start.size
  ending_grows(search, progress.at, progress.state, piece, next.endings[0])
  pieces.head_decides(
    search.typed,
    other_piece,
    search.typed.alphabet.spelled(other.endings[0].sounds),
  )
  prove a[..index] == progress.start and a[index..] == [piece.sound] + next.endings[0].sounds
  prove a[index + 1..] == next.endings[0].sounds and b[index + 1..] == other.endings[0].sounds
  prove search.typed.alphabet.differ_at(a, b, index)
  prove search.typed.alphabet.spelled(a)
    == progress.text + search.typed.alphabet.spelled(a[index..])
}

proof fn ends_with_one(search: Search, progress: Progress) {
  require search.is_real(progress)
    and search.has_all(progress)
    and progress.at == search.typed.letters.size
  claim search.typed.alphabet.parsed(progress.text) is some(only) and only == progress.start
  claim search.is_candidate(progress.start)
  claim every word: List<Sound> {
    if search.is_candidate(word) { word == progress.start }
  } by {
    casing.typing_is_longer(search.typed.alphabet, word[progress.start.size..])
  }

  makes_a_candidate(search, progress)
  alphabet.reads_back(search.typed.alphabet, progress.start)
}
