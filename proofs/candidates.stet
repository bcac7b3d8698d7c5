// Shows that the search finds every candidate, and nothing else.
part of candidates

spec fn Search.keys(self) -> [Int] { keys(@letters) }

// Pieces.

spec fn Search.fits(self, at: Int, sound: Sound, is_separated: Bool) -> Bool {
  0 <= at <= @letters.size
    and caseless(@alphabet.piece(sound, is_separated)).is_prefix_of(@keys()[at..])
}

spec fn Search.is_piece(self, at: Int, piece: Piece) -> Bool {
  piece.sound < @alphabet.spellings.size
    and 0 <= at < piece.end <= @letters.size
    and caseless(@alphabet.piece(piece.sound, piece.is_separated)) == @keys()[at..piece.end]
}

spec fn lists(pieces: [Piece], sound: Int, is_separated: Bool) -> Bool {
  any piece in pieces { piece.sound == sound and piece.is_separated == is_separated }
}

// Whether these are the pieces that fit at `at`, each once, for the sounds before `end`.
spec fn Search.are_pieces_before(self, end: Size, at: Int, pieces: [Piece]) -> Bool {
  (every index, piece in pieces {
    @is_piece(at, piece) and piece.sound < end and every earlier in 0..index {
      pieces[earlier].sound != piece.sound or pieces[earlier].is_separated != piece.is_separated
    }
  })
    and every sound in 0..end {
      (if @fits(at, sound, false) { lists(pieces, sound, false) })
        and (if @fits(at, sound, true) { lists(pieces, sound, true) })
    }
}

spec fn Search.are_pieces(self, at: Int, pieces: [Piece]) -> Bool {
  @are_pieces_before(@alphabet.spellings.size, at, pieces) and every word: List<Sound> {
    if at < @letters.size and 0 <= at and is_typing_of(@alphabet, word, @keys()[at..]) {
      any piece in pieces { @starts(piece, word) }
    }
  }
}

spec fn Search.are_all_pieces(self, pieces: [List<Piece>]) -> Bool {
  pieces.size == @letters.size and every at, starting in pieces { @are_pieces(at, starting) }
}

spec fn Search.starts(self, piece: Piece, word: [Sound]) -> Bool {
  word.size > 0
    and word[0] == piece.sound
    and @alphabet.needs_separator(piece.sound, @alphabet.spelled(word[1..])) == piece.is_separated
}

proof fn some_piece_starts(search: Search, at: Int, pieces: [Piece], word: [Sound]) {
  require search.are_pieces_before(search.alphabet.spellings.size, at, pieces)
  require 0 <= at < search.letters.size and is_typing_of(search.alphabet, word, search.keys()[at..])
  claim any piece in pieces { search.starts(piece, word) }
}

// States.

spec fn Search.are_states(self, states: Set<Size>) -> Bool {
  every state in states { state < @rules.states.size }
}

spec fn Search.leads(self, states: Set<Size>, piece: Piece, reached: [Set<Size>]) -> Bool {
  piece.end < reached.size
    and every state in states { reached[piece.end].has(@rules.step(state, piece.sound)) }
}

// Whether the pieces that start before `end` only lead to states that are listed.
spec fn Search.are_reached(self, pieces: [List<Piece>], reached: [Set<Size>], end: Int) -> Bool {
  end <= pieces.size
    and reached.size == pieces.size + 1
    and reached[0].has(0)
    and (every states in reached { @are_states(states) })
    and every at in 0..end {
      every piece in pieces[at] { @leads(reached[at], piece, reached) }
    }
}

// Endings.

// Whether the sounds are spelled as the letters from `at` on, and lead from `state` to an end.
spec fn Search.finishes(self, at: Int, state: Int, sounds: [Sound]) -> Bool {
  0 <= at <= @letters.size
    and is_typing_of(@alphabet, sounds, @keys()[at..])
    and @rules.is_final(@rules.run(state, sounds))
}

spec fn Search.has_own_head(self, ending: Ending) -> Bool {
  @alphabet.is_head_of(ending.head, @alphabet.spelled(ending.sounds))
}

spec fn Search.are_true(self, at: Int, state: Int, endings: [Ending]) -> Bool {
  every ending in endings {
    @finishes(at, state, ending.sounds) and @has_own_head(ending)
  }
}

spec fn Search.has_like(self, endings: [Ending], sounds: [Sound]) -> Bool {
  any ending in endings { @alphabet.is_head_of(ending.head, @alphabet.spelled(sounds)) }
}

spec fn Search.are_endings(self, at: Int, state: Int, endings: [Ending]) -> Bool {
  @are_true(at, state, endings) and every sounds: List<Sound> {
    if @finishes(at, state, sounds) { @has_like(endings, sounds) }
  }
}

spec fn Search.covers_start(self, at: Int, state: Int, piece: Piece, endings: [Ending]) -> Bool {
  every sounds: List<Sound> {
    if @finishes(at, state, sounds) and @starts(piece, sounds) { @has_like(endings, sounds) }
  }
}

// Whether the table has the state that each piece from here leads to.
spec fn Search.goes_on(self, pieces: [List<Piece>], table: [Endings], at: Int, state: Int) -> Bool {
  0 <= at <= pieces.size
    and 0 <= state < @rules.states.size
    and (at == pieces.size or every piece in pieces[at] {
      at < piece.end < table.size and table[piece.end].has(@rules.step(state, piece.sound))
    })
}

spec fn Search.is_filled_from(self, pieces: [List<Piece>], table: [Endings], start: Int) -> Bool {
  0 <= start and table.size == @letters.size + 1 and every at in start..table.size {
    every state, endings in table[at] {
      @goes_on(pieces, table, at, state) and @are_endings(at, state, endings)
    }
  }
}

spec fn Search.can_precede(self, piece: Piece, rest: Ending) -> Bool {
  @alphabet.needs_separator(piece.sound, @alphabet.spelled(rest.sounds)) == piece.is_separated
}

proof fn only_nothing_is_left(search: Search, state: Int) {
  claim every sounds: List<Sound> {
    if search.finishes(search.letters.size, state, sounds) { sounds.size == 0 }
  } by {
    casing.typing_is_longer(search.alphabet, sounds)
  }
}

proof fn head_decides(search: Search, piece: Piece, rest: Ending) {
  spec letters = search.alphabet
  spec text = letters.piece(piece.sound, piece.is_separated)

  require piece.sound < letters.spellings.size and search.has_own_head(rest)

  claim search.can_precede(piece, rest)
    == (letters.needs_separator(piece.sound, rest.head) == piece.is_separated)
  claim if search.can_precede(piece, rest) {
    letters.begin_alike(text + rest.head, letters.spelled([piece.sound] + rest.sounds))
  }

  alphabet.need_alike(letters, piece.sound, rest.head, letters.spelled(rest.sounds))
  alphabet.still_alike(letters, text, rest.head, letters.spelled(rest.sounds))
}

proof fn ending_grows(search: Search, at: Int, state: Int, piece: Piece, rest: [Sound]) {
  spec letters = search.alphabet
  spec text = letters.piece(piece.sound, piece.is_separated)

  require search.is_piece(at, piece)
  require letters.needs_separator(piece.sound, letters.spelled(rest)) == piece.is_separated

  claim letters.spelled([piece.sound] + rest) == text + letters.spelled(rest)
  claim search.finishes(at, state, [piece.sound] + rest)
    == search.finishes(piece.end, search.rules.step(state, piece.sound), rest)

  alphabet.piece_is_utf8(letters, piece.sound, piece.is_separated)
  casing.caseless_join(text, letters.spelled(rest))
}

// An ending that starts with the piece is like that piece and then any ending that's like its rest.
proof fn rest_is_like(
  search: Search,
  at: Int,
  state: Int,
  piece: Piece,
  sounds: [Sound],
  rest: Ending,
) {
  spec letters = search.alphabet

  require search.is_piece(at, piece) and search.starts(piece, sounds) and search.has_own_head(rest)
  require letters.is_head_of(rest.head, letters.spelled(sounds[1..]))

  claim search.can_precede(piece, rest)
  claim letters.begin_alike(letters.spelled([piece.sound] + rest.sounds), letters.spelled(sounds))

  a = letters.spelled(rest.sounds)
  b = letters.spelled(sounds[1..])
  alphabet.need_alike(letters, piece.sound, a, b)
  alphabet.still_alike(letters, letters.piece(piece.sound, piece.is_separated), a, b)
}

proof fn rest_finishes(search: Search, at: Int, state: Int, piece: Piece, sounds: [Sound]) {
  require search.is_piece(at, piece) and search.starts(piece, sounds)
  require search.finishes(at, state, sounds)
  claim search.finishes(piece.end, search.rules.step(state, piece.sound), sounds[1..])
}

proof fn start_is_covered(
  search: Search,
  at: Int,
  state: Int,
  piece: Piece,
  rests: [Ending],
  found: [Ending],
) {
  require search.is_piece(at, piece)
  require search.are_endings(piece.end, search.rules.step(state, piece.sound), rests)
  require every rest in rests {
    if search.can_precede(piece, rest) { search.has_like(found, [piece.sound] + rest.sounds) }
  }

  claim search.covers_start(at, state, piece, found)

  prove every sounds: List<Sound> {
    if search.finishes(at, state, sounds) and search.starts(piece, sounds) {
      search.has_like(found, sounds)
    }
  } by {
    rest_finishes(search, at, state, piece, sounds)
    prove every rest in rests {
      if search.alphabet.is_head_of(rest.head, search.alphabet.spelled(sounds[1..])) {
        search.has_like(found, sounds)
      }
    } by {
      rest_is_like(search, at, state, piece, sounds, rest)
    }
  }
}

// Following the candidates.

spec fn Search.is_candidate(self, word: [Sound]) -> Bool {
  is_candidate(@alphabet, @rules, @keys(), word)
}

// Whether each of its endings makes a candidate, which is spelled as `text` and then that ending.
spec fn Search.is_real(self, progress: Progress) -> Bool {
  progress.endings.size > 0
    and progress.at <= @letters.size
    and is_utf8(progress.text)
    and caseless(progress.text) == @keys()[..progress.at]
    and @alphabet.has_sounds(progress.start)
    and progress.state == @rules.run(0, progress.start)
    and @are_true(progress.at, progress.state, progress.endings)
    and every ending in progress.endings {
      @alphabet.spelled(progress.start + ending.sounds)
        == progress.text + @alphabet.spelled(ending.sounds)
    }
}

spec fn Search.has(self, progress: Progress, word: [Sound]) -> Bool {
  progress.start.is_prefix_of(word)
    and @finishes(progress.at, progress.state, word[progress.start.size..])
    and @has_like(progress.endings, word[progress.start.size..])
}

spec fn Search.has_all(self, progress: Progress) -> Bool {
  every word: List<Sound> {
    if @is_candidate(word) { @has(progress, word) }
  }
}

spec fn Search.continues(self, progress: Progress, piece: Piece, rest: Ending) -> Bool {
  @can_precede(piece, rest) and @has_like(progress.endings, [piece.sound] + rest.sounds)
}

spec fn Search.is_after(self, progress: Progress, piece: Piece, next: Progress) -> Bool {
  next.at == piece.end
    and next.state == @rules.step(progress.state, piece.sound)
    and next.start == progress.start + [piece.sound]
    and next.text == progress.text + @alphabet.piece(piece.sound, piece.is_separated)
    and every rest in next.endings { @continues(progress, piece, rest) }
}

spec fn Search.is_next(self, progress: Progress, piece: Piece, next: Progress) -> Bool {
  @is_after(progress, piece, next) and @is_real(next)
}

// Whether `next` has each word of `progress` that goes on with the piece.
spec fn Search.passes_on(self, progress: Progress, piece: Piece, next: Progress?) -> Bool {
  every word: List<Sound> {
    if @has(progress, word) and @starts(piece, word[progress.start.size..]) {
      next is some(after) and @has(after, word)
    }
  }
}

proof fn heads_agree(search: Search, endings: [Ending], ending: Ending) {
  require search.has_own_head(ending)
  claim search.has_like(endings, ending.sounds)
    == any other in endings { other.head == ending.head }
}

proof fn none_is_lost(
  search: Search,
  progress: Progress,
  piece: Piece,
  rests: [Ending],
  next: Progress,
) {
  require search.is_piece(progress.at, piece) and search.is_after(progress, piece, next)
  require search.are_endings(next.at, next.state, rests)
  require every rest in rests {
    if search.continues(progress, piece, rest) { next.endings.has(rest) }
  }

  claim search.passes_on(progress, piece, next)

  prove every word: List<Sound> {
    if search.has(progress, word) and search.starts(piece, word[progress.start.size..]) {
      search.has(next, word)
    }
  } by {
    sounds = word[progress.start.size..]
    rest_finishes(search, progress.at, progress.state, piece, sounds)
    prove every rest in rests {
      if search.alphabet.is_head_of(rest.head, search.alphabet.spelled(sounds[1..])) {
        search.continues(progress, piece, rest)
      }
    } by {
      rest_is_like(search, progress.at, progress.state, piece, sounds, rest)
    }
  }
}

proof fn runs_on_from(rules: Automaton, state: Int, start: [Sound], rest: [Sound]) {
  claim rules.run(state, start + rest) == rules.run(rules.run(state, start), rest)
  decreases start.size

  if start.size > 0 {
    runs_on_from(rules, rules.step(state, start[0]), start[1..], rest)
  }
}

proof fn next_is_real(search: Search, progress: Progress, piece: Piece, next: Progress) {
  spec letters = search.alphabet

  require search.is_real(progress) and search.is_piece(progress.at, piece)
  require search.is_after(progress, piece, next) and next.endings.size > 0
  require search.are_true(next.at, next.state, next.endings)

  claim search.is_real(next)

  runs_on_from(search.rules, 0, progress.start, [piece.sound])
  utf8_join(progress.text, letters.piece(piece.sound, piece.is_separated))
  prove every rest in next.endings {
    letters.spelled(next.start + rest.sounds) == next.text + letters.spelled(rest.sounds)
  } by {
    sounds = [piece.sound] + rest.sounds
    prove next.start + rest.sounds == progress.start + sounds
    prove every like in progress.endings {
      if letters.is_head_of(like.head, letters.spelled(sounds)) {
        letters.spelled(progress.start + sounds) == progress.text + letters.spelled(sounds)
      }
    } by {
      alphabet.starts_alike(letters, progress.start, progress.text, like.sounds, sounds)
    }
  }
}

proof fn makes_a_candidate(search: Search, progress: Progress) {
  require search.is_real(progress)

  spec rest = progress.endings[0].sounds
  spec word = progress.start + rest

  claim search.is_candidate(word)
    and search.has(progress, word)
    and word.size <= search.letters.size

  runs_on_from(search.rules, 0, progress.start, rest)
  casing.caseless_join(progress.text, search.alphabet.spelled(rest))
  casing.typing_is_longer(search.alphabet, word)
}

proof fn has_a_way(search: Search, progress: Progress, pieces: [Piece], way: Progress?) {
  require search.is_real(progress) and search.has_all(progress)
  require progress.at < search.letters.size and search.are_pieces(progress.at, pieces)
  require every piece in pieces { search.passes_on(progress, piece, way) }
  claim way is some(next) and search.has_all(next)

  makes_a_candidate(search, progress)
}

proof fn ways_part(
  search: Search,
  progress: Progress,
  piece: Piece,
  next: Progress,
  other_piece: Piece,
  other: Progress,
) {
  require search.is_real(progress)
    and search.has_all(progress)
    and search.is_piece(progress.at, piece)
  require search.is_next(progress, piece, next) and search.is_next(progress, other_piece, other)
  require piece.sound != other_piece.sound or piece.is_separated != other_piece.is_separated
  claim part_after(search.alphabet, search.rules, search.keys(), progress.text)

  makes_a_candidate(search, next)
  makes_a_candidate(search, other)
  a = next.start + next.endings[0].sounds
  b = other.start + other.endings[0].sounds
  index = progress.start.size
  prove a[..index] == progress.start and a[index..] == [piece.sound] + next.endings[0].sounds
  prove a[index + 1..] == next.endings[0].sounds and b[index + 1..] == other.endings[0].sounds
  prove search.alphabet.differ_at(a, b, index)
  prove search.alphabet.spelled(a) == progress.text + search.alphabet.spelled(a[index..])
}

proof fn ends_with_one(search: Search, progress: Progress) {
  require search.is_real(progress)
    and search.has_all(progress)
    and progress.at == search.letters.size
  claim search.alphabet.parsed(progress.text) is some(only) and only == progress.start
  claim search.is_candidate(progress.start)
  claim every word: List<Sound> {
    if search.is_candidate(word) { word == progress.start }
  } by {
    prove search.has(progress, word)
    casing.typing_is_longer(search.alphabet, word[progress.start.size..])
  }

  makes_a_candidate(search, progress)
  alphabet.reads_back(search.alphabet, progress.start)
}
