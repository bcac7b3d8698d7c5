// Shows that every way to spell the text starts with a listed piece, and that a search which only
// knows the head of the rest misses none of them.
part of pieces

spec fn fits(alphabet: Alphabet, typed: [Int], at: Int, sound: Sound, is_separated: Bool) -> Bool {
  0 <= at <= typed.size and caseless(alphabet.piece(sound, is_separated)).is_prefix_of(typed[at..])
}

spec fn Piece.matches(self, alphabet: Alphabet, typed: [Int], at: Int) -> Bool {
  @sound < alphabet.spellings.size
    and 0 <= at < @end <= typed.size
    and @changed <= @end - at
    and caseless(alphabet.piece(@sound, @is_separated)) == typed[at..@end]
}

spec fn lists(pieces: [Piece], sound: Int, is_separated: Bool) -> Bool {
  any piece in pieces { piece.sound == sound and piece.is_separated == is_separated }
}

// Whether these are the pieces that fit at `at`, each once, for the sounds before `end`.
spec fn are_pieces_before(
  alphabet: Alphabet,
  end: Size,
  typed: [Int],
  at: Int,
  pieces: [Piece],
) -> Bool {
  (every index, piece in pieces {
    piece.matches(alphabet, typed, at) and piece.sound < end and every earlier in 0..index {
      pieces[earlier].sound != piece.sound or pieces[earlier].is_separated != piece.is_separated
    }
  })
    and every sound in 0..end {
      (if fits(alphabet, typed, at, sound, false) { lists(pieces, sound, false) })
        and (if fits(alphabet, typed, at, sound, true) { lists(pieces, sound, true) })
    }
}

spec fn are_pieces(alphabet: Alphabet, typed: [Int], at: Int, pieces: [Piece]) -> Bool {
  are_pieces_before(alphabet, alphabet.spellings.size, typed, at, pieces)
}

// The head of a text stands in for all of it.
pub proof fn head_decides(typed: Pieces, piece: Piece, rest: [u8]) {
  spec letters = typed.alphabet
  spec text = letters.piece(piece.sound, piece.is_separated)

  require piece.sound < letters.spellings.size

  claim typed.can_precede(piece, letters.head_of(rest)) == typed.can_precede(piece, rest)
  claim typed.head_with(piece, letters.head_of(rest)) == letters.head_of(text + rest)

  alphabet.head_is_alike(letters, rest)
  alphabet.need_alike(letters, piece.sound, letters.head_of(rest), rest)

  // The two still begin alike with the piece before them, and so have one head.
  alphabet.still_alike(letters, text, letters.head_of(rest), rest)
  alphabet.same_heads(letters, text + letters.head_of(rest), text + rest)
}

// Sounds that start with the piece spell the text just when the others spell the rest of it.
pub proof fn piece_then_rest(typed: Pieces, at: Int, piece: Piece, sounds: [Sound]) {
  spec letters = typed.alphabet
  spec text = letters.piece(piece.sound, piece.is_separated)
  spec rest = sounds[1..]

  require typed.is_at(at, piece) and typed.starts(piece, sounds)

  claim letters.spelled(sounds) == text + letters.spelled(rest)
  claim typed.spell_from(at, sounds) == typed.spell_from(piece.end, rest)
  claim typed.can_precede(piece, typed.head_of(rest))
  claim typed.head_of(sounds) == typed.head_with(piece, typed.head_of(rest))

  alphabet.piece_is_utf8(letters, piece.sound, piece.is_separated)
  casing.caseless_join(text, letters.spelled(rest))
  head_decides(typed, piece, letters.spelled(rest))
}

// This is the step that both searches take, from the later letters to the one at `at`.
pub proof fn splits(typed: Pieces, at: Int, sounds: [Sound]) {
  require at < typed.letters.size and typed.spell_from(at, sounds)
  claim any piece in typed.starting[at] {
    typed.starts(piece, sounds)
      and typed.spell_from(piece.end, sounds[1..])
      and typed.can_precede(piece, typed.head_of(sounds[1..]))
      and typed.head_of(sounds) == typed.head_with(piece, typed.head_of(sounds[1..]))
  }

  casing.first_piece(typed.alphabet, sounds, typed.keys()[at..])
  if typed.starting[at].first_where(piece => typed.starts(piece, sounds)) is some(first) {
    piece_then_rest(typed, at, first, sounds)
  }
}

pub proof fn only_nothing_is_left(typed: Pieces) {
  claim every sounds: List<Sound> {
    if typed.spell_from(typed.letters.size, sounds) { sounds.size == 0 }
  } by {
    casing.typing_is_longer(typed.alphabet, sounds)
  }
}
