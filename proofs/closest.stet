// Shows that the search only changes case, and that it finds a spelling whenever there is one.
part of closest

spec fn is_reading(typed: Pieces, at: Int, reading: Reading) -> Bool {
  0 <= at <= typed.letters.size
    and caseless(reading.text) == typed.keys()[at..]
    and (at < typed.letters.size or reading.text.size == 0)
    and (reading.distance.unread > 0
      or (typed.alphabet.parsed(reading.text) is not none
        and reading.head == typed.alphabet.head_of(reading.text)))
    and reading.distance.changed_sounds <= typed.letters.size - at
    and reading.distance.changed_letters <= typed.letters.size - at
}

spec fn is_linked(readings: [List<Reading>], at: Int, reading: Reading) -> Bool {
  at < reading.end < readings.size
    and reading.rest < readings[reading.end].size
    and reading.text == reading.first.bytes + readings[reading.end][reading.rest].text
}

spec fn are_readings(typed: Pieces, readings: [List<Reading>], at: Int, found: [Reading]) -> Bool {
  every reading in found {
    is_reading(typed, at, reading)
      and (at == typed.letters.size or is_linked(readings, at, reading))
  }
}

// Whether one of them has this head, and is read to the end.
spec fn has_spelling(found: [Reading], head: [u8]) -> Bool {
  any reading in found { reading.distance.unread == 0 and reading.head == head }
}

spec fn covers(typed: Pieces, at: Int, found: [Reading]) -> Bool {
  every sounds: List<Sound> {
    if typed.spell_from(at, sounds) { has_spelling(found, typed.head_of(sounds)) }
  }
}

spec fn is_filled_from(typed: Pieces, readings: [List<Reading>], start: Int) -> Bool {
  0 <= start and readings.size == typed.letters.size + 1 and every at in start..readings.size {
    readings[at].size > 0
      and are_readings(typed, readings, at, readings[at])
      and covers(typed, at, readings[at])
  }
}

spec fn has_head(found: [Reading], reading: Reading) -> Bool {
  any kept in found {
    kept.head == reading.head and kept.distance.unread <= reading.distance.unread
  }
}

spec fn keeps_heads(before: [Reading], after: [Reading]) -> Bool {
  every reading in before { has_head(after, reading) }
}

// Whether `found` spells the piece and each rest that it can come before.
spec fn extends(typed: Pieces, piece: Piece, rests: [Reading], found: [Reading]) -> Bool {
  every rest in rests {
    if rest.distance.unread == 0 and typed.can_precede(piece, rest.head) {
      has_spelling(found, typed.head_with(piece, rest.head))
    }
  }
}

proof fn starts_filled(typed: Pieces, readings: [List<Reading>]) {
  spec end = typed.letters.size

  require readings.size == end + 1 and readings[end].size == 1
  require identical(readings[end][0], Reading {})

  claim is_filled_from(typed, readings, end)

  pieces.only_nothing_is_left(typed)
}

proof fn reading_grows(typed: Pieces, at: Int, piece: Piece, rest: [u8]) {
  spec letters = typed.alphabet
  spec text = letters.piece(piece.sound, piece.is_separated) + rest

  require typed.is_at(at, piece) and caseless(rest) == typed.keys()[piece.end..]

  claim caseless(text) == typed.keys()[at..]
  claim typed.head_with(piece, letters.head_of(rest)) == letters.head_of(text)
  claim if letters.parsed(rest) is not none and typed.can_precede(piece, letters.head_of(rest)) {
    letters.parsed(text) is not none
  }

  alphabet.piece_is_utf8(letters, piece.sound, piece.is_separated)
  pieces.head_decides(typed, piece, rest)
  if letters.parsed(rest) is not none { alphabet.still_parses(letters, piece.sound, rest) }
}

proof fn no_spelling_is_lost(typed: Pieces, later: [List<Reading>], at: Int, found: [Reading]) {
  require 0 <= at < typed.letters.size and is_filled_from(typed, later, at + 1)
  require every piece in typed.starting[at] { extends(typed, piece, later[piece.end], found) }
  claim covers(typed, at, found)

  prove every sounds: List<Sound> {
    if typed.spell_from(at, sounds) { has_spelling(found, typed.head_of(sounds)) }
  } by {
    pieces.splits(typed, at, sounds)
  }
}
