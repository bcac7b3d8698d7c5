// Shows that the search only changes case, and that it finds a spelling whenever there is one.
part of closest

spec fn is_reading(alphabet: Alphabet, letters: [Char], at: Int, reading: Reading) -> Bool {
  0 <= at <= letters.size
    and caseless(reading.text) == keys(letters)[at..]
    and (at < letters.size or reading.text.size == 0)
    and alphabet.begin_alike(reading.head, reading.text)
    and (reading.distance.unread > 0 or alphabet.parsed(reading.text) is not none)
    and reading.distance.changed_sounds <= letters.size - at
    and reading.distance.changed_letters <= letters.size - at
}

spec fn is_linked(readings: [List<Reading>], at: Int, reading: Reading) -> Bool {
  at < reading.end < readings.size
    and reading.rest < readings[reading.end].size
    and reading.text == reading.piece.bytes + readings[reading.end][reading.rest].text
}

spec fn are_readings(
  alphabet: Alphabet,
  letters: [Char],
  readings: [List<Reading>],
  at: Int,
  found: [Reading],
) -> Bool {
  every reading in found {
    is_reading(alphabet, letters, at, reading)
      and (at == letters.size or is_linked(readings, at, reading))
  }
}

// Whether one of them is read to the end, and needs the same separators before it as the text.
spec fn has_like(alphabet: Alphabet, found: [Reading], text: [u8]) -> Bool {
  any reading in found {
    reading.distance.unread == 0 and alphabet.begin_alike(reading.head, text)
  }
}

spec fn covers(alphabet: Alphabet, typed: [Int], found: [Reading]) -> Bool {
  every word: List<Sound> {
    if is_typing_of(alphabet, word, typed) { has_like(alphabet, found, alphabet.spelled(word)) }
  }
}

spec fn is_filled_from(
  alphabet: Alphabet,
  letters: [Char],
  readings: [List<Reading>],
  start: Int,
) -> Bool {
  0 <= start and readings.size == letters.size + 1 and every at in start..readings.size {
    readings[at].size > 0
      and are_readings(alphabet, letters, readings, at, readings[at])
      and covers(alphabet, keys(letters)[at..], readings[at])
  }
}

spec fn has_head(found: [Reading], reading: Reading) -> Bool {
  any kept in found {
    kept.head == reading.head and kept.distance.unread <= reading.distance.unread
  }
}

spec fn keeps_heads(before: [Reading], after: [Reading]) -> Bool {
  every reading in before { has_head(after, reading) }
}

spec fn starts_with(alphabet: Alphabet, word: [Sound], sound: Sound, is_separated: Bool) -> Bool {
  word.size > 0
    and word[0] == sound
    and alphabet.needs_separator(sound, alphabet.spelled(word[1..])) == is_separated
}

// The same as `covers`, for just the words that start in this way.
spec fn covers_start(
  alphabet: Alphabet,
  typed: [Int],
  sound: Sound,
  is_separated: Bool,
  found: [Reading],
) -> Bool {
  every word: List<Sound> {
    if is_typing_of(alphabet, word, typed) and starts_with(alphabet, word, sound, is_separated) {
      has_like(alphabet, found, alphabet.spelled(word))
    }
  }
}

spec fn extends_all(
  alphabet: Alphabet,
  sound: Sound,
  is_separated: Bool,
  rests: [Reading],
  found: [Reading],
) -> Bool {
  every rest in rests {
    if rest.distance.unread == 0 and alphabet.needs_separator(sound, rest.text) == is_separated {
      has_like(alphabet, found, alphabet.piece(sound, is_separated) + rest.text)
    }
  }
}

proof fn starts_filled(letters: Alphabet, typed: [Char], readings: [List<Reading>]) {
  require readings.size == typed.size + 1 and readings[typed.size].size == 1
  require identical(readings[typed.size][0], Reading {})
  claim is_filled_from(letters, typed, readings, typed.size)

  prove every word: List<Sound> {
    if is_typing_of(letters, word, keys(typed)[typed.size..]) { letters.spelled(word).size == 0 }
  } by {
    alphabet.spelling_is_utf8(letters, word)
  }
}

proof fn piece_has_to_fit(
  alphabet: Alphabet,
  typed: [Int],
  sound: Sound,
  is_separated: Bool,
  piece: [u8],
  found: [Reading],
) {
  require sound < alphabet.spellings.size and is_utf8(piece)
  require piece == alphabet.piece(sound, is_separated)
  claim caseless(piece).size == piece.char_count() and piece.char_count() > 0
  claim caseless(piece).is_prefix_of(typed)
    or covers_start(alphabet, typed, sound, is_separated, found)

  utf8_chars_size(piece)
  utf8_rest(piece)
  prove every word: List<Sound> {
    if is_typing_of(alphabet, word, typed) and starts_with(alphabet, word, sound, is_separated) {
      caseless(piece).is_prefix_of(typed)
    }
  } by {
    first_piece(alphabet, word, typed)
  }
}

proof fn start_is_covered(
  alphabet: Alphabet,
  letters: [Char],
  at: Int,
  end: Int,
  sound: Sound,
  is_separated: Bool,
  rests: [Reading],
  found: [Reading],
) {
  spec piece = alphabet.piece(sound, is_separated)

  require 0 <= at < end <= letters.size and caseless(piece).size == end - at
  require every rest in rests { is_reading(alphabet, letters, end, rest) }
  require covers(alphabet, keys(letters)[end..], rests)
  require extends_all(alphabet, sound, is_separated, rests, found)

  claim covers_start(alphabet, keys(letters)[at..], sound, is_separated, found)

  prove every word: List<Sound> {
    if is_typing_of(alphabet, word, keys(letters)[at..])
        and starts_with(alphabet, word, sound, is_separated) {
      has_like(alphabet, found, alphabet.spelled(word))
    }
  } by {
    first_piece(alphabet, word, keys(letters)[at..])
    prove is_typing_of(alphabet, word[1..], keys(letters)[end..])
    prove has_like(alphabet, rests, alphabet.spelled(word[1..]))
    prove every rest in rests {
      if rest.distance.unread == 0
          and alphabet.begin_alike(rest.head, alphabet.spelled(word[1..])) {
        has_like(alphabet, found, alphabet.spelled(word))
      }
    } by {
      need_alike(alphabet, sound, rest.text, alphabet.spelled(word[1..]))
      still_alike(alphabet, piece, rest.text, alphabet.spelled(word[1..]))
    }
  }
}
