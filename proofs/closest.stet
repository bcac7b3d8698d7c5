// Shows that the search only changes case, and that it finds a spelling whenever there is one.
part of closest

spec fn keys(letters: [Char]) -> [Int] { letters.map(letter => folded(Int(letter))) }

spec fn is_reading(alphabet: Alphabet, letters: [Char], at: Int, reading: Reading) -> Bool {
  0 <= at <= letters.size
    and caseless(reading.text) == keys(letters)[at..]
    and (at < letters.size or reading.text.size == 0)
    and alphabet.begin_alike(reading.head, reading.text)
    and (reading.distance.unread > 0 or alphabet.parsed(reading.text) is not none)
    and reading.distance.changed_sounds <= letters.size - at
    and reading.distance.changed_letters <= letters.size - at
}

spec fn is_linked(readings: [List<Reading>], at: Int, reading: Reading) -> Bool {
  at < reading.end < readings.size
    and reading.rest < readings[reading.end].size
    and reading.text == reading.piece.bytes + readings[reading.end][reading.rest].text
}

spec fn are_readings(
  alphabet: Alphabet,
  letters: [Char],
  readings: [List<Reading>],
  at: Int,
  found: [Reading],
) -> Bool {
  every reading in found {
    is_reading(alphabet, letters, at, reading)
      and (at == letters.size or is_linked(readings, at, reading))
  }
}

// Whether one of them is read to the end, and needs the same separators before it as the text.
spec fn has_like(alphabet: Alphabet, found: [Reading], text: [u8]) -> Bool {
  any reading in found {
    reading.distance.unread == 0 and alphabet.begin_alike(reading.head, text)
  }
}

spec fn covers(alphabet: Alphabet, typed: [Int], found: [Reading]) -> Bool {
  every word: List<Sound> {
    if is_typing_of(alphabet, word, typed) { has_like(alphabet, found, alphabet.spelled(word)) }
  }
}

spec fn is_filled_from(
  alphabet: Alphabet,
  letters: [Char],
  readings: [List<Reading>],
  start: Int,
) -> Bool {
  0 <= start and readings.size == letters.size + 1 and every at in start..readings.size {
    readings[at].size > 0
      and are_readings(alphabet, letters, readings, at, readings[at])
      and covers(alphabet, keys(letters)[at..], readings[at])
  }
}

spec fn has_head(found: [Reading], reading: Reading) -> Bool {
  any kept in found {
    kept.head == reading.head and kept.distance.unread <= reading.distance.unread
  }
}

spec fn keeps_heads(before: [Reading], after: [Reading]) -> Bool {
  every reading in before { has_head(after, reading) }
}

spec fn starts_with(alphabet: Alphabet, word: [Sound], sound: Sound, is_separated: Bool) -> Bool {
  word.size > 0
    and word[0] == sound
    and alphabet.needs_separator(sound, alphabet.spelled(word[1..])) == is_separated
}

proof fn starts_filled(letters: Alphabet, typed: [Char], readings: [List<Reading>]) {
  require readings.size == typed.size + 1 and readings[typed.size].size == 1
  require identical(readings[typed.size][0], Reading {})
  claim is_filled_from(letters, typed, readings, typed.size)

  prove every word: List<Sound> {
    if is_typing_of(letters, word, keys(typed)[typed.size..]) { letters.spelled(word).size == 0 }
  } by {
    alphabet.spelling_is_utf8(letters, word)
  }
}

proof fn first_piece(alphabet: Alphabet, word: [Sound], typed: [Int]) {
  require is_typing_of(alphabet, word, typed) and word.size > 0

  spec rest = alphabet.spelled(word[1..])
  spec piece = alphabet.piece(word[0], alphabet.needs_separator(word[0], rest))

  claim alphabet.spelled(word) == piece + rest and typed == caseless(piece) + caseless(rest)
  claim caseless(alphabet.spellings[word[0]]).is_prefix_of(typed)
}
