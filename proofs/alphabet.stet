// Shows that reading undoes spelling, and spelling undoes reading.
part of alphabet

pub proof fn reads_back(alphabet: Alphabet, word: [Sound]) {
  require alphabet.has_sounds(word)
  claim alphabet.parsed(alphabet.spelled(word)) is some(sounds) and sounds == word

  if word.size > 0 {
    rest = alphabet.spelled(word[1..])
    reads_back(alphabet, word[1..])
    never_starts_with_separator(alphabet, word[1..])
    if alphabet.needs_separator(word[0], rest) { separator_ends_sound(alphabet, word[0], rest) }
  }
}

pub proof fn spells_back(alphabet: Alphabet, text: [u8]) {
  claim if alphabet.parsed(text) is some(word) {
    alphabet.has_sounds(word) and alphabet.spelled(word) == text
  }

  decreases text.size

  if text.size > 0 and alphabet.longest_among(alphabet.spellings.size, text) is some(sound) {
    rest = text[alphabet.letters(sound).size..]
    spells_back(alphabet, rest)
    if rest.size > 0 { spells_back(alphabet, rest[1..]) }
  }
}

proof fn never_starts_with_separator(alphabet: Alphabet, word: [Sound]) {
  require alphabet.has_sounds(word)
  claim alphabet.spelled(word).size == 0 or alphabet.spelled(word)[0] != alphabet.separator
}

// No sound has the separator in it, so none can run on past it.
proof fn separator_ends_sound(alphabet: Alphabet, sound: Sound, rest: [u8]) {
  require sound < alphabet.spellings.size
  claim alphabet.longest_among(
    alphabet.spellings.size,
    alphabet.letters(sound) + ([alphabet.separator] + rest),
  ) == sound
}

pub proof fn spelling_is_utf8(alphabet: Alphabet, word: [Sound]) {
  require alphabet.has_sounds(word)
  claim is_utf8(alphabet.spelled(word))

  if word.size > 0 {
    rest = alphabet.spelled(word[1..])
    spelling_is_utf8(alphabet, word[1..])
    utf8_join([alphabet.separator], rest)
  }
}

pub proof fn piece_is_utf8(alphabet: Alphabet, sound: Sound, is_separated: Bool) {
  require sound < alphabet.spellings.size
  claim is_utf8(alphabet.piece(sound, is_separated))

  utf8_join(alphabet.spellings[sound], [alphabet.separator])
}

pub proof fn spelling_is_longer(alphabet: Alphabet, word: [Sound]) {
  require alphabet.has_sounds(word)
  claim word.size <= alphabet.spelled(word).size

  if word.size > 0 { spelling_is_longer(alphabet, word[1..]) }
}

// A sound ends where a character does.
proof fn rest_is_utf8(text: [u8], spelling: [u8]) {
  require is_utf8(text) and is_utf8(spelling) and spelling.size > 0 and spelling.is_prefix_of(text)
  claim is_utf8(text[spelling.size..])

  utf8_match(text, spelling, 0)
}

pub proof fn first_letters(alphabet: Alphabet, word: [Sound]) {
  require alphabet.has_sounds(word) and word.size > 0
  claim alphabet.without_separators(alphabet.spelled(word))
    == alphabet.spellings[word[0]].bytes + alphabet.without_separators(alphabet.spelled(word[1..]))

  prove alphabet.without_separators(alphabet.letters(word[0])) == alphabet.letters(word[0])
}

// Whether the text's first `size` bytes are enough, wherever it finishes the sound before `end`.
spec fn Alphabet.ends_within(self, sound: Int, end: Int, text: [u8], size: Int) -> Bool {
  every cut in 1..end {
    if @finishes(text, sound, cut) { @letters(sound).size - cut <= size }
  }
}

pub proof fn head_is_alike(alphabet: Alphabet, text: [u8]) {
  spec head = alphabet.head_of(text)

  claim head.is_prefix_of(text) and alphabet.ends_a_sound(head) and alphabet.begin_alike(head, text)

  decreases text.size

  if not alphabet.ends_a_sound(text) { head_is_alike(alphabet, text[..text.size - 1]) }
}

proof fn only_head(alphabet: Alphabet, head: [u8], text: [u8]) {
  require alphabet.ends_a_sound(head) and alphabet.begin_alike(head, text)
  claim head == alphabet.head_of(text)
}

pub proof fn same_heads(alphabet: Alphabet, a: [u8], b: [u8]) {
  claim (alphabet.head_of(a) == alphabet.head_of(b)) == alphabet.begin_alike(a, b)
}

pub proof fn need_alike(alphabet: Alphabet, sound: Sound, a: [u8], b: [u8]) {
  require sound < alphabet.spellings.size and alphabet.begin_alike(a, b)
  claim alphabet.needs_separator(sound, a) == alphabet.needs_separator(sound, b)

  prove every other in 0..alphabet.spellings.size {
    alphabet.letters(other).is_prefix_of(alphabet.letters(sound) + a)
      == alphabet.letters(other).is_prefix_of(alphabet.letters(sound) + b)
  } by {
    finish_alike(alphabet, alphabet.letters(sound), a, b, other, 0)
  }
}

pub proof fn still_alike(alphabet: Alphabet, piece: [u8], a: [u8], b: [u8]) {
  require alphabet.begin_alike(a, b)
  claim alphabet.begin_alike(piece + a, piece + b)

  prove every sound in 0..alphabet.spellings.size {
    every cut in 1..alphabet.letters(sound).size {
      alphabet.finishes(piece + a, sound, cut) == alphabet.finishes(piece + b, sound, cut)
    }
  } by {
    finish_alike(alphabet, piece, a, b, sound, cut)
  }
}

proof fn finish_alike(alphabet: Alphabet, piece: [u8], a: [u8], b: [u8], sound: Int, cut: Int) {
  require alphabet.begin_alike(a, b) and 0 <= sound < alphabet.spellings.size
  require 0 <= cut <= alphabet.letters(sound).size and cut + piece.size > 0
  claim alphabet.finishes(piece + a, sound, cut) == alphabet.finishes(piece + b, sound, cut)

  tail = alphabet.letters(sound)[cut..]
  if tail.size > piece.size {
    prove alphabet.finishes(a, sound, cut + piece.size)
      == alphabet.finishes(b, sound, cut + piece.size)
  }
}

pub proof fn still_parses(alphabet: Alphabet, sound: Sound, rest: [u8]) {
  require sound < alphabet.spellings.size and alphabet.parsed(rest) is not none
  claim alphabet.parsed(alphabet.piece(sound, alphabet.needs_separator(sound, rest)) + rest)
    is not none

  spells_back(alphabet, rest)
  if alphabet.parsed(rest) is some(word) { reads_back(alphabet, [sound] + word) }
}

// The separators among a word's first sounds only depend on how the rest begins.
pub proof fn starts_alike(alphabet: Alphabet, start: [Sound], text: [u8], a: [Sound], b: [Sound]) {
  require alphabet.has_sounds(start) and alphabet.spelled(start + a) == text + alphabet.spelled(a)
  require alphabet.begin_alike(alphabet.spelled(a), alphabet.spelled(b))
  claim alphabet.spelled(start + b) == text + alphabet.spelled(b)

  spelled_before_is(alphabet, start, a)
  spelled_before_alike(alphabet, start, alphabet.spelled(a), alphabet.spelled(b))
}

// How the sounds are spelled when this text follows them.
spec fn Alphabet.spelled_before(self, start: [Sound], text: [u8]) -> [u8] {
  if start.size == 0 { return [] }
  rest = @spelled_before(start[1..], text)
  @piece(start[0], @needs_separator(start[0], rest + text)) + rest
}

proof fn spelled_before_is(alphabet: Alphabet, start: [Sound], rest: [Sound]) {
  claim alphabet.spelled(start + rest)
    == alphabet.spelled_before(start, alphabet.spelled(rest)) + alphabet.spelled(rest)
  decreases start.size

  if start.size > 0 { spelled_before_is(alphabet, start[1..], rest) }
}

proof fn spelled_before_alike(alphabet: Alphabet, start: [Sound], a: [u8], b: [u8]) {
  require alphabet.has_sounds(start) and alphabet.begin_alike(a, b)
  claim alphabet.spelled_before(start, a) == alphabet.spelled_before(start, b)
  decreases start.size

  if start.size > 0 {
    rest = alphabet.spelled_before(start[1..], a)
    spelled_before_alike(alphabet, start[1..], a, b)
    still_alike(alphabet, rest, a, b)
    need_alike(alphabet, start[0], rest + a, rest + b)
  }
}
