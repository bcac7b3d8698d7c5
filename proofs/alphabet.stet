// Shows that reading undoes spelling, and spelling undoes reading.
part of alphabet

pub proof fn reads_back(alphabet: Alphabet, word: [Sound]) {
  require alphabet.has_sounds(word)
  claim alphabet.parsed(alphabet.spelled(word)) is some(sounds) and sounds == word

  if word.size > 0 {
    rest = alphabet.spelled(word[1..])
    text = alphabet.spelled(word)
    size = alphabet.letters(word[0]).size
    reads_back(alphabet, word[1..])
    never_starts_with_separator(alphabet, word[1..])
    if alphabet.needs_separator(word[0], rest) {
      separator_ends_sound(alphabet, word[0], rest)
      prove text[size..] == [alphabet.separator] + rest and text[size..][1..] == rest
    } else {
      plain_join_reads(alphabet, word[0], rest)
      prove text[size..] == rest
    }
  }
}

pub proof fn spells_back(alphabet: Alphabet, text: [u8]) {
  claim if alphabet.parsed(text) is some(word) {
    alphabet.has_sounds(word) and alphabet.spelled(word) == text
  }

  decreases text.size

  if text.size > 0 and alphabet.longest_among(alphabet.spellings.size, text) is some(sound) {
    rest = text[alphabet.letters(sound).size..]
    prove text == alphabet.letters(sound) + rest
    prove not alphabet.needs_separator(sound, rest)
    spells_back(alphabet, rest)
    if rest.size > 0 { spells_back(alphabet, rest[1..]) }
  }
}

proof fn never_starts_with_separator(alphabet: Alphabet, word: [Sound]) {
  require alphabet.has_sounds(word)
  claim alphabet.spelled(word).size == 0 or alphabet.spelled(word)[0] != alphabet.separator
}

proof fn plain_join_reads(alphabet: Alphabet, sound: Sound, rest: [u8]) {
  require sound < alphabet.spellings.size and not alphabet.needs_separator(sound, rest)
  claim alphabet.longest_among(alphabet.spellings.size, alphabet.letters(sound) + rest) == sound

  text = alphabet.letters(sound) + rest
  prove alphabet.letters(sound).is_prefix_of(text)
  if alphabet.longest_among(alphabet.spellings.size, text) is some(found) {
    prove alphabet.letters(found).size == alphabet.letters(sound).size
    prove alphabet.letters(found) == alphabet.letters(sound)
  }
}

// No sound has the separator in it, so none can run on past it.
proof fn separator_ends_sound(alphabet: Alphabet, sound: Sound, rest: [u8]) {
  require sound < alphabet.spellings.size
  claim alphabet.longest_among(
    alphabet.spellings.size,
    alphabet.letters(sound) + ([alphabet.separator] + rest),
  ) == sound

  tail = [alphabet.separator] + rest
  prove (alphabet.letters(sound) + tail)[alphabet.letters(sound).size] == alphabet.separator
  prove not alphabet.needs_separator(sound, tail)
  plain_join_reads(alphabet, sound, tail)
}
