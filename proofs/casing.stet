// Shows that a language with each letter in one case has just one spelling for a typed text.
part of casing

pub proof fn caseless_join(a: [u8], b: [u8]) {
  require is_utf8(a)
  claim caseless(a + b) == caseless(a) + caseless(b)
}

pub proof fn first_piece(alphabet: Alphabet, word: [Sound], typed: [Int]) {
  require is_typing_of(alphabet, word, typed) and word.size > 0

  spec rest = alphabet.spelled(word[1..])
  spec piece = alphabet.piece(word[0], alphabet.needs_separator(word[0], rest))

  claim alphabet.spelled(word) == piece + rest and typed == caseless(piece) + caseless(rest)
  claim caseless(alphabet.spellings[word[0]]).is_prefix_of(typed)
}

spec fn are_letters(own: Map<Char, Char>, alphabet: Alphabet) -> Bool {
  every key, letter in own {
    Int(key) == folded(Int(letter)) and letters_of(alphabet).has(Int(letter))
  }
}

spec fn lists(own: Map<Char, Char>, code: Int) -> Bool {
  any key, letter in own { Int(key) == folded(code) and Int(letter) == code }
}

spec fn has_a_case(own: Map<Char, Char>, code: Int) -> Bool {
  any key, _ in own { Int(key) == folded(code) }
}

// Where each letter has one case, that's the one that's listed.
proof fn one_case_is_listed(alphabet: Alphabet, own: Map<Char, Char>) {
  require are_letters(own, alphabet) and lists(own, alphabet.separator)
  require every code in letters_of(alphabet) { has_a_case(own, code) }
  claim has_one_case(alphabet) == every spelling in alphabet.spellings {
    every code in utf8_chars(spelling) { lists(own, code) }
  }

  prove has_one_case(alphabet) == every code in letters_of(alphabet) { lists(own, code) }
}

// Whether `code` is the typed letter, in the only case that the language could have it in.
spec fn is_own_case(alphabet: Alphabet, code: Int, typed: Int) -> Bool {
  folded(code) == folded(typed)
    and every letter in letters_of(alphabet) { letter == code or folded(letter) != folded(typed) }
}

proof fn keeps_to_letters(alphabet: Alphabet, word: [Sound]) {
  require alphabet.has_sounds(word)
  claim every code in utf8_chars(alphabet.spelled(word)) { letters_of(alphabet).has(code) }
  decreases word.size

  if word.size > 0 { keeps_to_letters(alphabet, word[1..]) }
}

proof fn is_the_spelling(letters: Alphabet, word: [Sound], text: [u8], typed: [u8]) {
  require is_typing_of(letters, word, caseless(typed)) and is_utf8(text)
  require utf8_chars(text).size == utf8_chars(typed).size
  require every at, code in utf8_chars(text) { is_own_case(letters, code, utf8_chars(typed)[at]) }
  claim letters.parsed(text) is not none

  keeps_to_letters(letters, word)
  alphabet.spelling_is_utf8(letters, word)
  alphabet.reads_back(letters, word)

  utf8_back(text, letters.spelled(word))
}

pub proof fn spellings_differ(letters: Alphabet, a: [u8], b: [u8]) {
  require has_one_case(letters) and caseless(a) == caseless(b)
  require letters.parsed(a) is not none and letters.parsed(b) is not none
  claim a == b

  alphabet.spells_back(letters, a)
  alphabet.spells_back(letters, b)
  if letters.parsed(a) is some(first) and letters.parsed(b) is some(second) {
    keeps_to_letters(letters, first)
    keeps_to_letters(letters, second)
    alphabet.spelling_is_utf8(letters, first)

    utf8_back(a, b)
  }
}

// A word has no more sounds than letters.
pub proof fn typing_is_longer(letters: Alphabet, word: [Sound]) {
  require letters.has_sounds(word)
  claim word.size <= caseless(letters.spelled(word)).size
  decreases word.size

  if word.size > 0 {
    typing_is_longer(letters, word[1..])
    first_piece(letters, word, caseless(letters.spelled(word)))
  }
}
