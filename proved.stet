// The package's promises, stated about the calls that a user makes. This file is only here for its
// proofs, and users can't import it.
import big { Nat }
import ./speakable { Language }

pub fn number_converts_back(language: Language, number: Nat) -> Nat {
  claim succeeds == (number.value() < language.word_count())
  claim if succeeds { result.value() == number.value() }

  language.number(language.word(number))
}

pub fn word_converts_back(language: Language, word: Str) -> Text {
  claim succeeds == language.is_word(word)
  claim if succeeds { result == word }

  number = language.number(word)
  proof speakable.number_is_in_range(language, word)
  back = language.word(number)
  proof speakable.numbers_are_distinct(language, word, back)
  back
}

pub fn share_a_number(language: Language, a: Str, b: Str) -> Bool {
  claim if succeeds and result { a == b }

  same = language.number(a) == language.number(b)
  proof speakable.numbers_are_distinct(language, a, b)
  same
}

pub fn produces_a_violation(language: Language, number: Nat) -> Bool {
  claim if succeeds { not result }

  language.violation(language.word(number)) is not none
}

pub fn has_smaller_number(language: Language, a: Str, b: Str) -> Bool {
  claim if succeeds { result == language.comes_before(a, b) }

  is_smaller = language.number(a).compare(language.number(b)) < 0
  proof speakable.numbers_are_in_order(language, a, b)
  is_smaller
}
