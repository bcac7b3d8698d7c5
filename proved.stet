// The package's promises, stated about the calls that a user makes. This file is only here for its
// proofs, and users can't import it.
import big { Nat }
import ./casing { caseless }
import ./definition
import ./speakable { Definition, Language, Spelling, Violation }

pub fn number_converts_back(language: Language, number: Nat) -> Nat {
  claim succeeds == (number.value() < language.word_count())
  claim if succeeds { result.value() == number.value() }

  language.number(language.word(number))
}

pub fn word_converts_back(language: Language, word: Str) -> Text {
  spec own = language.own_spelling(word)

  claim succeeds == language.is_word(own)
  claim if succeeds { result == own and caseless(result) == caseless(word) }
  claim if language.is_word(word) { succeeds and result == word }

  number = language.number(word)
  proof speakable.number_is_in_range(language, own)
  back = language.word(number)
  proof speakable.numbers_are_distinct(language, own, back)
  back
}

pub fn share_a_number(language: Language, a: Str, b: Str) -> Bool {
  claim if succeeds and result { language.own_spelling(a) == language.own_spelling(b) }
  claim if succeeds and result and language.is_spelling(a) and language.is_spelling(b) { a == b }

  same = language.number(a) == language.number(b)
  proof speakable.numbers_are_distinct(language, language.own_spelling(a), language.own_spelling(b))
  same
}

// The next four are about case. The first two speak of words that keep the rules, and the other two
// add the spellings that break one, and so are never candidates.

// A text that's no exact spelling is judged as its candidate if it has one, and is unclear just
// when it has more.
pub fn violation_of_candidate(language: Language, typed: Str, word: Str) -> Violation? {
  spec is_only = not language.has_other_candidate(typed, word)

  claim if language.could_be(typed, word) and not language.is_spelling(typed) {
    (result is some(:unclear(_))) == not is_only
  }

  claim if language.could_be(typed, word) and not language.is_spelling(typed) and is_only {
    language.own_spelling(typed) == word.bytes and (result is none) == language.is_word(word)
  }

  violation = language.violation(typed)
  proof if language.is_unclear(typed) { speakable.unclear_is_two_words(language, typed, word) }
  proof speakable.candidate_is_found(language, typed, language.own_spelling(typed), word)
  violation
}

// A word that's typed in another case never gets another word's number, unless it's then that
// word's exact spelling.
pub fn number_on_a_label(language: Language, label: Str, word: Str) -> Nat {
  claim if succeeds and language.is_word(word) and caseless(label) == caseless(word) {
    result.value() == language.number_of(word) or language.is_word(label)
  }

  number = language.number(label)
  proof speakable.candidate_is_found(language, label, language.own_spelling(label), word)
  number
}

// A text that only has one spelling is judged as that, legal or not, so changing its case gets it
// past no rule. If each letter has one case, no text has more than one.
pub fn number_of_only_spelling(language: Language, typed: Str, word: Str) -> Nat {
  spec own = language.own_spelling(typed)
  spec is_only = language.is_spelling(word)
    and caseless(typed) == caseless(word)
    and (language.has_one_case() or not language.has_other_spelling(typed, word))

  claim if is_only { own == word.bytes and succeeds == language.is_word(word) }
  claim if is_only and succeeds { result.value() == language.number_of(word) }

  proof if language.is_unclear(typed) { speakable.unclear_is_two_words(language, typed, word) }
  proof speakable.spelling_is_found(language, typed, own, word)
  language.number(typed)
}

// A text that has any spelling at all is unclear, or else is judged as one of its spellings.
pub fn number_of_some_spelling(language: Language, typed: Str, word: Str) -> Nat {
  spec own = language.own_spelling(typed)

  claim if language.is_spelling(word) and caseless(typed) == caseless(word) {
    language.is_unclear(typed) or (language.is_spelling(own) and caseless(own) == caseless(word))
  }

  proof speakable.spelling_is_found(language, typed, own, word)
  language.number(typed)
}

pub fn produces_a_violation(language: Language, number: Nat) -> Bool {
  claim if succeeds { not result }

  language.violation(language.word(number)) is not none
}

pub fn has_smaller_number(language: Language, a: Str, b: Str) -> Bool {
  spec first = language.own_spelling(a)
  spec second = language.own_spelling(b)

  claim if succeeds { result == language.comes_before(first, second) }

  is_smaller = language.number(a).compare(language.number(b)) < 0
  proof speakable.numbers_are_in_order(language, first, second)
  is_smaller
}

// Whether a code still has its number once the language is compiled again from `changed`. Blocking
// a spelling in place of another rule can make a text unclear that wasn't, but nothing worse.
pub fn keeps_its_number(source: Definition, changed: Definition, word: Str) -> Bool {
  claim if succeeds and source.has_same_words(changed) and source.max_sounds <= changed.max_sounds {
    result
      or (Language(changed) returns language
        and language.is_unclear(word)
        and not source.has_same_sound_rules(changed))
  }

  short = Language(source)
  long = Language(changed)
  number = short.number(word)
  again: Nat? = long.number(word) catch _ { none }

  spec own = short.own_spelling(word)
  proof if source.has_same_words(changed) and source.max_sounds <= changed.max_sounds {
    speakable.numbers_are_kept(short, long, own)
    speakable.same_own_spelling(short, long, word, own, long.own_spelling(word))
  }

  again is some(kept) and kept.compare(number) == 0
}

// Whether a number still has its word once the length limit is changed.
pub fn keeps_its_word(source: Definition, max_sounds: Size, number: Nat) -> Bool {
  claim if succeeds and source.max_sounds <= max_sounds { result }

  changed = Definition { ..source, max_sounds }
  short = Language(source)
  long = Language(changed)
  word = short.word(number)
  proof if source.max_sounds <= max_sounds {
    definition.limit_is_ignored(source, changed)
    speakable.numbers_are_kept(short, long, word)
    speakable.number_is_in_range(long, word)
  }

  again = long.word(number) catch _ { return false }
  proof if source.max_sounds <= max_sounds { speakable.numbers_are_distinct(long, word, again) }
  again == word
}

// No code that's handed out shows a reader a blocked spelling.
pub fn code_for(source: Definition, number: Nat) -> Text {
  claim if succeeds {
    every entry in source.blocked_spellings { not shows(result, source.separator, entry) }
  }

  language = Language(source)
  word = language.word(number)
  proof speakable.word_avoids_spellings(language, word)
  proof all_seen_alike(source, word)
  word
}

// Whether a word is still one once these are the blocked spellings. No innocent word is lost.
pub fn is_still_a_word(source: Definition, blocked: List<Spelling>, word: Str) -> Bool {
  claim if succeeds and Language(source) returns language {
    result == every entry in blocked {
      not shows(language.own_spelling(word), source.separator, entry)
    }
  }

  changed = Definition { ..source, blocked_spellings: blocked }
  before = Language(source)
  after = Language(changed)
  _ = before.number(word)
  proof speakable.only_spellings_differ(before, after, before.own_spelling(word))
  proof all_seen_alike(changed, before.own_spelling(word))
  violation = after.violation(word)
  proof speakable.same_own_spelling(
    before,
    after,
    word,
    before.own_spelling(word),
    after.own_spelling(word),
  )
  violation is none
}

// What a reader sees, who knows nothing of sounds or syllables.
spec fn shows(word: [u8], separator: Char, entry: Spelling) -> Bool {
  letters = word.filter(byte => byte != Int(separator))
  text = entry.text.bytes
  text.size <= letters.size and match entry.place {
    :anywhere => any at in 0..letters.size - text.size + 1 { letters[at..at + text.size] == text }
    :start => letters[..text.size] == text
    :end => letters[letters.size - text.size..] == text
    :whole => letters == text
  }
}

proof fn all_seen_alike(source: Definition, word: [u8]) {
  spec letters = word.filter(byte => byte != Int(source.separator))

  require source.is_valid()

  claim source.avoids_spellings(letters)
    == every entry in source.blocked_spellings { not shows(word, source.separator, entry) }

  prove not source.has_fault(:empty_spelling)
  prove every entry in source.blocked_spellings {
    shows(word, source.separator, entry) == any at in 0..letters.size { entry.is_at(letters, at) }
  } by {
    prove every at in 0..letters.size - entry.text.size + 1 {
      appears_at(letters, entry.text, at) == (letters[at..at + entry.text.size] == entry.text.bytes)
    }

    prove if entry.place is :start | :whole {
      shows(word, source.separator, entry) == entry.is_at(letters, 0)
    }
  }
}
