// Carries the facts about numbering and spelling over to a Language's texts.
part of speakable

// No real text has more bytes than this, but one in a proof may have any number. `every` and `any`
// only range over real lists, so a lemma that finds a text's sounds among those requires this
// bound.
const longest_text = 1 << 48

// Spelling loses no word: any sounds that keep the rules are spelled as a text that has a number.
pub proof fn legal_sounds_are_a_word(language: Language, sounds: [Sound]) {
  require language.alphabet.has_sounds(sounds)
  require language.is_legal(sounds) and sounds.size <= language.definition.max_sounds
  claim language.is_word(language.alphabet.spelled(sounds))

  alphabet.reads_back(language.alphabet, sounds)
}

pub proof fn number_is_in_range(language: Language, word: [u8]) {
  require language.is_word(word)
  claim 0 <= language.number_of(word) < language.word_count()

  alphabet.spells_back(language.alphabet, word)
  if language.alphabet.parsed(word) is some(sounds) {
    numbering.position_is_in_range(
      language.numbering.automaton, sounds, language.definition.max_sounds,
    )
  }
}

pub proof fn numbers_are_distinct(language: Language, a: [u8], b: [u8]) {
  require language.is_word(a) and language.is_word(b)
  claim if language.number_of(a) == language.number_of(b) { a == b }

  alphabet.spells_back(language.alphabet, a)
  if language.number_of(a) == language.number_of(b)
      and language.alphabet.parsed(a) is some(first)
      and language.alphabet.parsed(b) is some(second) {
    numbering.positions_are_distinct(language.numbering.automaton, first, second)
  }
}

pub proof fn numbers_are_in_order(language: Language, a: [u8], b: [u8]) {
  require language.is_word(a) and language.is_word(b)
  claim (language.number_of(a) < language.number_of(b)) == language.comes_before(a, b)

  is_accepted(language, a)
  numbering.positions_are_in_order(
    language.numbering.automaton,
    language.alphabet.parsed(a) else [],
    language.alphabet.parsed(b) else [],
  )
}

pub proof fn numbers_are_kept(short: Language, long: Language, word: [u8]) {
  require short.definition.has_same_words(long.definition)
  require short.definition.max_sounds <= long.definition.max_sounds
  claim short.is_word(word) == (long.is_word(word) and long.number_of(word) < short.word_count())
  claim if short.is_word(word) { long.number_of(word) == short.number_of(word) }

  a = short.numbering.automaton
  b = long.numbering.automaton
  prove every sounds: List<Sound> {
    sounds.size == 0 or a.accepts(sounds) == b.accepts(sounds)
  } by {
    prove short.is_legal(sounds) == long.is_legal(sounds)
  }

  if short.alphabet.parsed(word) is some(sounds) and sounds.size <= long.definition.max_sounds {
    alphabet.spells_back(short.alphabet, word)
    numbering.same_positions(a, b, sounds)
    if short.is_word(word) { number_is_in_range(short, word) }

    // The words that the higher limit adds come after all the old ones.
    if sounds.size > short.definition.max_sounds {
      numbering.longer_words_come_later(a, sounds, short.definition.max_sounds)
    }
  }
}

proof fn is_accepted(language: Language, word: [u8]) {
  require language.is_word(word)
  claim language.alphabet.parsed(word) is some(sounds) and language.numbering.has(sounds)

  alphabet.spells_back(language.alphabet, word)
}

proof fn same_breakdowns(language: Language, cut: [List<Sound>], sounds: [Sound]) {
  require language.alphabet.has_sounds(sounds)
  claim language.is_breakdown(cut, sounds) == language.grammar.is_breakdown(cut, sounds)

  if cut.flat_map(syllable => syllable) == sounds {
    prove every syllable in cut {
      language.definition.is_syllable(language.alphabet.named(syllable))
        == any shape in language.grammar.shapes { shape.is_filled_by(syllable) }
    } by {
      definition.same_syllables(
        language.definition,
        language.grammar,
        syllable,
        language.alphabet.named(syllable),
      )
    }
  }
}

pub proof fn spelling_is_found(language: Language, typed: Str, own: [u8], word: [u8]) {
  require word.size <= longest_text
  claim if language.stands_for(typed, own)
      and language.is_spelling(word)
      and caseless(word) == caseless(typed)
      and not language.is_unclear(typed) {
    language.is_spelling(own)
      and (own == word
        or (not language.has_one_case() and language.has_other_spelling(typed, word)))
  }

  alphabet.spells_back(language.alphabet, word)
  if language.stands_for(typed, own)
      and language.alphabet.parsed(word) is some(sounds)
      and caseless(word) == caseless(typed)
      and not language.is_unclear(typed) {
    alphabet.spelling_is_longer(language.alphabet, sounds)

    if language.has_one_case() { casing.spellings_differ(language.alphabet, own, word) }

    // These sounds are the other spelling. They're no longer than the word, so `any` covers them.
    if own != word and language.alphabet.parsed(own) is some(chosen) {
      casing.typing_is_longer(language.alphabet, chosen)
      utf8_chars_size(word)
    }
  }
}

pub proof fn candidate_is_found(language: Language, typed: [u8], own: [u8], word: [u8]) {
  require word.size <= longest_text and language.stands_for(typed, own)
  claim if language.is_word(word) and caseless(word) == caseless(typed) {
    language.could_be(typed, word)
  }

  claim if language.could_be(typed, word) {
    own == word or language.is_spelling(typed) or language.is_unclear(typed)
  }

  alphabet.spells_back(language.alphabet, word)
  if language.alphabet.parsed(word) is some(sounds) {
    alphabet.spelling_is_longer(language.alphabet, sounds)
  }
}

// An unclear text really is two different words, in another case.
pub proof fn unclear_is_two_words(language: Language, typed: Str, word: [u8]) {
  require language.is_unclear(typed)
  claim not language.is_spelling(typed) and not language.has_one_case()
  claim language.has_other_candidate(typed, word)

  letters = language.alphabet
  prove every a: List<Sound> {
    every b: List<Sound> {
      if a != b and language.is_candidate(typed, a) and language.is_candidate(typed, b) {
        letters.spelled(a) != letters.spelled(b) and not language.has_one_case()
      }
    }
  } by {
    alphabet.reads_back(letters, a)
    if language.has_one_case() {
      casing.spellings_differ(letters, letters.spelled(a), letters.spelled(b))
    }
  }
}

spec fn Language.is_searched_by(self, rules: Automaton, typed: [u8]) -> Bool {
  every word: List<Sound> {
    candidates.is_candidate(@alphabet, rules, caseless(typed), word) == @is_candidate(typed, word)
  }
}

proof fn same_candidates(language: Language, rules: Automaton, typed: Str) {
  require rules.sound_count == language.alphabet.spellings.size
  require compiler.ignores_blocked(rules, language.grammar) and not language.is_spelling(typed)
  claim language.is_searched_by(rules, typed)

  utf8_rest(typed)
  prove every word: List<Sound> {
    if casing.is_typing_of(language.alphabet, word, caseless(typed)) {
      rules.accepts(word) == language.definition.keeps_sound_rules(language.alphabet.named(word))
    }
  } by {
    definition.same_words(
      language.definition,
      language.grammar,
      word,
      language.alphabet.named(word),
    )
    definition.same_sequences(
      language.definition,
      language.grammar,
      word,
      language.alphabet.named(word),
    )
  }
}

proof fn parts_at(language: Language, rules: Automaton, typed: Str, shared: Str, at: Int) {
  require not language.is_spelling(typed) and language.is_searched_by(rules, typed)
  require candidates.part_after(language.alphabet, rules, caseless(typed), shared)
  require casing.is_same_place(typed, at, shared, shared.size)
  claim language.is_unclear(typed) and language.is_unclear_at(at, typed)

  utf8_chars_cut(typed, at)
  prove every a: List<Sound> {
    every index in 0..a.size {
      if language.is_candidate(typed, a)
          and language.alphabet.spelled(a) == shared.bytes + language.alphabet.spelled(a[index..]) {
        caseless(typed.bytes[at..]) == caseless(language.alphabet.spelled(a[index..]))
      }
    }
  }
}

proof fn one_case_is_clear(language: Language, typed: Str, own: [u8]) {
  require language.has_one_case() and caseless(own) == caseless(typed)
  claim not language.is_unclear(typed)
  claim every word: List<Sound> {
    if language.is_candidate(typed, word) and language.is_spelling(own) {
      own == language.alphabet.spelled(word)
    }
  } by {
    alphabet.reads_back(language.alphabet, word)
    casing.spellings_differ(language.alphabet, own, language.alphabet.spelled(word))
  }

  if language.is_unclear(typed) { unclear_is_two_words(language, typed, own) }
}

// Two languages that differ only in their blocked spellings or their limits take a text alike.
pub proof fn same_own_spelling(a: Language, b: Language, typed: Str, own: [u8], other: [u8]) {
  require a.definition.has_same_words(b.definition)
    or a.definition.has_same_sound_rules(b.definition)
  require a.stands_for(typed, own) and b.stands_for(typed, other) and a.is_word(own)
  require own.size <= longest_text
  claim other == own or b.is_unclear(typed)
  claim if a.definition.has_same_sound_rules(b.definition) { not b.is_unclear(typed) }

  prove a.alphabet == b.alphabet

  candidate_is_found(a, typed, own, own)
  candidate_is_found(b, typed, other, own)

  if a.definition.has_same_sound_rules(b.definition) {
    prove every word: List<Sound> {
      a.is_candidate(typed, word) == b.is_candidate(typed, word)
    } by {
      definition.divide_alike(a.definition, b.definition, a.alphabet.named(word))
    }

    prove a.is_unclear(typed) == b.is_unclear(typed)
  }
}

proof fn sounds_start_at_letters(language: Language, sounds: [Sound]) {
  spec letters = language.alphabet

  require letters.has_sounds(sounds)

  claim every at in 0..sounds.size {
    letters.spelled(sounds[at..]).size > 0 and letters.spelled(sounds[at..]).is_boundary(0)
  } by {
    alphabet.spelling_is_utf8(letters, sounds[at..])
  }
}

// A word's letters are its text with the separators left out.
proof fn letters_are_spelled(language: Language, sounds: [Sound]) {
  spec letters = language.alphabet

  require letters.has_sounds(sounds)

  claim letters.without_separators(letters.spelled(sounds))
    == definition.letters_of(letters.named(sounds))

  decreases sounds.size

  if sounds.size > 0 {
    letters_are_spelled(language, sounds[1..])
    alphabet.first_letters(letters, sounds)
    prove letters.named(sounds) == [letters.spellings[sounds[0]]] + letters.named(sounds[1..])
  }
}

pub proof fn word_avoids_spellings(language: Language, word: [u8]) {
  spec source = language.definition

  require language.is_word(word)

  claim source.avoids_spellings(word.filter(byte => byte != Int(source.separator)))

  alphabet.spells_back(language.alphabet, word)
  if language.alphabet.parsed(word) is some(sounds) { letters_are_spelled(language, sounds) }
}

pub proof fn only_spellings_differ(before: Language, after: Language, word: [u8]) {
  spec source = after.definition

  require before.is_word(word)
  require source == Definition { ..before.definition, blocked_spellings: source.blocked_spellings }

  claim after.is_word(word)
    == source.avoids_spellings(word.filter(byte => byte != Int(source.separator)))

  prove before.alphabet == after.alphabet
  alphabet.spells_back(after.alphabet, word)
  if after.alphabet.parsed(word) is some(sounds) {
    letters_are_spelled(after, sounds)
    definition.divide_alike(before.definition, source, after.alphabet.named(sounds))
  }

  prove after.alphabet.without_separators(word)
    == word.filter(byte => byte != Int(source.separator))
}

// A breach of the grammar is one of the definition.
proof fn breach_is_true(language: Language, breach: Breach, sounds: [Sound]) {
  spec source = language.definition
  spec word = language.alphabet.named(sounds)

  require language.alphabet.has_sounds(sounds)
  require language.grammar.is_broken(breach, sounds)
  require language.grammar.keeps_earlier_rules(breach, sounds)

  claim match breach {
    :empty => true
    :shape(at) => source.stops_dividing_at(word, at)
    :ban(rule, at) =>
      source.divides(word) and source.is_pair(source.forbidden[rule], word[at - 1], word[at])
    :harmony(rule, at) => source.divides(word)
      and source.keeps_neighbors(word)
      and source.stops_agreeing_at(source.harmonies[rule], word, at)
    :sequence(found) =>
      source.is_pronounceable(word) and source.is_first_sequence(found.entry, word, found.at)
    :spelling(found) => source.is_pronounceable(word)
      and source.avoids_sequences(word)
      and source.is_first_spelling(found.entry, definition.letters_of(word), found.at)
  }

  prove every end in 0..sounds.size + 1 {
    language.grammar.divides(sounds, end) == source.divides(word[..end])
  } by {
    definition.same_divisions(source, language.grammar, sounds, word, end)
  }

  definition.same_neighbors(source, language.grammar, sounds, word)
  definition.same_words(source, language.grammar, sounds, word)
  definition.same_sequences(source, language.grammar, sounds, word)
  definition.same_spellings(source, language.grammar, definition.letters_of(word))
  if breach is :harmony(rule, at) {
    definition.same_harmony(source, language.grammar, rule, sounds, word, at)
    definition.same_harmony(source, language.grammar, rule, sounds, word, at + 1)
  }
}
