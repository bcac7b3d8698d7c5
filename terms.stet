// The terms that the claims of a Language's calls are stated in. None of this runs. They speak of
// texts, and rest on meaning.stet, which says what a definition means for lists of sounds.
part of speakable

// The text that a typed one is judged as. The claims only rely on what `stands_for` says of it.
pub spec fn Language.own_spelling(self, typed: Str) -> [u8] {
  if @is_spelling(typed) { return typed.bytes }
  if @choose_spelling(typed) returns own { return own.bytes }
  typed.bytes
}

// Whether `own` is the text in some case. A text that's already a spelling stands for itself, and
// so does an unclear one, which is no spelling. Any other stands for its candidate if it has one,
// and for a spelling if any case of it is one.
pub spec fn Language.stands_for(self, typed: [u8], own: [u8]) -> Bool {
  if @is_spelling(typed) or @is_unclear(typed) { return own == typed }
  caseless(own) == caseless(typed)
    and (not @has_one_case() or casing.is_in_own_case(@alphabet, own))
    and every word: List<Sound> {
      (if @is_candidate(typed, word) { own == @alphabet.spelled(word) })
        and (if casing.is_typing_of(@alphabet, word, caseless(typed)) { @is_spelling(own) })
    }
}

// Whether the text spells the word in some case, and the word keeps every rule but the blocked
// spellings and the length limit.
spec fn Language.is_candidate(self, typed: [u8], word: [Sound]) -> Bool {
  casing.is_typing_of(@alphabet, word, caseless(typed))
    and @definition.keeps_sound_rules(@alphabet.named(word))
}

// The same, for the word that has this exact spelling.
pub spec fn Language.could_be(self, typed: [u8], word: [u8]) -> Bool {
  @alphabet.parsed(word) is some(sounds) and @is_candidate(typed, sounds)
}

pub spec fn Language.has_other_candidate(self, typed: [u8], word: [u8]) -> Bool {
  any other: List<Sound> {
    @is_candidate(typed, other) and @alphabet.spelled(other) != word
  }
}

// Whether the text spells other sounds than the word's in some case, legal or not.
pub spec fn Language.has_other_spelling(self, typed: [u8], word: [u8]) -> Bool {
  any other: List<Sound> {
    casing.is_typing_of(@alphabet, other, caseless(typed)) and @alphabet.spelled(other) != word
  }
}

// Whether the text is no exact spelling, and has several candidates.
pub spec fn Language.is_unclear(self, typed: [u8]) -> Bool {
  opaque

  not @is_spelling(typed) and any a: List<Sound> {
    any b: List<Sound> {
      a != b and @is_candidate(typed, a) and @is_candidate(typed, b)
    }
  }
}

// Whether two candidates differ in the sound that's typed at `at`, and none differ before it.
spec fn Language.is_unclear_at(self, at: Int, typed: [u8]) -> Bool {
  opaque

  typed.is_boundary(at) and any a: List<Sound> {
    any b: List<Sound> {
      @is_candidate(typed, a) and @is_candidate(typed, b) and any index in 0..a.size {
        @alphabet.differ_at(a, b, index)
          and caseless(typed[at..]) == caseless(@alphabet.spelled(a[index..]))
          and every word: List<Sound> {
            if @is_candidate(typed, word) { a[..index].is_prefix_of(word) }
          }
      }
    }
  }
}

// Whether the text is exactly how some sounds are spelled, legal or not.
pub spec fn Language.is_spelling(self, text: [u8]) -> Bool { @alphabet.parsed(text) is not none }

// Whether no letter is in the sounds in more than one case.
pub spec fn Language.has_one_case(self) -> Bool { casing.has_one_case(@alphabet) }

// For a caller's claims, which can't reach a language's definition to ask this of it.
pub spec fn Language.has_same_candidates(self, other: Language) -> Bool {
  @definition.has_same_sound_rules(other.definition)
}

spec fn Language.is_reading(self, typed: Str, own: [u8], sounds: [Sound]) -> Bool {
  own == @own_spelling(typed)
    and not @is_unclear(typed)
    and caseless(typed) == caseless(own)
    and @alphabet.parsed(own) is some(parsed)
    and parsed == sounds
    and @alphabet.has_sounds(sounds)
    and @alphabet.spelled(sounds) == own
}

// Whether the text is the exact spelling of a word that the definition allows, within the limit.
pub spec fn Language.is_word(self, text: [u8]) -> Bool {
  @alphabet.parsed(text) is some(sounds)
    and @is_legal(sounds)
    and sounds.size <= @definition.max_sounds
}

spec fn Language.is_legal(self, sounds: [Sound]) -> Bool {
  claim if @alphabet.has_sounds(sounds) { result == @grammar.is_legal(sounds) } by {
    definition.same_words(@definition, @grammar, sounds, @alphabet.named(sounds))
  }

  @definition.is_legal(@alphabet.named(sounds))
}

// Whether the cut has these sounds in order, and each of its parts has one of the shapes.
spec fn Language.is_breakdown(self, cut: [List<Sound>], sounds: [Sound]) -> Bool {
  cut.flat_map(syllable => syllable) == sounds
    and every syllable in cut { @definition.is_syllable(@alphabet.named(syllable)) }
}

// Whether its later syllables are longer than those of any other breakdown that has as many.
spec fn Language.wins_ties(self, cut: [List<Sound>], sounds: [Sound]) -> Bool {
  every other: List<List<Sound>> {
    if @is_breakdown(other, sounds) and other.size == cut.size {
      grammar.ends_no_shorter(cut, other)
    }
  }
}

pub spec fn Language.number_of(self, text: [u8]) -> Int {
  numbering.position(@numbering.automaton, @alphabet.parsed(text) else [])
}

pub spec fn Language.word_count(self) -> Int {
  numbering.words_up_to(@numbering.automaton, @definition.max_sounds)
}

// Whether `a` has fewer sounds than `b`, or as many and is first in the definition's alphabet.
pub spec fn Language.comes_before(self, a: [u8], b: [u8]) -> Bool {
  numbering.comes_before(@alphabet.parsed(a) else [], @alphabet.parsed(b) else [])
}

// Whether this says where an unclear text is so, or else is a true fault of the text's own
// spelling, put in terms of the text as it was typed.
pub spec fn Language.is_true_as_typed(self, violation: Violation, typed: Str) -> Bool {
  if @is_unclear(typed) {
    return violation is :unclear(at) and @is_unclear_at(at, typed)
  }

  own = @own_spelling(typed)
  any exact: Violation {
    @is_true(exact, own) and violation.is_moved(typed, exact, own)
  }
}

// Whether this is `exact`, but points at the same letter of `typed`, and quotes from there.
spec fn Violation.is_moved(self, typed: [u8], exact: Violation, own: [u8]) -> Bool {
  at = exact.offset() else return self == exact
  offset = @offset() else return false
  casing.is_same_place(typed, offset, own, at) and match self {
    :unknown_sound(_, letter) =>
      exact is :unknown_sound(_, _) and "{letter}".is_prefix_of(typed[offset..])
    :needless_separator(_) => exact is :needless_separator(_)
    :unclear(_) => exact is :unclear(_)
    :shape(_, rest) => exact is :shape(_, _) and rest == typed[offset..]
    :neighbors(_, first, second, rule) => exact == :neighbors(at, first, second, rule)
    :harmony(_, sound, rule) => exact == :harmony(at, sound, rule)
    :sequence(_, entry) => exact == :sequence(at, entry)
    :blocked(_, entry) => exact == :blocked(at, entry)
    :empty | :too_long(_, _) => false
  }
}

spec fn Violation.offset(self) -> Size? {
  match self {
    :empty | :too_long(_, _) => none
    :unknown_sound(at, _) | :needless_separator(at) | :shape(at, _) | :neighbors(at, _, _, _) => at
    :unclear(at) | :harmony(at, _, _) | :sequence(at, _) | :blocked(at, _) => at
  }
}

// Whether its offset, if it has one, is where a character of the text starts.
spec fn Violation.points_into(self, text: [u8]) -> Bool {
  at = @offset() else return true
  at < text.size and text.is_boundary(at)
}

// Whether the text, taken exactly, really has this fault, in this place, and none that's reported
// ahead of it.
pub spec fn Language.is_true(self, violation: Violation, text: [u8]) -> Bool {
  if @alphabet.parsed(text) is some(sounds) {
    @breaks_rule(violation, text, sounds)
  } else {
    @is_misspelled(violation, text)
  }
}

spec fn Language.is_misspelled(self, violation: Violation, text: [u8]) -> Bool {
  match violation {
    :needless_separator(at) => @alphabet.is_stuck_at(text, at) and text[at] == @alphabet.separator
    :unknown_sound(at, letter) => @alphabet.is_stuck_at(text, at)
      and text[at] != @alphabet.separator
      and "{letter}".is_prefix_of(text[at..])
    else => false
  }
}

spec fn Language.breaks_rule(self, violation: Violation, text: [u8], sounds: [Sound]) -> Bool {
  word = @alphabet.named(sounds)
  match violation {
    :empty => text.size == 0
    :shape(at, rest) => at <= text.size and rest == text[at..] and any index in 0..word.size {
      @is_offset(at, text, sounds, index) and @definition.stops_dividing_at(word, index)
    }
    :neighbors(at, first, second, pair) => @definition.divides(word)
      and @definition.forbidden.has(pair)
      and @definition.is_pair(pair, first, second)
      and any index in 1..word.size {
        @is_offset(at, text, sounds, index) and word[index - 1] == first and word[index] == second
      }
    :harmony(at, sound, name) => @definition.divides(word)
      and @definition.keeps_neighbors(word)
      and any index in 0..word.size {
        @is_offset(at, text, sounds, index)
          and word[index] == sound
          and any rule in @definition.harmonies {
            rule.name == name and @definition.stops_agreeing_at(rule, word, index)
          }
      }
    :sequence(at, entry) => @definition.is_pronounceable(word) and any index in 0..word.size {
      @is_offset(at, text, sounds, index) and any rule, listed in @definition.forbidden_sequences {
        listed == entry and @definition.is_first_sequence(rule, word, index)
      }
    }
    :blocked(at, entry) => @definition.is_pronounceable(word)
      and @definition.avoids_sequences(word)
      and any index in 0..text.size {
        @alphabet.is_letter_offset(at, text, index)
          and any rule, listed in @definition.blocked_spellings {
            listed == entry
              and @definition.is_first_spelling(rule, @alphabet.without_separators(text), index)
          }
      }
    :too_long(size, limit) => @definition.is_legal(word)
      and size == word.size
      and limit == @definition.max_sounds
      and size > limit
    :unknown_sound(_, _) | :needless_separator(_) | :unclear(_) => false
  }
}

// Whether the sound at `index` starts at the byte offset `at`.
spec fn Language.is_offset(self, at: Int, text: [u8], sounds: [Sound], index: Int) -> Bool {
  0 <= index <= sounds.size and at == text.size - @alphabet.spelled(sounds[index..]).size
}
