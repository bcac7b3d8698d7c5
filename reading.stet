// Judges a typed text in two steps. `identify_word` finds the word that it stands for, in the
// language's own spelling, and `check_rules` finds the rule that the word breaks. A fault is found
// in that spelling, and `as_typed` then moves it to the text as it was typed.
part of speakable

// Returns the word that the text stands for, legal or not, as its own spelling and as sounds.
fn Language.identify_word(self, typed: Str) -> (Text, List<Sound>) {
  claim never panics
  claim @stands_for(typed, @own_spelling(typed))
  claim succeeds == @is_spelling(@own_spelling(typed))
  claim if fails violation { @is_true_as_typed(violation, typed) }
  claim if succeeds { @is_reading(typed, result.0, result.1) }

  proof alphabet.spells_back(@alphabet, typed)

  // An exact spelling comes first, since case may be all that tells two words apart.
  sounds = @alphabet.read(typed) catch _ {
    own = @choose_spelling(typed)
    respelled = @alphabet.read(own) catch Unreadable { at } {
      fail @describe_misspelling(own, at).as_typed(typed, own)
    }

    return (own, respelled)
  }

  (typed, sounds)
}

// Chooses the spelling that a text is judged as, when it isn't one itself. This fails if the text
// is unclear.
fn Language.choose_spelling(self, typed: Str) -> Text {
  proved require not @is_spelling(typed)
  claim never panics
  claim terminates
  claim fails == @is_unclear(typed)
  claim if succeeds { @stands_for(typed, result) }
  claim if fails violation { violation is :unclear(at) and @is_unclear_at(at, typed) }

  rules = @candidate_rules() else {
    own = casing.in_own_case(@alphabet, typed)
    proof one_case_is_clear(self, typed, own)
    return own
  }

  proof same_candidates(self, rules, typed)
  pieces = Pieces(@alphabet, typed)
  match candidates.find(pieces, rules) {
    :one(own) => own
    :several(shared) => {
      at = casing.typed_offset(typed, shared, shared.size)
      proof parts_at(self, rules, typed, shared, at)
      fail Violation.unclear(at)
    }
    // Every spelling of the text breaks a rule, so this only decides which one is named.
    :no_word => closest.spelling(pieces)
  }
}

// Returns the automaton that chooses a text's candidates, or none if each letter has one case.
fn Language.candidate_rules(self) -> read Automaton? {
  claim (result is none) == @has_one_case()
  claim if result is some(rules) {
    rules.sound_count == @alphabet.spellings.size and compiler.ignores_blocked(rules, @grammar)
  }

  match @cases {
    :one_each => none
    :mixed => @numbering.automaton
    :mixed_with_blocked(sound_rules) => sound_rules
  }
}

// Fails if the word, which `identify_word` gave for this text, is illegal or too long.
fn Language.check_rules(self, typed: Str, own: Str, sounds: [Sound]) {
  proved require @is_reading(typed, own, sounds)
  claim never panics
  claim succeeds == (@grammar.is_legal(sounds) and sounds.size <= @definition.max_sounds)
  claim if fails violation { @is_true_as_typed(violation, typed) }

  if @grammar.breach(sounds) is some(breach) {
    fail @describe_breach(breach, own, sounds).as_typed(typed, own)
  }

  if sounds.size > @numbering.max_sounds {
    too_long = Violation.too_long(sounds.size, @numbering.max_sounds)
    prove @is_legal(sounds) and @is_true(too_long, own) and too_long.is_moved(typed, too_long, own)
    fail too_long
  }
}

// Says why no sound can be read at `at`.
fn Language.describe_misspelling(self, word: Str, at: Size) -> Violation {
  proved require at < word.size and is_utf8(word.bytes[at..])
  proved require @alphabet.is_stuck_at(word, at)
  claim never panics
  claim @is_misspelled(result, word) and result.points_into(word)

  if word[at] == @alphabet.separator { return :needless_separator(at) }
  (letter, _) = word.bytes.decode_char(at) else panic("a sound ends where a character does")
  :unknown_sound(at, letter)
}

// Puts a breach in terms of the word's spelling and the caller's definition.
fn Language.describe_breach(self, breach: Breach, word: Str, sounds: [Sound]) -> Violation {
  proved require @alphabet.has_sounds(sounds) and @alphabet.spelled(sounds) == word
  proved require @grammar.is_broken(breach, sounds) and @grammar.keeps_earlier_rules(breach, sounds)
  claim never panics
  claim @breaks_rule(result, word, sounds) and result.points_into(word)

  proof breach_is_true(self, breach, sounds)
  proof letters_are_spelled(self, sounds)
  proof sounds_start_at_letters(self, sounds)
  proof if breach is :spelling(found) {
    spec entry = @definition.blocked_spellings[found.entry]
    prove entry.text.size > 0
    prove entry.text.bytes.is_boundary(0)
  }

  spellings = @alphabet.spellings
  match breach {
    :empty => :empty
    :shape(at) => {
      offset = @alphabet.offset_of(word, sounds, at)
      :shape(offset, word[offset..])
    }
    :ban(rule, at) => :neighbors(
      @alphabet.offset_of(word, sounds, at),
      spellings[sounds[at - 1]],
      spellings[sounds[at]],
      @definition.forbidden[rule],
    )
    :harmony(rule, at) => :harmony(
      @alphabet.offset_of(word, sounds, at),
      spellings[sounds[at]],
      @definition.harmonies[rule].name,
    )
    :sequence(found) => :sequence(
      @alphabet.offset_of(word, sounds, found.at),
      @definition.forbidden_sequences[found.entry],
    )
    :spelling(found) => :blocked(
      @alphabet.offset_of_letter(word, found.at),
      @definition.blocked_spellings[found.entry],
    )
  }
}

// Moves a violation from the language's own spelling to the text as it was typed.
fn Violation.as_typed(self, typed: Str, own: Str) -> Violation {
  proved require caseless(typed) == caseless(own) and @points_into(own)
  proved require self is not :unclear(_)
  claim never panics
  claim result.is_moved(typed, self, own)

  match self {
    :empty | :too_long(_, _) => self
    :unknown_sound(at, _) => {
      offset = casing.typed_offset(typed, own, at)
      (letter, _) = typed.bytes.decode_char(offset) else panic("respelling keeps every letter")
      :unknown_sound(offset, letter)
    }
    :needless_separator(at) => :needless_separator(casing.typed_offset(typed, own, at))
    :shape(at, _) => {
      offset = casing.typed_offset(typed, own, at)
      :shape(offset, typed[offset..])
    }
    :neighbors(at, first, second, rule) =>
      :neighbors(casing.typed_offset(typed, own, at), first, second, rule)
    :harmony(at, sound, rule) => :harmony(casing.typed_offset(typed, own, at), sound, rule)
    :sequence(at, entry) => :sequence(casing.typed_offset(typed, own, at), entry)
    :blocked(at, entry) => :blocked(casing.typed_offset(typed, own, at), entry)
    :unclear(_) => panic("an unclear text has no spelling of its own to move a fault from")
  }
}
