// Finds the word that a typed text stands for, and the rule that it breaks.
part of speakable

// Returns the text in the language's own spelling, and its sounds.
fn Language.read_typed(self, typed: Str) -> (Text, List<Sound>) {
  claim never panics
  claim @stands_for(typed, @own_spelling(typed))
  claim succeeds == @is_spelling(@own_spelling(typed))
  claim if fails violation { @is_true_as_typed(violation, typed) }
  claim if succeeds { @is_reading(typed, result.0, result.1) }

  proof alphabet.spells_back(@alphabet, typed)

  // An exact spelling comes first, since case may be all that tells two words apart.
  sounds = @alphabet.read(typed) catch _ {
    own = match @respell(typed) {
      :clear(text) => text
      :unclear(shared) => fail Violation.unclear(casing.typed_offset(typed, shared, shared.size))
    }

    respelled = @read(own) catch violation { fail violation.as_typed(typed, own) }
    return (own, respelled)
  }

  (typed, sounds)
}

type Respelling =
  | clear(own: Text)
  // How every candidate starts, up to the sound in which they differ.
  | unclear(shared: Text)

// Chooses the spelling that a text is judged as, when it isn't one itself.
fn Language.respell(self, typed: Str) -> Respelling {
  proved require not @is_spelling(typed)
  claim never panics
  claim terminates
  claim match result {
    :clear(own) => not @is_unclear(typed) and @stands_for(typed, own)
    :unclear(shared) => @is_unclear(typed) and @is_unclear_after(shared, typed)
  }

  rules = @candidate_rules() else {
    own = casing.in_own_case(@alphabet, typed)
    proof one_case_is_clear(self, typed, own)
    return :clear(own)
  }

  proof same_candidates(self, rules, typed)
  pieces = Pieces(@alphabet, typed)
  match candidates.find(pieces, rules) {
    :one(own) => {
      proof only_candidate(self, rules, typed, own)
      :clear(own)
    }
    :several(shared) => {
      proof candidates_part(self, rules, typed, shared)
      :unclear(shared)
    }
    // Every spelling of the text breaks a rule, so this only decides which one is named.
    :no_word => :clear(closest.spelling(pieces))
  }
}

// Returns the automaton that chooses a text's candidates, or none if each letter has one case.
fn Language.candidate_rules(self) -> read Automaton? {
  claim (result is none) == @has_one_case()
  claim if result is some(rules) {
    rules.sound_count == @alphabet.spellings.size and compiler.ignores_blocked(rules, @grammar)
  }

  match @cases {
    :one_each => none
    :mixed => @numbering.automaton
    :mixed_with_blocked(sound_rules) => sound_rules
  }
}

fn Language.check_typed(self, typed: Str, own: Str, sounds: [Sound]) {
  proved require @is_reading(typed, own, sounds)
  claim never panics
  claim succeeds == (@grammar.is_legal(sounds) and sounds.size <= @definition.max_sounds)
  claim if fails violation { @is_true_as_typed(violation, typed) }

  @check_rules(own, sounds) catch violation { fail violation.as_typed(typed, own) }
}

// Moves a violation from the language's own spelling to the text as it was typed.
fn Violation.as_typed(self, typed: Str, own: Str) -> Violation {
  proved require caseless(typed) == caseless(own) and @points_into(own)
  claim never panics
  claim result.is_moved(typed, self, own)

  match self {
    :empty | :too_long(_, _) => self
    :unknown_sound(at, _) => {
      offset = casing.typed_offset(typed, own, at)
      (letter, _) = typed.bytes.decode_char(offset) else panic("respelling keeps every letter")
      :unknown_sound(offset, letter)
    }
    :needless_separator(at) => :needless_separator(casing.typed_offset(typed, own, at))
    :unclear(at) => :unclear(casing.typed_offset(typed, own, at))
    :shape(at, _) => {
      offset = casing.typed_offset(typed, own, at)
      :shape(offset, typed[offset..])
    }
    :neighbors(at, first, second, rule) =>
      :neighbors(casing.typed_offset(typed, own, at), first, second, rule)
    :harmony(at, sound, rule) => :harmony(casing.typed_offset(typed, own, at), sound, rule)
    :sequence(at, entry) => :sequence(casing.typed_offset(typed, own, at), entry)
    :blocked(at, entry) => :blocked(casing.typed_offset(typed, own, at), entry)
  }
}

fn Language.read(self, word: Str) -> List<Sound> {
  claim succeeds == (@alphabet.parsed(word) is not none)
  claim if fails violation {
    @is_misspelled(violation, word) and violation.points_into(word)
  }

  claim if succeeds {
    @alphabet.parsed(word) is some(sounds)
      and result == sounds
      and @alphabet.has_sounds(result)
      and @alphabet.spelled(result) == word
  }

  proof alphabet.spells_back(@alphabet, word)
  @alphabet.read(word) catch Unreadable { at } { fail @misspelling(word, at) }
}

fn Language.misspelling(self, word: Str, at: Size) -> Violation {
  proved require at < word.size and is_utf8(word.bytes[at..])
  proved require @alphabet.is_stuck_at(word, at)
  claim never panics
  claim @is_misspelled(result, word) and result.points_into(word)

  if word[at] == @alphabet.separator { return :needless_separator(at) }
  (letter, _) = word.bytes.decode_char(at) else panic("a sound ends where a character does")
  :unknown_sound(at, letter)
}

fn Language.check_rules(self, word: Str, sounds: [Sound]) {
  proved require @alphabet.has_sounds(sounds) and @alphabet.spelled(sounds) == word
  claim never panics
  claim succeeds == (@grammar.is_legal(sounds) and sounds.size <= @definition.max_sounds)
  claim if fails violation {
    @breaks_rule(violation, word, sounds) and violation.points_into(word)
  }

  if @grammar.breach(sounds) is some(breach) { fail @describe(breach, word, sounds) }
  if sounds.size > @numbering.max_sounds {
    prove @is_legal(sounds)
    fail Violation.too_long(sounds.size, @numbering.max_sounds)
  }
}

// Puts a breach in terms of the caller's text and definition.
fn Language.describe(self, breach: Breach, word: Str, sounds: [Sound]) -> Violation {
  proved require @alphabet.has_sounds(sounds) and @alphabet.spelled(sounds) == word
  proved require @grammar.is_broken(breach, sounds) and @grammar.keeps_earlier_rules(breach, sounds)
  claim never panics
  claim @breaks_rule(result, word, sounds) and result.points_into(word)

  proof breach_is_true(self, breach, sounds)
  proof letters_are_spelled(self, sounds)
  proof sounds_start_at_letters(self, sounds)
  proof if breach is :spelling(found) {
    spec entry = @definition.blocked_spellings[found.entry]
    prove entry.text.size > 0
    prove entry.text.bytes.is_boundary(0)
  }

  spellings = @alphabet.spellings
  match breach {
    :empty => :empty
    :shape(at) => {
      offset = @alphabet.offset_of(word, sounds, at)
      :shape(offset, word[offset..])
    }
    :ban(rule, at) => :neighbors(
      @alphabet.offset_of(word, sounds, at),
      spellings[sounds[at - 1]],
      spellings[sounds[at]],
      @definition.forbidden[rule],
    )
    :harmony(rule, at) => :harmony(
      @alphabet.offset_of(word, sounds, at),
      spellings[sounds[at]],
      @definition.harmonies[rule].name,
    )
    :sequence(found) => :sequence(
      @alphabet.offset_of(word, sounds, found.at),
      @definition.forbidden_sequences[found.entry],
    )
    :spelling(found) => :blocked(
      @alphabet.offset_of_letter(word, found.at),
      @definition.blocked_spellings[found.entry],
    )
  }
}
