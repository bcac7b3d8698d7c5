// Numbers the legal words of an invented language.
//
// Describe the language in a Definition, and compile it with `Language.new`. Its words are numbered
// from 0, with shorter ones first and then in alphabetical order.

pub module

import big { Nat }
import ./alphabet { Alphabet, Unreadable }
import ./automaton { Automaton }
import ./blocklist
import ./budget { Budget }
import ./candidates { Candidates }
import ./casing { caseless }
import ./closest
import ./compiler
import ./definition
import ./grammar { Breach, Grammar, Sound }
import ./numbering { Numbering }
import ./pieces { Pieces }
import ./tails { Tails }

part proofs/speakable

pub type Definition = definition.Definition
pub type SoundClass = definition.SoundClass
pub type Neighbors = definition.Neighbors
pub type HarmonyRule = definition.HarmonyRule
pub type Sequence = definition.Sequence
pub type Spelling = definition.Spelling
pub type Place = blocklist.Place
pub type DefinitionError = definition.DefinitionError

pub const default_max_bytes = 1024 * 1024 * 1024

pub type Language {
  definition: Definition,
  alphabet: Alphabet,
  grammar: Grammar,
  numbering: Numbering,
  cases: Cases,
}
  claim @alphabet.spellings == definition.alphabet_of(@definition.classes)
  claim Int(@alphabet.separator) == Int(@definition.separator)
  claim @definition.resolves_to(@grammar)
  claim @numbering.automaton.sound_count == @alphabet.spellings.size
  claim compiler.is_compiled(@numbering.automaton, @grammar)
  claim @numbering.max_sounds == @definition.max_sounds
  claim @grammar.bans.size == @definition.forbidden.size
  claim @grammar.harmonies.size == @definition.harmonies.size
  claim @grammar.sequences.entries.size == @definition.forbidden_sequences.size
  claim @grammar.blocked.entries.size == @definition.blocked_spellings.size
  claim @grammar.spellings == @alphabet.spellings
  claim (@cases is :one_each) == casing.has_one_case(@alphabet)
  claim if @cases is :mixed { @grammar.blocked.entries.size == 0 }
  claim if @cases is :mixed_with_blocked(rules) {
    rules.sound_count == @alphabet.spellings.size and compiler.ignores_blocked(rules, @grammar)
  }

// Where a letter of the sounds has two cases, a text may be several words, and every rule but the
// blocked spellings chooses among them.
type Cases =
  | one_each
  // No spelling is blocked, so the numbering's automaton has just those rules.
  | mixed
  | mixed_with_blocked(sound_rules: Automaton)

// No word has this number. The numbers run from 0 to `count` - 1.
pub data OutOfRange { count: Nat }

OutOfRange is Shown {
  fn text(self) -> Text {
    "the number has to be below {@count}, which is how many words there are"
  }
}

// Why a text has no number. If it has several faults, the one that's listed first here is given,
// apart from an unknown sound and a needless separator, which go by position. `at` is a byte offset
// into the text as it was typed, and `letter` and `rest` are quoted from that. Sounds are in the
// language's own spelling.
pub type Violation =
  | empty
  | unknown_sound(at: Size, letter: Char)
  | needless_separator(at: Size)
  // The text could be several words in another case. They first differ in the sound at `at`.
  | unclear(at: Size)
  // No shape fits the start of `rest`, which follows the longest run of whole syllables.
  | shape(at: Size, rest: Text)
  // The sound `second`, which is at `at`, may not follow the sound `first`.
  | neighbors(at: Size, first: Text, second: Text, rule: Neighbors)
  // No group of the rule with this name has both `sound` and the sounds before it.
  | harmony(at: Size, sound: Text, rule: Text)
  // The sounds from `at` on match this forbidden sequence.
  | sequence(at: Size, entry: Sequence)
  // The letters from `at` on match this blocked spelling, once separators are left out.
  | blocked(at: Size, entry: Spelling)
  // The word keeps every rule but the length limit.
  | too_long(sounds: Size, max_sounds: Size)

Violation is Shown {
  fn text(self) -> Text {
    match self {
      :empty => "a word needs at least one sound"
      :unknown_sound(_, letter) => "no sound can be read at \"{letter}\""
      :needless_separator(_) => "a separator only goes between sounds that would be read as another"
      :unclear(_) => "this could be more than one word, so type the word in its exact case"
      :shape(_, rest) => "no syllable shape fits at \"{rest}\""
      :neighbors(_, first, second, rule) =>
        "\"{second}\" can't follow \"{first}\", since {rule.first} + {rule.second} is forbidden"
      :harmony(_, sound, rule) => "\"{sound}\" breaks {rule} harmony with the sounds before it"
      :sequence(_, entry) =>
        "the sequence {entry.names.join(" + ")} is forbidden {in_words(entry.place)}"
      :blocked(_, entry) => "the spelling \"{entry.text}\" is blocked {in_words(entry.place)}"
      :too_long(sounds, max_sounds) => "the word has {sounds} sounds, and the limit is {max_sounds}"
    }
  }
}

table in_words(place: Place) -> Str {
  :anywhere => "anywhere in a word"
  :start    => "at the start of a word"
  :end      => "at the end of a word"
  :whole    => "as a whole word"
}

// Compiles a definition. A few rules can multiply into a vast automaton, so this fails with
// :too_large if it estimates that it would need more memory than `max_bytes`.
pub fn Language.new(source: Definition, max_bytes: Size = default_max_bytes) -> Language
    fails DefinitionError {
  claim never panics
  claim terminates
  claim if succeeds { result.definition == source and source.is_valid() }
  claim if fails error { error is :too_large(_) or source.has_fault(error) }

  var budget = Budget(max_bytes)
  (alphabet, grammar) = definition.resolve(source, edit budget)
  tails = Tails(grammar, edit budget)
  cases: Cases = if not casing.is_mixed(alphabet) {
    :one_each
  } else if source.blocked_spellings.is_empty() {
    :mixed
  } else {
    :mixed_with_blocked(compiler.compile_unblocked(grammar, tails, edit budget))
  }

  sound_count = alphabet.spellings.size
  budget.spend(numbering.shared_bytes(sound_count, source.max_sounds))
  count_bytes = numbering.bytes_per_state(sound_count, source.max_sounds)
  automaton = compiler.compile(grammar, tails, count_bytes, edit budget)

  Language {
    definition: source,
    alphabet,
    grammar,
    numbering: Numbering(automaton, source.max_sounds),
    cases,
  }
}

// Returns how many legal words there are within the length limit.
pub fn Language.count(self) -> Nat {
  claim result.value() == @word_count()

  @numbering.count()
}

// Returns the word that has this number.
pub fn Language.word(self, number: Nat) -> Text fails OutOfRange {
  claim never panics
  claim terminates
  claim succeeds == (number.value() < @word_count())
  claim if succeeds { @is_word(result) and @number_of(result) == number.value() }
  claim if fails OutOfRange { count } { count.value() == @word_count() }

  sounds = @numbering.word(number) else fail OutOfRange { count: @count() }
  proof alphabet.reads_back(@alphabet, sounds)
  @alphabet.spell(sounds)
}

// The same as `word`, for a number that isn't already a Nat.
pub fn Language.word_for_u64(self, number: u64) -> Text fails OutOfRange {
  claim never panics
  claim terminates
  claim succeeds == (number < @word_count())
  claim if succeeds { @is_word(result) and @number_of(result) == number }
  claim if fails OutOfRange { count } { count.value() == @word_count() }

  @word(Nat.from_u64(number))
}

// Returns the word's number. Like `violation` and `syllables`, this takes the word in any case.
pub fn Language.number(self, word: Str) -> Nat fails Violation {
  claim never panics
  claim terminates
  claim @stands_for(word, @own_spelling(word))
  claim succeeds == @is_word(@own_spelling(word))
  claim if succeeds { result.value() == @number_of(@own_spelling(word)) }
  claim if fails violation { @is_true_as_typed(violation, word) }

  (own, sounds) = @read_typed(word)
  if @numbering.number(sounds) is some(number) { return number }
  @check_typed(word, own, sounds)
  panic("the automaton accepts every legal word")
}

// Returns the rule that the word breaks, or none if it has a number.
pub fn Language.violation(self, word: Str) -> Violation? {
  claim never panics
  claim terminates
  claim @stands_for(word, @own_spelling(word))
  claim (result is none) == @is_word(@own_spelling(word))
  claim if result is some(violation) { @is_true_as_typed(violation, word) }

  (own, sounds) = @read_typed(word) catch violation { return violation }
  @check_typed(word, own, sounds) catch violation { return violation }
  none
}

// Returns the word's syllables. If it divides in several ways, this gives the one with the fewest,
// and among those the one whose later syllables are longest, as in pa.ta and not pat.a.
pub fn Language.syllables(self, word: Str) -> List<Text> fails Violation {
  claim never panics
  claim terminates
  claim @stands_for(word, @own_spelling(word))
  claim succeeds == @is_word(@own_spelling(word))
  claim if fails violation { @is_true_as_typed(violation, word) }
  claim if succeeds {
    @alphabet.parsed(@own_spelling(word)) is some(sounds) and any cut: List<List<Sound>> {
      @is_breakdown(cut, sounds)
        and @wins_ties(cut, sounds)
        and cut.size == result.size
        and every at, syllable in cut { result[at].bytes == @alphabet.spelled(syllable) }
    }
  }

  claim if succeeds and @alphabet.parsed(@own_spelling(word)) is some(sounds) {
    every other: List<List<Sound>> {
      if @is_breakdown(other, sounds) { result.size <= other.size }
    }
  }

  (own, sounds) = @read_typed(word)
  @check_typed(word, own, sounds)
  syllables = @grammar.syllables(sounds) else panic("a legal word divides into syllables")
  prove every cut: List<List<Sound>> {
    @is_breakdown(cut, sounds) == @grammar.is_breakdown(cut, sounds)
  } by {
    same_breakdowns(self, cut, sounds)
  }

  syllables.map(syllable => @alphabet.spell(syllable))
}

// Returns the text in the language's own spelling, and its sounds.
fn Language.read_typed(self, typed: Str) -> (Text, List<Sound>) {
  claim never panics
  claim @stands_for(typed, @own_spelling(typed))
  claim succeeds == @is_spelling(@own_spelling(typed))
  claim if fails violation { @is_true_as_typed(violation, typed) }
  claim if succeeds { @is_reading(typed, result.0, result.1) }

  proof alphabet.spells_back(@alphabet, typed)

  // An exact spelling comes first, since case may be all that tells two words apart.
  sounds = @alphabet.read(typed) catch _ {
    own = match @respell(typed) {
      :clear(text) => text
      :unclear(shared) => fail Violation.unclear(casing.typed_offset(typed, shared, shared.size))
    }

    respelled = @read(own) catch violation { fail violation.as_typed(typed, own) }
    return (own, respelled)
  }

  (typed, sounds)
}

type Respelling =
  | clear(own: Text)
  // How every candidate starts, up to the sound in which they differ.
  | unclear(shared: Text)

// Chooses the spelling that a text is judged as, when it isn't one itself.
fn Language.respell(self, typed: Str) -> Respelling {
  proved require not @is_spelling(typed)
  claim never panics
  claim terminates
  claim match result {
    :clear(own) => not @is_unclear(typed) and @stands_for(typed, own)
    :unclear(shared) => @is_unclear(typed) and @is_unclear_after(shared, typed)
  }

  rules = @candidate_rules() else {
    own = casing.in_own_case(@alphabet, typed)
    proof one_case_is_clear(self, typed, own)
    return :clear(own)
  }

  proof same_candidates(self, rules, typed)
  pieces = Pieces(@alphabet, typed)
  match candidates.find(pieces, rules) {
    :one(own) => {
      proof only_candidate(self, rules, typed, own)
      :clear(own)
    }
    :several(shared) => {
      proof candidates_part(self, rules, typed, shared)
      :unclear(shared)
    }
    // Every spelling of the text breaks a rule, so this only decides which one is named.
    :no_word => :clear(closest.spelling(pieces))
  }
}

// Returns the automaton that chooses a text's candidates, or none if each letter has one case.
fn Language.candidate_rules(self) -> read Automaton? {
  claim (result is none) == @has_one_case()
  claim if result is some(rules) {
    rules.sound_count == @alphabet.spellings.size and compiler.ignores_blocked(rules, @grammar)
  }

  match @cases {
    :one_each => none
    :mixed => @numbering.automaton
    :mixed_with_blocked(sound_rules) => sound_rules
  }
}

fn Language.check_typed(self, typed: Str, own: Str, sounds: [Sound]) {
  proved require @is_reading(typed, own, sounds)
  claim never panics
  claim succeeds == (@grammar.is_legal(sounds) and sounds.size <= @definition.max_sounds)
  claim if fails violation { @is_true_as_typed(violation, typed) }

  @check_rules(own, sounds) catch violation { fail violation.as_typed(typed, own) }
}

// Moves a violation from the language's own spelling to the text as it was typed.
fn Violation.as_typed(self, typed: Str, own: Str) -> Violation {
  proved require caseless(typed) == caseless(own) and @points_into(own)
  claim never panics
  claim result.is_moved(typed, self, own)

  match self {
    :empty | :too_long(_, _) => self
    :unknown_sound(at, _) => {
      offset = casing.typed_offset(typed, own, at)
      (letter, _) = typed.bytes.decode_char(offset) else panic("respelling keeps every letter")
      :unknown_sound(offset, letter)
    }
    :needless_separator(at) => :needless_separator(casing.typed_offset(typed, own, at))
    :unclear(at) => :unclear(casing.typed_offset(typed, own, at))
    :shape(at, _) => {
      offset = casing.typed_offset(typed, own, at)
      :shape(offset, typed[offset..])
    }
    :neighbors(at, first, second, rule) =>
      :neighbors(casing.typed_offset(typed, own, at), first, second, rule)
    :harmony(at, sound, rule) => :harmony(casing.typed_offset(typed, own, at), sound, rule)
    :sequence(at, entry) => :sequence(casing.typed_offset(typed, own, at), entry)
    :blocked(at, entry) => :blocked(casing.typed_offset(typed, own, at), entry)
  }
}

fn Language.read(self, word: Str) -> List<Sound> {
  claim succeeds == (@alphabet.parsed(word) is not none)
  claim if fails violation {
    @is_misspelled(violation, word) and violation.points_into(word)
  }

  claim if succeeds {
    @alphabet.parsed(word) is some(sounds)
      and result == sounds
      and @alphabet.has_sounds(result)
      and @alphabet.spelled(result) == word
  }

  proof alphabet.spells_back(@alphabet, word)
  @alphabet.read(word) catch Unreadable { at } { fail @misspelling(word, at) }
}

fn Language.misspelling(self, word: Str, at: Size) -> Violation {
  proved require at < word.size and is_utf8(word.bytes[at..])
  proved require @alphabet.is_stuck_at(word, at)
  claim never panics
  claim @is_misspelled(result, word) and result.points_into(word)

  if word[at] == @alphabet.separator { return :needless_separator(at) }
  (letter, _) = word.bytes.decode_char(at) else panic("a sound ends where a character does")
  :unknown_sound(at, letter)
}

fn Language.check_rules(self, word: Str, sounds: [Sound]) {
  proved require @alphabet.has_sounds(sounds) and @alphabet.spelled(sounds) == word
  claim never panics
  claim succeeds == (@grammar.is_legal(sounds) and sounds.size <= @definition.max_sounds)
  claim if fails violation {
    @breaks_rule(violation, word, sounds) and violation.points_into(word)
  }

  if @grammar.breach(sounds) is some(breach) { fail @describe(breach, word, sounds) }
  if sounds.size > @numbering.max_sounds {
    prove @is_legal(sounds)
    fail Violation.too_long(sounds.size, @numbering.max_sounds)
  }
}

// Puts a breach in terms of the caller's text and definition.
fn Language.describe(self, breach: Breach, word: Str, sounds: [Sound]) -> Violation {
  proved require @alphabet.has_sounds(sounds) and @alphabet.spelled(sounds) == word
  proved require @grammar.is_broken(breach, sounds) and @grammar.keeps_earlier_rules(breach, sounds)
  claim never panics
  claim @breaks_rule(result, word, sounds) and result.points_into(word)

  proof breach_is_true(self, breach, sounds)
  proof letters_are_spelled(self, sounds)
  proof sounds_start_at_letters(self, sounds)
  proof if breach is :spelling(found) {
    spec entry = @definition.blocked_spellings[found.entry]
    prove entry.text.size > 0
    prove entry.text.bytes.is_boundary(0)
  }

  spellings = @alphabet.spellings
  match breach {
    :empty => :empty
    :shape(at) => {
      offset = @alphabet.offset_of(word, sounds, at)
      :shape(offset, word[offset..])
    }
    :ban(rule, at) => :neighbors(
      @alphabet.offset_of(word, sounds, at),
      spellings[sounds[at - 1]],
      spellings[sounds[at]],
      @definition.forbidden[rule],
    )
    :harmony(rule, at) => :harmony(
      @alphabet.offset_of(word, sounds, at),
      spellings[sounds[at]],
      @definition.harmonies[rule].name,
    )
    :sequence(found) => :sequence(
      @alphabet.offset_of(word, sounds, found.at),
      @definition.forbidden_sequences[found.entry],
    )
    :spelling(found) => :blocked(
      @alphabet.offset_of_letter(word, found.at),
      @definition.blocked_spellings[found.entry],
    )
  }
}

// The text that a typed one is judged as. The claims only rely on what `stands_for` says of it.
pub spec fn Language.own_spelling(self, typed: Str) -> [u8] {
  if @is_spelling(typed) { return typed.bytes }
  if @respell(typed) returns respelling {
    if respelling is :clear(own) { return own.bytes }
  }

  typed.bytes
}

// Whether `own` is the text in some case. A text that's already a spelling stands for itself, and
// so does an unclear one, which is no spelling. Any other stands for its candidate if it has one,
// and for a spelling if any case of it is one.
pub spec fn Language.stands_for(self, typed: [u8], own: [u8]) -> Bool {
  if @is_spelling(typed) or @is_unclear(typed) { return own == typed }
  caseless(own) == caseless(typed)
    and (not @has_one_case() or casing.is_in_own_case(@alphabet, own))
    and every word: List<Sound> {
      (if @is_candidate(typed, word) { own == @alphabet.spelled(word) })
        and (if casing.is_typing_of(@alphabet, word, caseless(typed)) { @is_spelling(own) })
    }
}

// Whether the text spells the word in some case, and the word keeps every rule but the blocked
// spellings and the length limit.
spec fn Language.is_candidate(self, typed: [u8], word: [Sound]) -> Bool {
  casing.is_typing_of(@alphabet, word, caseless(typed))
    and @definition.keeps_sound_rules(@alphabet.named(word))
}

// The same, for the word that has this exact spelling.
pub spec fn Language.could_be(self, typed: [u8], word: [u8]) -> Bool {
  @alphabet.parsed(word) is some(sounds) and @is_candidate(typed, sounds)
}

pub spec fn Language.has_other_candidate(self, typed: [u8], word: [u8]) -> Bool {
  any other: List<Sound> {
    @is_candidate(typed, other) and @alphabet.spelled(other) != word
  }
}

// Whether the text spells other sounds than the word's in some case, legal or not.
pub spec fn Language.has_other_spelling(self, typed: [u8], word: [u8]) -> Bool {
  any other: List<Sound> {
    casing.is_typing_of(@alphabet, other, caseless(typed)) and @alphabet.spelled(other) != word
  }
}

// Whether the text is no exact spelling, and has several candidates.
pub spec fn Language.is_unclear(self, typed: [u8]) -> Bool {
  opaque

  not @is_spelling(typed) and any a: List<Sound> {
    any b: List<Sound> {
      a != b and @is_candidate(typed, a) and @is_candidate(typed, b)
    }
  }
}

// Whether two candidates differ in the sound that's typed at `at`, and none differ before it.
spec fn Language.is_unclear_at(self, at: Int, typed: [u8]) -> Bool {
  opaque

  typed.is_boundary(at) and any a: List<Sound> {
    any b: List<Sound> {
      @is_candidate(typed, a) and @is_candidate(typed, b) and any index in 0..a.size {
        @alphabet.differ_at(a, b, index)
          and caseless(typed[at..]) == caseless(@alphabet.spelled(a[index..]))
          and every word: List<Sound> {
            if @is_candidate(typed, word) { a[..index].is_prefix_of(word) }
          }
      }
    }
  }
}

// Whether the text is exactly how some sounds are spelled, legal or not.
pub spec fn Language.is_spelling(self, text: [u8]) -> Bool { @alphabet.parsed(text) is not none }

// Whether no letter is in the sounds in more than one case.
pub spec fn Language.has_one_case(self) -> Bool { casing.has_one_case(@alphabet) }

spec fn Language.is_reading(self, typed: Str, own: [u8], sounds: [Sound]) -> Bool {
  own == @own_spelling(typed)
    and not @is_unclear(typed)
    and caseless(typed) == caseless(own)
    and @alphabet.parsed(own) is some(parsed)
    and parsed == sounds
    and @alphabet.has_sounds(sounds)
    and @alphabet.spelled(sounds) == own
}

// Whether the text is the exact spelling of a word that the definition allows, within the limit.
pub spec fn Language.is_word(self, text: [u8]) -> Bool {
  @alphabet.parsed(text) is some(sounds)
    and @is_legal(sounds)
    and sounds.size <= @definition.max_sounds
}

spec fn Language.is_legal(self, sounds: [Sound]) -> Bool {
  claim if @alphabet.has_sounds(sounds) { result == @grammar.is_legal(sounds) } by {
    definition.same_words(@definition, @grammar, sounds, @alphabet.named(sounds))
  }

  @definition.is_legal(@alphabet.named(sounds))
}

// Whether the cut has these sounds in order, and each of its parts has one of the shapes.
spec fn Language.is_breakdown(self, cut: [List<Sound>], sounds: [Sound]) -> Bool {
  cut.flat_map(syllable => syllable) == sounds
    and every syllable in cut { @definition.is_syllable(@alphabet.named(syllable)) }
}

// Whether its later syllables are longer than those of any other breakdown that has as many.
spec fn Language.wins_ties(self, cut: [List<Sound>], sounds: [Sound]) -> Bool {
  every other: List<List<Sound>> {
    if @is_breakdown(other, sounds) and other.size == cut.size {
      grammar.ends_no_shorter(cut, other)
    }
  }
}

pub spec fn Language.number_of(self, text: [u8]) -> Int {
  numbering.position(@numbering.automaton, @alphabet.parsed(text) else [])
}

pub spec fn Language.word_count(self) -> Int {
  numbering.words_up_to(@numbering.automaton, @definition.max_sounds)
}

// Whether `a` has fewer sounds than `b`, or as many and is first in the definition's alphabet.
pub spec fn Language.comes_before(self, a: [u8], b: [u8]) -> Bool {
  numbering.comes_before(@alphabet.parsed(a) else [], @alphabet.parsed(b) else [])
}

// Whether this says where an unclear text is so, or else is a true fault of the text's own
// spelling, put in terms of the text as it was typed.
pub spec fn Language.is_true_as_typed(self, violation: Violation, typed: Str) -> Bool {
  if @is_unclear(typed) {
    return violation is :unclear(at) and @is_unclear_at(at, typed)
  }

  own = @own_spelling(typed)
  any exact: Violation {
    @is_true(exact, own) and violation.is_moved(typed, exact, own)
  }
}

// Whether this is `exact`, but points at the same letter of `typed`, and quotes from there.
spec fn Violation.is_moved(self, typed: [u8], exact: Violation, own: [u8]) -> Bool {
  at = exact.offset() else return self == exact
  offset = @offset() else return false
  casing.is_same_place(typed, offset, own, at) and match self {
    :unknown_sound(_, letter) =>
      exact is :unknown_sound(_, _) and "{letter}".is_prefix_of(typed[offset..])
    :needless_separator(_) => exact is :needless_separator(_)
    :unclear(_) => exact is :unclear(_)
    :shape(_, rest) => exact is :shape(_, _) and rest == typed[offset..]
    :neighbors(_, first, second, rule) => exact == :neighbors(at, first, second, rule)
    :harmony(_, sound, rule) => exact == :harmony(at, sound, rule)
    :sequence(_, entry) => exact == :sequence(at, entry)
    :blocked(_, entry) => exact == :blocked(at, entry)
    :empty | :too_long(_, _) => false
  }
}

spec fn Violation.offset(self) -> Size? {
  match self {
    :empty | :too_long(_, _) => none
    :unknown_sound(at, _) | :needless_separator(at) | :shape(at, _) | :neighbors(at, _, _, _) => at
    :unclear(at) | :harmony(at, _, _) | :sequence(at, _) | :blocked(at, _) => at
  }
}

// Whether its offset, if it has one, is where a character of the text starts.
spec fn Violation.points_into(self, text: [u8]) -> Bool {
  at = @offset() else return true
  at < text.size and text.is_boundary(at)
}

// Whether the text, taken exactly, really has this fault, in this place, and none that's reported
// ahead of it.
pub spec fn Language.is_true(self, violation: Violation, text: [u8]) -> Bool {
  if @alphabet.parsed(text) is some(sounds) {
    @breaks_rule(violation, text, sounds)
  } else {
    @is_misspelled(violation, text)
  }
}

spec fn Language.is_misspelled(self, violation: Violation, text: [u8]) -> Bool {
  match violation {
    :needless_separator(at) => @alphabet.is_stuck_at(text, at) and text[at] == @alphabet.separator
    :unknown_sound(at, letter) => @alphabet.is_stuck_at(text, at)
      and text[at] != @alphabet.separator
      and "{letter}".is_prefix_of(text[at..])
    else => false
  }
}

spec fn Language.breaks_rule(self, violation: Violation, text: [u8], sounds: [Sound]) -> Bool {
  word = @alphabet.named(sounds)
  match violation {
    :empty => text.size == 0
    :shape(at, rest) => at <= text.size and rest == text[at..] and any index in 0..word.size {
      @is_offset(at, text, sounds, index) and @definition.stops_dividing_at(word, index)
    }
    :neighbors(at, first, second, pair) => @definition.divides(word)
      and @definition.forbidden.has(pair)
      and @definition.is_pair(pair, first, second)
      and any index in 1..word.size {
        @is_offset(at, text, sounds, index) and word[index - 1] == first and word[index] == second
      }
    :harmony(at, sound, name) => @definition.divides(word)
      and @definition.keeps_neighbors(word)
      and any index in 0..word.size {
        @is_offset(at, text, sounds, index)
          and word[index] == sound
          and any rule in @definition.harmonies {
            rule.name == name and @definition.stops_agreeing_at(rule, word, index)
          }
      }
    :sequence(at, entry) => @definition.is_pronounceable(word) and any index in 0..word.size {
      @is_offset(at, text, sounds, index) and any rule, listed in @definition.forbidden_sequences {
        listed == entry and @definition.is_first_sequence(rule, word, index)
      }
    }
    :blocked(at, entry) => @definition.is_pronounceable(word)
      and @definition.avoids_sequences(word)
      and any index in 0..text.size {
        @alphabet.is_letter_offset(at, text, index)
          and any rule, listed in @definition.blocked_spellings {
            listed == entry
              and @definition.is_first_spelling(rule, @alphabet.without_separators(text), index)
          }
      }
    :too_long(size, limit) => @definition.is_legal(word)
      and size == word.size
      and limit == @definition.max_sounds
      and size > limit
    :unknown_sound(_, _) | :needless_separator(_) | :unclear(_) => false
  }
}

// Whether the sound at `index` starts at the byte offset `at`.
spec fn Language.is_offset(self, at: Int, text: [u8], sounds: [Sound], index: Int) -> Bool {
  0 <= index <= sounds.size and at == text.size - @alphabet.spelled(sounds[index..]).size
}
