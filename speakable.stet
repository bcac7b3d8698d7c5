// Numbers the legal words of an invented language.
//
// Describe the language in a Definition, and compile it with `Language.new`. Its words are numbered
// from 0, with shorter ones first and then in alphabetical order.

pub module

import big { Nat }
import ./alphabet { Alphabet, Unreadable }
import ./automaton { Automaton }
import ./blocklist
import ./budget { Budget }
import ./candidates { Candidates }
import ./casing { caseless }
import ./closest
import ./compiler
import ./definition
import ./grammar { Breach, Grammar, Sound }
import ./numbering { Numbering }
import ./pieces { Pieces }
import ./tails { Tails }

part reading, terms, proofs/speakable

pub type Definition = definition.Definition
pub type SoundClass = definition.SoundClass
pub type Neighbors = definition.Neighbors
pub type HarmonyRule = definition.HarmonyRule
pub type Sequence = definition.Sequence
pub type Spelling = definition.Spelling
pub type Place = blocklist.Place
pub type DefinitionError = definition.DefinitionError

pub const default_max_bytes = 1024 * 1024 * 1024

pub type Language {
  definition: Definition,
  alphabet: Alphabet,
  grammar: Grammar,
  numbering: Numbering,
  cases: Cases,
}
  claim @alphabet.spellings == definition.alphabet_of(@definition.classes)
  claim Int(@alphabet.separator) == Int(@definition.separator)
  claim @definition.resolves_to(@grammar)
  claim @numbering.automaton.sound_count == @alphabet.spellings.size
  claim compiler.is_compiled(@numbering.automaton, @grammar)
  claim @numbering.max_sounds == @definition.max_sounds
  claim @grammar.bans.size == @definition.forbidden.size
  claim @grammar.harmonies.size == @definition.harmonies.size
  claim @grammar.sequences.entries.size == @definition.forbidden_sequences.size
  claim @grammar.blocked.entries.size == @definition.blocked_spellings.size
  claim @grammar.spellings == @alphabet.spellings
  claim (@cases is :one_each) == casing.has_one_case(@alphabet)
  claim if @cases is :mixed { @grammar.blocked.entries.size == 0 }
  claim if @cases is :mixed_with_blocked(rules) {
    rules.sound_count == @alphabet.spellings.size and compiler.ignores_blocked(rules, @grammar)
  }

// Where a letter of the sounds has two cases, a text may be several words, and every rule but the
// blocked spellings chooses among them.
type Cases =
  | one_each
  // No spelling is blocked, so the numbering's automaton has just those rules.
  | mixed
  | mixed_with_blocked(sound_rules: Automaton)

// No word has this number. The numbers run from 0 to `count` - 1.
pub data OutOfRange { count: Nat }

OutOfRange is Shown {
  fn text(self) -> Text {
    "the number has to be below {@count}, which is how many words there are"
  }
}

// Why a text has no number. If it has several faults, the one that's listed first here is given,
// apart from an unknown sound and a needless separator, which go by position. `at` is a byte offset
// into the text as it was typed, and `letter` and `rest` are quoted from that. Sounds are in the
// language's own spelling.
pub type Violation =
  | empty
  | unknown_sound(at: Size, letter: Char)
  | needless_separator(at: Size)
  // The text could be several words in another case. They first differ in the sound at `at`.
  | unclear(at: Size)
  // No shape fits the start of `rest`, which follows the longest run of whole syllables.
  | shape(at: Size, rest: Text)
  // The sound `second`, which is at `at`, may not follow the sound `first`.
  | neighbors(at: Size, first: Text, second: Text, rule: Neighbors)
  // No group of the rule with this name has both `sound` and the sounds before it.
  | harmony(at: Size, sound: Text, rule: Text)
  // The sounds from `at` on match this forbidden sequence.
  | sequence(at: Size, entry: Sequence)
  // The letters from `at` on match this blocked spelling, once separators are left out.
  | blocked(at: Size, entry: Spelling)
  // The word keeps every rule but the length limit.
  | too_long(sounds: Size, max_sounds: Size)

Violation is Shown {
  fn text(self) -> Text {
    match self {
      :empty => "a word needs at least one sound"
      :unknown_sound(_, letter) => "no sound can be read at \"{letter}\""
      :needless_separator(_) => "a separator only goes between sounds that would be read as another"
      :unclear(_) => "this could be more than one word, so type the word in its exact case"
      :shape(_, rest) => "no syllable shape fits at \"{rest}\""
      :neighbors(_, first, second, rule) =>
        "\"{second}\" can't follow \"{first}\", since {rule.first} + {rule.second} is forbidden"
      :harmony(_, sound, rule) => "\"{sound}\" breaks {rule} harmony with the sounds before it"
      :sequence(_, entry) =>
        "the sequence {entry.names.join(" + ")} is forbidden {in_words(entry.place)}"
      :blocked(_, entry) => "the spelling \"{entry.text}\" is blocked {in_words(entry.place)}"
      :too_long(sounds, max_sounds) => "the word has {sounds} sounds, and the limit is {max_sounds}"
    }
  }
}

table in_words(place: Place) -> Str {
  :anywhere => "anywhere in a word"
  :start    => "at the start of a word"
  :end      => "at the end of a word"
  :whole    => "as a whole word"
}

// Compiles a definition. A few rules can multiply into a vast automaton, so this fails with
// :too_large if it estimates that it would need more memory than `max_bytes`.
pub fn Language.new(source: Definition, max_bytes: Size = default_max_bytes) -> Language
    fails DefinitionError {
  claim never panics
  claim terminates
  claim if succeeds { result.definition == source and source.is_valid() }
  claim if fails error { error is :too_large(_) or source.has_fault(error) }

  var budget = Budget(max_bytes)
  (alphabet, grammar) = definition.resolve(source, edit budget)
  tails = Tails(grammar, edit budget)
  cases: Cases = if not casing.is_mixed(alphabet) {
    :one_each
  } else if source.blocked_spellings.is_empty() {
    :mixed
  } else {
    :mixed_with_blocked(compiler.compile_unblocked(grammar, tails, edit budget))
  }

  sound_count = alphabet.spellings.size
  budget.spend(numbering.shared_bytes(sound_count, source.max_sounds))
  count_bytes = numbering.bytes_per_state(sound_count, source.max_sounds)
  automaton = compiler.compile(grammar, tails, count_bytes, edit budget)

  Language {
    definition: source,
    alphabet,
    grammar,
    numbering: Numbering(automaton, source.max_sounds),
    cases,
  }
}

// Returns how many legal words there are within the length limit.
pub fn Language.count(self) -> Nat {
  claim result.value() == @word_count()

  @numbering.count()
}

// Returns the word that has this number.
pub fn Language.word(self, number: Nat) -> Text fails OutOfRange {
  claim never panics
  claim terminates
  claim succeeds == (number.value() < @word_count())
  claim if succeeds { @is_word(result) and @number_of(result) == number.value() }
  claim if fails OutOfRange { count } { count.value() == @word_count() }

  sounds = @numbering.word(number) else fail OutOfRange { count: @count() }
  proof alphabet.reads_back(@alphabet, sounds)
  @alphabet.spell(sounds)
}

// The same as `word`, for a number that isn't already a Nat.
pub fn Language.word_for_u64(self, number: u64) -> Text fails OutOfRange {
  claim never panics
  claim terminates
  claim succeeds == (number < @word_count())
  claim if succeeds { @is_word(result) and @number_of(result) == number }
  claim if fails OutOfRange { count } { count.value() == @word_count() }

  @word(Nat.from_u64(number))
}

// Returns the word's number. Like `violation` and `syllables`, this takes the word in any case.
pub fn Language.number(self, word: Str) -> Nat fails Violation {
  claim never panics
  claim terminates
  claim @stands_for(word, @own_spelling(word))
  claim succeeds == @is_word(@own_spelling(word))
  claim if succeeds { result.value() == @number_of(@own_spelling(word)) }
  claim if fails violation { @is_true_as_typed(violation, word) }

  (own, sounds) = @identify_word(word)
  if @numbering.number(sounds) is some(number) { return number }
  @check_rules(word, own, sounds)
  panic("the automaton accepts every legal word")
}

// Returns the rule that the word breaks, or none if it has a number.
pub fn Language.violation(self, word: Str) -> Violation? {
  claim never panics
  claim terminates
  claim @stands_for(word, @own_spelling(word))
  claim (result is none) == @is_word(@own_spelling(word))
  claim if result is some(violation) { @is_true_as_typed(violation, word) }

  (own, sounds) = @identify_word(word) catch violation { return violation }
  @check_rules(word, own, sounds) catch violation { return violation }
  none
}

// Returns the word's syllables. If it divides in several ways, this gives the one with the fewest,
// and among those the one whose later syllables are longest, as in pa.ta and not pat.a.
pub fn Language.syllables(self, word: Str) -> List<Text> fails Violation {
  claim never panics
  claim terminates
  claim @stands_for(word, @own_spelling(word))
  claim succeeds == @is_word(@own_spelling(word))
  claim if fails violation { @is_true_as_typed(violation, word) }
  claim if succeeds {
    @alphabet.parsed(@own_spelling(word)) is some(sounds) and any cut: List<List<Sound>> {
      @is_breakdown(cut, sounds)
        and @wins_ties(cut, sounds)
        and cut.size == result.size
        and every at, syllable in cut { result[at].bytes == @alphabet.spelled(syllable) }
    }
  }

  claim if succeeds and @alphabet.parsed(@own_spelling(word)) is some(sounds) {
    every other: List<List<Sound>> {
      if @is_breakdown(other, sounds) { result.size <= other.size }
    }
  }

  (own, sounds) = @identify_word(word)
  @check_rules(word, own, sounds)
  syllables = @grammar.syllables(sounds) else panic("a legal word divides into syllables")
  prove every cut: List<List<Sound>> {
    @is_breakdown(cut, sounds) == @grammar.is_breakdown(cut, sounds)
  } by {
    same_breakdowns(self, cut, sounds)
  }

  syllables.map(syllable => @alphabet.spell(syllable))
}
