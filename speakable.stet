// Numbers the legal words of an invented language.
//
// Describe the language in a Definition, and compile it with `Language.new`. Its words are numbered
// from 0, with shorter ones first and then in alphabetical order.

pub module

import big { Nat }
import ./alphabet { Alphabet }
import ./compiler
import ./definition
import ./grammar { Grammar, Sound }
import ./numbering { Numbering }

pub type Definition = definition.Definition
pub type SoundClass = definition.SoundClass
pub type Neighbors = definition.Neighbors
pub type HarmonyRule = definition.HarmonyRule
pub type DefinitionError = definition.DefinitionError

pub const default_max_bytes = 256 * 1024 * 1024

pub type Language {
  definition: Definition,
  alphabet: Alphabet,
  grammar: Grammar,
  numbering: Numbering,
}

// No word has this number. The numbers run from 0 to `count` - 1.
pub data OutOfRange { count: Nat }

OutOfRange is Shown {
  fn text(self) -> Text {
    "the number has to be below {@count}, which is how many words there are"
  }
}

// Compiles a definition. A few rules can multiply into a vast automaton, so this fails with
// :too_large if it estimates that it would need more memory than `max_bytes`.
pub fn Language.new(source: Definition, max_bytes: Size = default_max_bytes) -> Language
    fails DefinitionError {
  (alphabet, grammar) = definition.resolve(source)
  sound_count = alphabet.spellings.size
  state_bytes = compiler.bytes_per_state(grammar, sound_count)
    + numbering.bytes_per_state(sound_count, source.max_sounds)
  automaton = compiler.compile(grammar, sound_count, Size(max_bytes / state_bytes))
    else fail DefinitionError.too_large(max_bytes)

  Language {
    definition: source,
    alphabet,
    grammar,
    numbering: Numbering(automaton, source.max_sounds),
  }
}

// Returns how many legal words there are within the length limit.
pub fn Language.count(self) -> Nat { @numbering.count() }

// Returns the word that has this number.
pub fn Language.word(self, number: Nat) -> Text fails OutOfRange {
  sounds = @numbering.word(number) else fail OutOfRange { count: @count() }
  @alphabet.spell(sounds)
}

// The same as `word`, for a number that isn't already a Nat.
pub fn Language.word_for_u64(self, number: u64) -> Text fails OutOfRange {
  @word(Nat.from_u64(number))
}
