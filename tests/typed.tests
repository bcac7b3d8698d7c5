// Compares the package with the slow model in plain.tests, on texts that are typed in any case.
import random { Rng }
import speakable { Definition, HarmonyRule, Language, Neighbors, Sequence, SoundClass, Spelling }
import unicode
import ./helpers { pick }
import ./plain

// Each is one letter in all of its cases. Some have three, or differ in their number of bytes.
const letters: List<Text> = ["hH", "kK\u{212a}", "ɫⱢ", "σςΣ"]

fn recased(edit rng: Rng, text: Str) -> Text {
  text.chars
    .map(c => {
      cases = letters.first_where(letter => letter.contains("{c}")) else return "{c}"
      "{pick(edit rng, cases.char_list())}"
    })
    .join("")
}

fn any_text(edit rng: Rng, keys: [Char], most: Int) -> Text {
  List.filled_by(rng.between(1, most), _ => "{pick(edit rng, keys)}").join("")
}

fn any_definition(edit rng: Rng, is_mixed: Bool) -> Definition {
  // Few letters make sounds overlap often.
  used = letters[rng.below(3)..][..2].map(letter => letter.char_list())
  keys = if is_mixed {
    used.flat_map(cases => cases)
  } else {
    used.map(cases => pick(edit rng, cases))
  }

  sounds = List.filled_by(rng.between(2, 8), _ => any_text(edit rng, keys, 3))
  Definition {
    classes: [SoundClass { name: 'C', sounds }, SoundClass { name: 'V', sounds: sounds[1..] }],
    shapes: ["(C)V"],
    forbidden: [Neighbors { first: pick(edit rng, sounds), second: pick(edit rng, sounds) }],
    harmonies: [HarmonyRule { name: "", groups: List.filled_by(2, _ => [pick(edit rng, sounds)]) }],
    forbidden_sequences: [Sequence { names: [pick(edit rng, sounds)], place: :end }],
    blocked_spellings: [
      Spelling { text: any_text(edit rng, keys, 2) + any_text(edit rng, keys, 2) },
    ],
    max_sounds: 2,
  }
}

// A word's spelling, which sometimes has a stray character or has lost one.
fn any_attempt(edit rng: Rng, definition: Definition) -> Text {
  sounds = List.filled_by(rng.between(1, 3), _ => pick(edit rng, plain.sounds_of(definition)))
  var keys = plain.spelled(definition, sounds).chars.map(c => "{c}")
  if rng.chance(0.2) { _ = keys.remove(rng.below(keys.size)) }
  if rng.chance(0.2) {
    keys.insert(rng.below(keys.size + 1), pick(edit rng, ["'", "k", "é"]))
  }

  keys.first_items(7).join("")
}

fn check_text(language: Language, definition: Definition, typed: Str) {
  found = language.violation(typed)
  if plain.unclear_at(definition, typed) is some(at) {
    expect found == :unclear(at)
    expect language.number(typed) fails refusal and found == refusal
    expect language.syllables(typed) fails refusal and found == refusal
    return
  }

  sounds = plain.stands_for(definition, typed) else {
    expect language.number(typed) fails _
    match found {
      some(:needless_separator(at)) => expect typed[at..].starts_with("'")
      some(:unknown_sound(at, letter)) => {
        expect letter != '\'' and typed[at..].starts_with("{letter}")
        rest = unicode.fold_simple(typed[at..])
        expect not plain.sounds_of(definition)
          .any(sound => rest.starts_with(unicode.fold_simple(sound)))
      }
      else => panic("{typed} stands for no word, and isn't refused for its spelling")
    }

    return
  }

  own = plain.spelled(definition, sounds)
  if language.violation(own) is some(violation) {
    expect sounds.is_empty() or plain.is_true(violation, definition, sounds)
    expect found == plain.retyped(violation, own, typed)
    expect language.number(typed) fails refusal and found == refusal
  } else {
    expect found is none and plain.is_legal(definition, sounds)
    expect language.word(language.number(typed)) == own
    expect language.syllables(typed) == plain.preferred_breakdown(definition, sounds)
  }
}

test "a text is judged as the word that the model says it stands for" (seed: u32, is_mixed: Bool) {
  set_time_limit(120s)
  var rng = random.new(seed)
  definition = any_definition(edit rng, is_mixed)
  language = Language(definition)
  for _ in 0..20 {
    attempt = any_attempt(edit rng, definition)
    check_text(language, definition, attempt)
    check_text(language, definition, recased(edit rng, attempt))
  }
}

// Most of those languages allow few words, and have classes that are nearly the same.
test "the model agrees when shapes and lists decide between a text's readings" (seed: u32) {
  set_time_limit(120s)
  var rng = random.new(seed)
  drawn = any_definition(edit rng, is_mixed: true)
  sounds = plain.sounds_of(drawn)
  definition = Definition {
    ..drawn,
    classes: ['C', 'V']
      .map(name => SoundClass {
        name,
        sounds: sounds.filter(sound => name == 'C' or rng.chance(0.5)),
      })
      .list(),
    shapes: [pick(edit rng, ["C", "CV", "V(C)", "(C)V(V)"])],
    harmonies: [],
    blocked_spellings: if rng.chance(0.5) {
      [Spelling { text: pick(edit rng, sounds) }]
    } else {
      []
    },
    max_sounds: 3,
  }

  language = Language(definition)
  for _ in 0..20 {
    check_text(language, definition, recased(edit rng, any_attempt(edit rng, drawn)))
  }
}

// Where a letter has two cases, this only holds for a text that spells no sounds in any case.
test "a fault stays at its letter, however the text is typed" (seed: u32) {
  set_time_limit(120s)
  is_mixed = each(false, true)
  var rng = random.new(seed)
  definition = any_definition(edit rng, is_mixed)
  language = Language(definition)
  for _ in 0..20 {
    attempt = any_attempt(edit rng, definition)
    if is_mixed and plain.stands_for(definition, attempt) is not none { continue }
    typed = recased(edit rng, attempt)
    expect language.violation(typed)
      == language.violation(attempt).map(violation => plain.retyped(violation, attempt, typed))
  }
}

test "a misspelling is never reported inside a start of the text that stands for a word" (
  seed: u32,
) {
  set_time_limit(120s)
  var rng = random.new(seed)
  definition = any_definition(edit rng, is_mixed: true)
  language = Language(definition)
  for _ in 0..20 {
    typed = recased(edit rng, any_attempt(edit rng, definition))
    if language.violation(typed) is some(:unknown_sound(at, _) | :needless_separator(at)) {
      for (end, _) in unicode.char_indices(typed) {
        if end > at { expect plain.stands_for(definition, typed[..end]) is none }
      }
    }
  }
}
