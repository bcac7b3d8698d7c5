// Compares the package with the model in plain.tests on languages that have too many words to list:
// those with large classes, long shapes and many rules.
import big { Nat }
import random { Rng }
import speakable {
  Definition, HarmonyRule, Language, Neighbors, Place, Sequence, SoundClass, Spelling,
}
import ./helpers { pick }
import ./plain { Word }

const letters: List<Text> = ["t", "s", "h", "a", "n", "ä", "ö", "ʃ", "\u{303}"]
const class_names = ['C', 'V', 'L', 'Ŋ']

fn any_spelling(edit rng: Rng) -> Text {
  List.filled_by(rng.between(1, 3), _ => pick(edit rng, letters)).join("")
}

fn any_shape(edit rng: Rng, slots: Int) -> Text {
  if slots == 1 { return "{pick(edit rng, class_names)}" }
  cut = 1 + rng.below(slots - 1)
  first = any_shape(edit rng, cut)
  second = any_shape(edit rng, slots - cut)
  pick(edit rng, ["{first}{second}", "({first}){second}", "{first}({second})"])
}

// Classes are named less often, since a rule about one leaves few legal words.
fn any_name(edit rng: Rng, sounds: [Text]) -> Text {
  if rng.chance(0.1) { "{pick(edit rng, class_names)}" } else { pick(edit rng, sounds) }
}

fn any_definition(edit rng: Rng) -> Definition {
  classes = class_names.map(name => SoundClass {
    name,
    sounds: List.filled_by(rng.between(1, 20), _ => any_spelling(edit rng)),
  })

  sounds = classes.flat_map(class => class.sounds)
  Definition {
    classes,
    shapes: List.filled_by(rng.between(1, 3), _ => any_shape(edit rng, rng.between(1, 7))),
    forbidden: List.filled_by(rng.below(16), _ => Neighbors {
      first: any_name(edit rng, sounds),
      second: any_name(edit rng, sounds),
    }),
    harmonies: List.filled_by(rng.below(4), at => HarmonyRule {
      name: "{at}",
      groups: List.filled_by(
        rng.between(1, 3),
        _ => List.filled_by(rng.below(5), _ => any_name(edit rng, sounds)),
      ),
    }),
    max_sounds: 8,
  }
}

fn add_lists(edit rng: Rng, edit definition: Definition) {
  sounds = plain.sounds_of(definition)
  definition.forbidden_sequences = List.filled_by(rng.below(20), _ => Sequence {
    names: List.filled_by(rng.between(1, 3), _ => any_name(edit rng, sounds)),
    place: pick(edit rng, Place.all),
  })

  definition.blocked_spellings = List.filled_by(rng.below(20), _ => Spelling {
    text: any_spelling(edit rng) + any_spelling(edit rng),
    place: pick(edit rng, Place.all),
  })
}

fn any_syllable(edit rng: Rng, definition: Definition) -> Word {
  shape = pick(edit rng, definition.shapes).char_list()
  var sounds = List<Text>(), at = 0
  while at < shape.size {
    if shape[at] == '(' and rng.chance(0.3) { at += plain.closing(shape[at..]) }
    if definition.classes.first_where(class => class.name == shape[at]) is some(class) {
      sounds.push(pick(edit rng, class.sounds))
    }

    at += 1
  }

  sounds
}

// A word of one or two syllables, which sometimes has a stray sound.
fn any_word(edit rng: Rng, definition: Definition) -> Word {
  var sounds = any_syllable(edit rng, definition)
  if rng.chance(0.5) { sounds.append(any_syllable(edit rng, definition)) }
  if rng.chance(0.2) {
    sounds[rng.below(sounds.size)] = pick(edit rng, plain.sounds_of(definition))
  }

  sounds
}

type Outcome = legal | shape | neighbors | harmony | sequence | blocked | too_long

// Returns the outcomes that the sampled words had.
fn compare_on_samples(seed: u32, has_lists: Bool) -> Set<Outcome> {
  var rng = random.new(seed)
  var definition = any_definition(edit rng)
  if has_lists { add_lists(edit rng, edit definition) }
  language = Language(definition)

  var words = List.filled_by(40, _ => any_word(edit rng, definition))
  count = language.count().to_u64() else panic("80 sounds make fewer words of 8 than that")
  for _ in 0..min(count, 20) {
    text = language.word_for_u64(u64(rng.below(Int(count))))
    sounds = plain.read(definition, text) else panic("{text} isn't how any word is spelled")
    expect plain.is_legal(definition, sounds) and sounds.size <= definition.max_sounds
    words.push(sounds)
  }

  alphabet = plain.sounds_of(definition)
  words.sort_by(word => (word.size, word.filter_map(sound => alphabet.find(sound))))
  words.dedup()

  var outcomes = Set<Outcome>(), previous: Nat? = none
  for sounds in words {
    text = plain.spelled(definition, sounds)
    if language.violation(text) is some(found) {
      expect plain.is_true(found, definition, sounds)
      outcomes.add(match found {
        :shape(_, _) => :shape
        :neighbors(_, _, _, _) => :neighbors
        :harmony(_, _, _) => :harmony
        :sequence(_, _) => :sequence
        :blocked(_, _) => :blocked
        else => :too_long
      })
    } else {
      expect plain.is_legal(definition, sounds) and sounds.size <= definition.max_sounds
      expect language.syllables(text) == plain.preferred_breakdown(definition, sounds)
      number = language.number(text)
      if previous is some(earlier) { expect earlier.compare(number) < 0 }
      previous = number
      outcomes.add(:legal)
    }
  }

  outcomes
}

test "a large language agrees with the model, on words and numbers picked at random" (seed: u32) {
  set_time_limit(120s)
  _ = compare_on_samples(seed, has_lists: false)
}

test "a large language with sequences and blocked spellings agrees with the model" (seed: u32) {
  set_time_limit(120s)
  _ = compare_on_samples(seed, has_lists: true)
}

test "the words that are picked reach every outcome" {
  set_time_limit(120s)
  var outcomes = Set<Outcome>()
  for seed in 0..20 {
    for has_lists in [false, true] { outcomes.add_all(compare_on_samples(u32(seed), has_lists)) }
  }

  expect outcomes == Set.of(Outcome.all)
}
