// Compares the package with a slow model that's written from SPEC.md and README.md. The model tries
// every list of sounds and every way to cut it, and calls none of the package's code.
import big { Nat }
import speakable { Definition, HarmonyRule, Language, Neighbors, SoundClass, Violation }

type Word = List<Text>

// Spellings overlap on purpose, and classes may too.
type Letter = s | h | sh | a
type Class = c | v | n
type Name = sound(Letter) | class(Class)
type Slot { class: Class, is_optional: Bool }
type Slots = List<Slot> where 1 <= it.size <= 3
type Group = List<Letter> where it.size <= 3
type Groups = List<Group> where 1 <= it.size <= 3

type Draft {
  extra_members: List<(Class, Letter)>,
  first_shape: Slots,
  more_shapes: List<Slots>,
  forbidden: List<(Name, Letter)>,
  harmonies: List<Groups>,
}
  where extra_members.size <= 3
    and more_shapes.size <= 3
    and forbidden.size <= 2
    and harmonies.size <= 2

const max_sounds = 4

fn class_name(class: Class) -> Char {
  match class {
    :c => 'C'
    :v => 'V'
    :n => 'N'
  }
}

fn Draft.definition(self) -> Definition {
  var classes: List<SoundClass> = [
    SoundClass { name: 'C', sounds: ["sh", "s", "h"] },
    SoundClass { name: 'V', sounds: ["a"] },
    SoundClass { name: 'N', sounds: ["s"] },
  ]

  for (class, letter) in @extra_members { classes[Int(class)].sounds.push(letter.name) }
  Definition {
    classes,
    shapes: ([@first_shape] + @more_shapes).map(
      slots => slots
        .map(slot => if slot.is_optional {
          "({class_name(slot.class)})"
        } else {
          "{class_name(slot.class)}"
        })
        .join("")
    ),
    forbidden: @forbidden.map(((first, second)) => Neighbors {
      first: match first {
        :sound(letter) => letter.name
        :class(class) => "{class_name(class)}"
      },
      second: second.name,
    }),
    harmonies: List.filled_by(@harmonies.size, at => HarmonyRule {
      name: "{at}",
      groups: @harmonies[at].map(group => group.map(letter => copy letter.name)),
    }),
    max_sounds,
  }
}

fn is_named(definition: Definition, name: Str, sound: Str) -> Bool {
  name == sound
    or definition.classes.any(class => "{class.name}" == name and class.sounds.has(sound))
}

fn matches(definition: Definition, shape: Str, sounds: [Text]) -> Bool {
  if shape.is_empty() { return sounds.is_empty() }
  if shape.starts_with("(") {
    return matches(definition, shape[3..], sounds)
      or matches(definition, "{shape[1..2]}{shape[3..]}", sounds)
  }

  sounds.size > 0
    and is_named(definition, shape[..1], sounds[0])
    and matches(definition, shape[1..], sounds[1..])
}

fn divisions(definition: Definition, sounds: [Text]) -> List<List<Word>> {
  var found = List<List<Word>>()
  if sounds.is_empty() { found.push([]) }
  for cut in 1..=sounds.size {
    if not definition.shapes.any(shape => matches(definition, shape, sounds[..cut])) { continue }
    for rest in divisions(definition, sounds[cut..]) { found.push([copy sounds[..cut]] + rest) }
  }

  found
}

fn breaks(definition: Definition, pair: Neighbors, first: Str, second: Str) -> Bool {
  is_named(definition, pair.first, first) and is_named(definition, pair.second, second)
}

fn agrees(rule: HarmonyRule, sounds: [Text]) -> Bool {
  vowels = sounds.filter(sound => rule.groups.any(group => group.has(sound)))
  rule.groups.any(group => vowels.all(vowel => group.has(vowel)))
}

fn is_legal(definition: Definition, sounds: [Text]) -> Bool {
  for at in 1..sounds.size {
    if definition.forbidden.any(pair => breaks(definition, pair, sounds[at - 1], sounds[at])) {
      return false
    }
  }

  definition.harmonies.all(rule => agrees(rule, sounds)) and divisions(definition, sounds).size > 0
}

// With these letters, only s before h can be misread.
fn spelled(sounds: [Text]) -> Text {
  var text = ""
  for at, sound in sounds {
    if at > 0 and sounds[at - 1] == "s" and sound == "h" { text.add("'") }
    text.add(sound)
  }

  text
}

fn every_word(length: Int) -> List<Word> {
  if length == 0 { return [[]] }
  var words = List<Word>()
  for start in every_word(length - 1) {
    for sound in ["sh", "s", "h", "a"] { words.push(start + [copy sound]) }
  }

  words
}

// Whether the word really breaks that rule, in that place.
fn is_true(violation: Violation, definition: Definition, sounds: [Text]) -> Bool {
  text = spelled(sounds)
  var position = Map<Int, Int>()
  for at in 0..sounds.size { position[text.size - spelled(sounds[at..]).size] = at }
  match violation {
    :shape(offset, rest) => position.get(offset) is some(at)
      and rest == text[offset..]
      and divisions(definition, sounds[..at]).size > 0
      and every end in at + 1..sounds.size + 1 { divisions(definition, sounds[..end]).is_empty() }
    :neighbors(offset, first, second, rule) => position.get(offset) is some(at)
      and sounds[at - 1] == first
      and sounds[at] == second
      and definition.forbidden.has(rule)
      and breaks(definition, rule, first, second)
    :harmony(offset, sound, name) => position.get(offset) is some(at)
      and sounds[at] == sound
      and definition.harmonies.any(
        rule => rule.name == name
          and agrees(rule, sounds[..at])
          and not agrees(rule, sounds[..at + 1])
      )
    :empty | :unknown_sound(_, _) | :needless_separator(_) | :too_long(_, _) => false
  }
}

fn preferred(choices: [List<Word>]) -> List<Text> {
  best = choices.min_by(choice => (choice.size, choice.reversed().map(syllable => -syllable.size)))
    else panic("a legal word divides")

  best.map(syllable => spelled(syllable))
}

fn compare_with_model(definition: Definition) {
  language = Language(definition)
  var legal: u64 = 0
  for length in 1..=max_sounds {
    for sounds in every_word(length) {
      text = spelled(sounds)
      if is_legal(definition, sounds) {
        expect language.word_for_u64(legal) == text
        expect language.number(text) == Nat.from_u64(legal)
        expect language.violation(text) is none
        expect language.syllables(text) == preferred(divisions(definition, sounds))
        legal += 1
      } else {
        expect language.number(text) fails _
        expect language.violation(text) is some(found) and is_true(found, definition, sounds)
      }
    }
  }

  expect language.count() == Nat.from_u64(legal)
  expect language.word_for_u64(legal) fails _
}

test "the package agrees with the model" (draft: Draft) {
  set_time_limit(120s)
  compare_with_model(draft.definition())
}

test "it agrees on a language with every kind of rule, whose words divide in many ways" {
  compare_with_model(Definition {
    classes: [
      SoundClass { name: 'C', sounds: ["sh", "s", "h"] },
      SoundClass { name: 'V', sounds: ["a", "s"] },
    ],
    shapes: ["(C)(C)V(C)", "CVV"],
    forbidden: [Neighbors { first: "sh", second: "C" }, Neighbors { first: "a", second: "a" }],
    harmonies: [HarmonyRule { name: "sibilant", groups: [["s", "h"], ["sh", "h"]] }],
    max_sounds,
  })
}

test "raising the length limit changes no word's number" (draft: Draft) {
  short = Language(draft.definition())
  long = Language(Definition { ..draft.definition(), max_sounds: 40 })
  count = short.count().to_u64() else panic("four sounds make few words")
  for number in 0..count {
    expect long.word_for_u64(number) == short.word_for_u64(number)
  }
}
