// Compares the package with the slow model in plain.tests, on every word of small languages.
import big { Nat }
import speakable {
  Definition, HarmonyRule, Language, Neighbors, Place, Sequence, SoundClass, Spelling,
}
import ./plain { Word }

// Each language has four sounds, and these are the ways in which their spellings overlap.
table Script  | sounds: [Str; 4] {
  digraph     | ["sh", "s", "h", "a"]
  trigraph    | ["tsh", "t", "s", "h"]
  straddling  | ["ng", "n", "gw", "g"]
  chained     | ["tsh", "t", "sh", "ts"]
  doubled     | ["aaa", "a", "aa", "b"]
  combining   | ["a\u{303}", "a", "\u{303}", "ʃ"]
  shared_byte | ["äö", "ä", "ö", "𐌰"]
}

// Classes may overlap too.
type Letter = Int where 0 <= it <= 3

table Class | letter: Char {
  c         | 'C'
  v         | 'V'
  n         | 'Ŋ'
}

type Name = sound(Letter) | class(Class)
type Slot { class: Class, is_optional: Bool }
type Slots = List<Slot> where 1 <= it.size <= 3
type Part = plain(Slots) | optional(Slots)
type Parts = List<Part> where 1 <= it.size <= 2
type Group = List<Name> where it.size <= 3
type Groups = List<Group> where 1 <= it.size <= 3

type Draft {
  script: Script,
  extra_members: List<(Class, Letter)>,
  first_shape: Parts,
  more_shapes: List<Parts>,
  forbidden: List<(Name, Name)>,
  harmonies: List<Groups>,
}
  where extra_members.size <= 3
    and more_shapes.size <= 3
    and forbidden.size <= 5
    and harmonies.size <= 2

const max_sounds = 4

fn Slot.written(self) -> Text {
  if @is_optional { "({@class.letter})" } else { "{@class.letter}" }
}

fn Part.written(self) -> Text {
  match self {
    :plain(slots) => slots.map(slot => slot.written()).join("")
    :optional(slots) => "({slots.map(slot => slot.written()).join("")})"
  }
}

fn Draft.written(self, name: Name) -> Text {
  match name {
    :sound(letter) => @script.sounds[letter]
    :class(class) => "{class.letter}"
  }
}

fn Draft.definition(self) -> Definition {
  sounds = @script.sounds.map(sound => copy sound)
  var classes: List<SoundClass> = [
    SoundClass { name: Class.c.letter, sounds: sounds[..3] },
    SoundClass { name: Class.v.letter, sounds: [sounds[3]] },
    SoundClass { name: Class.n.letter, sounds: [sounds[1]] },
  ]

  for (class, letter) in @extra_members { classes[Int(class)].sounds.push(sounds[letter]) }
  Definition {
    classes,
    shapes: ([@first_shape] + @more_shapes).map(
      parts => parts.map(part => part.written()).join("")
    ),
    forbidden: @forbidden.map(((first, second)) => Neighbors {
      first: @written(first),
      second: @written(second),
    }),
    harmonies: List.filled_by(@harmonies.size, at => HarmonyRule {
      name: "{at}",
      groups: @harmonies[at].map(group => group.map(name => @written(name))),
    }),
    max_sounds,
  }
}

fn every_word(sounds: [Text], length: Int) -> List<Word> {
  if length == 0 { return [[]] }
  var words = List<Word>()
  for start in every_word(sounds, length - 1) {
    for sound in sounds { words.push(start + [sound]) }
  }

  words
}

fn compare_with_model(definition: Definition) {
  language = Language(definition)
  var legal: u64 = 0
  for length in 1..=max_sounds {
    for sounds in every_word(plain.sounds_of(definition), length) {
      text = plain.spelled(definition, sounds)
      if plain.is_legal(definition, sounds) {
        expect language.word_for_u64(legal) == text
        expect language.number(text) == Nat.from_u64(legal)
        expect language.violation(text) is none
        expect language.syllables(text) == plain.preferred_breakdown(definition, sounds)
        legal += 1
      } else {
        expect language.number(text) fails _
        expect language.violation(text) is some(found) and plain.is_true(found, definition, sounds)
      }
    }
  }

  expect language.count() == Nat.from_u64(legal)
  expect language.word_for_u64(legal) fails _
}

test "the package agrees with the model" (draft: Draft) {
  set_time_limit(120s)
  compare_with_model(draft.definition())
}

type Names = List<Name> where 1 <= it.size <= 4

// Each picks one of the characters that the script's sounds have.
type Picks = List<u8> where 1 <= it.size <= 5

type Lists { sequences: List<(Names, Place)>, spellings: List<(Picks, Place)> }
  where sequences.size <= 4 and spellings.size <= 4

fn Draft.with_lists(self, lists: Lists) -> Definition {
  letters = @script.sounds.flat_map(sound => sound.char_list())
  Definition {
    ..@definition(),
    forbidden_sequences: lists.sequences.map(((names, place)) => Sequence {
      names: names.map(name => @written(name)),
      place,
    }),
    blocked_spellings: lists.spellings.map(((picks, place)) => Spelling {
      text: picks.map(pick => "{letters[pick % letters.size]}").join(""),
      place,
    }),
  }
}

test "the package agrees with the model on languages with both lists" (draft: Draft, lists: Lists) {
  set_time_limit(120s)
  compare_with_model(draft.with_lists(lists))
}

// Most drafts allow few words. Here the lists are all that keeps any out.
test "the package agrees with the model when the lists are the only rules" (
  draft: Draft,
  lists: Lists,
) {
  set_time_limit(120s)
  compare_with_model(Definition {
    ..draft.with_lists(lists),
    shapes: ["C", "V"],
    forbidden: [],
    harmonies: [],
  })
}

test "raising the length limit changes no number in a language with lists" (
  draft: Draft,
  lists: Lists,
) {
  check_longer_limit(draft.with_lists(lists))
}

test "the package agrees with the model on every kind of rule, where words divide in many ways" {
  compare_with_model(Definition {
    classes: [
      SoundClass { name: 'C', sounds: ["sh", "s", "h"] },
      SoundClass { name: 'V', sounds: ["a", "s"] },
    ],
    shapes: ["(C)(C)V(C)", "CVV"],
    forbidden: [Neighbors { first: "sh", second: "C" }, Neighbors { first: "a", second: "a" }],
    harmonies: [HarmonyRule { name: "sibilant", groups: [["s", "h"], ["sh", "h"]] }],
    max_sounds,
  })
}

test "raising the length limit changes no word's number" (draft: Draft) {
  check_longer_limit(draft.definition())
}

fn check_longer_limit(definition: Definition) {
  short = Language(definition)
  long = Language(Definition { ..definition, max_sounds: 40 })
  count = short.count().to_u64() else panic("four sounds make few words")
  for number in 0..count {
    expect long.word_for_u64(number) == short.word_for_u64(number)
  }
}

test "the package agrees with the model on nested optional parts, however spellings overlap" {
  sounds = each(Script.all).sounds.map(sound => copy sound)
  compare_with_model(Definition {
    classes: [
      SoundClass { name: 'C', sounds: sounds[..3] },
      SoundClass { name: 'V', sounds: sounds[2..] },
      SoundClass { name: 'L', sounds: [sounds[1]] },
    ],
    shapes: ["((L)C(L))V(CL)", "(L(C(C)))"],
    forbidden: [Neighbors { first: sounds[0], second: "L" }],
    harmonies: [HarmonyRule { name: "length", groups: [["C"], ["V", "L"]] }],
    max_sounds,
    separator: '-',
  })
}

test "every short text is a word's spelling, or is refused at a place where it can't be read" {
  sounds = each(Script.all).sounds.map(sound => copy sound)
  definition = Definition {
    classes: [SoundClass { name: 'C', sounds }],
    shapes: ["C"],
    max_sounds: 5,
  }

  language = Language(definition)
  var keys = ["'", "é"].map(key => copy key)
  for c in sounds.join("").chars { keys.push_unique("{c}") }

  for length in 1..=5 {
    for typed in every_word(keys, length) {
      text = typed.join("")
      violation = language.violation(text)
      expect (violation is none) == (plain.read(definition, text) is not none)
      match violation {
        none => {}
        some(:needless_separator(at)) => expect text[at..].starts_with("'")
        some(:unknown_sound(at, letter)) => {
          expect letter != '\'' and text[at..].starts_with("{letter}")
          expect not sounds.any(sound => text[at..].starts_with(sound))
        }
        some(other) => panic("{text} is refused with: {other}")
      }
    }
  }
}
