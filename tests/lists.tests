// Examples of forbidden sequences and blocked spellings. The counts and numbers are the owner's.
import big { Nat }
import speakable { Definition, HarmonyRule, Language, Neighbors, Place, Sequence, SoundClass }

fn list(items: Str) -> List<Text> { items.words().map(item => copy item) }

fn sequence(names: Str, place: Place = :anywhere) -> Sequence {
  Sequence { names: list(names), place }
}

// This has 412698 words.
fn base() -> Definition {
  Definition {
    classes: [
      SoundClass { name: 'C', sounds: list("k t m s h sh") },
      SoundClass { name: 'V', sounds: list("a o ä ö i") },
      SoundClass { name: 'F', sounds: list("n s") },
    ],
    shapes: ["CV(F)"],
    forbidden: [Neighbors { first: "n", second: "m" }],
    harmonies: [HarmonyRule { name: "backness", groups: [list("a o"), list("ä ö")] }],
    max_sounds: 8,
  }
}

fn forbidding(forbidden_sequences: [Sequence]) -> Definition {
  Definition { ..base(), forbidden_sequences }
}

fn nat(n: u64) -> Nat { Nat.from_u64(n) }

test "a sequence may be forbidden at the start or the end of a word, and not of a syllable" {
  (first, second) = (sequence("h", :start), sequence("F", :end))
  language = Language(forbidding([first, second]))
  expect language.count() == nat(251_935) and language.word_for_u64(2027) == "kohashi"
  expect language.number("kaha") == nat(37) and language.number("kasta") == nat(538)
  expect language.violation("hata") == :sequence(0, first)
  expect language.violation("kas") == :sequence(2, second)
  expect language.violation("tonshin") == :sequence(6, second)
  expect language.number("kas") fails :sequence(2, _)
  expect language.syllables("kas") fails :sequence(2, _)
}

test "an overlong text ends at its real end, and not at the limit" {
  (first, second) = (sequence("h", :start), sequence("F", :end))
  language = Language(Definition { ..forbidding([first, second]), max_sounds: 4 })
  expect language.count() == nat(535)
  expect language.violation("kasta") == :too_long(5, 4)
  expect language.violation("kastas") == :sequence(5, second)
}

test "a sequence is forbidden across a syllable boundary" {
  language = Language(forbidding([sequence("V s C")]))
  expect language.count() == nat(311_646) and language.word_for_u64(2027) == "hömis"
  expect language.number("kasa") == nat(99) and language.number("kansa") == nat(744)
  expect language.violation(each("kasta", "käsmä", "kas'ha")) == :sequence(1, sequence("V s C"))
}

fn sequence_message(place: Place) -> Text? {
  Language(forbidding([sequence("k V", place)])).violation("ka").map(found => "{found}")
}

test sequence_message {
  :anywhere => "the sequence k + V is forbidden anywhere in a word"
  :start    => "the sequence k + V is forbidden at the start of a word"
  :end      => "the sequence k + V is forbidden at the end of a word"
  :whole    => "the sequence k + V is forbidden as a whole word"
}

fn refusal_of(source: Definition) -> Text {
  _ = Language(source) catch e { return "{e}" }
  "accepted"
}

test "a sequence needs names, and they have to be defined" {
  expect refusal_of(forbidding([sequence("")])) == "a forbidden sequence has no sounds or classes"
  expect refusal_of(forbidding([sequence("V x")])) == `"x" is neither a sound nor a class`
}
