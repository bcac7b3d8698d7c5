fn nat(n: u64) -> Nat { Nat.from_u64(n) }

fn class(name: Char, sounds: Str) -> SoundClass {
  SoundClass { name, sounds: sounds.words().map(sound => copy sound) }
}

fn all_words(language: Language) -> Text {
  count = language.count().to_u64() else panic("a test's language is small")
  List.filled_by(Int(count), number => language.word_for_u64(u64(number))).join(" ")
}

fn tiny(take shapes: List<Text>, max_sounds: Size) -> Definition {
  Definition { classes: [class('C', "t p"), class('V', "a")], shapes, max_sounds }
}

test "words go by length, and then by the order of the definition's sounds" {
  language = Language(tiny(["CV", "CVC"], 4))
  expect all_words(language) == "ta pa tat tap pat pap tata tapa pata papa"
  expect language.word(nat(10)) fails OutOfRange { .. }
}

test "a word that divides in two ways is counted once" {
  words = all_words(Language(tiny(["V", "CV", "VC"], 3)))
  expect words == "a ta pa at ap aa taa paa ata apa aat aap aaa"
}

test "no word has forbidden neighbors across a syllable boundary" {
  language = Language(Definition {
    ..tiny(["CV", "VC"], 4),
    forbidden: [Neighbors { first: "t", second: "C" }, Neighbors { first: "V", second: "V" }],
  })

  expect all_words(language) == "ta pa at ap tata tapa pata papa atat atap apta appa apat apap"
}

test "a language may have no words" {
  language = Language(each(tiny([], 4), tiny(["CV"], 1), tiny(["V"], 0), Definition {
    classes: [],
    shapes: [],
    max_sounds: 3,
  }))

  expect language.count() == nat(0)
  expect language.word(nat(0)) fails OutOfRange { .. }
}

test "a language that wouldn't fit in memory is refused" {
  expect Language(tiny(["CV"], each(1_000_000, 1 << 56))) fails :too_large(_)
  expect Language(tiny(["CV"], 4), each(0, 1000)) fails :too_large(_)
  expect Language(Definition { classes: [], shapes: [], max_sounds: 1 << 56 }) fails :too_large(_)
  expect Language(tiny(["CV"], 4), 10_000) succeeds
}
