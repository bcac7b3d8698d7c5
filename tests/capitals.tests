// Examples of words that are typed in another case, where each letter of the sounds has one case.
// The counts and numbers are the owner's.
import speakable { Definition, Language, Neighbors, Sequence, Spelling, Violation }
import ./helpers { nat, open_syllables, readme_language }

test "a word in another case has the number and the breakdown of the word that it stands for" {
  language = Language(readme_language())
  expect language.count() == nat(412_698) and language.word_for_u64(105) == "kasha"
  for typed in ["Kasha", "KASHA", "kasHa"] {
    expect language.number(typed) == nat(105) and language.syllables(typed) == ["ka", "sha"]
    expect language.violation(typed) is none
  }

  for typed in ["Sämös", "SÄMÖS"] {
    expect language.number(typed) == nat(2027) and language.syllables(typed) == ["sä", "mös"]
  }
}

test "a word in capitals needs a separator in just the same places" {
  language = Language(readme_language())
  expect language.number("KAS'HA") == nat(732) and language.syllables("KAS'HA") == ["kas", "ha"]
  expect language.violation("KA'SHA") == :needless_separator(2)
}

test "a broken rule names the language's own sounds" {
  language = Language(readme_language())
  expect language.violation(each("Kanma", "KANMA"))
    == :neighbors(3, "n", "m", Neighbors { first: "n", second: "m" })
  expect language.violation("KÄSA") == :harmony(4, "a", "backness")
  expect language.violation("KAKAKAKAKA") == :too_long(10, 8)
}

test "an unknown letter, and the rest that fits no shape, are quoted as they were typed" {
  language = Language(readme_language())
  expect language.violation("KaXa") == :unknown_sound(2, 'X')
  expect language.violation("KASHK") == :shape(2, "SHK")

  // The language has this letter, though only inside a longer sound.
  expect Language(open_syllables("sh", "a")).violation("SHAHA") == :unknown_sound(3, 'H')
}

test "changing case gets no word past either list" {
  (shit, h) = (Spelling { text: "shit" }, Sequence { names: ["h"], place: :start })
  language = Language(Definition {
    ..readme_language(),
    blocked_spellings: [shit],
    forbidden_sequences: [h],
  })

  expect language.count() == nat(336_942) and language.number("Kasha") == nat(90)
  expect language.violation(each("MISHITA", "Mis'Hita")) == :blocked(2, shit)
  expect language.violation("Hata") == :sequence(0, h)
  expect language.number("MISHITA") fails :blocked(2, _)
  expect language.syllables("MISHITA") fails :blocked(2, _)
}

test "sounds that are defined in capitals may be typed in small letters" {
  language = Language(open_syllables("K T SH", "A O"))
  expect language.count() == nat(42) and language.word_for_u64(11) == "KASHO"
  expect language.number("kasho") == nat(11) and language.syllables("kasho") == ["KA", "SHO"]
}

test "a letter matches one letter, which may have another number of bytes" {
  language = Language(open_syllables("t ɫ ß", "a"))
  expect language.number("ⱢATA") == nat(6) and language.syllables("ⱢATA") == ["ɫa", "ta"]
  expect language.violation("ⱢAT") == :shape(4, "T")
  expect language.violation("ɫat") == :shape(3, "t")
  expect language.violation("SSA") == :unknown_sound(0, 'S')
}

test "every offset counts the bytes that were typed, in every call" {
  (shit, ho) = (Spelling { text: "shit" }, Sequence { names: ["h", "o"] })
  language = Language(Definition {
    ..readme_language(),
    blocked_spellings: [shit],
    forbidden_sequences: [ho],
  })

  (rest, expected) = each(
    ("AX", Violation.unknown_sound(4, 'X')),
    ("A'SA", Violation.needless_separator(4)),
    ("ANMA", Violation.neighbors(5, "n", "m", Neighbors { first: "n", second: "m" })),
    ("ASÄ", Violation.harmony(5, "ä", "backness")),
    ("AS'HO", Violation.sequence(6, ho)),
    ("AS'HITA", Violation.blocked(4, shit)),
  )

  // The Kelvin sign has three bytes, and folds to k.
  typed = "\u{212a}{rest}"
  expect language.violation(typed) == expected
  expect language.number(typed) fails found and found == expected
  expect language.syllables(typed) fails found and found == expected
}

test "a definition is still read exactly as it's written" {
  capital = Definition { ..readme_language(), blocked_spellings: [Spelling { text: "KASHA" }] }
  expect Language(capital).number("KASHA") == nat(105)
  expect Language(Definition {
    ..readme_language(),
    forbidden: [Neighbors { first: "N", second: "m" }],
  }) fails :unknown_name("N")
}

test "case has no locale" {
  language = Language(open_syllables("k t", "a i ı"))
  expect language.count() == nat(42) and language.number(each("kita", "KITA")) == nat(15)
  expect language.number("KıTA") == nat(21)
  expect language.violation("KİTA") == :unknown_sound(1, 'İ')
}
