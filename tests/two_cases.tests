// Examples of languages whose sounds have a letter in two cases. The numbers are the owner's.
import speakable { Definition, HarmonyRule, Language, Neighbors, Sequence, Spelling }
import unicode
import ./helpers { blocking, class, nat, open_syllables }

fn klingon() -> Definition {
  Definition {
    classes: [class('C', "b ch D gh H j l m n ng p q Q r S t tlh v w y"), class('V', "a e I o u")],
    shapes: ["CV(C)"],
    max_sounds: 6,
  }
}

fn greek() -> Definition {
  Definition {
    classes: [class('C', "λ γ κ σ"), class('V', "α ο"), class('F', "ς ν")],
    shapes: ["CV(F)"],
    max_sounds: 6,
  }
}

test "sounds that differ only in case keep their own words and numbers" {
  language = Language(open_syllables("q Q t", "a"))
  expect language.count() == nat(12)
  for number in 0..12 {
    expect language.number(language.word_for_u64(u64(number))) == nat(u64(number))
  }

  expect language.violation(each("Taqa", "TAQA")) == :unclear(2)
}

test "an illegal word isn't taken for a legal one that differs from it only in case" {
  qa = Spelling { text: "qa" }
  language = Language(blocking(open_syllables("q Q t", "a"), [qa]))
  expect language.violation("taqa") == :blocked(2, qa)
  expect language.violation(each("Taqa", "TAqA")) == :unclear(2)
  expect language.syllables("taQa") == ["ta", "Qa"]
}

test "two sounds that spell a third in another case stay apart from it" {
  language =
    Language(Definition { ..open_syllables("k s H sh", "a"), shapes: ["CV(C)"], max_sounds: 5 })
  expect language.syllables("kasHa") == ["kas", "Ha"]
  expect language.syllables("kasha") == ["ka", "sha"]
  expect language.violation(each("KasHa", "Kasha")) == :unclear(2)
  expect language.violation(each("kas'Ha", "KAS'HA")) == :needless_separator(3)
}

test "a text that could be several words gets no number" {
  language = Language(klingon())
  expect language.count() == nat(5_412_100)
  expect language.number("qat") == nat(1215) and language.number("Qat") == nat(1315)
  (typed, at) = each(("QAT", 0), ("qAT", 0), ("Taqa", 2), ("TAQA", 2))
  expect language.violation(typed) == :unclear(Size(at))
  expect language.number(typed) fails :unclear(found) and found == at
  expect language.syllables(typed) fails :unclear(found) and found == at
}

test "a text in capitals that can only be one word gets that word's number" {
  language = Language(klingon())
  expect language.number("TLHINGAN") == nat(342_008)
  expect language.syllables("TLHINGAN") == ["tlhI", "ngan"]
  expect language.number("MANGHOM") == nat(2_185_067)
  expect language.number("MAN'GHOM") == nat(2_182_467)
}

test "a text with no candidate is refused for a rule that its closest spelling breaks" {
  expect Language(klingon()).violation("QATT") == :shape(3, "T")
  expect Language(klingon()).violation("NGHA") == :shape(0, "NGHA")
}

test "a text is unclear before it's too long" {
  expect Language(klingon()).violation("QA".repeat(5000)) == :unclear(0)
}

test "candidates may have different numbers of sounds, and the limit doesn't choose between them" {
  definition = Definition {
    classes: [class('C', "s H sh"), class('V', "a")],
    shapes: ["(C)CV"],
    max_sounds: 4,
  }

  expect Language(definition).number("sha") == nat(2)
  expect Language(definition).number("sHa") == nat(4)
  expect Language(Definition { ..definition, max_sounds: each(4, 2) }).violation(each("SHA", "Sha"))
    == :unclear(0)
}

test "an unclear text's offset counts the bytes that were typed" {
  definition = Definition { ..klingon(), classes: [class('C', "k q Q"), class('V', "a")] }
  expect Language(definition).violation("\u{212a}AQA") == :unclear(4)
}

test "a blocked word is still a candidate, so its capitals don't get another's number" {
  language = Language(blocking(klingon(), [Spelling { text: "taq" }]))
  expect language.count() == nat(5_406_795) and language.number("taQa") == nat(9654)
  expect language.violation("taqa") == :blocked(0, Spelling { text: "taq" })
  expect language.violation("TAQA") == :unclear(2)
}

test "a text with one candidate is that word, though other sounds are spelled like it" {
  language = Language(greek())
  expect language.number("ΛΟΓΟΣ") == nat(126) and language.syllables("ΛΟΓΟΣ") == ["λο", "γος"]
  expect language.number("ΣΟΚΟΣ") == nat(322)
  expect language.violation("λογοσ") == :shape(8, "σ")
  entry = Spelling { text: "γος" }
  expect Language(blocking(greek(), [entry])).violation("ΛΟΓΟΣ") == :blocked(4, entry)
}

test "every Greek word has its number in capitals, whichever sigma is listed first" {
  [c, v, f] = greek().classes else panic("there are three classes")
  language = Language(Definition { ..greek(), classes: each([c, v, f].list(), [f, c, v].list()) })
  expect language.count() == nat(1112)
  for number in 0..1112 {
    expect language.number(unicode.upper(language.word_for_u64(u64(number)))) == nat(u64(number))
  }
}

test "the order of the sounds decides numbers, and not which word a text is" {
  [c, v, f] = greek().classes else panic("there are three classes")
  language = Language(Definition { ..greek(), classes: [f, c, v] })
  expect language.number("Σοκο") == nat(85) and language.number("ΣΟΚΟΣ") == nat(338)
}

// Either sigma may end a syllable, but ς only ends a word.
fn two_final_sigmas() -> Definition {
  Definition {
    classes: [class('C', "κ μ σ"), class('V', "ο"), class('F', "σ ς")],
    shapes: ["CV(F)"],
    forbidden: [Neighbors { first: "ς", second: "C" }],
    max_sounds: 6,
  }
}

test "neighbors and sequences rule out candidates" {
  language = Language(Definition {
    ..two_final_sigmas(),
    forbidden_sequences: [Sequence { names: ["σ"], place: :end }],
  })

  expect language.count() == nat(69)
  expect language.number("ΚΟΣΜΟΣ") == nat(40) and language.syllables("ΚΟΣΜΟΣ") == ["κοσ", "μος"]
}

test "unlike a sequence, a blocked spelling doesn't choose between candidates" {
  entry = Spelling { text: "σ", place: :end }
  language = Language(blocking(two_final_sigmas(), [entry]))
  expect language.count() == nat(69) and language.number("κοσμος") == nat(40)
  expect language.violation("κοσμοσ") == :blocked(10, entry)
  expect language.violation("ΚΟΣΜΟΣ") == :unclear(10)
}

test "harmony can choose between candidates" {
  language = Language(Definition {
    ..open_syllables("q Q t", "a o"),
    harmonies: [HarmonyRule { name: "depth", groups: [["q", "a"], ["Q", "o"]] }],
  })

  expect language.count() == nat(12)
  expect language.number("QATA") == nat(5) and language.syllables("QATA") == ["qa", "ta"]
  expect language.number("QOQO") == nat(6)

  // The first has no candidate, and the second is an exact spelling.
  expect language.violation(each("QAQO", "Qata")) == :harmony(1, "a", "depth")
}

test "an only candidate may be too long" {
  expect Language(greek()).violation("ΛΟΓΟΛΟΓΟΣ") == :too_long(9, 6)

  longer = Language(Definition { ..greek(), max_sounds: 9 })
  expect longer.count() == nat(51_288)
  expect longer.number("ΛΟΓΟΛΟΓΟΣ") == nat(20_222) and longer.number("ΛΟΓΟΣ") == nat(126)
}

test "an exact spelling is that word even if it's illegal" {
  language = Language(Definition {
    classes: [class('C', "k n t"), class('V', "a o"), class('F', "N")],
    shapes: ["CV(F)"],
    max_sounds: 6,
  })

  expect language.count() == nat(372) and language.number(each("naka", "NAKA")) == nat(24)
  expect language.violation("Naka") == :shape(0, "Naka")
  expect language.number("NAKAN") == nat(72) and language.syllables("NAKAN") == ["na", "kaN"]
}

test "the message for an unclear text asks for the exact case" {
  expect Language(klingon()).violation("QAT").map(violation => "{violation}")
    == "this could be more than one word, so type the word in its exact case"
}

test "a misspelling has the same fault in capitals" {
  language = Language(klingon())
  expect language.violation("man'gom") == :unknown_sound(4, 'g')
  expect language.violation(each("MAN'GOM", "Man'Gom")) == :unknown_sound(4, 'G')
  expect language.violation(each("ma'nom", "MA'NOM")) == :needless_separator(2)
}
