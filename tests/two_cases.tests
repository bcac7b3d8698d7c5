// Examples of languages whose sounds have a letter in two cases. The numbers are the owner's.
import big { Nat }
import speakable { Definition, Language, SoundClass, Spelling }
import unicode

fn nat(n: u64) -> Nat { Nat.from_u64(n) }

fn class(name: Char, sounds: Str) -> SoundClass {
  SoundClass { name, sounds: sounds.words().map(sound => copy sound) }
}

fn klingon() -> Definition {
  Definition {
    classes: [class('C', "b ch D gh H j l m n ng p q Q r S t tlh v w y"), class('V', "a e I o u")],
    shapes: ["CV(C)"],
    max_sounds: 6,
  }
}

fn greek() -> Definition {
  Definition {
    classes: [class('C', "λ γ κ σ"), class('V', "α ο"), class('F', "ς ν")],
    shapes: ["CV(F)"],
    max_sounds: 6,
  }
}

fn blocking(definition: Definition, text: Str) -> Definition {
  Definition { ..definition, blocked_spellings: [Spelling { text }] }
}

test "a text that could be several words gets no number" {
  language = Language(klingon())
  expect language.count() == nat(5_412_100)
  expect language.number("qat") == nat(1215) and language.number("Qat") == nat(1315)
  expect language.number(each("QAT", "qAT", "Taqa", "TAQA")) fails _
}

test "a blocked word is still a candidate, so its capitals don't get another's number" {
  language = Language(blocking(klingon(), "taq"))
  expect language.count() == nat(5_406_795) and language.number("taQa") == nat(9654)
  expect language.violation("taqa") == :blocked(0, Spelling { text: "taq" })
  expect language.number("TAQA") fails _
}

test "a text with one candidate is that word, though other sounds are spelled like it" {
  language = Language(greek())
  expect language.number("ΛΟΓΟΣ") == nat(126) and language.syllables("ΛΟΓΟΣ") == ["λο", "γος"]
  expect language.number("ΣΟΚΟΣ") == nat(322)
  expect language.violation("λογοσ") == :shape(8, "σ")
  expect Language(blocking(greek(), "γος")).violation("ΛΟΓΟΣ")
    == :blocked(4, Spelling { text: "γος" })
}

test "every Greek word has its number in capitals, whichever sigma is listed first" {
  [c, v, f] = greek().classes else panic("there are three classes")
  language = Language(Definition { ..greek(), classes: each([c, v, f].list(), [f, c, v].list()) })
  expect language.count() == nat(1112)
  for number in 0..1112 {
    expect language.number(unicode.upper(language.word_for_u64(u64(number)))) == nat(u64(number))
  }
}

test "a misspelling has the same fault in capitals" {
  language = Language(klingon())
  expect language.violation("man'gom") == :unknown_sound(4, 'g')
  expect language.violation(each("MAN'GOM", "Man'Gom")) == :unknown_sound(4, 'G')
  expect language.violation(each("ma'nom", "MA'NOM")) == :needless_separator(2)
}
