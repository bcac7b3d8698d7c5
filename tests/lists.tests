// Examples of forbidden sequences and blocked spellings. The counts and numbers are the owner's.
import speakable { Definition, Language, Place, Sequence, Spelling }
import /test/shorthand { list }
import ./helpers { blocking, nat, open_syllables, readme_language, refusal_of }

fn sequence(names: Str, place: Place = :anywhere) -> Sequence {
  Sequence { names: list(names), place }
}

fn spelling(text: Str, place: Place = :anywhere) -> Spelling { Spelling { text, place } }

fn forbidding(forbidden_sequences: [Sequence]) -> Definition {
  Definition { ..readme_language(), forbidden_sequences }
}

test "a sequence may be forbidden at the start or the end of a word, and not of a syllable" {
  (first, second) = (sequence("h", :start), sequence("F", :end))
  language = Language(forbidding([first, second]))
  expect language.count() == nat(251_935) and language.word_for_u64(2027) == "kohashi"
  expect language.number("kaha") == nat(37) and language.number("kasta") == nat(538)
  expect language.violation("hata") == :sequence(0, first)
  expect language.violation("kas") == :sequence(2, second)
  expect language.violation("tonshin") == :sequence(6, second)
  expect language.number("kas") fails :sequence(2, _)
  expect language.syllables("kas") fails :sequence(2, _)
}

test "an overlong text ends at its real end, and not at the limit" {
  (first, second) = (sequence("h", :start), sequence("F", :end))
  language = Language(Definition { ..forbidding([first, second]), max_sounds: 4 })
  expect language.count() == nat(535)
  expect language.violation("kasta") == :too_long(5, 4)
  expect language.violation("kastas") == :sequence(5, second)
}

test "a sequence is forbidden across a syllable boundary" {
  language = Language(forbidding([sequence("V s C")]))
  expect language.count() == nat(311_646) and language.word_for_u64(2027) == "hömis"
  expect language.number("kasa") == nat(99) and language.number("kansa") == nat(744)
  expect language.violation(each("kasta", "käsmä", "kas'ha")) == :sequence(1, sequence("V s C"))
}

fn sequence_message(place: Place) -> Text? {
  Language(forbidding([sequence("k V", place)])).violation("ka").map(found => "{found}")
}

test sequence_message {
  :anywhere => "the sequence k + V is forbidden anywhere in a word"
  :start    => "the sequence k + V is forbidden at the start of a word"
  :end      => "the sequence k + V is forbidden at the end of a word"
  :whole    => "the sequence k + V is forbidden as a whole word"
}

test "a sequence needs names, and they have to be defined" {
  expect refusal_of(forbidding([sequence("")])) == "a forbidden sequence has no sounds or classes"
  expect refusal_of(forbidding([sequence("V x")])) == `"x" is neither a sound nor a class`
}

test "a blocked spelling goes by letters, across separators and into sounds" {
  language = Language(blocking(readme_language(), [spelling("shit"), spelling("ass")]))
  expect language.count() == nat(398_657) and language.word_for_u64(2027) == "sähän"
  expect language.violation(each("mishita", "mis'hita")) == :blocked(2, spelling("shit"))
  expect language.violation(each("kassa", "kassha")) == :blocked(1, spelling("ass"))
  expect language.number("kas'ha") == nat(724) and language.syllables("kas'ha") == ["kas", "ha"]
  expect language.number("kassa") fails :blocked(1, _)
  expect language.syllables("kassa") fails :blocked(1, _)
}

test "a spelling may be blocked in one place, and allowed in the others" {
  (whole, start, end) = (spelling("kaka", :whole), spelling("homo", :start), spelling("tas", :end))
  language = Language(blocking(readme_language(), [whole, start, end]))
  expect language.count() == nat(410_599)
  expect language.violation("kaka") == :blocked(0, whole)
  expect language.violation("homon") == :blocked(0, start)
  expect language.violation("mitas") == :blocked(2, end)
  expect language.number("kakan") == nat(700) and language.number("makaka") == nat(7577)
  expect language.number("shomo") == nat(622) and language.number("tasha") == nat(205)
}

test "a whole word is blocked however its letters divide into sounds" {
  entry = spelling("kasha", :whole)
  language = Language(blocking(readme_language(), [entry]))
  expect language.count() == nat(412_696) and language.number("kashan") == nat(749)
  expect language.violation(each("kasha", "kas'ha", "KAS'HA")) == :blocked(0, entry)
}

test "a combining mark is a letter of its own" {
  definition = Definition { ..open_syllables("t", "a a\u{303} o"), max_sounds: 2 }
  expect Language(definition).count() == nat(3)
  expect Language(definition).violation("t\u{e3}") == :unknown_sound(1, '\u{e3}')

  anywhere = Language(blocking(definition, [spelling("a")]))
  expect anywhere.count() == nat(1) and anywhere.word_for_u64(0) == "to"

  at_end = Language(blocking(definition, [spelling("a", :end)]))
  expect at_end.count() == nat(2) and at_end.word_for_u64(0) == "ta\u{303}"
}

test "harmony is reported first, and then sequences, spellings and length" {
  language = Language(Definition {
    ..blocking(readme_language(), [spelling("itä"), spelling("hit"), spelling("hi")]),
    forbidden_sequences: [sequence("m V", :end)],
  })

  expect language.count() == nat(237_623)
  expect language.violation("käs'hitä") == :blocked(5, spelling("hit"))
  expect language.violation("käs'himä") == :sequence(7, sequence("m V", :end))
  expect language.violation("käs'hita") == :harmony(8, "a", "backness")
  expect language.violation("kakakakahita") == :blocked(8, spelling("hit"))
  expect language.violation("kakakakakaka") == :too_long(12, 8)
}

test "text that the language can't spell blocks nothing" {
  language =
    Language(blocking(readme_language(), [spelling("zed"), spelling("CV"), spelling("Kasha")]))
  expect language.count() == nat(412_698) and language.word_for_u64(2027) == "sämös"
  expect language.number("kasha") == nat(105)
}

test "a blocked spelling needs letters, and can't have the separator" {
  expect refusal_of(blocking(readme_language(), [spelling("")])) == "a blocked spelling is empty"
  expect refusal_of(blocking(readme_language(), [spelling("s'h")]))
    == `the blocked spelling "s'h" has the separator in it, so leave that out`
  expect refusal_of(Definition { ..blocking(readme_language(), [spelling("s'h")]), separator: '-' })
    == "accepted"
}

test "a blocked word's message names the entry and its place" {
  expect Language(blocking(readme_language(), [spelling("tas", :end)]))
      .violation("mitas")
      .map(found => "{found}")
    == `the spelling "tas" is blocked at the end of a word`
}

test "the README's lists give the answers that it shows" {
  (h, cluster) = (Sequence { names: ["h"], place: :start }, Sequence { names: ["F", "sh", "i"] })
  (shit, kaka) = (Spelling { text: "shit" }, Spelling { text: "kaka", place: :whole })
  language = Language(Definition { ..forbidding([h, cluster]), blocked_spellings: [shit, kaka] })
  expect language.violation("hata") == :sequence(0, h)
  expect language.violation("tonshi") == :sequence(2, cluster)
  expect language.violation(each("mishita", "mis'hita")) == :blocked(2, shit)
  expect language.violation("kaka") == :blocked(0, kaka)
  expect language.violation("kakan") is none
}
