// Blocks 500 spellings in an ordinary language, in the built package. The numbers are the owner's.
import random
import speakable { Definition, Language, SoundClass, Spelling }
import ./shorthand { list }

fn ordinary() -> Definition {
  Definition {
    classes: [
      SoundClass { name: 'C', sounds: list("b d f g h j k l m n p r s t v z sh th ch") },
      SoundClass { name: 'V', sounds: list("a e i o u") },
    ],
    shapes: ["CV(C)"],
    max_sounds: 12,
  }
}

fn check(found: Str, expected: Str) {
  if found != expected { panic("expected {expected}, and found {found}") }
}

fn main() {
  unblocked = Language(ordinary())
  check("{unblocked.count()}", "42450376046275")
  texts = List.filled_by(500, k => unblocked.word_for_u64(u64(100 + 37 * k * k)).replace("'", ""))
  check("{texts[..3].join(" ")} {texts[499]}", "baj bih dod duhsali")

  blocked_spellings = texts.map(text => Spelling { text })
  start = Clock.monotonic()
  language = Language(Definition { ..ordinary(), blocked_spellings })
  took = Clock.monotonic() - start
  Console.print("compiled in {took}")
  if took > 10s { panic("500 spellings have to compile within 10 seconds") }

  check("{language.count()}", "41587249905465")
  check(language.word_for_u64(4_294_967_296), "jebthofsheth")

  // A word of the old language is refused just when it has one of the texts.
  var rng = random.new(1)
  for _ in 0..20_000 {
    word = unblocked.word_for_u64(u64(rng.below(42_450_376_046_275)))
    letters = word.replace("'", "")
    if texts.any(text => letters.contains(text)) {
      if language.violation(word) is not some(:blocked(_, _)) { panic("{word} isn't blocked") }
    } else {
      check(language.word(language.number(word)), word)
    }
  }

  // Text from outside may be far longer than any word.
  if language.violation("ta".repeat(50_000) + "baj") != :blocked(100_000, blocked_spellings[0]) {
    panic("a very long word wasn't refused for its last letters")
  }
}
