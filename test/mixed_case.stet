// Types the words of a language like Klingon, whose sounds mix cases, into the built package.
import random
import speakable { Definition, Language, SoundClass }
import unicode

fn list(sounds: Str) -> List<Text> { sounds.words().map(sound => copy sound) }

fn main() {
  language = Language(Definition {
    classes: [
      SoundClass { name: 'C', sounds: list("b ch D gh H j l m n ng p q Q r S t tlh v w y '") },
      SoundClass { name: 'V', sounds: list("a e I o u") },
    ],
    shapes: ["CV(C)"],
    max_sounds: 16,
    separator: '-',
  })

  var rng = random.new(1)
  for _ in 0..10_000 {
    word = language.word_for_u64(u64(rng.below(1_000_000_000_000)))
    if language.word(language.number(word)) != word { panic("{word} doesn't convert back") }

    // Case is all that tells q from Q, so that's the one thing that can be lost.
    for (typed, expected) in [
      (unicode.upper(word), word.replace("q", "Q")),
      (unicode.lower(word), word.replace("Q", "q")),
    ] {
      found = language.word(language.number(typed))
      if found != expected { panic("{typed} is read as {found}, and not {expected}") }
    }
  }

  // Text from outside may be far longer than any word.
  if language.violation("QANGHA".repeat(100_000)) != :too_long(500_000, 16) {
    panic("a very long word wasn't refused for its length")
  }
}
