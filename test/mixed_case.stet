// Types the words of a language like Klingon, whose sounds mix cases, into the built package.
import random
import speakable { Definition, Language, SoundClass }
import unicode
import ./shorthand { list }

fn main() {
  language = Language(Definition {
    classes: [
      SoundClass { name: 'C', sounds: list("b ch D gh H j l m n ng p q Q r S t tlh v w y '") },
      SoundClass { name: 'V', sounds: list("a e I o u") },
    ],
    shapes: ["CV(C)"],
    max_sounds: 16,
    separator: '-',
  })

  var rng = random.new(1)
  for _ in 0..10_000 {
    word = language.word_for_u64(u64(rng.below(1_000_000_000_000)))
    if language.word(language.number(word)) != word { panic("{word} doesn't convert back") }

    // Case is all that tells q from Q, so a word that has either is unclear in another case.
    for typed in [unicode.upper(word), unicode.lower(word)] {
      if typed == word { continue }
      at = unicode.lower(word).find('q') else {
        found = language.word(language.number(typed))
        if found != word { panic("{typed} is read as {found}, and not {word}") }
        continue
      }

      // Small letters may be the exact spelling of the word that has q for each Q.
      if typed == word.replace("Q", "q") { continue }
      if language.violation(typed) != :unclear(at) { panic("{typed} isn't unclear at {at}") }
    }
  }

  start = Clock.monotonic()
  if language.violation("QA".repeat(5000)) != :unclear(0) or Clock.monotonic() - start > 1s {
    panic("a text with 2^5000 candidates wasn't found unclear within a second")
  }

  // Text from outside may be far longer than any word.
  if language.violation("DANGHA".repeat(100_000)) != :too_long(500_000, 16) {
    panic("a very long word wasn't refused for its length")
  }

  if language.violation("DANGHA".repeat(100_000) + "QA") != :unclear(600_000) {
    panic("a very long text wasn't unclear at its end")
  }
}
