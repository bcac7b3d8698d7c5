// Runs a language about the size of English through the built package, with numbers of 256 bits.
import big { Nat }
import random
import speakable { Definition, HarmonyRule, Language, Neighbors, SoundClass }
import unicode
import ./shorthand { list }

const consonants = "p b t d k g f v th dh s z sh zh h ch j m n ng l r w y"
const vowels = "a e i o u aa ee ii oo uu ai au oi ei ou ä ö ü"

// slow/large_reference.py works these out without the package. If one changes, so have the codes
// that people were given.
const count =
  "418535424506639404779198051471336520792832264516405102434087722071159505584416303506062037970794"

const pinned_words = [
  ("0", "a"),
  ("18", "pa"),
  ("2027", "biai"),
  ("1000000", "oonoig"),
  ("1000000000", "oookoioop"),
  ("4294967296", "dauzuuohv"),
  ("1000000000000000", "uujouongjaidheeei"),
  ("18446744073709551616", "wauvkaaaoiaeioutouau"),
  ("1000000000000000000000000000000", "ouraifdchoiuwthjusz'haiuubouf"),
  ("340282366920938463463374607431768211456", "noozeechoigdodhchuueitchbwaathkouaishjoop"),
  (
    "115792089237316195423570985008687907853269984665640564039457584007913129639936",
    "saaaagailiishainrseeuuuuzhshyeiiiaidfvoopshdoukaudhraathoaizheichaalfaubchvudhdaah",
  ),
  (
    "418535424506639404779198051471336520792832264516405102434087722071159505584416303506062037970793",
    "üüüüüüüüüüüüüüüüüüüüüüüüüüüüüüüüüüüüüüüüüüüüüüüüüüüüüüüüüüüüüüüü",
  ),
]

fn definition() -> Definition {
  var forbidden = List<Neighbors>()
  for i, first in list(consonants) {
    for j, second in list(consonants) {
      if i == j or (7 * i + 3 * j) % 5 == 0 { forbidden.push(Neighbors { first, second }) }
    }
  }

  Definition {
    classes: [
      SoundClass { name: 'C', sounds: list(consonants) },
      SoundClass { name: 'V', sounds: list(vowels) },
      SoundClass { name: 'S', sounds: list("s sh") },
      SoundClass { name: 'L', sounds: list("l r w y") },
      SoundClass { name: 'N', sounds: list("m n ng l r") },
    ],
    shapes: ["((S)C(L))V(N)(C)(C)(S)"],
    forbidden,
    harmonies: [
      HarmonyRule { name: "backness", groups: [list("a o u aa oo uu"), list("ä ö ü")] },
      HarmonyRule { name: "rounding", groups: [list("o u oo uu ö ü"), list("a e i ä")] },
    ],
    max_sounds: 64,
  }
}

fn check_pins(language: Language) {
  if "{language.count()}" != count { panic("the count is {language.count()}") }
  for (digits, word) in pinned_words {
    number = Nat.parse_decimal(digits) else panic("a pinned number is decimal")
    if language.word(number) != word { panic("word {number} is {language.word(number)}") }
    if language.number(word) != number { panic("{word} has the number {language.number(word)}") }
    if language.number(unicode.upper(word)) != number { panic("{word} changes in capitals") }
  }
}

fn main() {
  start = Clock.monotonic()
  language = Language(definition(), max_bytes: 64 << 20)
  compiled = Clock.monotonic()

  rounds = 20_000
  var rng = random.new(1)
  for _ in 0..rounds {
    number = Nat.from_bytes(List.filled_by(32, _ => u8(rng.below(256))))
    word = language.word(number)
    if language.number(word) != number { panic("{word} doesn't convert back to {number}") }
    if language.violation(word) is some(violation) { panic("{word}: {violation}") }
  }

  each_took = (Clock.monotonic() - compiled) / rounds
  Console.print("compiled in {compiled - start}, and each round took {each_took}")

  check_pins(language)

  // Text from outside may be far longer than any word.
  for syllable in ["ta", "TA"] {
    if language.violation(syllable.repeat(500_000)) != :too_long(1_000_000, 64) {
      panic("a very long word wasn't refused for its length")
    }
  }
}
