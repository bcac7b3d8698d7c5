// A small language with vowel harmony. Give it numbers to get their words, and words to get their
// numbers or the rules that they break.
import big { Nat }
import speakable { Definition, HarmonyRule, Language, Neighbors, SoundClass }

fn definition() -> Definition {
  Definition {
    classes: [
      SoundClass { name: 'C', sounds: ["k", "t", "p", "m", "n", "l", "r", "s", "h", "sh", "v"] },
      SoundClass { name: 'V', sounds: ["a", "e", "i", "o", "u", "ä", "ö"] },
      SoundClass { name: 'F', sounds: ["n", "l", "s"] },
    ],
    shapes: ["CV(F)"],
    forbidden: [
      Neighbors { first: "n", second: "p" },
      Neighbors { first: "l", second: "r" },
      Neighbors { first: "s", second: "sh" },
    ],
    harmonies: [HarmonyRule { name: "backness", groups: [["a", "o", "u"], ["ä", "ö"]] }],
    max_sounds: 24,
  }
}

fn convert(language: Language, input: Str) -> Text {
  if Nat.parse_decimal(input) is some(number) { return language.word(number) }
  "number {language.number(input)}, said {language.syllables(input).join("·")}"
}

fn main() {
  language = Language(definition())
  Console.print("The language has {language.count()} words.")

  var inputs = Env.args().map(arg => "{arg}")
  if inputs.is_empty() {
    inputs = ["0", "2027", "18446744073709551615", "kasha", "kas'ha", "tanpa", "kalä", "kra"]
  }

  for input in inputs {
    answer = convert(language, input) catch e { "{e}" }
    Console.print("{input}: {answer}")
  }
}
