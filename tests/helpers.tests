// What several files of tests share.
import big { Nat }
import random { Rng }
import speakable { Definition, HarmonyRule, Language, Neighbors, SoundClass, Spelling }
import /test/shorthand { list }

pub fn nat(n: u64) -> Nat { Nat.from_u64(n) }

pub fn pick<T: Copy>(edit rng: Rng, items: [T]) -> T { items[rng.below(items.size)] }

pub fn class(name: Char, sounds: Str) -> SoundClass { SoundClass { name, sounds: list(sounds) } }

// README.md's first language, which has 412698 words.
pub fn readme_language() -> Definition {
  Definition {
    classes: [class('C', "k t m s h sh"), class('V', "a o ä ö i"), class('F', "n s")],
    shapes: ["CV(F)"],
    forbidden: [Neighbors { first: "n", second: "m" }],
    harmonies: [HarmonyRule { name: "backness", groups: [["a", "o"], ["ä", "ö"]] }],
    max_sounds: 8,
  }
}

pub fn open_syllables(consonants: Str, vowels: Str) -> Definition {
  Definition {
    classes: [class('C', consonants), class('V', vowels)],
    shapes: ["CV"],
    max_sounds: 4,
  }
}

pub fn blocking(definition: Definition, blocked_spellings: [Spelling]) -> Definition {
  Definition { ..definition, blocked_spellings }
}

// The message that the definition is refused with, or "accepted".
pub fn refusal_of(source: Definition, max_bytes: Size = speakable.default_max_bytes) -> Text {
  _ = Language(source, max_bytes) catch e { return "{e}" }
  "accepted"
}
