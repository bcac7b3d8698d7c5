// Characters that don't show, in a blocked spelling or a sound. The counts are the owner's.
import big { Nat }
import speakable { Definition, HarmonyRule, Language, Neighbors, SoundClass, Spelling }

fn base(first_sound: Str = "k") -> Definition {
  Definition {
    classes: [
      SoundClass { name: 'C', sounds: [first_sound, "t", "m", "s", "h", "sh"] },
      SoundClass { name: 'V', sounds: ["a", "o", "ä", "ö", "i"] },
      SoundClass { name: 'F', sounds: ["n", "s"] },
    ],
    shapes: ["CV(F)"],
    forbidden: [Neighbors { first: "n", second: "m" }],
    harmonies: [HarmonyRule { name: "backness", groups: [["a", "o"], ["ä", "ö"]] }],
    max_sounds: 8,
  }
}

fn blocking(text: Str) -> Definition {
  Definition { ..base(), blocked_spellings: [Spelling { text }] }
}

fn is_refused_for(definition: Definition, text: Str, code_point: Str) -> Bool {
  _ = Language(definition) catch e { return "{e}".contains(text) and "{e}".contains(code_point) }
  false
}

test "an entry that only looks right is refused, and the message names the character" {
  (text, code_point) = each(("shit\r", "U+000D"), ("shit ", "U+0020"), ("\u{feff}shit", "U+FEFF"))
  expect is_refused_for(blocking(text), text, code_point)
}

test "so is a sound" {
  (sound, code_point) = each(("\u{feff}k", "U+FEFF"), ("\u{200b}k", "U+200B"))
  expect is_refused_for(base(sound), sound, code_point)
}

test "an entry may have a space inside it" {
  expect Language(blocking("shit")).count() == Nat.from_u64(404_885)
  expect Language(blocking("oh shit")).count() == Nat.from_u64(412_698)
}

test "a sound may have a joiner" {
  language = Language(Definition {
    classes: [
      SoundClass { name: 'C', sounds: ["t", each("k\u{200d}", "k\u{200c}")] },
      SoundClass { name: 'V', sounds: ["a"] },
    ],
    shapes: ["CV"],
    max_sounds: 2,
  })

  expect language.count() == Nat.from_u64(2)
}
