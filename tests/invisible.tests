// Characters that don't show, in a blocked spelling or a sound. The counts are the owner's.
import speakable { Definition, Language, SoundClass, Spelling }
import ./helpers { blocking, nat, readme_language, refusal_of }

fn with_first_sound(sound: Str) -> Definition {
  var definition = readme_language()
  definition.classes[0].sounds[0] = sound
  definition
}

fn is_refused_for(definition: Definition, text: Str, code_point: Str) -> Bool {
  message = refusal_of(definition)
  message.contains(text) and message.contains(code_point)
}

test "an entry that only looks right is refused, and the message names the character" {
  (text, code_point) = each(("shit\r", "U+000D"), ("shit ", "U+0020"), ("\u{feff}shit", "U+FEFF"))
  expect is_refused_for(blocking(readme_language(), [Spelling { text }]), text, code_point)
}

test "a sound that only looks right is refused, and the message names the character" {
  (sound, code_point) = each(("\u{feff}k", "U+FEFF"), ("\u{200b}k", "U+200B"))
  expect is_refused_for(with_first_sound(sound), sound, code_point)
}

test "of several refused characters in an entry, the first is named" {
  (text, first) = each(("\u{feff}shit\r", '\u{feff}'), ("shit\u{200b}\r", '\u{200b}'))
  definition = blocking(readme_language(), [Spelling { text }])
  expect Language(definition) fails :invisible_in_spelling(_, found) and found == first
}

test "an entry may have a space or a soft hyphen inside it, and then blocks nothing" {
  expect Language(blocking(readme_language(), [Spelling { text: "shit" }])).count() == nat(404_885)

  text = each("oh shit", "sh\u{ad}it")
  expect Language(blocking(readme_language(), [Spelling { text }])).count() == nat(412_698)
}

test "a sound may have a joiner" {
  language = Language(Definition {
    classes: [
      SoundClass { name: 'C', sounds: ["t", each("k\u{200d}", "k\u{200c}")] },
      SoundClass { name: 'V', sounds: ["a"] },
    ],
    shapes: ["CV"],
    max_sounds: 2,
  })

  expect language.count() == nat(2)
}

// These are written out from Unicode's tables, and not taken from the package or from std.
fn is_control(code: Int) -> Bool { code is 0..=0x1f | 0x7f..=0x9f }

fn is_white_space(code: Int) -> Bool {
  code is 9..=13 | 0x20 | 0x85 | 0xa0 | 0x1680 | 0x2000..=0x200a | 0x2028 | 0x2029 | 0x202f | 0x205f
    or code == 0x3000
}

fn is_line_or_direction_mark(code: Int) -> Bool {
  code is 0x61c | 0x200e | 0x200f | 0x2028..=0x202e | 0x2066..=0x2069
}

test "an entry is refused for just the characters that don't show, wherever they are in it" {
  (before, after) = each(("", "aa"), ("a", "a"), ("aa", ""), ("", ""))
  for code in List.filled_by(0x3100, at => at) + [0xfeff, 0x1_f600] {
    c = Char.of(u32(code)) else panic("these are all characters")
    if c == '\'' { continue }

    text = "{before}{c}{after}"
    definition = Definition {
      classes: [],
      shapes: [],
      blocked_spellings: [Spelling { text }],
      max_sounds: 0,
    }

    if is_control(code)
        or is_line_or_direction_mark(code)
        or code is 0xfeff | 0x200b
        or (is_white_space(code) and (before == "" or after == "")) {
      expect Language(definition) fails :invisible_in_spelling(entry, found)
        and entry == text
        and found == c
    } else {
      expect Language(definition) succeeds
    }
  }
}

test "a sound is refused for a mark with no width, wherever that is in it" {
  c = each('\u{feff}', '\u{200b}')
  sound = each("{c}", "{c}k", "k{c}", "k{c}w")
  expect Language(with_first_sound(sound)) fails :invisible_in_sound(refused, found)
    and refused == sound
    and found == c
}
