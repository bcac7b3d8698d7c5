// Examples of languages whose sounds have a letter in two cases. The numbers are the owner's.
import speakable { Definition, Language, SoundClass }

fn class(name: Char, sounds: Str) -> SoundClass {
  SoundClass { name, sounds: sounds.words().map(sound => copy sound) }
}

fn klingon() -> Definition {
  Definition {
    classes: [class('C', "b ch D gh H j l m n ng p q Q r S t tlh v w y"), class('V', "a e I o u")],
    shapes: ["CV(C)"],
    max_sounds: 6,
  }
}

test "a misspelling has the same fault in capitals" {
  language = Language(klingon())
  expect language.violation("man'gom") == :unknown_sound(4, 'g')
  expect language.violation(each("MAN'GOM", "Man'Gom")) == :unknown_sound(4, 'G')
  expect language.violation(each("ma'nom", "MA'NOM")) == :needless_separator(2)
}
