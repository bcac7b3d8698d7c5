// What a definition means, in its inventor's own terms. The package's claims rest on this, so it
// calls none of the code. Here a word is a list of its sounds' spellings.
part of definition

// Each sound once, in the order in which they first appear.
pub spec fn alphabet_of(classes: [SoundClass]) -> [Text] {
  without_repeats(classes.flat_map(class => class.sounds))
}

spec fn without_repeats(sounds: [Text]) -> [Text] {
  claim every sound: Text { result.has(sound) == sounds.has(sound) }

  last = sounds.last() else return []
  before = without_repeats(sounds[..sounds.size - 1])
  if before.has(last) { before } else { before + [last] }
}

spec fn is_sound(classes: [SoundClass], name: [u8]) -> Bool {
  any sound in alphabet_of(classes) { sound == name }
}

// Whether the name is the sound's own, or that of a class that has it.
spec fn covers(classes: [SoundClass], name: Text, sound: Text) -> Bool {
  name == sound or any class in classes { "{class.name}" == name and class.sounds.has(sound) }
}

spec fn is_in_class(classes: [SoundClass], name: Char, sound: Text) -> Bool {
  any class in classes { class.name == name and class.sounds.has(sound) }
}

spec fn is_in_group(classes: [SoundClass], group: [Text], sound: Text) -> Bool {
  any name in group { covers(classes, name, sound) }
}

spec fn has_form(shape: Text, form: Form) -> Bool {
  opaque

  form.size > 0 and pattern.stands_for(shape.chars.remaining(), form)
}
