// What a definition means, in its inventor's own terms. The package's claims rest on this, so it
// calls none of the code. Here a word is a list of its sounds' spellings.
part of definition

// This leaves out the length limit.
pub spec fn Definition.is_legal(self, word: [Text]) -> Bool {
  @is_pronounceable(word) and @avoids_sequences(word) and @avoids_spellings(letters_of(word))
}

// Whether the word would be legal if no spelling were blocked.
pub spec fn Definition.keeps_sound_rules(self, word: [Text]) -> Bool {
  @is_pronounceable(word) and @avoids_sequences(word)
}

// Whether the word would be legal if the lists were empty.
pub spec fn Definition.is_pronounceable(self, word: [Text]) -> Bool {
  word.size > 0 and @divides(word) and @keeps_neighbors(word) and @keeps_harmonies(word)
}

// Whether the sounds are a run of whole syllables.
pub spec fn Definition.divides(self, sounds: [Text]) -> Bool {
  decreases sounds.size

  sounds.size == 0
    or any cut in 0..sounds.size { @divides(sounds[..cut]) and @is_syllable(sounds[cut..]) }
}

pub spec fn Definition.is_syllable(self, sounds: [Text]) -> Bool {
  any shape in @shapes {
    any form: Form { has_form(shape, form) and @fills(form, sounds) }
  }
}

spec fn Definition.fills(self, form: Form, sounds: [Text]) -> Bool {
  sounds.size == form.size and every at, name in form { is_in_class(@classes, name, sounds[at]) }
}

pub spec fn Definition.keeps_neighbors(self, word: [Text]) -> Bool {
  every at in 1..word.size {
    every pair in @forbidden { not @is_pair(pair, word[at - 1], word[at]) }
  }
}

pub spec fn Definition.is_pair(self, pair: Neighbors, first: Text, second: Text) -> Bool {
  covers(@classes, pair.first, first) and covers(@classes, pair.second, second)
}

pub spec fn Definition.keeps_harmonies(self, word: [Text]) -> Bool {
  every rule in @harmonies { @agrees(rule, word) }
}

// Whether one of the groups has all of the sounds that aren't neutral.
pub spec fn Definition.agrees(self, rule: HarmonyRule, sounds: [Text]) -> Bool {
  any group in rule.groups {
    every sound in sounds {
      is_in_group(@classes, group, sound) or @is_neutral(rule, sound)
    }
  }
}

spec fn Definition.is_neutral(self, rule: HarmonyRule, sound: Text) -> Bool {
  every group in rule.groups { not is_in_group(@classes, group, sound) }
}

pub spec fn Definition.avoids_sequences(self, word: [Text]) -> Bool {
  every sequence in @forbidden_sequences {
    every at in 0..word.size { not @has_sequence_at(sequence, word, at) }
  }
}

pub spec fn Definition.has_sequence_at(self, sequence: Sequence, word: [Text], at: Int) -> Bool {
  is_in_place(sequence.place, at, at + sequence.names.size, word.size)
    and every index, name in sequence.names { covers(@classes, name, word[at + index]) }
}

// The bytes of a word's spelling, with its separators left out.
pub spec fn letters_of(word: [Text]) -> [u8] { word.flat_map(sound => sound.bytes) }

pub spec fn Definition.avoids_spellings(self, letters: [u8]) -> Bool {
  every spelling in @blocked_spellings {
    every at in 0..letters.size { not spelling.is_at(letters, at) }
  }
}

pub spec fn Spelling.is_at(self, letters: [u8], at: Int) -> Bool {
  is_in_place(@place, at, at + @text.size, letters.size) and appears_at(letters, @text, at)
}

// Whether a match from `start` up to `end` is in this place, in a word of this size.
spec fn is_in_place(place: Place, start: Int, end: Int, size: Int) -> Bool {
  0 <= start and end <= size and match place {
    :anywhere => true
    :start => start == 0
    :end => end == size
    :whole => start == 0 and end == size
  }
}

// Whether the sequence at position `rule` matches at `at`, and none begins earlier, or there and is
// listed earlier.
pub spec fn Definition.is_first_sequence(self, rule: Int, word: [Text], at: Int) -> Bool {
  0 <= rule < @forbidden_sequences.size
    and @has_sequence_at(@forbidden_sequences[rule], word, at)
    and every index, other in @forbidden_sequences {
      every start in 0..word.size {
        if @has_sequence_at(other, word, start) { at < start or (at == start and rule <= index) }
      }
    }
}

pub spec fn Definition.is_first_spelling(self, rule: Int, letters: [u8], at: Int) -> Bool {
  0 <= rule < @blocked_spellings.size
    and @blocked_spellings[rule].is_at(letters, at)
    and every index, other in @blocked_spellings {
      every start in 0..letters.size {
        if other.is_at(letters, start) { at < start or (at == start and rule <= index) }
      }
    }
}

// Whether the sounds before `at` are the longest run of whole syllables that the word starts with.
pub spec fn Definition.stops_dividing_at(self, word: [Text], at: Int) -> Bool {
  0 <= at < word.size
    and @divides(word[..at])
    and every end in at + 1..word.size + 1 { not @divides(word[..end]) }
}

// Whether the sound at `at` is the first that leaves the word with no group.
pub spec fn Definition.stops_agreeing_at(self, rule: HarmonyRule, word: [Text], at: Int) -> Bool {
  0 <= at < word.size and @agrees(rule, word[..at]) and not @agrees(rule, word[..at + 1])
}

// Whether the two have the same sounds in the same order, and allow the same words, however their
// rules are written and whatever their length limits are.
pub spec fn Definition.has_same_words(self, other: Definition) -> Bool {
  alphabet_of(@classes) == alphabet_of(other.classes)
    and @separator == other.separator
    and every word: List<Text> { @is_legal(word) == other.is_legal(word) }
}

// Whether the two differ only in their blocked spellings and their length limits.
pub spec fn Definition.has_same_sound_rules(self, other: Definition) -> Bool {
  other == Definition {
    ..self,
    blocked_spellings: other.blocked_spellings,
    max_sounds: other.max_sounds,
  }
}

// Each sound once, in the order in which they first appear.
pub spec fn alphabet_of(classes: [SoundClass]) -> [Text] {
  without_repeats(classes.flat_map(class => class.sounds))
}

spec fn without_repeats(sounds: [Text]) -> [Text] {
  claim every sound: Text { result.has(sound) == sounds.has(sound) }

  last = sounds.last() else return []
  before = without_repeats(sounds[..sounds.size - 1])
  if before.has(last) { before } else { before + [last] }
}

spec fn is_sound(classes: [SoundClass], name: [u8]) -> Bool {
  any sound in alphabet_of(classes) { sound == name }
}

// Whether the name is the sound's own, or that of a class that has it.
spec fn covers(classes: [SoundClass], name: Text, sound: Text) -> Bool {
  name == sound or any class in classes { "{class.name}" == name and class.sounds.has(sound) }
}

spec fn is_in_class(classes: [SoundClass], name: Char, sound: Text) -> Bool {
  any class in classes { class.name == name and class.sounds.has(sound) }
}

spec fn is_in_group(classes: [SoundClass], group: [Text], sound: Text) -> Bool {
  any name in group { covers(classes, name, sound) }
}

spec fn has_form(shape: Text, form: Form) -> Bool {
  opaque

  form.size > 0 and pattern.stands_for(shape.chars.remaining(), form)
}

// The mistakes that a definition is refused for. Being too large isn't one.

pub spec fn Definition.is_valid(self) -> Bool {
  every error: DefinitionError { not @has_fault(error) }
}

pub spec fn Definition.has_fault(self, error: DefinitionError) -> Bool {
  match error {
    :bad_separator(separator) => separator == @separator and not is_punctuation(separator)
    :bad_sound(_) | :separator_in_sound(_) | :invisible_in_sound(_, _) =>
      is_class_fault(@classes, Int(@separator), error)
    :duplicate_class(_) | :class_named_like_sound(_) =>
      is_class_fault(@classes, Int(@separator), error)
    :empty_shape(shape) | :unbalanced_shape(shape) | :unknown_class(_, shape) =>
      @shapes.has(shape) and is_shape_fault(@classes, shape, error)
    :unknown_name(name) => not is_defined(@classes, name)
      and ((any pair in @forbidden { pair.first == name or pair.second == name })
        or (any rule in @harmonies { rule.mentions(name) })
        or any sequence in @forbidden_sequences { sequence.names.has(name) })
    :no_groups(name) => any rule in @harmonies { rule.name == name and rule.groups.size == 0 }
    :empty_sequence => any sequence in @forbidden_sequences { sequence.names.size == 0 }
    :empty_spelling
      | :separator_in_spelling(_)
      | :invisible_in_spelling(_, _) => any spelling in @blocked_spellings {
        is_spelling_fault(spelling, Int(@separator), error)
      }
    :too_large(_) => false
  }
}

spec fn is_class_fault(classes: [SoundClass], separator: Int, error: DefinitionError) -> Bool {
  match error {
    :bad_sound(sound) => is_listed(classes, sound) and is_empty_or_has_space_or_control(sound)
    :separator_in_sound(sound) => is_listed(classes, sound)
      and any byte in sound.bytes { byte == separator }
    :invisible_in_sound(sound, c) => is_listed(classes, sound) and is_invisible_in_sound(sound, c)
    :duplicate_class(name) => any at, class in classes {
      class.name == name and is_class(classes[..at], name)
    }
    :class_named_like_sound(name) => is_class(classes, name) and is_sound(classes, "{name}")
    else => false
  }
}

spec fn is_shape_fault(classes: [SoundClass], shape: Text, error: DefinitionError) -> Bool {
  match error {
    :empty_shape(text) => text == shape and every form: Form { not has_form(shape, form) }
    :unbalanced_shape(text) => text == shape and not pattern.is_balanced(shape.chars.remaining())
    :unknown_class(name, text) => text == shape
      and not is_class(classes, name)
      and any form: Form { has_form(shape, form) and form.has(name) }
    else => false
  }
}

spec fn is_spelling_fault(spelling: Spelling, separator: Int, error: DefinitionError) -> Bool {
  match error {
    :empty_spelling => spelling.text.size == 0
    :separator_in_spelling(text) => text == spelling.text
      and any byte in text.bytes { byte == separator }
    :invisible_in_spelling(text, c) => text == spelling.text and is_invisible_in_spelling(text, c)
    else => false
  }
}

spec fn is_punctuation(c: Char) -> Bool {
  '!' <= c <= '~' and not ('0' <= c <= '9' or 'A' <= c <= 'Z' or 'a' <= c <= 'z')
}

spec fn is_empty_or_has_space_or_control(sound: Text) -> Bool {
  sound.size == 0 or any c in sound.chars { c.is_space() or c.is_unsafe_to_print() }
}

// A byte order mark or a zero-width space. The joiners are part of how some scripts are spelled.
spec fn has_no_width(c: Char) -> Bool { Int(c) == 0xfeff or Int(c) == 0x200b }

spec fn is_invisible_in_sound(sound: Text, c: Char) -> Bool {
  sound.chars.remaining().has(c) and has_no_width(c)
}

// Whether the entry has this character, where someone who reads the list wouldn't see it.
spec fn is_invisible_in_spelling(entry: Text, c: Char) -> Bool {
  letters = entry.chars.remaining()
  (letters.has(c) and (has_no_width(c) or c.is_unsafe_to_print()))
    or (c.is_space() and (letters.first() == c or letters.last() == c))
}

spec fn is_listed(classes: [SoundClass], sound: Text) -> Bool {
  any class in classes { class.sounds.has(sound) }
}

spec fn is_class(classes: [SoundClass], name: Char) -> Bool {
  any class in classes { class.name == name }
}

spec fn is_defined(classes: [SoundClass], name: Text) -> Bool {
  is_sound(classes, name) or any class in classes { "{class.name}" == name }
}

spec fn HarmonyRule.mentions(self, name: Text) -> Bool {
  any group in @groups { group.has(name) }
}
