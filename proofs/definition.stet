// Shows that the grammar which `resolve` makes has the rules that the definition means.
part of definition

// What the code does, rule by rule.

internal spec fn Definition.resolves_to(self, grammar: Grammar) -> Bool {
  opaque

  are_shapes_of(@classes, @shapes, grammar.shapes)
    and grammar.bans.size == @forbidden.size
    and (every rule, pair in @forbidden { is_ban_of(@classes, pair, grammar.bans[rule]) })
    and are_harmonies_of(@classes, @harmonies, grammar.harmonies)
    and are_sequences_of(@classes, @forbidden_sequences, grammar.sequences.entries)
    and are_spellings_of(@blocked_spellings, Int(@separator), grammar.blocked.entries)
    and grammar.spellings == alphabet_of(@classes)
}

spec fn is_set_of(classes: [SoundClass], name: Text, set: Set<Sound>) -> Bool {
  every sound, spelling in alphabet_of(classes) {
    set.has(sound) == covers(classes, name, spelling)
  }
}

spec fn is_ban_of(classes: [SoundClass], pair: Neighbors, ban: Ban) -> Bool {
  is_set_of(classes, pair.first, ban.first) and is_set_of(classes, pair.second, ban.second)
}

spec fn is_group_of(classes: [SoundClass], names: [Text], set: Set<Sound>) -> Bool {
  every sound, spelling in alphabet_of(classes) {
    set.has(sound) == is_in_group(classes, names, spelling)
  }
}

spec fn are_groups_of(classes: [SoundClass], written: [List<Text>], groups: [Set<Sound>]) -> Bool {
  groups.size == written.size
    and every at, names in written { is_group_of(classes, names, groups[at]) }
}

spec fn are_harmonies_of(
  classes: [SoundClass],
  rules: [HarmonyRule],
  harmonies: [Harmony],
) -> Bool {
  harmonies.size == rules.size and every at, rule in rules {
    are_groups_of(classes, rule.groups, harmonies[at].groups)
      and every names in rule.groups { are_defined(classes, names) }
  }
}

spec fn are_slots_of(classes: [SoundClass], names: [Text], slots: [List<Sound>]) -> Bool {
  slots.size == names.size and every at, name in names {
    every sound, spelling in alphabet_of(classes) {
      slots[at].has(sound) == covers(classes, name, spelling)
    }
  }
}

spec fn is_sequence_of(classes: [SoundClass], sequence: Sequence, entry: Entry<Sound>) -> Bool {
  entry.place == sequence.place
    and are_slots_of(classes, sequence.names, entry.slots)
    and are_defined(classes, sequence.names)
}

spec fn are_sequences_of(
  classes: [SoundClass],
  written: [Sequence],
  entries: [Entry<Sound>],
) -> Bool {
  entries.size == written.size
    and every at, sequence in written { is_sequence_of(classes, sequence, entries[at]) }
}

spec fn is_spelling_of(spelling: Spelling, separator: Int, entry: Entry<u8>) -> Bool {
  entry.place == spelling.place
    and entry.slots.size == spelling.text.size
    and every at, byte in spelling.text.bytes { entry.slots[at] == [byte] and byte != separator }
}

spec fn are_spellings_of(written: [Spelling], separator: Int, entries: [Entry<u8>]) -> Bool {
  entries.size == written.size
    and every at, spelling in written { is_spelling_of(spelling, separator, entries[at]) }
}

spec fn is_slot_of(classes: [SoundClass], name: Char, set: Set<Sound>) -> Bool {
  every sound, spelling in alphabet_of(classes) {
    set.has(sound) == is_in_class(classes, name, spelling)
  }
}

spec fn is_shape_of(classes: [SoundClass], form: Form, shape: Shape) -> Bool {
  shape.slots.size == form.size
    and every at, name in form { is_slot_of(classes, name, shape.slots[at]) }
}

spec fn is_written(classes: [SoundClass], written: [Text], shape: Shape) -> Bool {
  any text in written {
    any form: Form { has_form(text, form) and is_shape_of(classes, form, shape) }
  }
}

spec fn is_kept(classes: [SoundClass], form: Form, shapes: [Shape]) -> Bool {
  any shape in shapes { is_shape_of(classes, form, shape) }
}

spec fn keeps_forms(classes: [SoundClass], written: [Text], shapes: [Shape]) -> Bool {
  every text in written {
    every form: Form {
      if has_form(text, form) { is_kept(classes, form, shapes) }
    }
  }
}

spec fn are_shapes_of(classes: [SoundClass], written: [Text], shapes: [Shape]) -> Bool {
  keeps_forms(classes, written, shapes)
    and every shape in shapes { is_written(classes, written, shape) }
}

// Whether the map numbers these spellings from 0.
spec fn numbers(sounds: Map<Text, Sound>, spellings: [Text]) -> Bool {
  sounds.size == spellings.size
    and every at, entry in sounds.entry_list() { entry.key == spellings[at] and entry.value == at }
}

spec fn lists(members: Set<Sound>, sounds: [Text], spellings: [Text]) -> Bool {
  (every sound in members { sound < spellings.size })
    and every sound, spelling in spellings { members.has(sound) == sounds.has(spelling) }
}

spec fn lists_classes(
  sets: Map<Text, Set<Sound>>,
  classes: [SoundClass],
  spellings: [Text],
) -> Bool {
  sets.size == classes.size and every at, entry in sets.entry_list() {
    entry.key == "{classes[at].name}" and lists(entry.value, classes[at].sounds, spellings)
  }
}

spec fn is_valid_sound(sound: Text, separator: Int) -> Bool {
  not is_empty_or_has_space_or_control(sound)
    and (every byte in sound.bytes { byte != separator })
    and every c in sound.chars.remaining() { not has_no_width(c) }
}

spec fn has_nothing_invisible(entry: Text) -> Bool {
  every c in entry.chars.remaining() { not is_invisible_in_spelling(entry, c) }
}

spec fn are_valid_classes(classes: [SoundClass], separator: Int) -> Bool {
  every at, class in classes {
    not is_class(classes[..at], class.name)
      and every sound in class.sounds { is_valid_sound(sound, separator) }
  }
}

spec fn is_valid_shape(classes: [SoundClass], shape: Text) -> Bool {
  pattern.is_balanced(shape.chars.remaining())
    and (any form: Form { has_form(shape, form) })
    and every form: Form {
      if has_form(shape, form) { are_classes(classes, form) }
    }
}

spec fn are_classes(classes: [SoundClass], form: Form) -> Bool {
  every name in form { is_class(classes, name) }
}

spec fn are_defined(classes: [SoundClass], names: [Text]) -> Bool {
  every name in names { is_defined(classes, name) }
}

spec fn is_harmony_fault(classes: [SoundClass], rule: HarmonyRule, error: DefinitionError) -> Bool {
  match error {
    :unknown_name(name) => not is_defined(classes, name) and rule.mentions(name)
    :no_groups(name) => name == rule.name and rule.groups.size == 0
    else => false
  }
}

spec fn is_sequence_fault(
  classes: [SoundClass],
  sequence: Sequence,
  error: DefinitionError,
) -> Bool {
  match error {
    :unknown_name(name) => not is_defined(classes, name) and sequence.names.has(name)
    :empty_sequence => sequence.names.size == 0
    else => false
  }
}

proof fn names_differ(a: Char, b: Char) { claim ("{a}" == "{b}") == (a == b) }

// What that means for words.

// Whether `texts` are the spellings of `sounds`.
internal spec fn Definition.spells(self, sounds: [Sound], texts: [Text]) -> Bool {
  texts.size == sounds.size and every at, sound in sounds {
    sound < alphabet_of(@classes).size and texts[at] == alphabet_of(@classes)[sound]
  }
}

pub proof fn same_syllables(
  definition: Definition,
  grammar: Grammar,
  sounds: [Sound],
  texts: [Text],
) {
  require definition.resolves_to(grammar) and definition.spells(sounds, texts)
  claim definition.is_syllable(texts) == any shape in grammar.shapes { shape.is_filled_by(sounds) }

  prove every shape in grammar.shapes {
    every form: Form {
      if is_shape_of(definition.classes, form, shape) {
        definition.fills(form, texts) == shape.is_filled_by(sounds)
      }
    }
  }
}

pub proof fn same_divisions(
  definition: Definition,
  grammar: Grammar,
  sounds: [Sound],
  texts: [Text],
  end: Int,
) {
  require definition.resolves_to(grammar) and definition.spells(sounds, texts)
  require 0 <= end <= sounds.size
  claim grammar.divides(sounds, end) == definition.divides(texts[..end])
  decreases end

  prove every cut in 0..end {
    grammar.divides(sounds, cut) == definition.divides(texts[..end][..cut])
  } by {
    same_divisions(definition, grammar, sounds, texts, cut)
  }

  prove every cut in 0..end {
    definition.is_syllable(texts[..end][cut..]) == any shape in grammar.shapes {
      shape.slots.size == end - cut and shape.ends_at(sounds, end)
    }
  } by {
    same_syllables(definition, grammar, sounds[cut..end], texts[..end][cut..])
  }

  if grammar.shapes.first_where(
    shape => shape.ends_at(sounds, end) and grammar.divides(sounds, end - shape.slots.size)
  ) is some(last) {
    start = end - last.slots.size
    prove definition.divides(texts[..end][..start])
      and definition.is_syllable(texts[..end][start..])
  }
}

pub proof fn same_neighbors(
  definition: Definition,
  grammar: Grammar,
  sounds: [Sound],
  texts: [Text],
) {
  require definition.resolves_to(grammar) and definition.spells(sounds, texts)
  claim grammar.bans.size == definition.forbidden.size
  claim every rule, pair in definition.forbidden {
    every at in 1..sounds.size {
      grammar.bans[rule].is_broken_at(sounds, at)
        == definition.is_pair(pair, texts[at - 1], texts[at])
    }
  }

  claim grammar.keeps_bans(sounds, sounds.size) == definition.keeps_neighbors(texts)
}

pub proof fn same_harmony(
  definition: Definition,
  grammar: Grammar,
  rule: Int,
  sounds: [Sound],
  texts: [Text],
  end: Int,
) {
  require definition.resolves_to(grammar) and definition.spells(sounds, texts)
  require 0 <= rule < definition.harmonies.size and 0 <= end <= sounds.size
  claim grammar.harmonies.size == definition.harmonies.size
  claim grammar.harmonies[rule].is_kept(sounds, end)
    == definition.agrees(definition.harmonies[rule], texts[..end])

  written = definition.harmonies[rule]
  harmony = grammar.harmonies[rule]
  prove every group, names in written.groups {
    every at in 0..end {
      harmony.admits(group, sounds[at])
        == (is_in_group(definition.classes, names, texts[at])
          or definition.is_neutral(written, texts[at]))
    }
  }
}

pub proof fn same_sequences(
  definition: Definition,
  grammar: Grammar,
  sounds: [Sound],
  texts: [Text],
) {
  require definition.resolves_to(grammar) and definition.spells(sounds, texts)
  claim grammar.sequences.entries.size == definition.forbidden_sequences.size
  claim every rule, sequence in definition.forbidden_sequences {
    every at in 0..sounds.size {
      grammar.sequences.entries[rule].is_at(sounds, at)
        == definition.has_sequence_at(sequence, texts, at)
    }
  }

  claim grammar.sequences.allows(sounds) == definition.avoids_sequences(texts)
}

pub proof fn same_spellings(definition: Definition, grammar: Grammar, letters: [u8]) {
  require definition.resolves_to(grammar)
  claim grammar.blocked.entries.size == definition.blocked_spellings.size
  claim every rule, spelling in definition.blocked_spellings {
    every at in 0..letters.size {
      grammar.blocked.entries[rule].is_at(letters, at) == spelling.is_at(letters, at)
    }
  }

  claim grammar.blocked.allows(letters) == definition.avoids_spellings(letters)
}

pub proof fn same_words(definition: Definition, grammar: Grammar, sounds: [Sound], texts: [Text]) {
  require definition.resolves_to(grammar) and definition.spells(sounds, texts)
  claim grammar.is_pronounceable(sounds) == definition.is_pronounceable(texts)
  claim grammar.letters(sounds) == letters_of(texts)
  claim grammar.is_legal(sounds) == definition.is_legal(texts)

  flat_map_same(sounds, sound => grammar.letters_in(sound), texts, sound => sound.bytes)
  same_sequences(definition, grammar, sounds, texts)
  same_spellings(definition, grammar, letters_of(texts))

  same_divisions(definition, grammar, sounds, texts, sounds.size)
  same_neighbors(definition, grammar, sounds, texts)
  prove every rule, written in definition.harmonies {
    grammar.harmonies[rule].is_kept(sounds, sounds.size) == definition.agrees(written, texts)
  } by {
    same_harmony(definition, grammar, rule, sounds, texts, sounds.size)
  }
}

// The length limit has no part in which words are legal.
pub proof fn limit_is_ignored(a: Definition, b: Definition) {
  require b == Definition { ..a, max_sounds: b.max_sounds }
  claim a.has_same_words(b)

  prove every word: List<Text> { a.is_legal(word) == b.is_legal(word) } by {
    divide_alike(a, b, word)
  }
}

pub proof fn divide_alike(a: Definition, b: Definition, sounds: [Text]) {
  require a.classes == b.classes and a.shapes == b.shapes
  claim a.divides(sounds) == b.divides(sounds)
  decreases sounds.size

  prove every cut in 0..sounds.size { a.divides(sounds[..cut]) == b.divides(sounds[..cut]) } by {
    divide_alike(a, b, sounds[..cut])
  }
}
