// Shows that the grammar which `resolve` makes has the rules that the definition means.
part of definition

// What the code does, rule by rule.

pub spec fn Definition.resolves_to(self, grammar: Grammar) -> Bool {
  are_shapes_of(@classes, @shapes, grammar.shapes)
    and grammar.bans.size == @forbidden.size
    and grammar.harmonies.size == @harmonies.size
    and (every rule, pair in @forbidden { is_ban_of(@classes, pair, grammar.bans[rule]) })
    and every rule, harmony in @harmonies {
      are_groups_of(@classes, harmony.groups, grammar.harmonies[rule].groups)
    }
}

spec fn is_set_of(classes: [SoundClass], name: Text, set: Set<Sound>) -> Bool {
  every sound, spelling in alphabet_of(classes) {
    set.has(sound) == covers(classes, name, spelling)
  }
}

spec fn is_ban_of(classes: [SoundClass], pair: Neighbors, ban: Ban) -> Bool {
  is_set_of(classes, pair.first, ban.first) and is_set_of(classes, pair.second, ban.second)
}

spec fn is_group_of(classes: [SoundClass], names: [Text], set: Set<Sound>) -> Bool {
  every sound, spelling in alphabet_of(classes) {
    set.has(sound) == is_in_group(classes, names, spelling)
  }
}

spec fn are_groups_of(classes: [SoundClass], written: [List<Text>], groups: [Set<Sound>]) -> Bool {
  groups.size == written.size
    and every at, names in written { is_group_of(classes, names, groups[at]) }
}

spec fn is_slot_of(classes: [SoundClass], name: Char, set: Set<Sound>) -> Bool {
  every sound, spelling in alphabet_of(classes) {
    set.has(sound) == is_in_class(classes, name, spelling)
  }
}

spec fn is_shape_of(classes: [SoundClass], form: Form, shape: Shape) -> Bool {
  shape.slots.size == form.size
    and every at, name in form { is_slot_of(classes, name, shape.slots[at]) }
}

spec fn is_written(classes: [SoundClass], written: [Text], shape: Shape) -> Bool {
  any text in written {
    any form: Form { has_form(text, form) and is_shape_of(classes, form, shape) }
  }
}

spec fn is_kept(classes: [SoundClass], form: Form, shapes: [Shape]) -> Bool {
  any shape in shapes { is_shape_of(classes, form, shape) }
}

spec fn keeps_forms(classes: [SoundClass], written: [Text], shapes: [Shape]) -> Bool {
  every text in written {
    every form: Form {
      if has_form(text, form) { is_kept(classes, form, shapes) }
    }
  }
}

spec fn are_shapes_of(classes: [SoundClass], written: [Text], shapes: [Shape]) -> Bool {
  keeps_forms(classes, written, shapes)
    and every shape in shapes { is_written(classes, written, shape) }
}

// Whether the map numbers these spellings from 0.
spec fn numbers(sounds: Map<Text, Sound>, spellings: [Text]) -> Bool {
  sounds.size == spellings.size
    and every at, entry in sounds.entry_list() { entry.key == spellings[at] and entry.value == at }
}

spec fn lists(members: Set<Sound>, sounds: [Text], spellings: [Text]) -> Bool {
  (every sound in members { sound < spellings.size })
    and every sound, spelling in spellings { members.has(sound) == sounds.has(spelling) }
}

spec fn lists_classes(
  sets: Map<Text, Set<Sound>>,
  classes: [SoundClass],
  spellings: [Text],
) -> Bool {
  sets.size == classes.size and every at, entry in sets.entry_list() {
    entry.key == "{classes[at].name}" and lists(entry.value, classes[at].sounds, spellings)
  }
}

proof fn names_differ(a: Char, b: Char) {
  claim ("{a}" == "{b}") == (a == b)

  utf8_one(Int(a))
  utf8_one(Int(b))
}
