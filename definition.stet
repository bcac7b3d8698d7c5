// A language as its inventor writes it, and the step that turns its names into numbered sounds.
import ./alphabet { Alphabet }
import ./blocklist { Blocklist, Entry, Place }
import ./budget { Budget }
import ./grammar { Ban, Grammar, Harmony, Shape, Sound }
import ./pattern { Form }

part meaning, proofs/definition

pub data Definition {
  // The order in which sounds first appear here is the language's alphabetical order.
  classes: List<SoundClass>,
  // Each is a run of class names, such as "CVN". Parentheses make a part optional, as in
  // "(C(L))V(N)".
  shapes: List<Text>,
  forbidden: List<Neighbors> = [],
  harmonies: List<HarmonyRule> = [],
  forbidden_sequences: List<Sequence> = [],
  blocked_spellings: List<Spelling> = [],
  // The length limit. A sound counts once, however many letters it has.
  max_sounds: Size,
  // Written between sounds that would be read as another, as in s'h beside sh. It has to be ASCII
  // punctuation that's in no sound.
  separator: Char = '\'',
}

// A sound may have several letters, and be in several classes.
pub data SoundClass { name: Char, sounds: List<Text> }

// `second` may not come straight after `first`. Each is a sound or the name of a class.
pub data Neighbors { first: Text, second: Text }

// A word has to keep to one group, apart from the sounds that are in none. A group lists sounds or
// the names of classes, and groups may overlap.
pub data HarmonyRule { name: Text, groups: List<List<Text>> }

// Consecutive sounds may not match these names in this place. Each is a sound or a class.
pub data Sequence { names: List<Text>, place: Place = :anywhere }

// A word's letters, with its separators left out, may not have this text in this place. The text
// may begin or end inside a sound, and never names a class.
pub data Spelling { text: Text, place: Place = :anywhere }

pub type DefinitionError =
  | bad_separator(Char)
  | bad_sound(Text)
  | separator_in_sound(Text)
  | invisible_in_sound(sound: Text, character: Char)
  | duplicate_class(Char)
  | class_named_like_sound(Char)
  | empty_shape(Text)
  | unbalanced_shape(Text)
  | unknown_class(name: Char, shape: Text)
  | unknown_name(Text)
  | no_groups(harmony: Text)
  | empty_sequence
  | empty_spelling
  | separator_in_spelling(Text)
  | invisible_in_spelling(text: Text, character: Char)
  | too_large(max_bytes: Size)

DefinitionError is Shown {
  fn text(self) -> Text {
    match self {
      :bad_separator(separator) => "the separator \"{separator}\" isn't ASCII punctuation"
      :bad_sound(sound) => "the sound \"{sound}\" is empty, or has a space or a control character"
      :separator_in_sound(sound) =>
        "the sound \"{sound}\" has the separator in it, so set another separator"
      :invisible_in_sound(sound, character) =>
        "the sound \"{sound}\" has {code_point(character)} in it, which doesn't show"
      :duplicate_class(name) => "two classes are named {name}"
      :class_named_like_sound(name) => "{name} is both a class and a sound"
      :empty_shape(shape) => "the shape \"{shape}\" has no classes"
      :unbalanced_shape(shape) => "the parentheses in the shape \"{shape}\" don't pair up"
      :unknown_class(name, shape) => "\"{name}\" in the shape \"{shape}\" isn't a class"
      :unknown_name(name) => "\"{name}\" is neither a sound nor a class"
      :no_groups(harmony) => "the harmony rule \"{harmony}\" has no groups"
      :empty_sequence => "a forbidden sequence has no sounds or classes"
      :empty_spelling => "a blocked spelling is empty"
      :separator_in_spelling(text) =>
        "the blocked spelling \"{text}\" has the separator in it, so leave that out"
      :invisible_in_spelling(text, character) =>
        "the blocked spelling \"{text}\" has {code_point(character)} in it, which doesn't show"
      :too_large(max_bytes) => "the language needs more memory than max_bytes, which is {max_bytes}"
    }
  }
}

fn code_point(c: Char) -> Text { "U+{Int(c).hex(4).upper_ascii()}" }

// The sounds that each name stands for.
type Names {
  sounds: Map<Text, Sound>,
  classes: Map<Text, Set<Sound>>,
  source: ProofOnly<List<SoundClass>>,
}
  claim numbers(@sounds, alphabet_of(@source))
  claim lists_classes(@classes, @source, alphabet_of(@source))
  claim every class in @source { not is_sound(@source, "{class.name}") }

// The grammar's rules and entries are in the order of the definition's.
pub fn resolve(definition: Definition, edit budget: Budget) -> (Alphabet, Grammar) {
  claim if succeeds {
    result.0.spellings == alphabet_of(definition.classes)
      and Int(result.0.separator) == Int(definition.separator)
      and definition.resolves_to(result.1)
  }

  claim if succeeds { definition.is_valid() }
  claim if fails error { error is :too_large(_) or definition.has_fault(error) }

  separator = ascii_punctuation(definition.separator)
    else fail DefinitionError.bad_separator(definition.separator)
  names = Names(definition.classes, separator)
  grammar = Grammar {
    spellings: names.sounds.keys(),
    shapes: names.shapes(definition.shapes, edit budget),
    bans: names.bans(definition.forbidden, edit budget),
    harmonies: names.harmonies(definition.harmonies, edit budget),
    sequences: names.sequences(definition.forbidden_sequences, edit budget),
    blocked: block_spellings(definition.blocked_spellings, separator, edit budget),
  }

  prove every spelling in names.sounds.keys() { is_listed(definition.classes, spelling) }
  prove every spelling in names.sounds.keys() { is_valid_sound(spelling, separator) }

  // allow(slow-guard): it runs once for each language.
  (Alphabet { spellings: names.sounds.keys(), separator }, grammar)
}

fn ascii_punctuation(c: Char) -> Ascii? {
  claim (result is not none) == is_punctuation(c)

  if c is '!'..='/' | ':'..='@' | '['..='`' | '{'..='~' { Ascii.of(Int(c)) } else { none }
}

fn Names.new(classes: [SoundClass], separator: Ascii) -> Names {
  claim if succeeds {
    result.source == classes and are_valid_classes(classes, separator)
  }

  claim if fails error { is_class_fault(classes, separator, error) }

  var names = Names { sounds: Map(), classes: Map(), source: proof_only(classes) }
  spec var seen: [Text] = []
  for done, class in classes {
    invariant names.source == classes and are_valid_classes(classes[..done], separator)
    invariant seen == classes[..done].flat_map(each => each.sounds)
    invariant numbers(names.sounds, without_repeats(seen))
    invariant lists_classes(names.classes, classes[..done], without_repeats(seen))

    prove every other in classes[..done] {
      ("{other.name}" == "{class.name}") == (other.name == class.name)
    } by {
      names_differ(other.name, class.name)
    }

    spec earlier = seen
    if names.classes.has("{class.name}") { fail DefinitionError.duplicate_class(class.name) }

    var members = Set<Sound>()
    for at, sound in class.sounds {
      invariant every checked in class.sounds[..at] { is_valid_sound(checked, separator) }
      invariant seen == earlier + class.sounds[..at]
      invariant numbers(names.sounds, without_repeats(seen))
      invariant lists_classes(names.classes, classes[..done], without_repeats(seen))
      invariant lists(members, class.sounds[..at], without_repeats(seen))

      check_sound(sound, separator)
      unused = names.sounds.size
      members.add(names.sounds.get_or_insert(sound, unused))
      spec seen = seen + [sound]
    }

    names.classes["{class.name}"] = members
  }

  // A rule that used such a name could mean either.
  for done, class in classes {
    invariant every earlier in classes[..done] { not is_sound(classes, "{earlier.name}") }

    if names.sounds.has("{class.name}") { fail DefinitionError.class_named_like_sound(class.name) }
  }

  names
}

fn check_sound(sound: Text, separator: Ascii) {
  claim succeeds == is_valid_sound(sound, separator)
  claim if fails error {
    (error is :bad_sound(bad) and bad == sound and is_empty_or_has_space_or_control(sound))
      or (error is :separator_in_sound(other) and other == sound and sound.has(separator))
      or (error is :invisible_in_sound(marked, c)
        and marked == sound
        and is_invisible_in_sound(sound, c))
  }

  // "p t k" is three sounds that were run together, and would put spaces inside words.
  if sound.is_empty() or sound.chars.any(c => c.is_space() or c.is_unsafe_to_print()) {
    fail DefinitionError.bad_sound(sound)
  }

  if sound.has(separator) { fail DefinitionError.separator_in_sound(sound) }
  if sound.char_list().first_where(c => is_zero_width(c)) is some(c) {
    fail DefinitionError.invisible_in_sound(sound, c)
  }
}

// This leaves out the joiners U+200C and U+200D, which some scripts need.
fn is_zero_width(c: Char) -> Bool { c is '\u{feff}' | '\u{200b}' }

fn Names.find(self, name: Text) -> Set<Sound> {
  claim if succeeds { is_set_of(@source, name, result) }
  claim succeeds == is_defined(@source, name)
  claim if fails error { error is :unknown_name(unknown) and unknown == name }

  if @sounds.get(name) is some(sound) { return Set.of([sound]) }
  @classes.get(name) else fail DefinitionError.unknown_name(name)
}

// Each slot, side of a ban and harmony group has its own set of sounds. This estimate has room for
// the lists that hold the set, and for a slot's share of the forms that it was written out from.
const bytes_per_set = 192

fn set_bytes(sounds: Set<Sound>) -> i128 { bytes_per_set + 80 * i128(sounds.size) }

fn Names.shapes(self, written: [Text], edit budget: Budget) -> List<Shape> {
  claim if succeeds { are_shapes_of(@source, written, result) }
  claim if succeeds {
    every shape in written { is_valid_shape(@source, shape) }
  }

  claim if fails error {
    error is :too_large(_) or any shape in written { is_shape_fault(@source, shape, error) }
  }

  var shapes = List<Shape>()
  for done, shape in written {
    invariant every earlier in written[..done] { is_valid_shape(@source, earlier) }
    invariant keeps_forms(@source, written[..done], shapes)
    invariant every made in shapes { is_written(@source, written, made) }

    forms = pattern.expand(shape, budget.left / bytes_per_set) catch e {
      match e {
        :unbalanced => fail DefinitionError.unbalanced_shape(shape)
        :too_many_slots => fail budget.refusal()
      }
    }

    prove every form: Form { forms.has(form) == has_form(shape, form) }
    if forms.is_empty() { fail DefinitionError.empty_shape(shape) }
    prove has_form(shape, forms[0])
    for at, form in forms {
      invariant keeps_forms(@source, written[..done], shapes)
      invariant every made in shapes { is_written(@source, written, made) }
      invariant every earlier in forms[..at] {
        is_kept(@source, earlier, shapes) and are_classes(@source, earlier)
      }

      var slots = List<Set<Sound>>()
      for name in form {
        slot = @slot(name, shape)
        budget.spend(set_bytes(slot))
        slots.push(slot)
      }

      shapes.push(Shape { slots })
      prove has_form(shape, form) and is_shape_of(@source, form, shapes[shapes.size - 1])
    }
  }

  shapes
}

fn Names.slot(self, name: Char, shape: Str) -> Set<Sound> {
  claim if succeeds { is_slot_of(@source, name, result) }
  claim succeeds == is_class(@source, name)
  claim if fails error {
    error is :unknown_class(unknown, text) and unknown == name and text == shape
  }

  @classes.get("{name}") else fail DefinitionError.unknown_class(name, shape)
}

fn Names.bans(self, pairs: [Neighbors], edit budget: Budget) -> List<Ban> {
  var bans = List<Ban>()
  for pair in pairs {
    ban = @ban(pair)
    budget.spend(set_bytes(ban.first) + set_bytes(ban.second))
    bans.push(ban)
  }

  bans
}

fn Names.ban(self, pair: Neighbors) -> Ban {
  claim if succeeds { is_ban_of(@source, pair, result) }
  claim succeeds == (is_defined(@source, pair.first) and is_defined(@source, pair.second))
  claim if fails error {
    error is :unknown_name(name)
      and not is_defined(@source, name)
      and (pair.first == name or pair.second == name)
  }

  Ban { first: @find(pair.first), second: @find(pair.second) }
}

fn Names.harmonies(self, rules: [HarmonyRule], edit budget: Budget) -> List<Harmony> {
  claim if succeeds { are_harmonies_of(@source, rules, result) }
  claim if fails error {
    error is :too_large(_) or any rule in rules { is_harmony_fault(@source, rule, error) }
  }

  var harmonies = List<Harmony>()
  for rule in rules { harmonies.push(@harmony(rule, edit budget)) }

  harmonies
}

fn Names.harmony(self, rule: HarmonyRule, edit budget: Budget) -> Harmony {
  claim if succeeds { are_groups_of(@source, rule.groups, result.groups) }
  claim if succeeds {
    every names in rule.groups { are_defined(@source, names) }
  }

  claim if fails error {
    error is :too_large(_) or is_harmony_fault(@source, rule, error)
  }

  var groups = List<Set<Sound>>()
  for names in rule.groups {
    var group = Set<Sound>()
    for at, name in names {
      invariant is_group_of(@source, names[..at], group) and are_defined(@source, names[..at])

      group.add_all(@find(name))
    }

    budget.spend(set_bytes(group))
    groups.push(group)
  }

  if groups.is_empty() { fail DefinitionError.no_groups(rule.name) }
  Harmony { groups }
}

// This estimate is for an entry or one of its slots. It has room for a node of the trie, the lists
// that hold them, and the language's copy of what was written.
const bytes_per_slot = 384

fn Names.sequences(self, written: [Sequence], edit budget: Budget) -> Blocklist<Sound> {
  claim if succeeds { are_sequences_of(@source, written, result.entries) }
  claim if fails error {
    error is :too_large(_)
      or any sequence in written { is_sequence_fault(@source, sequence, error) }
  }

  var list = Blocklist<Sound>()
  for sequence in written { list.add(@sequence(sequence, edit budget)) }

  list
}

fn Names.sequence(self, sequence: Sequence, edit budget: Budget) -> Entry<Sound> {
  claim if succeeds { is_sequence_of(@source, sequence, result) }
  claim if fails error {
    error is :too_large(_) or is_sequence_fault(@source, sequence, error)
  }

  if sequence.names.is_empty() { fail DefinitionError.empty_sequence }
  budget.spend(bytes_per_slot)

  var slots = List<List<Sound>>()
  for done, name in sequence.names {
    invariant are_slots_of(@source, sequence.names[..done], slots)
      and are_defined(@source, sequence.names[..done])

    sounds = @find(name)
    budget.spend(bytes_per_slot + 2 * i128(name.size) + 20 * i128(sounds.size))
    slots.push(sounds.keys())
  }

  Entry { slots, place: sequence.place }
}

fn block_spellings(written: [Spelling], separator: Ascii, edit budget: Budget) -> Blocklist<u8> {
  claim if succeeds { are_spellings_of(written, separator, result.entries) }
  claim if succeeds {
    every spelling in written { has_nothing_invisible(spelling.text) }
  }

  claim if fails error {
    error is :too_large(_)
      or any spelling in written { is_spelling_fault(spelling, separator, error) }
  }

  var list = Blocklist<u8>()
  for spelling in written { list.add(spelling.entry(separator, edit budget)) }

  list
}

fn Spelling.entry(self, separator: Ascii, edit budget: Budget) -> Entry<u8> {
  claim if succeeds {
    is_spelling_of(self, separator, result) and has_nothing_invisible(@text)
  }

  claim if fails error {
    error is :too_large(_) or is_spelling_fault(self, separator, error)
  }

  if @text.is_empty() { fail DefinitionError.empty_spelling }
  budget.spend(bytes_per_slot * (1 + i128(@text.size)))
  if @text.has(separator) { fail DefinitionError.separator_in_spelling(@text) }
  if first_invisible(@text) is some(c) { fail DefinitionError.invisible_in_spelling(@text, c) }

  Entry<u8> { slots: @text.bytes.map(byte => [byte].list()), place: @place }
}

// Returns the first character that would keep the entry from blocking the text that it looks like.
fn first_invisible(entry: Text) -> Char? {
  claim if result is some(c) {
    is_invisible_in_spelling(entry, c)
  } else {
    has_nothing_invisible(entry)
  }

  letters = entry.char_list()
  for at, c in letters {
    is_at_edge = at == 0 or at == letters.size - 1
    if is_zero_width(c) or c.is_unsafe_to_print() or (c.is_space() and is_at_edge) { return c }
  }

  none
}
