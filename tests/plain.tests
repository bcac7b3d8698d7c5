// A slow model of a language, written from SPEC.md and README.md. It tries every way to cut a word,
// and calls none of the package's code.
import speakable { Definition, HarmonyRule, Neighbors, Place, Sequence, Spelling, Violation }
import unicode

pub type Word = List<Text>

// The sounds, in alphabetical order.
pub fn sounds_of(definition: Definition) -> List<Text> {
  var sounds = List<Text>()
  for class in definition.classes {
    for sound in class.sounds { sounds.push_unique(sound) }
  }

  sounds
}

fn is_named(definition: Definition, name: Str, sound: Str) -> Bool {
  name == sound
    or definition.classes.any(class => "{class.name}" == name and class.sounds.has(sound))
}

// The position of the parenthesis that closes the one that the shape starts with.
pub fn closing(shape: [Char]) -> Int {
  var depth = 0
  for at, c in shape {
    if c == '(' { depth += 1 }
    if c == ')' { depth -= 1 }
    if depth == 0 { return at }
  }

  panic("a test's parentheses pair up")
}

fn matches(definition: Definition, shape: [Char], sounds: [Text]) -> Bool {
  if shape.is_empty() { return sounds.is_empty() }
  if shape[0] == '(' {
    end = closing(shape)
    return matches(definition, shape[end + 1..], sounds)
      or matches(definition, copy shape[1..end] + shape[end + 1..], sounds)
  }

  sounds.size > 0
    and is_named(definition, "{shape[0]}", sounds[0])
    and matches(definition, shape[1..], sounds[1..])
}

fn divisions(definition: Definition, sounds: [Text]) -> List<List<Word>> {
  var found = List<List<Word>>()
  if sounds.is_empty() { found.push([]) }
  for cut in 1..=sounds.size {
    syllable = sounds[..cut]
    if not definition.shapes.any(shape => matches(definition, shape.char_list(), syllable)) {
      continue
    }

    for rest in divisions(definition, sounds[cut..]) { found.push([copy syllable] + rest) }
  }

  found
}

fn breaks(definition: Definition, pair: Neighbors, first: Str, second: Str) -> Bool {
  is_named(definition, pair.first, first) and is_named(definition, pair.second, second)
}

fn keeps_neighbors(definition: Definition, sounds: [Text]) -> Bool {
  every at in 1..sounds.size {
    not definition.forbidden.any(pair => breaks(definition, pair, sounds[at - 1], sounds[at]))
  }
}

fn is_in(definition: Definition, group: [Text], sound: Str) -> Bool {
  group.any(name => is_named(definition, name, sound))
}

fn agrees(definition: Definition, rule: HarmonyRule, sounds: [Text]) -> Bool {
  vowels = sounds.filter(sound => rule.groups.any(group => is_in(definition, group, sound)))
  rule.groups.any(group => vowels.all(vowel => is_in(definition, group, vowel)))
}

// Where a match of `length` items may begin, in a word of `size`.
fn starts(place: Place, length: Int, size: Int) -> List<Int> {
  if length > size { return [] }
  match place {
    :anywhere => List.filled_by(size - length + 1, at => at)
    :start => [0]
    :end => [size - length]
    :whole => if length == size { [0] } else { [] }
  }
}

// Each match of a forbidden sequence, with the position of its first sound, in the list's order.
fn sequences_in(definition: Definition, sounds: [Text]) -> List<(Int, Sequence)> {
  var found = List<(Int, Sequence)>()
  for entry in definition.forbidden_sequences {
    for start in starts(entry.place, entry.names.size, sounds.size) {
      if every at, name in entry.names { is_named(definition, name, sounds[start + at]) } {
        found.push((start, entry))
      }
    }
  }

  found
}

// Each match of a blocked spelling, with the offset in the text at which it begins, in the list's
// order. This goes by characters, where the package goes by bytes.
fn spellings_in(definition: Definition, sounds: [Text]) -> List<(Int, Spelling)> {
  var letters = List<Char>(), offsets = List<Int>(), offset = 0
  for c in spelled(definition, sounds).chars {
    if c != definition.separator {
      letters.push(c)
      offsets.push(offset)
    }

    offset += c.utf8_size()
  }

  var found = List<(Int, Spelling)>()
  for entry in definition.blocked_spellings {
    wanted = entry.text.char_list()
    for start in starts(entry.place, wanted.size, letters.size) {
      if letters[start..].starts_with(wanted) { found.push((offsets[start], entry)) }
    }
  }

  found
}

// This leaves out the length limit.
pub fn is_legal(definition: Definition, sounds: [Text]) -> Bool {
  keeps_sound_rules(definition, sounds) and spellings_in(definition, sounds).is_empty()
}

// Whether the word would be legal if no spelling were blocked.
fn keeps_sound_rules(definition: Definition, sounds: [Text]) -> Bool {
  is_pronounceable(definition, sounds) and sequences_in(definition, sounds).is_empty()
}

// Whether the word would be legal if the lists were empty.
fn is_pronounceable(definition: Definition, sounds: [Text]) -> Bool {
  sounds.size > 0
    and keeps_neighbors(definition, sounds)
    and definition.harmonies.all(rule => agrees(definition, rule, sounds))
    and divisions(definition, sounds).size > 0
}

fn longest_sound(definition: Definition, text: Str) -> Text? {
  sounds_of(definition).filter(sound => text.starts_with(sound)).max_by(sound => sound.size)
}

// A separator follows each sound that a reader would otherwise take for a longer one.
pub fn spelled(definition: Definition, sounds: [Text]) -> Text {
  if sounds.is_empty() { return "" }
  rest = spelled(definition, sounds[1..])
  joined = "{sounds[0]}{rest}"
  if longest_sound(definition, joined) == sounds[0] { return joined }
  "{sounds[0]}{definition.separator}{rest}"
}

// The sounds that have this spelling, if any do.
pub fn read(definition: Definition, text: Str) -> Word? {
  var sounds = List<Text>(), rest = text
  while not rest.is_empty() {
    sound = try longest_sound(definition, rest)
    rest = rest[sound.size..].trim_prefix("{definition.separator}")
    sounds.push(sound)
  }

  if spelled(definition, sounds) == text { sounds } else { none }
}

// Every text that differs from this one only in case, and keeps to the language's own letters.
fn recasings(definition: Definition, typed: Str) -> List<Text> {
  letters = Set.of((sounds_of(definition).join("") + "{definition.separator}").char_list()).keys()
  var texts: List<Text> = [""]
  for c in typed.chars {
    alike = letters.filter(letter => unicode.equals_no_case("{letter}", "{c}"))
    texts = texts.flat_map(text => alike.map(letter => "{text}{letter}"))
  }

  texts
}

// How many of the word's sounds, and of its letters, were typed in another case.
fn changes(definition: Definition, sounds: [Text], typed: Str) -> (Int, Int) {
  var rest = typed.char_list().filter(c => c != definition.separator), counts = List<Int>()
  for sound in sounds {
    counts.push(sound.char_list().filter(c => c != rest.remove(0)).size)
  }

  (counts.count(count => count > 0), counts.sum())
}

// Every word that the text spells in some case, legal or not.
pub fn readings(definition: Definition, typed: Str) -> List<Word> {
  recasings(definition, typed).filter_map(text => read(definition, text))
}

fn candidates(definition: Definition, typed: Str) -> List<Word> {
  readings(definition, typed).filter(word => keeps_sound_rules(definition, word))
}

// The offset at which the text is unclear, if it is.
pub fn unclear_at(definition: Definition, typed: Str) -> Size? {
  words = candidates(definition, typed)
  if read(definition, typed) is not none or words.size < 2 { return none }

  var shared = 0
  while words.all(word => word[shared] == words[0][shared]) { shared += 1 }
  left = spelled(definition, words[0][shared..]).char_count()
  Size(unicode.char_indices(typed).list()[typed.char_count() - left].0)
}

// The word that a text stands for if it isn't unclear, legal or not, if there is one.
pub fn stands_for(definition: Definition, typed: Str) -> Word? {
  if read(definition, typed) is some(exact) { return exact }
  if candidates(definition, typed) is [only] { return only }

  alphabet = sounds_of(definition)
  readings(definition, typed).min_by(
    word => (changes(definition, word, typed), word.filter_map(sound => alphabet.find(sound)))
  )
}

// What a violation of the language's own text becomes when that's typed in another case.
pub fn retyped(violation: Violation, own: Str, typed: Str) -> Violation {
  var moved = Map<Int, Size>(), offsets = unicode.char_indices(typed).map(((at, _)) => Size(at))
  for (at, _) in unicode.char_indices(own) { moved[at] = offsets.remove(0) }

  match violation {
    :empty | :too_long(_, _) => violation
    :unknown_sound(at, _) => :unknown_sound(moved[at], typed[moved[at]..].char_list()[0])
    :needless_separator(at) => :needless_separator(moved[at])
    :unclear(at) => :unclear(moved[at])
    :shape(at, _) => :shape(moved[at], typed[moved[at]..])
    :neighbors(at, first, second, rule) => :neighbors(moved[at], first, second, rule)
    :harmony(at, sound, rule) => :harmony(moved[at], sound, rule)
    :sequence(at, entry) => :sequence(moved[at], entry)
    :blocked(at, entry) => :blocked(moved[at], entry)
  }
}

// Whether the word really breaks that rule, in that place, and none that's reported ahead of it.
pub fn is_true(violation: Violation, definition: Definition, sounds: [Text]) -> Bool {
  text = spelled(definition, sounds)
  var position = Map<Int, Int>()
  for at in 0..sounds.size {
    position[text.size - spelled(definition, sounds[at..]).size] = at
  }

  match violation {
    :shape(offset, rest) => position.get(offset) is some(at)
      and rest == text[offset..]
      and divisions(definition, sounds[..at]).size > 0
      and every end in at + 1..sounds.size + 1 { divisions(definition, sounds[..end]).is_empty() }
    :neighbors(offset, first, second, rule) => position.get(offset) is some(at)
      and sounds[at - 1] == first
      and sounds[at] == second
      and definition.forbidden.has(rule)
      and breaks(definition, rule, first, second)
      and divisions(definition, sounds).size > 0
    :harmony(offset, sound, name) => position.get(offset) is some(at)
      and sounds[at] == sound
      and definition.harmonies.any(
        rule => rule.name == name
          and agrees(definition, rule, sounds[..at])
          and not agrees(definition, rule, sounds[..at + 1])
      )
      and divisions(definition, sounds).size > 0
      and keeps_neighbors(definition, sounds)
    :sequence(offset, entry) => position.get(offset) is some(at)
      and sequences_in(definition, sounds).sorted_by(found => found.0).first() == (at, entry)
      and is_pronounceable(definition, sounds)
    :blocked(offset, entry) => spellings_in(definition, sounds).sorted_by(found => found.0).first()
        == (offset, entry)
      and keeps_sound_rules(definition, sounds)
    :too_long(size, limit) => size == sounds.size
      and limit == definition.max_sounds
      and size > limit
      and is_legal(definition, sounds)
    :empty | :unknown_sound(_, _) | :needless_separator(_) | :unclear(_) => false
  }
}

pub fn preferred_breakdown(definition: Definition, sounds: [Text]) -> List<Text> {
  best = divisions(definition, sounds)
      .min_by(choice => (choice.size, choice.reversed().map(syllable => -syllable.size)))
    else panic("a legal word divides")

  best.map(syllable => spelled(definition, syllable))
}
