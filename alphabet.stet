// Spells words, and reads them back. A reader always takes the longest sound that it can. Where
// that would misread a word, as it would take s and h for sh, a separator is written between the
// two. So each list of sounds has one spelling, and no two share it.
import ./grammar { Sound }

part proofs/alphabet

pub data Alphabet { spellings: List<Text>, separator: Ascii }
  where every sound, spelling in spellings {
    not spelling.is_empty()
      and not spelling.has(separator)
      and every earlier in 0..sound { spellings[earlier] != spelling }
  }

// No sound starts at this byte offset.
pub data Unreadable { at: Size }

pub fn Alphabet.spell(self, word: [Sound]) -> Text {
  require every sound in word { sound < @spellings.size }
  claim result.bytes == @spelled(word)

  // This goes backward, since what follows a sound decides whether it needs a separator.
  var text = ""
  for sound in reverse word {
    var longer = copy @spellings[sound]
    if @runs_on(sound, text) { longer.push(@separator) }
    longer.add(text)
    text = longer
  }

  text
}

// Refuses a separator that isn't needed, since two texts would otherwise share a number.
pub fn Alphabet.read(self, text: [u8]) -> List<Sound> {
  claim succeeds == (@parsed(text) is not none)
  claim if succeeds { @parsed(text) is some(sounds) and result == sounds }
  claim if fails Unreadable { at } { @is_stuck_at(text, at) }
  claim if fails Unreadable { at } {
    at < text.size and (not is_utf8(text) or is_utf8(text[at..]))
  }

  var word = List<Sound>(), at: Size = 0
  while at < text.size {
    invariant if @parsed(text[at..]) is some(rest) {
      @parsed(text) is some(all) and all == word + rest
    } else {
      @parsed(text) is none
    }

    // The reader stays on a character boundary, so a refusal can name the letter that it's at.
    invariant at <= text.size and (not is_utf8(text) or is_utf8(text[at..]))
    invariant @unread(text[at..]) == @unread(text)
    decreases text.size - at

    sound = @longest_sound(text[at..]) else fail Unreadable { at }
    proof if is_utf8(text) { rest_is_utf8(text[at..], @spellings[sound]) }
    word.push(sound)
    at += @spellings[sound].size
    if text.get(at) == @separator and @runs_on(sound, text[at + 1..]) { at += 1 }
  }

  word
}

// Given the sounds that were read from a text, returns the byte offset of the one at `index`.
pub fn Alphabet.offset_of(self, text: [u8], sounds: [Sound], index: Size) -> Size {
  proved require @has_sounds(sounds) and @spelled(sounds) == text and index <= sounds.size
  claim never panics
  claim result <= text.size and text[result..] == @spelled(sounds[index..])

  var at: Size = 0
  for done, sound in sounds[..index] {
    invariant at <= text.size and text[at..] == @spelled(sounds[done..])

    proof never_starts_with_separator(self, sounds[done + 1..])
    at += @spellings[sound].size
    if text.get(at) == @separator { at += 1 }
  }

  at
}

// Returns the byte offset of what would be at `index` if the text had no separators.
pub fn Alphabet.offset_of_letter(self, text: [u8], index: Size) -> Size {
  proved require index < @without_separators(text).size
  claim never panics
  claim @is_letter_offset(result, text, index)
  claim text[result] == @without_separators(text)[index]

  var letters: Size = 0
  for at, byte in text {
    invariant letters == @without_separators(text[..at]).size and letters <= index

    if byte == @separator { continue }
    if letters == index { return at }
    letters += 1
  }

  panic("the text has a letter at that index")
}

// Returns the longest sound that the text starts with.
fn Alphabet.longest_sound(self, text: [u8]) -> Sound? {
  claim result == @longest_among(@spellings.size, text)

  var longest: Sound? = none
  for sound, spelling in @spellings {
    invariant longest == @longest_among(sound, text)

    if not text.starts_with(spelling) { continue }
    if longest is some(other) and @spellings[other].size >= spelling.size { continue }
    longest = sound
  }

  longest
}

// Whether the sound would be read as a longer one, if `rest` came straight after it.
pub fn Alphabet.runs_on(self, sound: Sound, rest: [u8]) -> Bool {
  require sound < @spellings.size
  claim result == @needs_separator(sound, rest)

  own = @spellings[sound].bytes
  @spellings.any(
    other => other.size > own.size
      and other.bytes.starts_with(own)
      and rest.starts_with(other.bytes[own.size..])
  )
}

// Returns the longest start of the text that could finish a sound that began before it. That's all
// of the text that can decide whether an earlier sound needs a separator.
pub fn Alphabet.head(self, text: [u8]) -> List<u8> {
  claim result == @head_of(text)

  var size: Size = 0
  for sound, spelling in @spellings {
    invariant size <= text.size
      and every earlier in 0..sound { @ends_within(earlier, @letters(earlier).size, text, size) }

    for cut in 1..spelling.size {
      if text.starts_with(spelling.bytes[cut..]) { size = max(size, spelling.size - cut) }
    }
  }

  proof only_head(self, text[..size], text)
  text[..size]
}

pub spec fn Alphabet.has_sounds(self, word: [Sound]) -> Bool {
  every sound in word { sound < @spellings.size }
}

// Each sound's own spelling.
pub spec fn Alphabet.named(self, word: [Sound]) -> [Text] {
  claim result.size == word.size
  claim every at, sound in word {
    if sound < @spellings.size { result[at] == @spellings[sound] }
  }

  word.map(sound => @spellings.get(sound) else "")
}

pub spec fn Alphabet.spelled(self, word: [Sound]) -> [u8] {
  if word.size == 0 { return [] }
  rest = @spelled(word[1..])
  @letters(word[0]) + if @needs_separator(word[0], rest) { [@separator] + rest } else { rest }
}

pub spec fn Alphabet.without_separators(self, text: [u8]) -> [u8] {
  text.filter(byte => byte != @separator)
}

// Whether the byte at the offset `at` is the one that's at `index` without the separators.
pub spec fn Alphabet.is_letter_offset(self, at: Int, text: [u8], index: Int) -> Bool {
  0 <= at < text.size and text[at] != @separator and @without_separators(text[..at]).size == index
}

// The sounds that a reader finds in the text, or none if it gets stuck.
pub spec fn Alphabet.parsed(self, text: [u8]) -> [Sound]? {
  decreases text.size

  if text.size == 0 { return [] }
  sound = try @longest_among(@spellings.size, text)
  [sound] + try @parsed(@after(sound, text))
}

// Whether a reader gets as far as this byte offset, and finds that no sound starts there.
pub spec fn Alphabet.is_stuck_at(self, text: [u8], at: Int) -> Bool {
  0 <= at < text.size
    and @unread(text) == text.size - at
    and every spelling in @spellings { not spelling.bytes.is_prefix_of(text[at..]) }
}

// How many bytes are left when a reader stops.
spec fn Alphabet.unread(self, text: [u8]) -> Int {
  decreases text.size

  sound = @longest_among(@spellings.size, text) else return text.size
  @unread(@after(sound, text))
}

// What follows the sound that the text starts with, and the separator if it needs one.
spec fn Alphabet.after(self, sound: Sound, text: [u8]) -> [u8] {
  require @letters(sound).size <= text.size

  rest = text[@letters(sound).size..]
  is_separated = rest.size > 0 and rest[0] == @separator and @needs_separator(sound, rest[1..])
  if is_separated { rest[1..] } else { rest }
}

spec fn Alphabet.letters(self, sound: Int) -> [u8] {
  if 0 <= sound < @spellings.size { @spellings[sound].bytes } else { [] }
}

// A sound's letters, and then the separator if it has one.
pub spec fn Alphabet.piece(self, sound: Sound, is_separated: Bool) -> [u8] {
  if is_separated { @letters(sound) + [@separator] } else { @letters(sound) }
}

// Whether the words have different sounds at this position, or only one has a separator after it.
pub spec fn Alphabet.differ_at(self, a: [Sound], b: [Sound], index: Int) -> Bool {
  0 <= index < min(a.size, b.size)
    and (a[index] != b[index]
      or @needs_separator(a[index], @spelled(a[index + 1..]))
        != @needs_separator(b[index], @spelled(b[index + 1..])))
}

// Whether the two texts would finish the same sounds.
pub spec fn Alphabet.begin_alike(self, a: [u8], b: [u8]) -> Bool {
  every sound in 0..@spellings.size {
    every cut in 1..@letters(sound).size { @finishes(a, sound, cut) == @finishes(b, sound, cut) }
  }
}

// The longest start of the text that's the end of a longer sound.
pub spec fn Alphabet.head_of(self, text: [u8]) -> [u8] {
  opaque

  decreases text.size

  if @ends_a_sound(text) { text } else { @head_of(text[..text.size - 1]) }
}

spec fn Alphabet.ends_a_sound(self, text: [u8]) -> Bool {
  text.size == 0 or any sound in 0..@spellings.size {
    any cut in 1..@letters(sound).size { @letters(sound)[cut..] == text }
  }
}

// Whether the text starts with the sound's bytes from `cut` on.
spec fn Alphabet.finishes(self, text: [u8], sound: Int, cut: Int) -> Bool {
  0 <= cut <= @letters(sound).size and @letters(sound)[cut..].is_prefix_of(text)
}

pub spec fn Alphabet.needs_separator(self, sound: Sound, rest: [u8]) -> Bool {
  any other in 0..@spellings.size {
    @letters(other).size > @letters(sound).size
      and @letters(other).is_prefix_of(@letters(sound) + rest)
  }
}

// The longest of the first `count` sounds that the text starts with.
spec fn Alphabet.longest_among(self, count: Int, text: [u8]) -> Sound? {
  require count <= @spellings.size
  claim if result is some(sound) {
    sound < count and @letters(sound).size > 0 and @letters(sound).is_prefix_of(text)
  }

  claim every other in 0..count {
    if @letters(other).is_prefix_of(text) {
      result is some(sound) and @letters(other).size <= @letters(sound).size
    }
  }

  if count <= 0 { return none }
  before = @longest_among(count - 1, text)
  if not @letters(count - 1).is_prefix_of(text) { return before }
  if before is some(sound) and @letters(sound).size >= @letters(count - 1).size {
    before
  } else {
    count - 1
  }
}
