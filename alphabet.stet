// Spells words, and reads them back. A reader always takes the longest sound that it can. Where
// that would misread a word, as it would take s and h for sh, a separator is written between the
// two. So each list of sounds has one spelling, and no two share it.
import ./grammar { Sound }

pub data Alphabet { spellings: List<Text>, separator: Ascii }
  where every sound, spelling in spellings {
    not spelling.is_empty()
      and not spelling.has(separator)
      and every earlier in 0..sound { spellings[earlier] != spelling }
  }

// No sound starts at this byte offset.
pub data Unreadable { at: Size }

pub fn Alphabet.spell(self, word: [Sound]) -> Text {
  require every sound in word { sound < @spellings.size }

  // This goes backward, since what follows a sound decides whether it needs a separator.
  var text = ""
  for sound in reverse word {
    var longer = copy @spellings[sound]
    if @runs_on(sound, text) { longer.push(@separator) }
    longer.add(text)
    text = longer
  }

  text
}

// Refuses a separator that isn't needed, since two texts would otherwise share a number.
pub fn Alphabet.read(self, text: [u8]) -> List<Sound> {
  var word = List<Sound>(), at: Size = 0
  while at < text.size {
    sound = @longest_sound(text[at..]) else fail Unreadable { at }
    word.push(sound)
    at += @spellings[sound].size
    if text.get(at) == @separator and @runs_on(sound, text[at + 1..]) { at += 1 }
  }

  word
}

// Given the first few sounds that were read from a text, returns the byte offset of the next.
pub fn Alphabet.offset_after(self, text: [u8], sounds: [Sound]) -> Size {
  var at: Size = 0
  for sound in sounds {
    at += @spellings[sound].size
    if text.get(at) == @separator { at += 1 }
  }

  at
}

// Returns the longest sound that the text starts with.
fn Alphabet.longest_sound(self, text: [u8]) -> Sound? {
  var longest: Sound? = none
  for sound, spelling in @spellings {
    if not text.starts_with(spelling) { continue }
    if longest is some(other) and @spellings[other].size >= spelling.size { continue }
    longest = sound
  }

  longest
}

// Whether the sound would be read as a longer one, if `rest` came straight after it.
fn Alphabet.runs_on(self, sound: Sound, rest: [u8]) -> Bool {
  own = @spellings[sound].bytes
  @spellings.any(
    other => other.size > own.size
      and other.bytes.starts_with(own)
      and rest.starts_with(other.bytes[own.size..])
  )
}
