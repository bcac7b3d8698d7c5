// Respells a typed text for a language that has a letter in two cases, as Klingon has in H and gh.
// There a letter's case depends on the sound that it's in, and on where separators are needed:
// "manghom" can only be m a ng H o m, since n and gh would be written n'gh. So this is a search.
import unicode
import ./alphabet { Alphabet }

// How far a reading is from the text. It's compared field by field, and less is better.
data Distance {
  // The letters from the first place where no sound can be read.
  unread: Size = 0,
  // Sounds come before letters, so that TLH is the one sound tlh, and not t, l and H.
  changed_sounds: Size = 0,
  changed_letters: Size = 0,
}

Distance is Ordered

// A way to spell the text from some letter on. It's `piece`, which is a sound with any separator or
// else a letter that can't be read, and then the reading at position `rest` among those from `end`.
data Reading { piece: Text, end: Size, rest: Size, head: List<u8>, distance: Distance }

// Returns the closest spelling that differs from the text only in case. If there's none, this
// returns a text that can be read as far as possible.
pub fn spelling(alphabet: Alphabet, typed: Str) -> Text {
  letters = typed.char_list()

  // This goes backward, since what follows a sound decides whether it needs a separator.
  var readings = List.filled(letters.size, List<Reading>())
  readings.push([
    Reading { piece: "", end: letters.size, rest: 0, head: [], distance: Distance {} },
  ])
  for at in reverse 0..letters.size {
    readings[at] = readings_from(alphabet, letters, at, readings)
  }

  var text = "", at: Size = 0
  var chosen =
    readings[0].find_min_by(reading => reading.distance) else panic("every letter has a reading")

  while at < letters.size {
    reading = readings[at][chosen]
    text.add(reading.piece)
    at = reading.end
    chosen = reading.rest
  }

  text
}

// Given the readings from each later letter, returns the best one from `at` for each head. They're
// in alphabetical order, which settles ties.
fn readings_from(
  alphabet: Alphabet,
  letters: [Char],
  at: Size,
  later: [List<Reading>],
) -> List<Reading> {
  var found = List<Reading>()
  for sound, spelling in alphabet.spellings {
    if changes(spelling, letters[at..]) is none { continue }
    for is_separated in [false, true] {
      var piece = copy spelling
      if is_separated { piece.push(alphabet.separator) }
      changed = changes(piece, letters[at..]) else continue
      end = at + piece.char_count()
      for index, rest in later[end] {
        if alphabet.runs_on(sound, rest.head) != is_separated { continue }
        head = alphabet.head(concat([piece, rest.head]))
        keep(edit found, Reading {
          piece,
          end,
          rest: index,
          head,
          distance: rest.distance.plus(changed),
        })
      }
    }
  }

  if not found.is_empty() { return found }

  piece = "{letters[at]}"
  for index, rest in later[at + 1] {
    head = alphabet.head(concat([piece, rest.head]))
    distance = Distance { unread: letters.size - at }
    keep(edit found, Reading { piece, end: at + 1, rest: index, head, distance })
  }

  found
}

// Returns how many of its letters were typed in another case, or none if they aren't the first
// ones.
fn changes(piece: Str, letters: [Char]) -> Size? {
  var changed: Size = 0, at: Size = 0
  for own in piece.chars {
    typed = try letters.get(at)
    if unicode.fold_char(typed) != unicode.fold_char(own) { return none }
    if typed != own { changed += 1 }
    at += 1
  }

  changed
}

// Adds a sound that has this many changed letters.
fn Distance.plus(self, changed: Size) -> Distance {
  Distance {
    ..self,
    changed_sounds: @changed_sounds + Int(changed > 0),
    changed_letters: @changed_letters + changed,
  }
}

// The same sounds can come before readings that have the same head, so only the closest is needed.
fn keep(edit found: List<Reading>, take reading: Reading) {
  if found.find_where(other => other.head == reading.head) is some(at) {
    if found[at].distance <= reading.distance { return }
    _ = found.remove(at)
  }

  found.push(reading)
}
