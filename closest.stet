// Respells a text that has no candidate, so that its refusal can name a fault. Where the language
// has a letter in two cases, a letter's case depends on the sound that it's in, and on where
// separators are needed. In Klingon, NGHA can only be ng H a, since n and gh would be written n'gh.
// That spelling is then refused for its shape.
import unicode
import ./alphabet { Alphabet }
import ./casing { caseless, folded, is_typing_of }
import ./grammar { Sound }
import ./pieces { Piece, Pieces }

part proofs/closest

// How far a reading is from the text. It's compared field by field, and less is better.
data Distance {
  // The letters from the first place where no sound can be read.
  unread: Size = 0,
  // Sounds come before letters, so that TLH is the one sound tlh, and not t, l and H.
  changed_sounds: Size = 0,
  changed_letters: Size = 0,
}

Distance is Ordered

// The closest way to spell the text from some letter on that has this head. It's `first`, which is
// a piece or else a letter that can't be read, and then the reading at position `rest` among those
// from `end`.
data Reading {
  first: Text = "",
  end: Size = 0,
  rest: Size = 0,
  head: List<u8> = [],
  distance: Distance = Distance {},
  // The whole text that it spells.
  text: ProofOnly<List<u8>> = proof_only([]),
}

// Returns the closest spelling that differs from the text only in case. If there's none, this
// returns a text that can be read as far as possible, which is as far however it was typed.
pub fn spelling(typed: Pieces) -> Text {
  claim never panics
  claim terminates
  claim caseless(result) == typed.keys()
  claim every word: List<Sound> {
    if is_typing_of(typed.alphabet, word, typed.keys()) {
      typed.alphabet.parsed(result) is not none
    }
  }

  letters = typed.letters
  var readings = List.filled(letters.size, List<Reading>())
  readings.push([Reading {}])
  proof starts_filled(typed, readings)
  for at in reverse 0..letters.size {
    invariant is_filled_from(typed, readings, at)

    readings[at] = readings_from(typed, at, readings)
  }

  best =
    readings[0].find_min_by(reading => reading.distance) else panic("every letter has a reading")

  prove every other in readings[0] { readings[0][best].distance.unread <= other.distance.unread }
  var text = "", at: Size = 0, chosen: Size = best
  while at < letters.size {
    invariant text.bytes + readings[at][chosen].text == readings[0][best].text
    decreases letters.size - at

    reading = readings[at][chosen]
    text.add(reading.first)
    at = reading.end
    chosen = reading.rest
  }

  prove text.bytes == readings[0][best].text
  text
}

// Given the readings from each later letter, returns those from `at`. They're in alphabetical
// order, which settles ties.
fn readings_from(typed: Pieces, at: Size, later: [List<Reading>]) -> List<Reading> {
  proved require at < typed.letters.size and is_filled_from(typed, later, at + 1)
  claim never panics
  claim result.size > 0 and are_readings(typed, later, at, result) and covers(typed, at, result)

  var found = List<Reading>()
  for piece in typed.starting[at] { add_piece(typed, at, later, piece, edit found) }

  proof no_spelling_is_lost(typed, later, at, found)
  if not found.is_empty() { return found }

  // No sound starts at this letter. Its case still matters, since that decides whether the sound
  // before it needs a separator: beside ng, the one in n'g is needed, and the one in n'G isn't.
  for letter in cases_of(typed.alphabet, typed.letters[at]) {
    add_unread(typed, at, later, letter, edit found)
  }

  found
}

// Adds the readings from `at` that start with this piece.
fn add_piece(
  typed: Pieces,
  at: Size,
  later: [List<Reading>],
  piece: Piece,
  edit found: List<Reading>,
) {
  proved require typed.is_at(at, piece) and is_filled_from(typed, later, at + 1)
  proved require are_readings(typed, later, at, found)
  claim never panics
  claim are_readings(typed, later, at, found) and keeps_heads(old found, found)
  claim extends(typed, piece, later[piece.end], found)

  for index, rest in later[piece.end] {
    invariant extends(typed, piece, later[piece.end][..index], found)

    head = typed.head_before(piece, rest.head) else continue
    first = typed.text(piece)
    reading = Reading {
      text: proof_only(first.bytes + rest.text),
      first,
      end: piece.end,
      rest: index,
      head,
      distance: rest.distance.plus(piece.changed),
    }

    proof reading_grows(typed, at, piece, rest.text)
    keep(edit found, reading)
  }
}

// Returns each case that the language has the letter in, or the letter itself if there's none.
fn cases_of(alphabet: Alphabet, letter: Char) -> List<Char> {
  claim result.size > 0 and every other in result { folded(Int(other)) == folded(Int(letter)) }

  key = unicode.fold_char(letter)
  var cases = List<Char>()
  for spelling in alphabet.spellings {
    for other in spelling.chars {
      if unicode.fold_char(other) == key { cases.push_unique(other) }
    }
  }

  if cases.is_empty() { [letter] } else { cases }
}

// Adds the readings from `at` that start with this case of a letter that can't be read.
fn add_unread(
  typed: Pieces,
  at: Size,
  later: [List<Reading>],
  letter: Char,
  edit found: List<Reading>,
) {
  proved require at < typed.letters.size and is_filled_from(typed, later, at + 1)
  proved require folded(Int(letter)) == typed.keys()[at] and are_readings(typed, later, at, found)
  claim never panics
  claim are_readings(typed, later, at, found) and keeps_heads(old found, found)
  claim found.size > 0

  first = "{letter}"
  proof utf8_one(Int(letter))
  for index, rest in later[at + 1] {
    proof casing.caseless_join(first, rest.text)
    keep(edit found, Reading {
      first,
      end: at + 1,
      rest: index,
      head: typed.alphabet.head(concat([first, rest.head])),
      distance: Distance { unread: typed.letters.size - at },
      text: proof_only(first.bytes + rest.text),
    })
  }
}

// Adds a sound that has this many changed letters.
fn Distance.plus(self, changed: Size) -> Distance {
  Distance {
    ..self,
    changed_sounds: @changed_sounds + Int(changed > 0),
    changed_letters: @changed_letters + changed,
  }
}

// The same sounds can come before readings that have the same head, so only the closest is needed.
fn keep(edit found: List<Reading>, take reading: Reading) {
  claim found.size > 0 and keeps_heads(old found, found) and has_head(found, old reading)
  claim every kept in found {
    identical(kept, old reading) or any earlier in old found { identical(kept, earlier) }
  }

  if found.find_where(other => other.head == reading.head) is some(at) {
    if found[at].distance <= reading.distance { return }
    _ = found.remove(at)
  }

  found.push(reading)
}
