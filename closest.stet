// Respells a typed text for a language that has a letter in two cases, as Klingon has in H and gh.
// There a letter's case depends on the sound that it's in, and on where separators are needed:
// "manghom" can only be m a ng H o m, since n and gh would be written n'gh. So this is a search.
import unicode
import ./alphabet { Alphabet, need_alike, still_alike, still_parses }
import ./casing { caseless, changes, first_piece, folded, is_typing_of, keys }
import ./grammar { Sound }

part proofs/closest

// How far a reading is from the text. It's compared field by field, and less is better.
data Distance {
  // The letters from the first place where no sound can be read.
  unread: Size = 0,
  // Sounds come before letters, so that TLH is the one sound tlh, and not t, l and H.
  changed_sounds: Size = 0,
  changed_letters: Size = 0,
}

Distance is Ordered

// A way to spell the text from some letter on. It's `piece`, which is a sound with any separator or
// else a letter that can't be read, and then the reading at position `rest` among those from `end`.
data Reading {
  piece: Text = "",
  end: Size = 0,
  rest: Size = 0,
  // The start of its text, as `Alphabet.head` gives it.
  head: List<u8> = [],
  distance: Distance = Distance {},
  // The whole text that it spells.
  text: ProofOnly<List<u8>> = proof_only([]),
}

// Returns the closest spelling that differs from the text only in case. If there's none, this
// returns a text that can be read as far as possible, which is as far however it was typed.
pub fn spelling(alphabet: Alphabet, typed: Str) -> Text {
  claim never panics
  claim terminates
  claim caseless(result) == caseless(typed)
  claim every word: List<Sound> {
    if is_typing_of(alphabet, word, caseless(typed)) { alphabet.parsed(result) is not none }
  }

  letters = typed.char_list()
  prove keys(letters) == caseless(typed)

  // This goes backward, since what follows a sound decides whether it needs a separator.
  var readings = List.filled(letters.size, List<Reading>())
  readings.push([Reading {}])
  proof starts_filled(alphabet, letters, readings)
  for at in reverse 0..letters.size {
    invariant is_filled_from(alphabet, letters, readings, at)

    readings[at] = readings_from(alphabet, letters, at, readings)
  }

  best =
    readings[0].find_min_by(reading => reading.distance) else panic("every letter has a reading")

  prove every other in readings[0] { readings[0][best].distance.unread <= other.distance.unread }
  var text = "", at: Size = 0, chosen: Size = best
  while at < letters.size {
    invariant text.bytes + readings[at][chosen].text == readings[0][best].text
    decreases letters.size - at

    reading = readings[at][chosen]
    text.add(reading.piece)
    at = reading.end
    chosen = reading.rest
  }

  prove text.bytes == readings[0][best].text
  text
}

// Given the readings from each later letter, returns the best one from `at` for each head. They're
// in alphabetical order, which settles ties.
fn readings_from(
  alphabet: Alphabet,
  letters: [Char],
  at: Size,
  later: [List<Reading>],
) -> List<Reading> {
  proved require at < letters.size and is_filled_from(alphabet, letters, later, at + 1)
  claim never panics
  claim result.size > 0 and are_readings(alphabet, letters, later, at, result)
  claim covers(alphabet, keys(letters)[at..], result)

  var found = List<Reading>()
  for sound, spelling in alphabet.spellings {
    invariant every word: List<Sound> {
      if is_typing_of(alphabet, word, keys(letters)[at..]) and word.size > 0 and word[0] < sound {
        has_like(alphabet, found, alphabet.spelled(word))
      }
    }

    if changes(spelling, letters, at) is none { continue }
    add_sound(alphabet, letters, at, later, sound, is_separated: false, edit found)
    add_sound(alphabet, letters, at, later, sound, is_separated: true, edit found)
  }

  if not found.is_empty() { return found }

  // No sound starts at this letter. Its case still matters, since that decides whether the sound
  // before it needs a separator: beside ng, the one in n'g is needed, and the one in n'G isn't.
  for done, letter in cases_of(alphabet, letters[at]) {
    invariant are_readings(alphabet, letters, later, at, found) and (done == 0 or found.size > 0)

    add_unread(alphabet, letters, at, later, letter, edit found)
  }

  found
}

// Returns each case that the language has the letter in, or the letter itself if there's none.
fn cases_of(alphabet: Alphabet, letter: Char) -> List<Char> {
  claim result.size > 0 and every other in result { folded(Int(other)) == folded(Int(letter)) }

  key = unicode.fold_char(letter)
  var cases = List<Char>()
  for spelling in alphabet.spellings {
    for other in spelling.chars {
      if unicode.fold_char(other) == key { cases.push_unique(other) }
    }
  }

  if cases.is_empty() { [letter] } else { cases }
}

// Adds the readings from `at` that start with this case of a letter that can't be read.
fn add_unread(
  alphabet: Alphabet,
  letters: [Char],
  at: Size,
  later: [List<Reading>],
  letter: Char,
  edit found: List<Reading>,
) {
  proved require at < letters.size and is_filled_from(alphabet, letters, later, at + 1)
  proved require folded(Int(letter)) == keys(letters)[at]
    and are_readings(alphabet, letters, later, at, found)
  claim never panics
  claim are_readings(alphabet, letters, later, at, found) and keeps_heads(old found, found)
  claim found.size > 0

  piece = "{letter}"
  proof utf8_one(Int(letter))
  for index, rest in later[at + 1] {
    distance = Distance { unread: letters.size - at }
    reading = rest.after(alphabet, piece, at + 1, index, distance)
    proof casing.caseless_join(piece, rest.text)
    keep(edit found, reading)
  }
}

// Adds the readings from `at` that start with this sound.
fn add_sound(
  alphabet: Alphabet,
  letters: [Char],
  at: Size,
  later: [List<Reading>],
  sound: Sound,
  is_separated: Bool,
  edit found: List<Reading>,
) {
  proved require at < letters.size and is_filled_from(alphabet, letters, later, at + 1)
  proved require sound < alphabet.spellings.size
    and are_readings(alphabet, letters, later, at, found)
  claim never panics
  claim are_readings(alphabet, letters, later, at, found) and keeps_heads(old found, found)
  claim covers_start(alphabet, keys(letters)[at..], sound, is_separated, found)

  var piece = copy alphabet.spellings[sound]
  if is_separated { piece.push(alphabet.separator) }
  proof piece_has_to_fit(alphabet, keys(letters)[at..], sound, is_separated, piece, found)

  changed = changes(piece, letters, at) else return
  end = at + piece.char_count()
  prove at < end <= letters.size and caseless(piece) == keys(letters)[at..end]
  for index, rest in later[end] {
    invariant are_readings(alphabet, letters, later, at, found) and keeps_heads(old found, found)
    invariant extends_all(alphabet, sound, is_separated, later[end][..index], found)

    prove is_reading(alphabet, letters, end, rest)
    proof need_alike(alphabet, sound, rest.head, rest.text)
    if alphabet.runs_on(sound, rest.head) != is_separated { continue }
    reading = rest.after(alphabet, piece, end, index, rest.distance.plus(changed))
    proof casing.caseless_join(piece, rest.text)
    proof if rest.distance.unread == 0 { still_parses(alphabet, sound, rest.text) }
    prove is_reading(alphabet, letters, at, reading) and is_linked(later, at, reading)
    keep(edit found, reading)
  }

  proof start_is_covered(alphabet, letters, at, end, sound, is_separated, later[end], found)
}

// Puts a piece before this reading, which is at position `rest` among those from `end`.
fn Reading.after(
  self,
  alphabet: Alphabet,
  piece: Str,
  end: Size,
  rest: Size,
  distance: Distance,
) -> Reading {
  proved require alphabet.begin_alike(@head, @text)
  claim result.piece == piece and result.text == piece.bytes + @text
  claim result.end == end and result.rest == rest and result.distance == distance
  claim alphabet.begin_alike(result.head, result.text)

  proof still_alike(alphabet, piece, @head, @text)
  head = alphabet.head(concat([piece, @head]))
  Reading { piece, end, rest, head, distance, text: proof_only(piece.bytes + @text) }
}

// Adds a sound that has this many changed letters.
fn Distance.plus(self, changed: Size) -> Distance {
  Distance {
    ..self,
    changed_sounds: @changed_sounds + Int(changed > 0),
    changed_letters: @changed_letters + changed,
  }
}

// The same sounds can come before readings that have the same head, so only the closest is needed.
fn keep(edit found: List<Reading>, take reading: Reading) {
  claim found.size > 0 and keeps_heads(old found, found) and has_head(found, old reading)
  claim every kept in found {
    identical(kept, old reading) or any earlier in old found { identical(kept, earlier) }
  }

  if found.find_where(other => other.head == reading.head) is some(at) {
    if found[at].distance <= reading.distance { return }
    _ = found.remove(at)
  }

  found.push(reading)
}
