// Puts a typed text in the case that the language writes it in, one character for one.
import unicode
import ./alphabet { Alphabet }
import ./closest

// Returns the text in the language's own case. A letter that the language lacks is left as it is.
pub fn respell(alphabet: Alphabet, typed: Str) -> Text {
  own = own_letters(alphabet) else return closest.spelling(alphabet, typed)

  var text = ""
  for letter in typed.chars {
    text.push_char(own.get(unicode.fold_char(letter)) else letter)
  }

  text
}

// Returns the language's letters by their folded forms, or none if it has a letter in two cases.
fn own_letters(alphabet: Alphabet) -> Map<Char, Char>? {
  var own = Map<Char, Char>()
  for spelling in alphabet.spellings {
    for letter in spelling.chars {
      if own.get_or_insert(unicode.fold_char(letter), letter) != letter { return none }
    }
  }

  own
}

// Returns the byte offset in `typed` of the letter that's at `at` in its respelling, `own`. The two
// can differ, since a letter may have more bytes in one case than in another.
pub fn typed_offset(typed: Str, own: Str, at: Size) -> Size {
  var offset: Size = 0
  for letter in typed.char_list()[..own[..at].char_count()] { offset += letter.utf8_size() }
  offset
}
