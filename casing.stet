// Compares letters apart from their case, and finds the case that a language writes them in.
import unicode
import ./alphabet { Alphabet }
import ./grammar { Sound }

part proofs/casing

// Returns the text in the language's own case. A letter that the language lacks is left as it is.
pub fn in_own_case(alphabet: Alphabet, typed: Str) -> Text {
  proved require has_one_case(alphabet)
  claim never panics
  claim terminates
  claim caseless(result) == caseless(typed)
  claim every word: List<Sound> {
    if is_typing_of(alphabet, word, caseless(typed)) { alphabet.parsed(result) is not none }
  }

  claim is_in_own_case(alphabet, result)

  own = own_letters(alphabet)
  var text = ""
  for done, letter in typed.char_list() {
    invariant utf8_chars(text).size == done
      and every at, code in utf8_chars(text) { is_own_case(alphabet, code, utf8_chars(typed)[at]) }

    text.push_char(own.get(unicode.fold_char(letter)) else letter)
  }

  prove every word: List<Sound> {
    if is_typing_of(alphabet, word, caseless(typed)) { alphabet.parsed(text) is not none }
  } by {
    is_the_spelling(alphabet, word, text, typed)
  }

  text
}

// Whether the sounds have a letter in more than one case.
pub fn is_mixed(alphabet: Alphabet) -> Bool {
  claim result == not has_one_case(alphabet)

  own = own_letters(alphabet)
  proof one_case_is_listed(alphabet, own)
  not alphabet.spellings.all(spelling => has_all_letters(own, spelling))
}

fn has_all_letters(own: Map<Char, Char>, spelling: Str) -> Bool {
  proved require every key, letter in own { Int(key) == folded(Int(letter)) }
  claim result == every code in utf8_chars(spelling) { lists(own, code) }

  for letter in spelling.chars {
    if own.get(unicode.fold_char(letter)) != letter { return false }
  }

  true
}

// Returns the language's letters by their folded forms. Of a letter's cases, the first is kept.
fn own_letters(alphabet: Alphabet) -> Map<Char, Char> {
  claim are_letters(result, alphabet) and lists(result, alphabet.separator)
  claim every code in letters_of(alphabet) { has_a_case(result, code) }

  separator = Char(alphabet.separator)
  var own = Map.of_pairs([(unicode.fold_char(separator), separator)])
  for done, spelling in alphabet.spellings {
    invariant are_letters(own, alphabet) and lists(own, alphabet.separator)
    invariant every earlier in alphabet.spellings[..done] {
      every code in utf8_chars(earlier) { has_a_case(own, code) }
    }

    spec all = spelling.char_list()
    spec var at = 0
    for letter in spelling.chars {
      invariant 0 <= at <= all.size and _rest.chars.remaining() == all[at..]
      invariant are_letters(own, alphabet) and lists(own, alphabet.separator)
      invariant every earlier in alphabet.spellings[..done] {
        every code in utf8_chars(earlier) { has_a_case(own, code) }
      }

      invariant every code in utf8_chars(spelling)[..at] { has_a_case(own, code) }

      prove utf8_chars(spelling)[at] == Int(letter) and letters_of(alphabet).has(Int(letter))
      spec at += 1
      _ = own.get_or_insert(unicode.fold_char(letter), letter)
    }
  }

  own
}

// Returns how many of the piece's letters were typed in another case, or none if they aren't the
// ones from `at` on.
pub fn changes(piece: Str, letters: [Char], at: Size) -> Size? {
  proved require at <= letters.size
  claim never panics
  claim (result is not none) == caseless(piece).is_prefix_of(keys(letters)[at..])
  claim if result is some(changed) { changed <= caseless(piece).size }

  spec all = piece.char_list()
  var changed: Size = 0, done: Size = 0
  for own in piece.chars {
    invariant changed <= done <= all.size and _rest.chars.remaining() == all[done..]
    invariant at + done <= letters.size
    invariant every earlier in 0..done { caseless(piece)[earlier] == keys(letters)[at + earlier] }

    prove own == all[done] and caseless(piece)[done] == folded(Int(own))
    typed = try letters.get(at + done)
    if unicode.fold_char(typed) != unicode.fold_char(own) { return none }
    if typed != own { changed += 1 }
    done += 1
  }

  changed
}

// Returns the byte offset in `typed` of the letter that's at `at` in its respelling, `own`. The two
// can differ, since a letter may have more bytes in one case than in another. `own` may stop early.
pub fn typed_offset(typed: Str, own: Str, at: Size) -> Size {
  require own.char_count() <= typed.char_count() and own.is_boundary(at)
  proved require caseless(own).is_prefix_of(caseless(typed))
  claim never panics
  claim is_same_place(typed, result, own, at)
  claim is_utf8(typed.bytes[result..]) and (at == own.size or result < typed.size)

  proof utf8_chars_cut(own, at)
  var offset: Size = 0
  for done in 0..own[..at].char_count() {
    invariant utf8_chars(typed.bytes[offset..]) == utf8_chars(typed)[done..]

    (_, size) = typed.bytes.decode_char(offset) else panic("respelling keeps every letter")
    offset += size
  }

  proof utf8_chars_cut(typed, offset)
  offset
}

// The text's characters, as code points, after Unicode's simple case folding.
pub spec fn caseless(text: [u8]) -> [Int] { utf8_chars(text).map(code => folded(code)) }

pub spec fn keys(letters: [Char]) -> [Int] { letters.map(letter => folded(Int(letter))) }

pub spec fn folded(code: Int) -> Int {
  if 0 <= code < 0x11_0000 and Char.of(u32(code)) is some(letter) {
    Int(unicode.fold_char(letter))
  } else {
    code
  }
}

// Whether these folded characters are the word's spelling, typed in some case.
pub spec fn is_typing_of(alphabet: Alphabet, word: [Sound], keys: [Int]) -> Bool {
  alphabet.has_sounds(word) and caseless(alphabet.spelled(word)) == keys
}

// Whether the two byte offsets have the same letters before them, apart from case.
pub spec fn is_same_place(typed: [u8], offset: Int, own: [u8], at: Int) -> Bool {
  typed.is_boundary(offset)
    and own.is_boundary(at)
    and caseless(typed[..offset]) == caseless(own[..at])
}

// The code points that a word can be spelled with.
spec fn letters_of(alphabet: Alphabet) -> [Int] {
  [Int(alphabet.separator)] + alphabet.spellings.flat_map(spelling => utf8_chars(spelling))
}

pub spec fn has_one_case(alphabet: Alphabet) -> Bool {
  every a in letters_of(alphabet) {
    every b in letters_of(alphabet) { a == b or folded(a) != folded(b) }
  }
}

// Whether each of the text's letters that the language has is in the language's case.
pub spec fn is_in_own_case(alphabet: Alphabet, text: [u8]) -> Bool {
  every code in utf8_chars(text) {
    every letter in letters_of(alphabet) { letter == code or folded(letter) != folded(code) }
  }
}
