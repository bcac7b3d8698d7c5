// Matches a language's sounds against the letters of a text that's typed in any case. Where a
// letter has two cases they may match in many ways, and candidates.stet and closest.stet each
// search those.
//
// Both searches go backward, since what follows a sound decides whether it needs a separator. Only
// the head of what follows can decide that (see `Alphabet.head`). So of all the ways to spell the
// text from some letter on, they keep one for each head, and put pieces before it by `head_before`.
import unicode
import ./alphabet { Alphabet }
import ./casing { caseless, changes, folded, is_typing_of, keys }
import ./grammar { Sound }

part proofs/pieces

// A sound, with or without a separator, that matches the letters from some place up to `end`.
// `changed` of those were typed in another case.
pub data Piece { sound: Sound, is_separated: Bool, end: Size, changed: Size }

pub type Pieces {
  pub readonly alphabet: read Alphabet,
  pub readonly letters: List<Char>,
  // The pieces that start at each letter, in alphabetical order.
  pub readonly starting: List<List<Piece>>,
}
  claim @starting.size == @letters.size
  claim every at, pieces in @starting { are_pieces(@alphabet, keys(@letters), at, pieces) }

pub fn Pieces.new(alphabet: Alphabet, typed: Str) -> Pieces {
  claim never panics
  claim result.alphabet == alphabet and result.keys() == caseless(typed)

  letters = typed.char_list()
  starting = List.filled_by(letters.size, at => pieces_at(alphabet, letters, at))
  Pieces { alphabet, letters, starting }
}

fn pieces_at(alphabet: Alphabet, letters: [Char], at: Size) -> List<Piece> {
  proved require at < letters.size
  claim never panics
  claim are_pieces(alphabet, keys(letters), at, result)

  var pieces = List<Piece>()
  for sound, spelling in alphabet.spellings {
    invariant are_pieces_before(alphabet, sound, keys(letters), at, pieces)

    changed = changes(spelling, letters, at) else continue
    end = at + spelling.char_count()
    pieces.push(Piece { sound, is_separated: false, end, changed })

    next = letters.get(end) else continue
    if unicode.fold_char(next) == unicode.fold_char(Char(alphabet.separator)) {
      pieces.push(Piece { sound, is_separated: true, end: end + 1, changed })
    }
  }

  pieces
}

// Returns the piece in the language's own case.
pub fn Pieces.text(self, piece: Piece) -> Text {
  require piece.sound < @alphabet.spellings.size
  claim result == @alphabet.piece(piece.sound, piece.is_separated)

  var text = copy @alphabet.spellings[piece.sound]
  if piece.is_separated { text.push(@alphabet.separator) }
  text
}

// Puts the piece before a text that has the head `rest`, and returns the head of the two. Returns
// none if the piece's separator, or its lack of one, would be wrong there.
pub fn Pieces.head_before(self, piece: Piece, rest: [u8]) -> List<u8>? {
  proved require piece.sound < @alphabet.spellings.size
  claim never panics
  claim (result is not none) == @can_precede(piece, rest)
  claim if result is some(head) { head == @head_with(piece, rest) }

  if @alphabet.runs_on(piece.sound, rest) != piece.is_separated { return none }
  @alphabet.head(concat([@text(piece), rest]))
}

// The typed letters, folded.
pub spec fn Pieces.keys(self) -> [Int] { keys(@letters) }

// Whether the sounds are spelled as the letters from `at` on.
pub spec fn Pieces.spell_from(self, at: Int, sounds: [Sound]) -> Bool {
  0 <= at <= @letters.size and is_typing_of(@alphabet, sounds, @keys()[at..])
}

pub spec fn Pieces.is_at(self, at: Int, piece: Piece) -> Bool {
  piece.matches(@alphabet, @keys(), at)
}

pub spec fn Pieces.can_precede(self, piece: Piece, rest: [u8]) -> Bool {
  @alphabet.needs_separator(piece.sound, rest) == piece.is_separated
}

pub spec fn Pieces.head_with(self, piece: Piece, rest: [u8]) -> [u8] {
  @alphabet.head_of(@alphabet.piece(piece.sound, piece.is_separated) + rest)
}

pub spec fn Pieces.head_of(self, sounds: [Sound]) -> [u8] {
  @alphabet.head_of(@alphabet.spelled(sounds))
}

// Whether the sounds' spelling starts with the piece.
pub spec fn Pieces.starts(self, piece: Piece, sounds: [Sound]) -> Bool {
  sounds.size > 0
    and sounds[0] == piece.sound
    and @can_precede(piece, @alphabet.spelled(sounds[1..]))
}
