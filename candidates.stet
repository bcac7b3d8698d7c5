// Finds the words that a text could be, for a language that has a letter in two cases. There may be
// far too many to list, as in QAQAQA, so this only tells apart none, one and several.
//
// The rules read a word forward, but what follows a sound decides whether it needs a separator. So
// this goes forward to find the states that each letter can be reached in, backward to find how the
// word can end from each, and then forward again for as long as there's only one way on.
import ./alphabet { Alphabet }
import ./automaton { Automaton }
import ./casing { caseless, changes, is_typing_of, keys }
import ./grammar { Sound }

pub type Candidates =
  | no_word
  | one(spelling: Text)
  // The spelling of the sounds that they all start with, and any separator after those.
  | several(shared: Text)

// A sound, with or without a separator, that matches the letters from some place up to `end`.
data Piece { sound: Sound, is_separated: Bool, end: Size }

// Stands for all the ways to finish a word that have this head, as `Alphabet.head` gives it.
data Ending { head: List<u8> }

// The endings from one letter, by the state that it's reached in.
type Endings = Map<Size, List<Ending>>

// A candidate is a word that the rules accept, and that's spelled as the text apart from case.
pub fn search(alphabet: Alphabet, rules: Automaton, typed: Str) -> Candidates {
  letters = typed.char_list()
  pieces = List.filled_by(letters.size, at => pieces_at(alphabet, letters, at))
  endings = all_endings(alphabet, rules, pieces)

  // `allowed` has the endings that would leave the separators in `shared` as they are.
  var shared = "", at: Size = 0, state: Size = 0, allowed = copy endings[0][0]
  if allowed.is_empty() { return :no_word }
  while at < letters.size {
    var ways = List<(Piece, List<Ending>)>()
    for piece in pieces[at] {
      rests = endings[piece.end][rules.next(state, piece.sound)].filter(
        rest => piece.before(alphabet, rest) is some(ending) and has_head(allowed, ending)
      )
      if not rests.is_empty() { ways.push((piece, rests)) }
    }

    if ways.size > 1 { return :several(shared) }
    (piece, rests) = ways.pop() else panic("an ending starts with some piece")
    shared.add(piece.text(alphabet))
    (at, state, allowed) = (piece.end, rules.next(state, piece.sound), rests)
  }

  :one(shared)
}

fn pieces_at(alphabet: Alphabet, letters: [Char], at: Size) -> List<Piece> {
  var pieces = List<Piece>()
  for sound, spelling in alphabet.spellings {
    if changes(spelling, letters, at) is none { continue }
    end = at + spelling.char_count()
    pieces.push(Piece { sound, is_separated: false, end })
    if changes("{Char(alphabet.separator)}", letters, end) is not none {
      pieces.push(Piece { sound, is_separated: true, end: end + 1 })
    }
  }

  pieces
}

// Returns the states that each letter can be reached in, and then those for the end of the text.
fn reached_states(rules: Automaton, pieces: [List<Piece>]) -> List<Set<Size>> {
  var reached = List.filled(pieces.size + 1, Set<Size>())
  reached[0].add(0)
  for at, starting in pieces {
    for state in reached[at].keys() {
      for piece in starting { reached[piece.end].add(rules.next(state, piece.sound)) }
    }
  }

  reached
}

fn all_endings(alphabet: Alphabet, rules: Automaton, pieces: [List<Piece>]) -> List<Endings> {
  reached = reached_states(rules, pieces)
  var endings = List.filled(reached.size, Endings())
  for at in reverse 0..reached.size {
    var here = Endings()
    for state in reached[at].keys() {
      here[state] = endings_from(alphabet, rules, pieces, endings, at, state)
    }

    endings[at] = here
  }

  endings
}

// Given the endings from each later letter, returns those from `at`.
fn endings_from(
  alphabet: Alphabet,
  rules: Automaton,
  pieces: [List<Piece>],
  later: [Endings],
  at: Size,
  state: Size,
) -> List<Ending> {
  if at == pieces.size {
    return if rules.states[state].is_final { [Ending { head: [] }] } else { [] }
  }

  var found = List<Ending>()
  for piece in pieces[at] {
    for rest in later[piece.end][rules.next(state, piece.sound)] {
      ending = piece.before(alphabet, rest) else continue
      if not has_head(found, ending) { found.push(ending) }
    }
  }

  found
}

fn has_head(endings: [Ending], like: Ending) -> Bool {
  endings.any(ending => ending.head == like.head)
}

// Puts this piece before an ending, or returns none if its separator would be wrong there.
fn Piece.before(self, alphabet: Alphabet, rest: Ending) -> Ending? {
  if alphabet.runs_on(@sound, rest.head) != @is_separated { return none }
  Ending { head: alphabet.head(concat([@text(alphabet), rest.head])) }
}

fn Piece.text(self, alphabet: Alphabet) -> Text {
  var text = copy alphabet.spellings[@sound]
  if @is_separated { text.push(alphabet.separator) }
  text
}
