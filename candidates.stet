// Finds the words that a text could be, for a language that has a letter in two cases. There may be
// far too many to list, as in QAQAQA, so this only tells apart none, one and several.
//
// The rules read a word forward, but what follows a sound decides whether it needs a separator. So
// this goes forward to find the states that each letter can be reached in, backward to find how the
// word can end from each, and then forward again for as long as there's only one way on.
import ./alphabet { Alphabet }
import ./automaton { Automaton }
import ./casing { caseless, changes, is_typing_of, keys }
import ./grammar { Sound }

part proofs/candidates

pub type Candidates =
  | no_word
  | one(spelling: Text)
  // The spelling of the sounds that they all start with, and any separator after those.
  | several(shared: Text)

type Search { alphabet: read Alphabet, rules: read Automaton, letters: List<Char> }
  where rules.sound_count == alphabet.spellings.size

// A sound, with or without a separator, that matches the letters from some place up to `end`.
data Piece { sound: Sound, is_separated: Bool, end: Size }

// Stands for all the ways to finish a word that have this head, as `Alphabet.head` gives it.
// `sounds` is one of them.
data Ending { head: List<u8>, sounds: ProofOnly<List<Sound>> }

// The endings from one letter, by the state that it's reached in.
type Endings = Map<Size, List<Ending>>

// Where some candidates are after their first sounds, `start`, which they spell as `text`.
data Progress {
  at: Size,
  state: Size,
  // The endings from there that keep the separators in `text` as they are.
  endings: List<Ending>,
  start: ProofOnly<List<Sound>>,
  text: ProofOnly<List<u8>>,
}

pub fn find(alphabet: Alphabet, rules: Automaton, typed: Str) -> Candidates {
  require rules.sound_count == alphabet.spellings.size
  claim never panics
  claim terminates
  claim result.are_of(alphabet, rules, caseless(typed))

  search = Search { alphabet, rules, letters: typed.char_list() }
  pieces = List.filled_by(search.letters.size, at => search.pieces_at(at))
  endings = search.all_endings(pieces)
  search.follow(pieces, endings)
}

fn Search.pieces_at(self, at: Size) -> List<Piece> {
  proved require at < @letters.size
  claim never panics
  claim @are_pieces(at, result)

  var pieces = List<Piece>()
  for sound, spelling in @alphabet.spellings {
    if changes(spelling, @letters, at) is none { continue }
    if @piece_at(at, sound, is_separated: false) is some(piece) { pieces.push(piece) }
    if @piece_at(at, sound, is_separated: true) is some(piece) { pieces.push(piece) }
  }

  prove every word: List<Sound> {
    if is_typing_of(@alphabet, word, @keys()[at..]) {
      any piece in pieces { @starts(piece, word) }
    }
  } by {
    some_piece_starts(self, at, pieces, word)
  }

  pieces
}

fn Search.piece_at(self, at: Size, sound: Sound, is_separated: Bool) -> Piece? {
  proved require at < @letters.size and sound < @alphabet.spellings.size
  claim never panics
  claim (result is not none) == @fits(at, sound, is_separated)
  claim if result is some(piece) {
    piece.sound == sound and piece.is_separated == is_separated and @is_piece(at, piece)
  }

  text = @text(sound, is_separated)
  _ = try changes(text, @letters, at)
  Piece { sound, is_separated, end: at + text.char_count() }
}

fn Search.text(self, sound: Sound, is_separated: Bool) -> Text {
  require sound < @alphabet.spellings.size
  claim result == @alphabet.piece(sound, is_separated)

  var text = copy @alphabet.spellings[sound]
  if is_separated { text.push(@alphabet.separator) }
  text
}

// Returns the states that each letter can be reached in, and then those for the end of the text.
fn Search.reached_states(self, pieces: [List<Piece>]) -> List<Set<Size>> {
  proved require @are_all_pieces(pieces)
  claim never panics
  claim @are_reached(pieces, result, pieces.size)

  var reached = List.filled(pieces.size + 1, Set<Size>())
  reached[0].add(0)
  for at, starting in pieces {
    invariant @are_reached(pieces, reached, at)

    here = copy reached[at]
    for done, piece in starting {
      invariant @are_reached(pieces, reached, at) and identical(reached[at], here)
      invariant every earlier in starting[..done] { @leads(here, earlier, reached) }

      reached[piece.end].add_all(@states_after(here, piece.sound))
    }
  }

  reached
}

fn Search.states_after(self, states: Set<Size>, sound: Sound) -> Set<Size> {
  proved require @are_states(states) and sound < @rules.sound_count
  claim never panics
  claim @are_states(result) and every state in states { result.has(@rules.step(state, sound)) }

  var after = Set<Size>()
  for state in states { after.add(@rules.next(state, sound)) }
  after
}

fn Search.all_endings(self, pieces: [List<Piece>]) -> List<Endings> {
  proved require @are_all_pieces(pieces)
  claim never panics
  claim @is_filled_from(pieces, result, 0) and result[0].has(0)

  reached = @reached_states(pieces)
  var endings = List.filled(reached.size, Endings())
  for at in reverse 0..reached.size {
    invariant @is_filled_from(pieces, endings, at)
    invariant every later in at..reached.size {
      every state in reached[later] { endings[later].has(state) }
    }

    var here = Endings()
    states = reached[at]
    for state in states {
      invariant every done, found in here {
        @goes_on(pieces, endings, at, done) and @are_endings(at, done, found)
      }

      invariant every done in states { _rest.has(done) or here.has(done) }

      here[state] = @endings_from(pieces, endings, at, state)
    }

    endings[at] = here
  }

  endings
}

// Given the endings from each later letter, returns those from `at`.
fn Search.endings_from(
  self,
  pieces: [List<Piece>],
  later: [Endings],
  at: Size,
  state: Size,
) -> List<Ending> {
  proved require @are_all_pieces(pieces) and @is_filled_from(pieces, later, at + 1)
  proved require @goes_on(pieces, later, at, state)
  claim never panics
  claim @are_endings(at, state, result)

  if at == @letters.size {
    proof only_nothing_is_left(self, state)
    if not @rules.states[state].is_final { return [] }
    return [Ending { head: [], sounds: proof_only([]) }]
  }

  var found = List<Ending>()
  for done, piece in pieces[at] {
    invariant every earlier in pieces[at][..done] { @covers_start(at, state, earlier, found) }

    @add_endings(edit found, at, state, piece, later[piece.end][@rules.next(state, piece.sound)])
  }

  found
}

// Adds the endings that are this piece and then one of `rests`.
fn Search.add_endings(
  self,
  edit found: List<Ending>,
  at: Size,
  state: Size,
  piece: Piece,
  rests: [Ending],
) {
  proved require @is_piece(at, piece) and @are_true(at, state, found)
  proved require @are_endings(piece.end, @rules.step(state, piece.sound), rests)
  claim never panics
  claim @are_true(at, state, found) and @covers_start(at, state, piece, found)
  claim every head: List<u8> {
    if has_head(old found, head) { has_head(found, head) }
  }

  for rest in rests {
    ending = @before(piece, rest) else continue
    proof ending_grows(self, at, state, piece, rest.sounds)
    if not has_head(found, ending.head) { found.push(ending) }
  }

  proof start_is_covered(self, at, state, piece, rests, found)
}

fn has_head(endings: [Ending], head: [u8]) -> Bool { endings.any(ending => ending.head == head) }

// Puts the piece before an ending, or returns none if its separator would be wrong there.
fn Search.before(self, piece: Piece, rest: Ending) -> Ending? {
  proved require piece.sound < @alphabet.spellings.size and @has_own_head(rest)
  claim never panics
  claim (result is not none) == @can_precede(piece, rest)
  claim if result is some(ending) {
    ending.sounds == [piece.sound] + rest.sounds and @has_own_head(ending)
  }

  proof head_decides(self, piece, rest)
  if @alphabet.runs_on(piece.sound, rest.head) != piece.is_separated { return none }
  head = @alphabet.head(concat([@text(piece.sound, piece.is_separated), rest.head]))
  Ending { head, sounds: proof_only([piece.sound] + rest.sounds) }
}

// Follows the candidates from the start, up to the end or to where they part.
fn Search.follow(self, pieces: [List<Piece>], endings: [Endings]) -> Candidates {
  proved require @are_all_pieces(pieces)
  proved require @is_filled_from(pieces, endings, 0) and endings[0].has(0)
  claim never panics
  claim terminates
  claim result.are_of(@alphabet, @rules, @keys())

  if endings[0][0].is_empty() { return :no_word }

  var shared = ""
  var progress = Progress {
    at: 0,
    state: 0,
    endings: endings[0][0],
    start: proof_only([]),
    text: proof_only([]),
  }

  while progress.at < @letters.size {
    invariant @is_real(progress) and @has_all(progress) and shared == progress.text
    decreases @letters.size - progress.at

    (piece, next) = @only_way(pieces, endings, progress) else return :several(shared)
    shared.add(@text(piece.sound, piece.is_separated))
    progress = next
  }

  proof ends_with_one(self, progress)
  :one(shared)
}

// Returns the piece that every candidate goes on with, or none if they differ there.
fn Search.only_way(
  self,
  pieces: [List<Piece>],
  endings: [Endings],
  progress: Progress,
) -> (Piece, Progress)? {
  proved require @are_all_pieces(pieces) and @is_filled_from(pieces, endings, 0)
  proved require @is_real(progress) and @has_all(progress)
  proved require progress.at < @letters.size and endings[progress.at].has(progress.state)
  claim never panics
  claim if result is some((piece, next)) {
    @is_piece(progress.at, piece)
      and @is_next(progress, piece, next)
      and @has_all(next)
      and endings[next.at].has(next.state)
  } else {
    part_after(@alphabet, @rules, @keys(), progress.text)
  }

  var way: (Piece, Progress)? = none
  for done, piece in pieces[progress.at] {
    invariant if way is some((chosen, next)) {
      pieces[progress.at][..done].has(chosen) and @is_next(progress, chosen, next)
    }

    invariant every earlier in pieces[progress.at][..done] {
      @passes_on(progress, earlier, if way is some((_, next)) { next } else { none })
    }

    next = @after(progress, piece, endings[piece.end][@rules.next(progress.state, piece.sound)])
      else continue
    if way is some((chosen, other)) {
      proof ways_part(self, progress, chosen, other, piece, next)
      return none
    }

    way = (piece, next)
  }

  proof has_a_way(
    self,
    progress,
    pieces[progress.at],
    if way is some((_, next)) { next } else { none },
  )
  if way is none { panic("an ending starts with some piece") }
  way
}

// Returns none if no candidate goes on with this piece. `rests` are the endings after it.
fn Search.after(self, progress: Progress, piece: Piece, rests: [Ending]) -> Progress? {
  proved require @is_real(progress) and @is_piece(progress.at, piece)
  proved require progress.state < @rules.states.size
  proved require @are_endings(piece.end, @rules.step(progress.state, piece.sound), rests)
  claim never panics
  claim @passes_on(progress, piece, result)
  claim if result is some(next) { @is_next(progress, piece, next) }

  var endings = List<Ending>()
  for done, rest in rests {
    // Just those rests are kept that, after the piece, begin as one of the earlier endings does.
    invariant (every kept in endings { rests.has(kept) and @continues(progress, piece, kept) })
      and every earlier in rests[..done] {
        if @continues(progress, piece, earlier) { endings.has(earlier) }
      }

    ending = @before(piece, rest) else continue
    proof heads_agree(self, progress.endings, ending)
    if has_head(progress.endings, ending.head) { endings.push(rest) }
  }

  next = Progress {
    at: piece.end,
    state: @rules.next(progress.state, piece.sound),
    endings,
    start: proof_only(progress.start + [piece.sound]),
    text: proof_only(progress.text + @alphabet.piece(piece.sound, piece.is_separated)),
  }

  proof none_is_lost(self, progress, piece, rests, next)
  if next.endings.is_empty() { return none }
  proof next_is_real(self, progress, piece, next)
  next
}

// Whether the rules accept the word, and it's spelled as the folded letters `typed`.
pub spec fn is_candidate(
  alphabet: Alphabet,
  rules: Automaton,
  typed: [Int],
  word: [Sound],
) -> Bool {
  is_typing_of(alphabet, word, typed) and rules.is_final(rules.run(0, word))
}

pub spec fn Candidates.are_of(self, alphabet: Alphabet, rules: Automaton, typed: [Int]) -> Bool {
  match self {
    :no_word => every word: List<Sound> { not is_candidate(alphabet, rules, typed, word) }
    :one(spelling) => alphabet.parsed(spelling) is some(only)
      and is_candidate(alphabet, rules, typed, only)
      and every word: List<Sound> {
        if is_candidate(alphabet, rules, typed, word) { word == only }
      }
    :several(shared) => part_after(alphabet, rules, typed, shared)
  }
}

// Whether all candidates start with the sounds that are spelled `shared`, and two go on
// differently.
pub spec fn part_after(alphabet: Alphabet, rules: Automaton, typed: [Int], shared: [u8]) -> Bool {
  caseless(shared).is_prefix_of(typed) and any a: List<Sound> {
    any b: List<Sound> {
      is_candidate(alphabet, rules, typed, a)
        and is_candidate(alphabet, rules, typed, b)
        and any index in 0..a.size {
          alphabet.differ_at(a, b, index)
            and alphabet.spelled(a) == shared + alphabet.spelled(a[index..])
            and every word: List<Sound> {
              if is_candidate(alphabet, rules, typed, word) { a[..index].is_prefix_of(word) }
            }
        }
    }
  }
}
