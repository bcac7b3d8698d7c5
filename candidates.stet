// Finds the words that a text could be, for a language that has a letter in two cases. There may be
// far too many to list, as in QAQAQA, so this only tells apart none, one and several.
//
// The rules read a word forward, and pieces are put together backward. So this goes forward to find
// the states that each letter can be reached in, backward to find how the word can end from each,
// and then forward again for as long as there's only one way on.
import ./alphabet { Alphabet }
import ./automaton { Automaton }
import ./casing { caseless, is_typing_of }
import ./grammar { Sound }
import ./pieces { Piece, Pieces }

part proofs/candidates

pub type Candidates =
  | no_word
  | one(spelling: Text)
  // The spelling of the sounds that they all start with, and any separator after those.
  | several(shared: Text)

type Search { typed: read Pieces, rules: read Automaton }
  where rules.sound_count == typed.alphabet.spellings.size

// Stands for all the ways to finish a word that have this head. `sounds` is one of them.
data Ending { head: List<u8>, sounds: ProofOnly<List<Sound>> }

// The endings from one letter, by the state that it's reached in.
type Endings = Map<Size, List<Ending>>

// Where some candidates are after their first sounds, `start`, which they spell as `text`.
data Progress {
  at: Size,
  state: Size,
  // The endings from there that keep the separators in `text` as they are.
  endings: List<Ending>,
  start: ProofOnly<List<Sound>>,
  text: ProofOnly<List<u8>>,
}

pub fn find(typed: Pieces, rules: Automaton) -> Candidates {
  require rules.sound_count == typed.alphabet.spellings.size
  claim never panics
  claim terminates
  claim result.are_of(typed.alphabet, rules, typed.keys())

  search = Search { typed, rules }
  search.follow(search.all_endings())
}

// Returns the states that each letter can be reached in, and then those for the end of the text.
fn Search.reached_states(self) -> List<Set<Size>> {
  claim never panics
  claim @are_reached(result, @typed.letters.size)

  var reached = List.filled(@typed.letters.size + 1, Set<Size>())
  reached[0].add(0)
  for at, starting in @typed.starting {
    invariant @are_reached(reached, at)

    here = copy reached[at]
    for done, piece in starting {
      invariant @are_reached(reached, at) and identical(reached[at], here)
      invariant every earlier in starting[..done] { @leads(here, earlier, reached) }

      reached[piece.end].add_all(@states_after(here, piece.sound))
    }
  }

  reached
}

fn Search.states_after(self, states: Set<Size>, sound: Sound) -> Set<Size> {
  proved require @are_states(states) and sound < @rules.sound_count
  claim never panics
  claim @are_states(result) and every state in states { result.has(@rules.step(state, sound)) }

  var after = Set<Size>()
  for state in states { after.add(@rules.next(state, sound)) }
  after
}

fn Search.all_endings(self) -> List<Endings> {
  claim never panics
  claim @is_filled_from(result, 0) and result[0].has(0)

  reached = @reached_states()
  var endings = List.filled(reached.size, Endings())
  for at in reverse 0..reached.size {
    invariant @is_filled_from(endings, at)
    invariant every later in at..reached.size {
      every state in reached[later] { endings[later].has(state) }
    }

    var here = Endings()
    states = reached[at]
    for state in states {
      invariant every done, found in here {
        @goes_on(endings, at, done) and @are_endings(at, done, found)
      }

      invariant every done in states { _rest.has(done) or here.has(done) }

      here[state] = @endings_from(endings, at, state)
    }

    endings[at] = here
  }

  endings
}

// Given the endings from each later letter, returns those from `at`.
fn Search.endings_from(self, later: [Endings], at: Size, state: Size) -> List<Ending> {
  proved require @is_filled_from(later, at + 1) and @goes_on(later, at, state)
  claim never panics
  claim @are_endings(at, state, result)

  if at == @typed.letters.size {
    proof pieces.only_nothing_is_left(@typed)
    if not @rules.states[state].is_final { return [] }
    return [Ending { head: [], sounds: proof_only([]) }]
  }

  var found = List<Ending>()
  for done, piece in @typed.starting[at] {
    invariant @are_true(at, state, found)
    invariant every earlier in @typed.starting[at][..done] {
      @extends(earlier, later[earlier.end][@rules.step(state, earlier.sound)], found)
    }

    @add_endings(edit found, at, state, piece, later[piece.end][@rules.next(state, piece.sound)])
  }

  proof no_ending_is_lost(self, later, at, state, found)
  found
}

// Adds the endings that are this piece and then one of `rests`.
fn Search.add_endings(
  self,
  edit found: List<Ending>,
  at: Size,
  state: Size,
  piece: Piece,
  rests: [Ending],
) {
  proved require @typed.is_at(at, piece) and @are_true(at, state, found)
  proved require @are_true(piece.end, @rules.step(state, piece.sound), rests)
  claim never panics
  claim @are_true(at, state, found) and @extends(piece, rests, found)
  claim every ending in old found { lists_head(found, ending.head) }

  for rest in rests {
    head = @typed.head_before(piece, rest.head) else continue
    proof ending_grows(self, at, state, piece, rest)
    if not has_head(found, head) {
      found.push(Ending { head, sounds: proof_only([piece.sound] + rest.sounds) })
    }
  }
}

fn has_head(endings: [Ending], head: [u8]) -> Bool {
  claim result == lists_head(endings, head)

  endings.any(ending => ending.head == head)
}

// Follows the candidates from the start, up to the end or to where they part.
fn Search.follow(self, endings: [Endings]) -> Candidates {
  proved require @is_filled_from(endings, 0) and endings[0].has(0)
  claim never panics
  claim terminates
  claim result.are_of(@typed.alphabet, @rules, @typed.keys())

  if endings[0][0].is_empty() { return :no_word }

  var shared = ""
  var progress = Progress {
    at: 0,
    state: 0,
    endings: endings[0][0],
    start: proof_only([]),
    text: proof_only([]),
  }

  while progress.at < @typed.letters.size {
    invariant @is_real(progress) and @has_all(progress) and shared == progress.text
    decreases @typed.letters.size - progress.at

    (piece, next) = @only_way(endings, progress) else return :several(shared)
    shared.add(@typed.text(piece))
    progress = next
  }

  proof ends_with_one(self, progress)
  :one(shared)
}

// Returns the piece that every candidate goes on with, or none if they differ there.
fn Search.only_way(self, endings: [Endings], progress: Progress) -> (Piece, Progress)? {
  proved require @is_filled_from(endings, 0)
  proved require @is_real(progress) and @has_all(progress)
  proved require progress.at < @typed.letters.size and endings[progress.at].has(progress.state)
  claim never panics
  claim if result is some((piece, next)) {
    @typed.is_at(progress.at, piece)
      and @is_next(progress, piece, next)
      and @has_all(next)
      and endings[next.at].has(next.state)
  } else {
    part_after(@typed.alphabet, @rules, @typed.keys(), progress.text)
  }

  var way: (Piece, Progress)? = none
  for done, piece in @typed.starting[progress.at] {
    invariant if way is some((chosen, next)) {
      @typed.starting[progress.at][..done].has(chosen) and @is_next(progress, chosen, next)
    }

    invariant every earlier in @typed.starting[progress.at][..done] {
      @passes_on(progress, earlier, if way is some((_, next)) { next } else { none })
    }

    next = @after(progress, piece, endings[piece.end][@rules.next(progress.state, piece.sound)])
      else continue
    if way is some((chosen, other)) {
      proof ways_part(self, progress, chosen, other, piece, next)
      return none
    }

    way = (piece, next)
  }

  proof has_a_way(self, progress, if way is some((_, next)) { next } else { none })
  if way is none { panic("an ending starts with some piece") }
  way
}

// Returns none if no candidate goes on with this piece. `rests` are the endings after it.
fn Search.after(self, progress: Progress, piece: Piece, rests: [Ending]) -> Progress? {
  proved require @is_real(progress) and @typed.is_at(progress.at, piece)
  proved require progress.state < @rules.states.size
  proved require @are_endings(piece.end, @rules.step(progress.state, piece.sound), rests)
  claim never panics
  claim @passes_on(progress, piece, result)
  claim if result is some(next) { @is_next(progress, piece, next) }

  var endings = List<Ending>()
  for done, rest in rests {
    // Just those rests are kept that, after the piece, begin as one of the earlier endings does.
    invariant (every kept in endings { rests.has(kept) and @continues(progress, piece, kept) })
      and every earlier in rests[..done] {
        if @continues(progress, piece, earlier) { endings.has(earlier) }
      }

    head = @typed.head_before(piece, rest.head) else continue
    if has_head(progress.endings, head) { endings.push(rest) }
  }

  next = Progress {
    at: piece.end,
    state: @rules.next(progress.state, piece.sound),
    endings,
    start: proof_only(progress.start + [piece.sound]),
    text: proof_only(progress.text + @typed.alphabet.piece(piece.sound, piece.is_separated)),
  }

  proof none_is_lost(self, progress, piece, rests, next)
  if next.endings.is_empty() { return none }
  proof next_is_real(self, progress, piece, next)
  next
}

// Whether the rules accept the word, and it's spelled as the folded letters `typed`.
pub spec fn is_candidate(
  alphabet: Alphabet,
  rules: Automaton,
  typed: [Int],
  word: [Sound],
) -> Bool {
  is_typing_of(alphabet, word, typed) and rules.is_final(rules.run(0, word))
}

pub spec fn Candidates.are_of(self, alphabet: Alphabet, rules: Automaton, typed: [Int]) -> Bool {
  match self {
    :no_word => every word: List<Sound> { not is_candidate(alphabet, rules, typed, word) }
    :one(spelling) => alphabet.parsed(spelling) is some(only)
      and is_candidate(alphabet, rules, typed, only)
      and every word: List<Sound> {
        if is_candidate(alphabet, rules, typed, word) { word == only }
      }
    :several(shared) => part_after(alphabet, rules, typed, shared)
  }
}

// Whether all candidates start with the sounds that are spelled `shared`, and two go on
// differently.
pub spec fn part_after(alphabet: Alphabet, rules: Automaton, typed: [Int], shared: [u8]) -> Bool {
  caseless(shared).is_prefix_of(typed) and any a: List<Sound> {
    any b: List<Sound> {
      is_candidate(alphabet, rules, typed, a)
        and is_candidate(alphabet, rules, typed, b)
        and any index in 0..a.size {
          alphabet.differ_at(a, b, index)
            and alphabet.spelled(a) == shared + alphabet.spelled(a[index..])
            and every word: List<Sound> {
              if is_candidate(alphabet, rules, typed, word) { a[..index].is_prefix_of(word) }
            }
        }
    }
  }
}
