import ./grammar { Ban }

type Three = Int where 0 <= it <= 2
type Sounds = List<Three> where it.size <= 3
type Sets = List<Sounds> where 1 <= it.size <= 3
type SetLists = List<Sets> where it.size <= 3
type Bans = List<(Three, Sounds)> where it.size <= 2

fn set(sounds: [Three]) -> Set<Sound> { Set.of(sounds.map(sound => Sound(sound))) }

fn compiled(grammar: Grammar, max_states: Size) -> Automaton? {
  var budget = Budget(1 << 20)
  tails = Tails(grammar, edit budget)
  state_bytes =
    automaton.bytes_per_state(grammar.spellings.size) + bytes_per_context(grammar, tails)
  budget = Budget(Size(max_states * state_bytes))
  compile(grammar, tails, extra_bytes: 0, edit budget) catch :too_large(_) { none }
}

fn accepts_word(automaton: Automaton, word: [Sound]) -> Bool {
  var state: Size = 0
  for sound in word { state = automaton.states[state].next[sound] }
  automaton.states[state].is_final
}

test "the automaton accepts the words that break no rule" (
  shapes: SetLists,
  bans: Bans,
  harmonies: SetLists,
) {
  grammar = Grammar {
    spellings: ["a", "b", "ab"],
    shapes: shapes.map(slots => Shape { slots: slots.map(slot => set(slot)) }),
    bans: bans.map(((first, second)) => Ban { first: set([first]), second: set(second) }),
    harmonies: harmonies.map(groups => Harmony { groups: groups.map(group => set(group)) }),
  }

  automaton = compiled(grammar, 10_000) else panic("a small grammar fits")
  for length in 1..=5 {
    for digits in 0..3.pow(length) {
      word = List.filled_by(length, at => Sound(digits / 3.pow(at) % 3))
      expect accepts_word(automaton, word) == (grammar.breach(word) is none)
    }
  }
}

test "the limit on states is exact" {
  // The states are: before a syllable, inside one, and the dead end.
  grammar = Grammar {
    spellings: ["a", "b"],
    shapes: [Shape { slots: [set([0]), set([1])] }],
    bans: [],
    harmonies: [],
  }

  expect compiled(grammar, 3)?.states.size == 3
  expect compiled(grammar, 2) is none
}

test "only the states stay paid for once an automaton is compiled" {
  grammar = Grammar {
    spellings: ["a"],
    shapes: [Shape { slots: [set([0])] }],
    bans: [],
    harmonies: [],
  }

  var budget = Budget(1 << 20)
  tails = Tails(grammar, edit budget)
  before = budget.left
  states = compile_unblocked(grammar, tails, edit budget).states
  expect before - budget.left == states.size * automaton.bytes_per_state(1)
}
