// A deterministic automaton over sounds. A word has just one path through it, which is why counting
// paths counts words.
import ./grammar { Sound }

// `next` has a state for each sound.
pub data State { is_final: Bool, next: List<Size> }

// A word starts in state 0.
pub data Automaton { sound_count: Size, states: List<State> }
  where states.size > 0 and every state in states {
    state.next.size == sound_count and every target in state.next { target < states.size }
  }

// Estimates the memory that a state takes. It has an 8-byte target for each sound. The rest is for
// its record, its share of the spare room in `states`, and what the allocator adds to `next`.
pub fn bytes_per_state(sound_count: Size) -> i128 { 8 * i128(sound_count) + 128 }

pub fn Automaton.next(self, state: Size, sound: Sound) -> Size {
  require state < @states.size and sound < @sound_count
  claim result == @step(state, sound)

  @states[state].next[sound]
}

pub spec fn Automaton.accepts(self, word: [Sound]) -> Bool {
  @has_sounds(word) and @is_final(@run(0, word))
}

pub spec fn Automaton.has_sounds(self, word: [Sound]) -> Bool {
  every sound in word { sound < @sound_count }
}

pub spec fn Automaton.is_final(self, state: Int) -> Bool {
  0 <= state < @states.size and @states[state].is_final
}

// The state that a word leads to from `state`.
pub spec fn Automaton.run(self, state: Int, word: [Sound]) -> Int {
  if word.size == 0 { state } else { @run(@step(state, word[0]), word[1..]) }
}

pub spec fn Automaton.step(self, state: Int, sound: Int) -> Int {
  claim 0 <= result < @states.size

  if 0 <= state < @states.size and 0 <= sound < @sound_count {
    @states[state].next[sound]
  } else {
    0
  }
}
