// A deterministic automaton over sounds. A word has just one path through it, which is why counting
// paths counts words.

// `next` has a state for each sound.
pub data State { is_final: Bool, next: List<Size> }

// A word starts in state 0.
pub data Automaton { sound_count: Size, states: List<State> }
  where states.size > 0 and every state in states {
    state.next.size == sound_count and every target in state.next { target < states.size }
  }
