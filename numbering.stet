// Numbers the words that an automaton accepts, from one sound up to a limit. Shorter words come
// first, and words of one length are in alphabetical order.
import big { Nat }
import ./automaton { Automaton }
import ./grammar { Sound }

pub type Numbering {
  automaton: Automaton,
  pub readonly max_sounds: Size,
  // counts[length][state] is how many ways that many more sounds lead from it to a final state.
  counts: List<List<Nat>>,
  // totals[length] is how many words have at most that many sounds.
  totals: List<Nat>,
}

// Estimates the memory for one state's counts. It has one for each length, and they get longer.
pub fn bytes_per_state(sound_count: Size, max_sounds: Size) -> i128 {
  bits_per_sound = 64 - u64(sound_count).leading_zeros()
  average_bytes = 48 + i128(max_sounds) * bits_per_sound / 16
  average_bytes * (max_sounds + 1)
}

pub fn Numbering.new(take automaton: Automaton, max_sounds: Size) -> Numbering {
  var counts: List<List<Nat>> = [
    automaton.states.map(state => Nat.from_u64(if state.is_final { 1 } else { 0 })),
  ]
  var totals: List<Nat> = [Nat.zero()]
  for length in 0..max_sounds {
    longer = automaton.states.map(state => sum_at(counts[length], state.next))
    totals.push(totals[length].add(longer[0]))
    counts.push(longer)
  }

  Numbering { automaton, max_sounds, counts, totals }
}

fn sum_at(counts: [Nat], states: [Size]) -> Nat {
  var sum = Nat.zero()
  for state in states {
    if not counts[state].is_zero() { sum = sum.add(counts[state]) }
  }

  sum
}

pub fn Numbering.count(self) -> Nat { @totals[@max_sounds] }

// Returns none if the word is empty, too long or not accepted.
pub fn Numbering.number(self, word: [Sound]) -> Nat? {
  require every sound in word { sound < @automaton.sound_count }

  if not 1 <= word.size <= @max_sounds { return none }

  var number = @totals[word.size - 1], state: Size = 0
  for at, sound in word {
    next = @automaton.states[state].next
    number = number.add(sum_at(@counts[word.size - at - 1], next[..sound]))
    state = next[sound]
  }

  if @automaton.states[state].is_final { number } else { none }
}

// Returns none if the number isn't below the count.
pub fn Numbering.word(self, number: Nat) -> List<Sound>? {
  length = try @totals.find_where(total => number.compare(total) < 0)
  var offset = number.checked_sub(@totals[length - 1]) else panic("no earlier total is above it")
  var word = List<Sound>(), state: Size = 0
  for remaining in reverse 0..length {
    next = @automaton.states[state].next
    sound = pick(@counts[remaining], next, edit offset)
    word.push(sound)
    state = next[sound]
  }

  word
}

// Finds the sound whose block of words has `offset` in it, and makes `offset` relative to that
// block.
fn pick(counts: [Nat], next: [Size], edit offset: Nat) -> Sound {
  for sound, state in next {
    if counts[state].is_zero() { continue }
    offset = offset.checked_sub(counts[state]) else return sound
  }

  panic("an offset is below its state's count")
}
