// Numbers the words that an automaton accepts, from one sound up to a limit. Shorter words come
// first, and words of one length are in alphabetical order.
import big { Nat }
import ./automaton { Automaton }
import ./grammar { Sound }

part proofs/numbering, proofs/stability

pub type Numbering {
  pub readonly automaton: Automaton,
  pub readonly max_sounds: Size,
  // counts[length][state] is how many ways that many more sounds lead from it to a final state.
  counts: List<List<Nat>>,
  // totals[length] is how many words have at most that many sounds.
  totals: List<Nat>,
}
  claim @counts.size == @max_sounds + 1 and @totals.size == @max_sounds + 1
  claim every length, row in @counts { are_counts(row, @automaton, length) }
  claim every length, total in @totals { total.value() == words_up_to(@automaton, length) }

// Estimates the memory for one state's counts. It has one for each length, and they get longer.
pub fn bytes_per_state(sound_count: Size, max_sounds: Size) -> i128 {
  bits_per_sound = 64 - u64(sound_count).leading_zeros()
  average_bytes = 64 + i128(max_sounds) * bits_per_sound / 12
  average_bytes * (max_sounds + 1)
}

// Estimates the memory that doesn't depend on the states, which is a total and a row for each
// length.
pub fn shared_bytes(sound_count: Size, max_sounds: Size) -> i128 {
  bytes_per_state(sound_count, max_sounds) + 128 * i128(max_sounds)
}

pub fn Numbering.new(take automaton: Automaton, max_sounds: Size) -> Numbering {
  claim result.automaton == old automaton and result.max_sounds == max_sounds

  var counts: List<List<Nat>> = [
    automaton.states.map(state => Nat.from_u64(if state.is_final { 1 } else { 0 })),
  ]
  var totals: List<Nat> = [Nat.zero()]
  for length in 0..max_sounds {
    invariant counts.size == length + 1 and totals.size == length + 1

    var longer = List<Nat>()
    longer.reserve(automaton.states.size)
    for state in 0..automaton.states.size {
      invariant longer.size == state
      invariant every done, count in longer {
        count.value() == endings(automaton, done, length + 1)
      }

      longer.push(sum_before(automaton, counts, state, length, automaton.sound_count))
    }

    totals.push(totals[length].add(longer[0]))
    counts.push(longer)
  }

  Numbering { automaton, max_sounds, counts, totals }
}

// Counts the endings from `state` that have a sound before `sound`, and then `length` more.
fn sum_before(
  automaton: Automaton,
  counts: [List<Nat>],
  state: Size,
  length: Size,
  sound: Sound,
) -> Nat {
  proved require state < automaton.states.size and sound <= automaton.sound_count
  proved require length < counts.size and are_counts(counts[length], automaton, length)
  claim result.value() == endings_before(automaton, state, length, sound)

  var sum = Nat.zero()
  for earlier in 0..sound {
    count = counts[length][automaton.states[state].next[earlier]]
    if not count.is_zero() { sum = sum.add(count) }
  }

  sum
}

pub fn Numbering.count(self) -> Nat {
  claim result.value() == words_up_to(@automaton, @max_sounds)

  @totals[@max_sounds]
}

// Returns none if the word is empty, too long or not accepted.
pub fn Numbering.number(self, word: [Sound]) -> Nat? {
  require every sound in word { sound < @automaton.sound_count }
  claim (result is not none) == @has(word)
  claim if result is some(number) { number.value() == position(@automaton, word) }

  if not 1 <= word.size <= @max_sounds { return none }

  var number = @totals[word.size - 1], state: Size = 0
  for at, sound in word {
    invariant @automaton.run(state, word[at..]) == @automaton.run(0, word)
    invariant number.value() + rank(@automaton, state, word[at..]) == position(@automaton, word)

    number = number.add(sum_before(@automaton, @counts, state, word.size - at - 1, sound))
    state = @automaton.states[state].next[sound]
  }

  if @automaton.states[state].is_final { number } else { none }
}

// Returns none if the number isn't below the count.
pub fn Numbering.word(self, number: Nat) -> List<Sound>? {
  claim (result is not none) == (number.value() < words_up_to(@automaton, @max_sounds))
  claim if result is some(word) { @has(word) and position(@automaton, word) == number.value() }

  length = try @totals.find_where(total => number.compare(total) < 0)
  var offset = number.checked_sub(@totals[length - 1]) else panic("no earlier total is above it")
  var word = List<Sound>(), state: Size = 0
  for at in 0..length {
    invariant word.size == at and @automaton.has_sounds(word)
    invariant state < @automaton.states.size and state == @automaton.run(0, word)

    // The word is the offset-th of those that start with the sounds so far.
    invariant offset.value() < endings(@automaton, state, length - at)
    invariant words_up_to(@automaton, length - 1)
        + rank_of_start(@automaton, 0, word, length)
        + offset.value()
      == number.value()

    sound = @pick(state, length - at - 1, edit offset)
    proof one_more_sound(@automaton, 0, word, sound, length)
    word.push(sound)
    state = @automaton.states[state].next[sound]
  }

  proof rank_of_whole(@automaton, 0, word)
  word
}

// Finds the sound whose block of endings has `offset` in it, and makes `offset` relative to that
// block. `length` sounds come after it.
fn Numbering.pick(self, state: Size, length: Size, edit offset: Nat) -> Sound {
  proved require state < @automaton.states.size and length < @max_sounds
  proved require offset.value() < endings(@automaton, state, length + 1)
  claim result < @automaton.sound_count
  claim offset.value() + endings_before(@automaton, state, length, result) == (old offset).value()
  claim offset.value() < endings(@automaton, @automaton.step(state, result), length)

  for sound, next in @automaton.states[state].next {
    invariant offset.value() + endings_before(@automaton, state, length, sound)
      == (old offset).value()

    count = @counts[length][next]
    if count.is_zero() { continue }
    offset = offset.checked_sub(count) else return sound
  }

  panic("an offset is below its state's count")
}

// Whether the word is one of those that are numbered.
pub spec fn Numbering.has(self, word: [Sound]) -> Bool {
  1 <= word.size <= @max_sounds and @automaton.accepts(word)
}

// Shorter words come first, and then the first sound that differs decides.
pub spec fn comes_before(a: [Sound], b: [Sound]) -> Bool {
  if a.size != b.size { return a.size < b.size }
  a.size > 0 and if a[0] == b[0] { comes_before(a[1..], b[1..]) } else { a[0] < b[0] }
}

// A word's number. It doesn't depend on the length limit.
pub spec fn position(automaton: Automaton, word: [Sound]) -> Int {
  words_up_to(automaton, word.size - 1) + rank(automaton, 0, word)
}

pub spec fn words_up_to(automaton: Automaton, length: Int) -> Int {
  claim result >= 0

  if length <= 0 {
    0
  } else {
    words_up_to(automaton, length - 1) + endings(automaton, 0, length)
  }
}

// How many endings from `state` are as long as this one, and come before it.
spec fn rank(automaton: Automaton, state: Int, word: [Sound]) -> Int {
  claim result >= 0

  if word.size == 0 { return 0 }
  endings_before(automaton, state, word.size - 1, word[0])
    + rank(automaton, automaton.step(state, word[0]), word[1..])
}

// How many lists of `length` sounds lead from `state` to a final state.
spec fn endings(automaton: Automaton, state: Int, length: Int) -> Int {
  claim result >= 0
  decreases (max(length, 0), 0, 0)

  if length <= 0 {
    return if automaton.is_final(state) { 1 } else { 0 }
  }

  endings_before(automaton, state, length - 1, automaton.sound_count)
}

spec fn endings_before(automaton: Automaton, state: Int, length: Int, sound: Int) -> Int {
  claim result >= 0
  decreases (max(length, 0), 1, max(sound, 0))

  if sound <= 0 { return 0 }
  endings_before(automaton, state, length, sound - 1)
    + endings(automaton, automaton.step(state, sound - 1), length)
}

spec fn are_counts(row: [Nat], automaton: Automaton, length: Int) -> Bool {
  row.size == automaton.states.size
    and every state, count in row { count.value() == endings(automaton, state, length) }
}
