// Compiles a grammar into an automaton. Each state stands for all that the rules need to remember
// of a word so far. That includes every way in which its last syllable could go on, so a word that
// divides in several ways still has only one path.
import ./automaton { Automaton, State }
import ./blocklist { Blocklist }
import ./budget { Budget }
import ./grammar { Grammar, Harmony, Shape, Sound }
import ./tails { Tails }

part proofs/compiler

// What an automaton is compiled from. `blocked` is the grammar's own list, or else an empty one.
data Rules { grammar: read Grammar, tails: read Tails, blocked: read Blocklist<u8> }

data Context {
  // Whether the sounds so far divide into whole syllables.
  is_whole: Bool,
  // For each tail, whether the next sound could start it.
  open_tails: List<Bool>,
  // For each ban, whether the last sound is one of its first sounds.
  armed_bans: List<Bool>,
  // For each group of each harmony rule, whether it allows all the sounds so far.
  open_groups: List<List<Bool>>,
  // The nodes of the forbidden sequences and blocked spellings that the word is partway through.
  open_sequences: List<Size>,
  open_spellings: List<Size>,
}

fn start(rules: Rules) -> Context {
  claim result.is_start(rules)

  grammar = rules.grammar
  Context {
    is_whole: true,
    open_tails: first_tails(rules.tails),
    armed_bans: List.filled(grammar.bans.size, false),
    open_groups: grammar.harmonies.map(harmony => List.filled(harmony.groups.size, true)),
    open_sequences: grammar.sequences.start(),
    open_spellings: rules.blocked.start(),
  }
}

// Returns the context after one more sound, or none if no legal word goes on that way.
fn Context.after(self, rules: Rules, sound: Sound) -> Context? {
  proved require @is_sized_for(rules) and sound < rules.grammar.spellings.size
  claim is_step(rules, self, sound, result)
  claim if result is some(next) { next.is_sized_for(rules) }

  grammar = rules.grammar
  tails = rules.tails
  for rule, ban in grammar.bans {
    invariant every earlier in 0..rule { not @trips(grammar, earlier, sound) }

    if @armed_bans[rule] and ban.second.has(sound) { return none }
  }

  open_groups = List.filled_by(
    grammar.harmonies.size,
    rule => groups_after(grammar.harmonies[rule], @open_groups[rule], sound),
  )
  prove every rule, groups in open_groups {
    groups.size == grammar.harmonies[rule].groups.size
      and every group, is_open in groups { is_open == @keeps_open(grammar, rule, group, sound) }
  }

  if open_groups.any(groups => not groups.has(true)) { return none }

  is_whole = any at, tail in tails.all {
    tail.next is none and @open_tails[at] and tail.sounds.has(sound)
  }

  open_tails = tails_after(tails, @open_tails, sound, is_whole)
  prove every at, tail in tails.all {
    if takes(tails, @open_tails, at, sound) and tail.next is some(next) { open_tails[next] }
  }

  if not is_whole and not open_tails.has(true) { return none }

  open_sequences = try grammar.sequences.after(@open_sequences, [sound])
  open_spellings = try rules.blocked.after(@open_spellings, grammar.spellings[sound].bytes)
  armed_bans = grammar.bans.map(ban => ban.first.has(sound))
  Context { is_whole, open_tails, armed_bans, open_groups, open_sequences, open_spellings }
}

fn Context.can_end(self, rules: Rules) -> Bool {
  proved require @has_nodes_of(rules)
  claim result == @is_final(rules)

  @is_whole
    and not rules.grammar.sequences.blocks_end(@open_sequences)
    and not rules.blocked.blocks_end(@open_spellings)
}

// Estimates the memory for the open nodes, which is more in some states than in others.
fn Context.open_bytes(self) -> i128 { 64 * (i128(@open_sequences.size) + @open_spellings.size) }

fn groups_after(harmony: Harmony, open: [Bool], sound: Sound) -> List<Bool> {
  List.filled_by(harmony.groups.size, group => open[group] and harmony.allows(group, sound))
}

fn tails_after(tails: Tails, open: [Bool], sound: Sound, is_whole: Bool) -> List<Bool> {
  proved require open.size == tails.all.size
  claim result.size == open.size
  claim every at, is_open in result {
    is_open == ((is_whole and is_first(tails, at)) or leads_to(tails, open, sound, at))
  }

  var after = if is_whole { first_tails(tails) } else { List.filled(open.size, false) }
  for at, tail in tails.all {
    if open[at] and tail.next is some(next) and tail.sounds.has(sound) { after[next] = true }
  }

  after
}

// For each tail, whether it's a whole shape.
fn first_tails(tails: Tails) -> List<Bool> {
  claim result.size == tails.all.size
  claim every at, is_open in result { is_open == is_first(tails, at) }

  var open = List.filled(tails.all.size, false)
  for path in tails.paths { open[path[0]] = true }
  open
}

// The contexts that have been reached, each at the position of its state. The context none is the
// dead end that every hopeless word goes to.
type Reached {
  contexts: List<Context?>,
  states: Map<Context?, Size>,
  state_bytes: Estimate,
  context_bytes: Estimate,
}
  claim every context, state in @states { state < @contexts.size and @contexts[state] == context }

// These bounds are far above any real estimate, and only keep the sums from overflowing.
type Estimate = i128 where 0 < it <= 1 << 124
pub type ExtraBytes = i128 where 0 <= it <= 1 << 123

// A new state is paid for as soon as it's reached.
fn Reached.state_for(edit self, take context: Context?, edit budget: Budget) -> Size {
  claim if succeeds { result < @contexts.size and @contexts[result] == old context }
  claim @contexts == old @contexts or @contexts == old @contexts + [old context]
  claim @contexts.size + budget.left <= (old @contexts).size + old budget.left
  claim if fails error { error is :too_large(_) }

  if @states.get(context) is some(state) { return state }
  budget.spend(@state_bytes)
  budget.borrow(@context_bytes + (context?.open_bytes() else 0))
  state = @contexts.size
  @states[context] = state
  @contexts.push(context)
  state
}

// Estimates the memory for a context, apart from its open nodes. It's kept twice, and the list and
// the map that have an entry for it need room to grow.
fn bytes_per_context(grammar: Grammar, tails: Tails) -> i128 {
  claim 0 < result <= 1 << 120

  list_overhead = 40
  room_for_entries = 384
  context = 4 * list_overhead
    + grammar.bans.size
    + tails.all.size
    + grammar.harmonies.sum(harmony => i128(list_overhead + harmony.groups.size))

  2 * context + room_for_entries
}

// Returns an automaton that accepts the legal words and the empty one. `extra_bytes` is what the
// caller will keep for each state, which is paid for along with it.
pub fn compile(
  grammar: Grammar,
  tails: Tails,
  extra_bytes: ExtraBytes,
  edit budget: Budget,
) -> Automaton {
  proved require tails.are_of(grammar)
  claim if succeeds {
    result.sound_count == grammar.spellings.size and is_compiled(result, grammar)
  }

  claim if fails error { error is :too_large(_) }

  Rules { grammar, tails, blocked: grammar.blocked }.compile(extra_bytes, edit budget)
}

// The same, as if no spelling were blocked.
pub fn compile_unblocked(grammar: Grammar, tails: Tails, edit budget: Budget) -> Automaton {
  proved require tails.are_of(grammar)
  claim if succeeds {
    result.sound_count == grammar.spellings.size and ignores_blocked(result, grammar)
  }

  claim if fails error { error is :too_large(_) }

  nothing = Blocklist<u8>()
  Rules { grammar, tails, blocked: nothing }.compile(extra_bytes: 0, edit budget)
}

fn Rules.compile(self, extra_bytes: ExtraBytes, edit budget: Budget) -> Automaton {
  proved require @tails.are_of(@grammar)
  claim if succeeds {
    result.sound_count == @grammar.spellings.size
      and every word: List<Sound> { @agree_on(result, word) }
  }

  claim if fails error { error is :too_large(_) }

  sound_count = @grammar.spellings.size
  var states = List<State>()
  var reached = Reached {
    contexts: [],
    states: Map(),
    state_bytes: automaton.bytes_per_state(sound_count) + extra_bytes,
    context_bytes: bytes_per_context(@grammar, @tails),
  }

  _ = reached.state_for(start(self), edit budget)
  while states.size < reached.contexts.size {
    // Each finished state has a true step for every sound. The contexts after those are still to
    // do.
    invariant every at, state in states { is_state_of(self, reached.contexts, at, state) }

    decreases budget.left + reached.contexts.size - states.size

    state = reached.explore(self, states.size, edit budget)
    states.push(state)
  }

  compiled = Automaton { sound_count, states }
  prove every word: List<Sound> { @agree_on(compiled, word) } by {
    accepts_legal_words(self, reached.contexts, compiled, word)
  }

  // The contexts are dropped here, so only the states stay paid for.
  budget.return_borrowed()
  compiled
}

// Makes the state for the context at `at`, and adds any new contexts that it leads to.
fn Reached.explore(edit self, rules: Rules, at: Size, edit budget: Budget) -> State {
  proved require at < @contexts.size and are_well_formed(rules, @contexts)
  claim (old @contexts).is_prefix_of(@contexts) and are_well_formed(rules, @contexts)
  claim if succeeds { is_state_of(rules, @contexts, at, result) }
  claim @contexts.size + budget.left <= (old @contexts).size + old budget.left
  claim if fails error { error is :too_large(_) }

  context = copy @contexts[at]
  var next = List<Size>()
  next.reserve(rules.grammar.spellings.size)
  for sound in 0..rules.grammar.spellings.size {
    after = if context is some(live) { live.after(rules, sound) } else { none }
    next.push(@state_for(after, edit budget))
  }

  State { is_final: context is some(live) and live.can_end(rules), next }
}

// Whether the automaton accepts the grammar's legal words, and no others but the empty one.
pub spec fn is_compiled(automaton: Automaton, grammar: Grammar) -> Bool {
  every word: List<Sound> { agrees_on(automaton, grammar, word) }
}

// The same, for the words that would be legal if no spelling were blocked.
pub spec fn ignores_blocked(automaton: Automaton, grammar: Grammar) -> Bool {
  every word: List<Sound> {
    if word.size > 0 and automaton.has_sounds(word) {
      automaton.accepts(word) == (grammar.is_pronounceable(word) and grammar.sequences.allows(word))
    }
  }
}

spec fn agrees_on(automaton: Automaton, grammar: Grammar, word: [Sound]) -> Bool {
  word.size == 0
    or not automaton.has_sounds(word)
    or automaton.accepts(word) == grammar.is_legal(word)
}
