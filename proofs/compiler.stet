// Shows that the context of the state that a word reaches says the truth about that word.
part of compiler

spec fn Rules.allow(self, word: [Sound]) -> Bool {
  @grammar.is_pronounceable(word)
    and @grammar.sequences.allows(word)
    and @blocked.allows(@grammar.letters(word))
}

spec fn Rules.agree_on(self, automaton: Automaton, word: [Sound]) -> Bool {
  word.size == 0 or not automaton.has_sounds(word) or automaton.accepts(word) == @allow(word)
}

// What the code does, in terms of contexts alone.

spec fn Context.is_sized_for(self, rules: Rules) -> Bool {
  @has_nodes_of(rules)
    and @armed_bans.size == rules.grammar.bans.size
    and @open_tails.size == rules.tails.all.size
    and @open_groups.size == rules.grammar.harmonies.size
    and every rule, harmony in rules.grammar.harmonies {
      @open_groups[rule].size == harmony.groups.size
    }
}

spec fn Context.has_nodes_of(self, rules: Rules) -> Bool {
  rules.grammar.sequences.are_nodes(@open_sequences) and rules.blocked.are_nodes(@open_spellings)
}

spec fn Context.is_final(self, rules: Rules) -> Bool {
  @is_whole
    and not rules.grammar.sequences.stops_end(@open_sequences)
    and not rules.blocked.stops_end(@open_spellings)
}

spec fn Context.is_start(self, rules: Rules) -> Bool {
  @is_sized_for(rules)
    and @is_whole
    and @open_sequences == rules.grammar.sequences.first_open()
    and @open_spellings == rules.blocked.first_open()
    and (every at, is_open in @open_tails { is_open == is_first(rules.tails, at) })
    and (every is_armed in @armed_bans { not is_armed })
    and every groups in @open_groups {
      every is_open in groups { is_open }
    }
}

spec fn Context.trips(self, grammar: Grammar, rule: Int, sound: Sound) -> Bool {
  0 <= rule < grammar.bans.size
    and rule < @armed_bans.size
    and @armed_bans[rule]
    and grammar.bans[rule].second.has(sound)
}

spec fn Context.keeps_open(self, grammar: Grammar, rule: Int, group: Int, sound: Sound) -> Bool {
  0 <= rule < grammar.harmonies.size
    and rule < @open_groups.size
    and 0 <= group < @open_groups[rule].size
    and grammar.harmonies[rule].admits(group, sound)
    and @open_groups[rule][group]
}

spec fn is_first(tails: Tails, at: Int) -> Bool {
  any path in tails.paths { path.size > 0 and path[0] == at }
}

spec fn takes(tails: Tails, open: [Bool], at: Int, sound: Sound) -> Bool {
  0 <= at < tails.all.size and at < open.size and open[at] and tails.all[at].sounds.has(sound)
}

spec fn ends_syllable(tails: Tails, open: [Bool], sound: Sound) -> Bool {
  any at, tail in tails.all { tail.next is none and takes(tails, open, at, sound) }
}

spec fn leads_to(tails: Tails, open: [Bool], sound: Sound, target: Int) -> Bool {
  any at, tail in tails.all {
    takes(tails, open, at, sound) and tail.next is some(next) and next == target
  }
}

spec fn Context.dies(self, rules: Rules, sound: Sound) -> Bool {
  (any rule in 0..rules.grammar.bans.size { @trips(rules.grammar, rule, sound) })
    or (any rule, harmony in rules.grammar.harmonies {
      every group in 0..harmony.groups.size { not @keeps_open(rules.grammar, rule, group, sound) }
    })
    or rules.grammar.sequences.stops(@open_sequences, [sound])
    or rules.blocked.stops(@open_spellings, rules.grammar.letters_in(sound))
    or every at in 0..rules.tails.all.size { not takes(rules.tails, @open_tails, at, sound) }
}

spec fn Context.becomes(self, rules: Rules, sound: Sound, next: Context) -> Bool {
  next.is_sized_for(rules)
    and (every rule, ban in rules.grammar.bans {
      not @trips(rules.grammar, rule, sound) and next.armed_bans[rule] == ban.first.has(sound)
    })
    and (every rule, groups in next.open_groups {
      groups.has(true) and every group, is_open in groups {
        is_open == @keeps_open(rules.grammar, rule, group, sound)
      }
    })
    and rules.grammar.sequences.passes(@open_sequences, [sound], next.open_sequences)
    and rules.blocked.passes(@open_spellings, rules.grammar.letters_in(sound), next.open_spellings)
    and next.is_whole == ends_syllable(rules.tails, @open_tails, sound)
    and every at, is_open in next.open_tails {
      is_open
        == ((next.is_whole and is_first(rules.tails, at))
          or leads_to(rules.tails, @open_tails, sound, at))
    }
}

spec fn is_step(rules: Rules, context: Context?, sound: Sound, next: Context?) -> Bool {
  opaque

  live = context else return next is none
  if next is some(after) { live.becomes(rules, sound, after) } else { live.dies(rules, sound) }
}

spec fn are_well_formed(rules: Rules, contexts: [Context?]) -> Bool {
  contexts.size > 0
    and contexts[0] is some(first)
    and first.is_start(rules)
    and every context in contexts {
      if context is some(live) { live.is_sized_for(rules) }
    }
}

spec fn is_state_of(rules: Rules, contexts: [Context?], at: Int, state: State) -> Bool {
  0 <= at < contexts.size
    and state.next.size == rules.grammar.spellings.size
    and state.is_final == (contexts[at] is some(live) and live.is_final(rules))
    and every sound, target in state.next {
      target < contexts.size and is_step(rules, contexts[at], sound, contexts[target])
    }
}

// What a context means, for the sounds of a word before `end`.

// Whether whole syllables, and then the shape's slots before `slot`, make up the sounds.
spec fn reaches(grammar: Grammar, shape: Shape, slot: Int, word: [Sound], end: Int) -> Bool {
  0 <= slot <= shape.slots.size
    and slot <= end <= word.size
    and grammar.divides(word, end - slot)
    and every at in 0..slot { shape.slots[at].has(word[end - slot + at]) }
}

// Whether the tail at `at` is what's left of a shape that the sounds have reached.
spec fn reaches_tail(grammar: Grammar, tails: Tails, at: Int, word: [Sound], end: Int) -> Bool {
  tails.paths.size == grammar.shapes.size and any index, path in tails.paths {
    any slot, position in path {
      position == at and reaches(grammar, grammar.shapes[index], slot, word, end)
    }
  }
}

spec fn are_reached(grammar: Grammar, tails: Tails, open: [Bool], word: [Sound], end: Int) -> Bool {
  open.size == tails.all.size
    and every at, is_open in open { is_open == reaches_tail(grammar, tails, at, word, end) }
}

spec fn Context.tracks_lists(self, rules: Rules, word: [Sound], end: Int) -> Bool {
  0 <= end <= word.size
    and rules.grammar.sequences.tracks(@open_sequences, word, end)
    and rules.blocked.tracks(
      @open_spellings,
      rules.grammar.letters(word),
      rules.grammar.letters(word[..end]).size,
    )
}

spec fn Context.describes(self, rules: Rules, word: [Sound], end: Int) -> Bool {
  0 <= end <= word.size
    and @is_sized_for(rules)
    and rules.grammar.keeps_bans(word, end)
    and rules.grammar.keeps_harmonies(word, end)
    and @is_whole == rules.grammar.divides(word, end)
    and are_reached(rules.grammar, rules.tails, @open_tails, word, end)
    and @tracks_lists(rules, word, end)
    and (every rule, is_armed in @armed_bans {
      is_armed == (end > 0 and rules.grammar.bans[rule].first.has(word[end - 1]))
    })
    and every rule, groups in @open_groups {
      every group, is_open in groups {
        is_open == rules.grammar.harmonies[rule].group_admits(group, word, end)
      }
    }
}

spec fn is_stuck(grammar: Grammar, word: [Sound], end: Int) -> Bool {
  not grammar.divides(word, end) and every shape in grammar.shapes {
    every slot in 0..shape.slots.size { not reaches(grammar, shape, slot, word, end) }
  }
}

spec fn is_hopeless(rules: Rules, word: [Sound], end: Int) -> Bool {
  not rules.grammar.keeps_bans(word, end)
    or not rules.grammar.keeps_harmonies(word, end)
    or is_stuck(rules.grammar, word, end)
    or not rules.grammar.sequences.allows(word)
    or not rules.blocked.allows(rules.grammar.letters(word))
}

spec fn tracks(rules: Rules, context: Context?, word: [Sound], end: Int) -> Bool {
  opaque

  if context is some(live) {
    live.describes(rules, word, end)
  } else {
    is_hopeless(rules, word, end)
  }
}

// How each rule moves on by one sound.

proof fn shapes_advance(grammar: Grammar, word: [Sound], end: Int) {
  require 0 <= end < word.size
  claim every shape in grammar.shapes {
    every slot in 0..shape.slots.size {
      reaches(grammar, shape, slot + 1, word, end + 1)
        == (reaches(grammar, shape, slot, word, end) and shape.slots[slot].has(word[end]))
    }
  }

  claim grammar.divides(word, end + 1)
    == any shape in grammar.shapes { reaches(grammar, shape, shape.slots.size, word, end + 1) }
}

// A tail that takes the sound is what's left of a real shape, so what comes after it is too.
proof fn taken_tail_is_reached(
  grammar: Grammar,
  tails: Tails,
  open: [Bool],
  at: Int,
  word: [Sound],
  end: Int,
) {
  require 0 <= end < word.size and tails.are_of(grammar)
  require takes(tails, open, at, word[end]) and reaches_tail(grammar, tails, at, word, end)
  claim if tails.all[at].next is some(next) {
    reaches_tail(grammar, tails, next, word, end + 1)
  } else {
    grammar.divides(word, end + 1)
  }

  shapes_advance(grammar, word, end)
  prove every index, path in tails.paths {
    every slot, position in path {
      if position == at and reaches(grammar, grammar.shapes[index], slot, word, end) {
        reaches(grammar, grammar.shapes[index], slot + 1, word, end + 1)
          and tails.all[at].next == path.get(slot + 1)
      }
    }
  }
}

proof fn filled_slots_are_taken(
  grammar: Grammar,
  tails: Tails,
  open: [Bool],
  word: [Sound],
  end: Int,
) {
  require 0 <= end < word.size
    and tails.are_of(grammar)
    and are_reached(grammar, tails, open, word, end)
  claim every index, shape in grammar.shapes {
    every slot in 1..shape.slots.size + 1 {
      if reaches(grammar, shape, slot, word, end + 1) {
        takes(tails, open, tails.paths[index][slot - 1], word[end])
          and tails.all[tails.paths[index][slot - 1]].next == tails.paths[index].get(slot)
      }
    }
  }

  shapes_advance(grammar, word, end)
}

proof fn tails_advance(grammar: Grammar, tails: Tails, open: [Bool], word: [Sound], end: Int) {
  require 0 <= end < word.size
    and tails.are_of(grammar)
    and are_reached(grammar, tails, open, word, end)
  claim grammar.divides(word, end + 1) == ends_syllable(tails, open, word[end])
  claim every at in 0..tails.all.size {
    reaches_tail(grammar, tails, at, word, end + 1)
      == ((grammar.divides(word, end + 1) and is_first(tails, at))
        or leads_to(tails, open, word[end], at))
  }

  filled_slots_are_taken(grammar, tails, open, word, end)
  prove every at, tail in tails.all {
    if takes(tails, open, at, word[end]) {
      if tail.next is some(next) {
        reaches_tail(grammar, tails, next, word, end + 1)
      } else {
        grammar.divides(word, end + 1)
      }
    }
  } by {
    if takes(tails, open, at, word[end]) {
      taken_tail_is_reached(grammar, tails, open, at, word, end)
    }
  }
}

proof fn groups_advance(grammar: Grammar, word: [Sound], end: Int) {
  require 0 <= end < word.size
  claim every harmony in grammar.harmonies {
    every group in 0..harmony.groups.size {
      harmony.group_admits(group, word, end + 1)
        == (harmony.group_admits(group, word, end) and harmony.admits(group, word[end]))
    }
  }
}

proof fn lists_advance(rules: Rules, live: Context, next: Context, word: [Sound], end: Int) {
  spec letters = rules.grammar.letters_in(word[end])

  require 0 <= end < word.size and live.tracks_lists(rules, word, end)

  claim if rules.grammar.sequences.passes(live.open_sequences, [word[end]], next.open_sequences)
      and rules.blocked.passes(live.open_spellings, letters, next.open_spellings) {
    next.tracks_lists(rules, word, end + 1)
  }

  claim if rules.grammar.sequences.stops(live.open_sequences, [word[end]]) {
    not rules.grammar.sequences.allows(word)
  }

  claim if rules.blocked.stops(live.open_spellings, letters) {
    not rules.blocked.allows(rules.grammar.letters(word))
  }

  rules.grammar.sequences.step_tracks(
    live.open_sequences,
    word,
    end,
    [word[end]],
    next.open_sequences,
  )
  rules.blocked.step_tracks(
    live.open_spellings,
    rules.grammar.letters(word),
    rules.grammar.letters(word[..end]).size,
    letters,
    next.open_spellings,
  )
}

proof fn next_describes(rules: Rules, live: Context, next: Context, word: [Sound], end: Int) {
  require 0 <= end < word.size
    and rules.tails.are_of(rules.grammar)
    and live.describes(rules, word, end)
    and live.becomes(rules, word[end], next)
  claim next.describes(rules, word, end + 1)

  tails_advance(rules.grammar, rules.tails, live.open_tails, word, end)
  groups_advance(rules.grammar, word, end)
  lists_advance(rules, live, next, word, end)
}

proof fn step_tracks(rules: Rules, context: Context?, next: Context?, word: [Sound], end: Int) {
  require 0 <= end < word.size
    and rules.tails.are_of(rules.grammar)
    and tracks(rules, context, word, end)
    and is_step(rules, context, word[end], next)
  claim tracks(rules, next, word, end + 1)

  if context is some(live) {
    filled_slots_are_taken(rules.grammar, rules.tails, live.open_tails, word, end)
    shapes_advance(rules.grammar, word, end)
    lists_advance(rules, live, live, word, end)
    if next is some(after) { next_describes(rules, live, after, word, end) }
  }
}

proof fn run_tracks(
  rules: Rules,
  contexts: [Context?],
  automaton: Automaton,
  state: Int,
  word: [Sound],
  end: Int,
) {
  require rules.tails.are_of(rules.grammar) and contexts.size == automaton.states.size
  require every at, each_state in automaton.states { is_state_of(rules, contexts, at, each_state) }

  require automaton.has_sounds(word) and 0 <= end <= word.size
  require 0 <= state < contexts.size and tracks(rules, contexts[state], word, end)
  claim word.size == 0 or automaton.is_final(automaton.run(state, word[end..])) == rules.allow(word)
  decreases word.size - end

  if end < word.size {
    next = automaton.step(state, word[end])
    step_tracks(rules, contexts[state], contexts[next], word, end)
    run_tracks(rules, contexts, automaton, next, word, end + 1)
  } else if contexts[state] is some(live) {
    rules.grammar.sequences.end_decides(live.open_sequences, word)
    rules.blocked.end_decides(live.open_spellings, rules.grammar.letters(word))
  }
}

proof fn accepts_legal_words(
  rules: Rules,
  contexts: [Context?],
  automaton: Automaton,
  word: [Sound],
) {
  require rules.tails.are_of(rules.grammar)
  require contexts.size == automaton.states.size and are_well_formed(rules, contexts)
  require every at, state in automaton.states { is_state_of(rules, contexts, at, state) }

  claim rules.agree_on(automaton, word)

  if automaton.has_sounds(word) and contexts[0] is some(first) {
    run_tracks(rules, contexts, automaton, 0, word, 0)
  }
}
