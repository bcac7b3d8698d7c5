// Shows that the context of the state that a word reaches says the truth about that word.
part of compiler

// What the code does, in terms of contexts alone.

spec fn Context.is_sized_for(self, grammar: Grammar) -> Bool {
  @armed_bans.size == grammar.bans.size
    and @open_slots.size == grammar.shapes.size
    and @open_groups.size == grammar.harmonies.size
    and (every index, shape in grammar.shapes { @open_slots[index].size == shape.slots.size })
    and every rule, harmony in grammar.harmonies { @open_groups[rule].size == harmony.groups.size }
}

spec fn Context.is_start(self, grammar: Grammar) -> Bool {
  @is_sized_for(grammar)
    and @is_whole
    and (every slots in @open_slots {
      every slot, is_open in slots { is_open == (slot == 0) }
    })
    and (every is_armed in @armed_bans { not is_armed })
    and every groups in @open_groups {
      every is_open in groups { is_open }
    }
}

spec fn Context.trips(self, grammar: Grammar, rule: Int, sound: Sound) -> Bool {
  @is_sized_for(grammar)
    and 0 <= rule < grammar.bans.size
    and @armed_bans[rule]
    and grammar.bans[rule].second.has(sound)
}

spec fn Context.keeps_open(self, grammar: Grammar, rule: Int, group: Int, sound: Sound) -> Bool {
  @is_sized_for(grammar)
    and 0 <= rule < grammar.harmonies.size
    and grammar.harmonies[rule].admits(group, sound)
    and @open_groups[rule][group]
}

spec fn Context.takes(self, grammar: Grammar, index: Int, slot: Int, sound: Sound) -> Bool {
  @is_sized_for(grammar)
    and 0 <= index < grammar.shapes.size
    and 0 <= slot < grammar.shapes[index].slots.size
    and @open_slots[index][slot]
    and grammar.shapes[index].slots[slot].has(sound)
}

spec fn Context.dies(self, grammar: Grammar, sound: Sound) -> Bool {
  (any rule in 0..grammar.bans.size { @trips(grammar, rule, sound) })
    or (any rule, harmony in grammar.harmonies {
      every group in 0..harmony.groups.size { not @keeps_open(grammar, rule, group, sound) }
    })
    or every index, shape in grammar.shapes {
      every slot in 0..shape.slots.size { not @takes(grammar, index, slot, sound) }
    }
}

spec fn Context.becomes(self, grammar: Grammar, sound: Sound, next: Context) -> Bool {
  next.is_sized_for(grammar)
    and (every rule, ban in grammar.bans {
      not @trips(grammar, rule, sound) and next.armed_bans[rule] == ban.first.has(sound)
    })
    and (every rule, groups in next.open_groups {
      groups.has(true)
        and every group, is_open in groups { is_open == @keeps_open(grammar, rule, group, sound) }
    })
    and next.is_whole == (any index, shape in grammar.shapes {
      @takes(grammar, index, shape.slots.size - 1, sound)
    })
    and every index, slots in next.open_slots {
      every slot, is_open in slots {
        is_open == if slot == 0 { next.is_whole } else { @takes(grammar, index, slot - 1, sound) }
      }
    }
}

spec fn is_step(grammar: Grammar, context: Context?, sound: Sound, next: Context?) -> Bool {
  opaque

  live = context else return next is none
  if next is some(after) { live.becomes(grammar, sound, after) } else { live.dies(grammar, sound) }
}

spec fn are_well_formed(grammar: Grammar, contexts: [Context?]) -> Bool {
  contexts.size > 0
    and contexts[0] is some(first)
    and first.is_start(grammar)
    and every context in contexts {
      if context is some(live) { live.is_sized_for(grammar) }
    }
}

spec fn is_state_of(
  grammar: Grammar,
  contexts: [Context?],
  at: Int,
  state: State,
  sound_count: Int,
) -> Bool {
  0 <= at < contexts.size
    and state.next.size == sound_count
    and state.is_final == (contexts[at] is some(live) and live.is_whole)
    and every sound, target in state.next {
      target < contexts.size and is_step(grammar, contexts[at], sound, contexts[target])
    }
}

// What a context means, for the sounds of a word before `end`.

// Whether whole syllables, and then the shape's slots before `slot`, make up the sounds.
spec fn reaches(grammar: Grammar, shape: Shape, slot: Int, word: [Sound], end: Int) -> Bool {
  0 <= slot <= shape.slots.size
    and slot <= end <= word.size
    and grammar.divides(word, end - slot)
    and every at in 0..slot { shape.slots[at].has(word[end - slot + at]) }
}

spec fn Context.describes(self, grammar: Grammar, word: [Sound], end: Int) -> Bool {
  0 <= end <= word.size
    and @is_sized_for(grammar)
    and grammar.keeps_bans(word, end)
    and grammar.keeps_harmonies(word, end)
    and @is_whole == grammar.divides(word, end)
    and (every index, slots in @open_slots {
      every slot, is_open in slots {
        is_open == reaches(grammar, grammar.shapes[index], slot, word, end)
      }
    })
    and (every rule, is_armed in @armed_bans {
      is_armed == (end > 0 and grammar.bans[rule].first.has(word[end - 1]))
    })
    and every rule, groups in @open_groups {
      every group, is_open in groups {
        is_open == grammar.harmonies[rule].group_admits(group, word, end)
      }
    }
}

spec fn is_stuck(grammar: Grammar, word: [Sound], end: Int) -> Bool {
  not grammar.divides(word, end) and every shape in grammar.shapes {
    every slot in 0..shape.slots.size { not reaches(grammar, shape, slot, word, end) }
  }
}

spec fn is_hopeless(grammar: Grammar, word: [Sound], end: Int) -> Bool {
  not grammar.keeps_bans(word, end)
    or not grammar.keeps_harmonies(word, end)
    or is_stuck(grammar, word, end)
}

spec fn tracks(grammar: Grammar, context: Context?, word: [Sound], end: Int) -> Bool {
  opaque

  if context is some(live) {
    live.describes(grammar, word, end)
  } else {
    is_hopeless(grammar, word, end)
  }
}

// How each rule moves on by one sound.

proof fn shapes_advance(grammar: Grammar, word: [Sound], end: Int) {
  require 0 <= end < word.size
  claim every shape in grammar.shapes {
    every slot in 0..shape.slots.size {
      reaches(grammar, shape, slot + 1, word, end + 1)
        == (reaches(grammar, shape, slot, word, end) and shape.slots[slot].has(word[end]))
    }
  }

  claim grammar.divides(word, end + 1)
    == any shape in grammar.shapes { reaches(grammar, shape, shape.slots.size, word, end + 1) }
}

proof fn groups_advance(grammar: Grammar, word: [Sound], end: Int) {
  require 0 <= end < word.size
  claim every harmony in grammar.harmonies {
    every group in 0..harmony.groups.size {
      harmony.group_admits(group, word, end + 1)
        == (harmony.group_admits(group, word, end) and harmony.admits(group, word[end]))
    }
  }
}

proof fn next_describes(grammar: Grammar, live: Context, next: Context, word: [Sound], end: Int) {
  require 0 <= end < word.size
    and live.describes(grammar, word, end)
    and live.becomes(grammar, word[end], next)
  claim next.describes(grammar, word, end + 1)

  shapes_advance(grammar, word, end)
  groups_advance(grammar, word, end)
}

proof fn step_tracks(grammar: Grammar, context: Context?, next: Context?, word: [Sound], end: Int) {
  require 0 <= end < word.size
    and tracks(grammar, context, word, end)
    and is_step(grammar, context, word[end], next)
  claim tracks(grammar, next, word, end + 1)

  if context is some(live) {
    if next is some(after) { next_describes(grammar, live, after, word, end) }
  }
}

proof fn run_tracks(
  grammar: Grammar,
  contexts: [Context?],
  automaton: Automaton,
  state: Int,
  word: [Sound],
  end: Int,
) {
  require contexts.size == automaton.states.size
  require every at, each_state in automaton.states {
    is_state_of(grammar, contexts, at, each_state, automaton.sound_count)
  }

  require automaton.has_sounds(word) and 0 <= end <= word.size
  require 0 <= state < contexts.size and tracks(grammar, contexts[state], word, end)
  claim word.size == 0
    or automaton.is_final(automaton.run(state, word[end..])) == grammar.is_legal(word)
  decreases word.size - end

  if end < word.size {
    next = automaton.step(state, word[end])
    step_tracks(grammar, contexts[state], contexts[next], word, end)
    run_tracks(grammar, contexts, automaton, next, word, end + 1)
  }
}

proof fn accepts_legal_words(
  grammar: Grammar,
  contexts: [Context?],
  automaton: Automaton,
  word: [Sound],
) {
  require contexts.size == automaton.states.size and are_well_formed(grammar, contexts)
  require every at, state in automaton.states {
    is_state_of(grammar, contexts, at, state, automaton.sound_count)
  }

  claim agrees_on(automaton, grammar, word)

  if automaton.has_sounds(word) and contexts[0] is some(first) {
    run_tracks(grammar, contexts, automaton, 0, word, 0)
  }
}
