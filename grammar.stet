// Says which words are legal, and finds the rule that an illegal one breaks. Here a word is a list
// of sounds, and has no separators.
import ./blocklist { Blocklist, Match }

part proofs/grammar

// A sound's position in the alphabet.
pub type Sound = Size

// Each slot holds the sounds that may fill it.
pub data Shape { slots: List<Set<Sound>> } where slots.size > 0

// No sound of `first` may come just before a sound of `second`.
pub data Ban { first: Set<Sound>, second: Set<Sound> }

// One of the groups has to allow all of a word's sounds.
pub data Harmony { groups: List<Set<Sound>> } where groups.size > 0

pub data Grammar {
  // Each sound's letters, which are what `blocked` goes by.
  spellings: List<Text>,
  shapes: List<Shape>,
  bans: List<Ban>,
  harmonies: List<Harmony>,
  sequences: Blocklist<Sound> = Blocklist(),
  blocked: Blocklist<u8> = Blocklist(),
}

// `at` is the position of a sound in the word, and `rule` of a rule in the grammar.
pub type Breach =
  | empty
  // The sounds before `at` are the longest run of whole syllables that the word starts with.
  | shape(at: Size)
  // The sound at `at` may not follow the one before it.
  | ban(rule: Size, at: Size)
  // The sound at `at` is the first that leaves the word with no group.
  | harmony(rule: Size, at: Size)
  | sequence(Match)
  // This match is among the bytes of the word's letters, and not among its sounds.
  | spelling(Match)

// A group allows its own sounds, and the neutral ones that are in no group.
pub fn Harmony.allows(self, group: Size, sound: Sound) -> Bool {
  require group < @groups.size
  claim result == @admits(group, sound)

  @groups[group].has(sound) or not @groups.any(other => other.has(sound))
}

// Returns the first rule that the word breaks, or none if it's legal.
pub fn Grammar.breach(self, word: [Sound]) -> Breach? {
  proved require @has_sounds(word)
  claim (result is none) == @is_legal(word)
  claim if result is some(breach) {
    @is_broken(breach, word) and @keeps_earlier_rules(breach, word)
  }

  if word.is_empty() { return :empty }

  divided = @longest_divisible(word)
  if divided < word.size { return :shape(at: divided) }

  for at in 1..word.size {
    invariant @keeps_bans(word, at)

    for rule, ban in @bans {
      invariant every earlier in 0..rule { not @bans[earlier].is_broken_at(word, at) }

      if ban.first.has(word[at - 1]) and ban.second.has(word[at]) { return :ban(rule, at) }
    }
  }

  for rule, harmony in @harmonies {
    at = harmony.longest_agreeing(word)
    if at < word.size { return :harmony(rule, at) }
  }

  if @sequences.first_match(word) is some(found) { return :sequence(found) }
  if @blocked.entries.is_empty() { return none }

  var letters = List<u8>()
  for sound in word { letters.extend(@spellings[sound]) }
  :spelling(try @blocked.first_match(letters))
}

// Returns the size of the longest start of the word that one group allows.
fn Harmony.longest_agreeing(self, word: [Sound]) -> Size {
  claim result <= word.size and @is_kept(word, result)
  claim if result < word.size {
    not @is_kept(word, result + 1) and not @is_kept(word, word.size)
  }

  var longest: Size = 0
  for group in 0..@groups.size {
    invariant longest <= word.size and @is_kept(word, longest)
    invariant every earlier in 0..group {
      every end in longest + 1..word.size + 1 { not @group_admits(earlier, word, end) }
    }

    agreeing = word.find_where(sound => not @allows(group, sound)) else word.size
    longest = max(longest, agreeing)
  }

  longest
}

// The best way to divide some sounds: how many syllables it has, and where the last one starts.
data Division { syllables: Size, last_start: Size }

// Returns the best division of each start of the word, by its size.
fn Grammar.divisions(self, word: [Sound]) -> List<Division?> {
  claim result.size == word.size + 1
  claim every end, division in result { @is_division(division, word, end) }
  claim every end, division in result { @is_best(division, word, end, result[..end]) }

  var best: List<Division?> = [Division { syllables: 0, last_start: 0 }]
  for end in 1..word.size + 1 { best.push(@best_division(word, end, best)) }

  best
}

// The fewest syllables win, and then the longest last one, which gives "pa.ta" and not "pat.a".
fn Grammar.best_division(self, word: [Sound], end: Size, shorter: [Division?]) -> Division? {
  proved require 0 < end <= word.size and shorter.size == end
  proved require every done, division in shorter { @is_division(division, word, done) }
  claim @is_division(result, word, end)
  claim @is_best(result, word, end, shorter)

  var best: Division? = none
  for index, shape in @shapes {
    // No shape that's been tried would give a better division.
    invariant every earlier in @shapes[..index] { earlier.is_no_better(best, word, shorter) }

    start = Size.of(end - shape.slots.size) else continue
    before = shorter[start] else continue
    if not shape.fits(word, start) { continue }

    syllables = before.syllables + 1
    if best is some(other) and (other.syllables, other.last_start) <= (syllables, start) {
      continue
    }

    best = Division { syllables, last_start: start }
  }

  best
}

fn Shape.fits(self, word: [Sound], start: Size) -> Bool {
  require start + @slots.size <= word.size
  claim result == @ends_at(word, start + @slots.size)

  every at, slot in @slots { slot.has(word[start + at]) }
}

fn Grammar.longest_divisible(self, word: [Sound]) -> Size {
  claim result <= word.size and @divides(word, result)
  claim every end in result + 1..word.size + 1 { not @divides(word, end) }

  @divisions(word).find_last_where(division => division is not none)
    else panic("no sounds at all divide into no syllables")
}

// Cuts a word into syllables, or returns none if the shapes give no way to.
pub fn Grammar.syllables(self, word: [Sound]) -> List<List<Sound>>? {
  claim (result is not none) == @divides(word, word.size)
  claim if result is some(syllables) { @is_breakdown(syllables, word) }
  claim if result is some(syllables) { @has_fewest(syllables.size, word) }
  claim if result is some(syllables) { @has_longest_ends(syllables, syllables.size, word) }

  divisions = @divisions(word)
  var syllables = List<List<Sound>>(), end = word.size
  while end > 0 {
    invariant 0 <= end <= word.size and @divides(word, end) == @divides(word, word.size)
    invariant @is_breakdown(syllables, word[end..])

    // The syllables so far end a breakdown that has the fewest, and no other such one ends better.
    invariant if divisions[word.size] is some(whole) {
      divisions[end] is some(left) and left.syllables + syllables.size == whole.syllables
    }

    invariant if divisions[word.size] is some(whole) {
      @has_longest_ends(syllables, whole.syllables, word)
    }

    decreases end

    start = (try divisions[end]).last_start
    syllable = copy word[start..end]
    proof if divisions[word.size] is some(whole) {
      one_more_is_longest(self, word, divisions, syllables, syllable, end, whole.syllables)
    }

    syllables.insert(0, syllable)
    end = start
  }

  proof none_is_shorter(self, word, divisions)
  syllables
}

// The rules, as the claims state them. Where one takes an `end`, it's about the sounds before that.

pub spec fn Grammar.is_legal(self, word: [Sound]) -> Bool {
  @is_pronounceable(word) and @sequences.allows(word) and @blocked.allows(@letters(word))
}

pub spec fn Grammar.has_sounds(self, word: [Sound]) -> Bool {
  every sound in word { sound < @spellings.size }
}

pub spec fn Grammar.letters(self, word: [Sound]) -> [u8] {
  word.flat_map(sound => @letters_in(sound))
}

pub spec fn Grammar.letters_in(self, sound: Sound) -> [u8] {
  if sound < @spellings.size { @spellings[sound].bytes } else { [] }
}

pub spec fn Grammar.is_pronounceable(self, word: [Sound]) -> Bool {
  word.size > 0
    and @divides(word, word.size)
    and @keeps_bans(word, word.size)
    and @keeps_harmonies(word, word.size)
}

// Whether the sounds are a run of whole syllables.
pub spec fn Grammar.divides(self, word: [Sound], end: Int) -> Bool {
  decreases max(end, 0)

  if end <= 0 { return end == 0 }
  any shape in @shapes {
    shape.ends_at(word, end) and @divides(word, end - shape.slots.size)
  }
}

// Whether the last few sounds are a syllable of this shape.
pub spec fn Shape.ends_at(self, word: [Sound], end: Int) -> Bool {
  @slots.size <= end <= word.size
    and every at, slot in @slots { slot.has(word[end - @slots.size + at]) }
}

pub spec fn Grammar.keeps_bans(self, word: [Sound], end: Int) -> Bool {
  every at in 1..end {
    every ban in @bans { not ban.is_broken_at(word, at) }
  }
}

pub spec fn Ban.is_broken_at(self, word: [Sound], at: Int) -> Bool {
  1 <= at < word.size and @first.has(word[at - 1]) and @second.has(word[at])
}

pub spec fn Grammar.keeps_harmonies(self, word: [Sound], end: Int) -> Bool {
  every harmony in @harmonies { harmony.is_kept(word, end) }
}

pub spec fn Harmony.is_kept(self, word: [Sound], end: Int) -> Bool {
  any group in 0..@groups.size { @group_admits(group, word, end) }
}

pub spec fn Harmony.group_admits(self, group: Int, word: [Sound], end: Int) -> Bool {
  end <= word.size and every at in 0..end { @admits(group, word[at]) }
}

pub spec fn Harmony.admits(self, group: Int, sound: Sound) -> Bool {
  0 <= group < @groups.size
    and if any other in @groups { other.has(sound) } { @groups[group].has(sound) } else { true }
}

// Whether the word really breaks that rule, in that place.
pub spec fn Grammar.is_broken(self, breach: Breach, word: [Sound]) -> Bool {
  match breach {
    :empty => word.size == 0
    :shape(at) => at < word.size
      and @divides(word, at)
      and every end in at + 1..word.size + 1 { not @divides(word, end) }
    :ban(rule, at) => rule < @bans.size and @bans[rule].is_broken_at(word, at)
    :harmony(rule, at) => rule < @harmonies.size
      and at < word.size
      and @harmonies[rule].is_kept(word, at)
      and not @harmonies[rule].is_kept(word, at + 1)
    :sequence(found) => @sequences.is_first(found, word)
    :spelling(found) => @blocked.is_first(found, @letters(word))
  }
}

// Shapes are reported first, and then bans, harmony, sequences and spellings.
pub spec fn Grammar.keeps_earlier_rules(self, breach: Breach, word: [Sound]) -> Bool {
  match breach {
    :empty | :shape(_) => true
    :ban(_, _) => @divides(word, word.size)
    :harmony(_, _) => @divides(word, word.size) and @keeps_bans(word, word.size)
    :sequence(_) => @is_pronounceable(word)
    :spelling(_) => @is_pronounceable(word) and @sequences.allows(word)
  }
}

pub spec fn Grammar.is_breakdown(self, syllables: [List<Sound>], word: [Sound]) -> Bool {
  syllables.flat_map(syllable => syllable) == word and every syllable in syllables {
    any shape in @shapes { shape.is_filled_by(syllable) }
  }
}

// Whether no breakdown of the word has fewer syllables than this.
pub spec fn Grammar.has_fewest(self, count: Int, word: [Sound]) -> Bool {
  every other: List<List<Sound>> {
    if @is_breakdown(other, word) { count <= other.size }
  }
}

// Whether no breakdown into `count` syllables ends better than with these.
pub spec fn Grammar.has_longest_ends(self, ends: [List<Sound>], count: Int, word: [Sound]) -> Bool {
  ends.size <= count and every other: List<List<Sound>> {
    if @is_breakdown(other, word) and other.size == count {
      ends_no_shorter(ends, other[count - ends.size..])
    }
  }
}

// Whether `cut` has the longer syllable at the last place where the two differ, if they do.
pub spec fn ends_no_shorter(cut: [List<Sound>], other: [List<Sound>]) -> Bool {
  cut.size == other.size and every at, syllable in cut {
    if cut[at + 1..] == other[at + 1..] { syllable.size >= other[at].size }
  }
}

pub spec fn Shape.is_filled_by(self, syllable: [Sound]) -> Bool {
  syllable.size == @slots.size and every at, slot in @slots { slot.has(syllable[at]) }
}
