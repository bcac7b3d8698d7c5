// Says which words are legal, and finds the rule that an illegal one breaks. Here a word is a list
// of sounds, and has no spelling.

// A sound's position in the alphabet.
pub type Sound = Size

// Each slot holds the sounds that may fill it.
pub data Shape { slots: List<Set<Sound>> } where slots.size > 0

// No sound of `first` may come just before a sound of `second`.
pub data Ban { first: Set<Sound>, second: Set<Sound> }

// One of the groups has to allow all of a word's sounds.
pub data Harmony { groups: List<Set<Sound>> } where groups.size > 0

pub data Grammar { shapes: List<Shape>, bans: List<Ban>, harmonies: List<Harmony> }

// `at` is the position of a sound in the word, and `rule` of a rule in the grammar.
pub type Breach =
  | empty
  // The sounds before `at` are the longest run of whole syllables that the word starts with.
  | shape(at: Size)
  // The sound at `at` may not follow the one before it.
  | ban(rule: Size, at: Size)
  // The sound at `at` is the first that leaves the word with no group.
  | harmony(rule: Size, at: Size)

// A group allows its own sounds, and the neutral ones that are in no group.
pub fn Harmony.allows(self, group: Size, sound: Sound) -> Bool {
  require group < @groups.size

  @groups[group].has(sound) or not @groups.any(other => other.has(sound))
}

// Returns the first rule that the word breaks, or none if it's legal.
pub fn Grammar.breach(self, word: [Sound]) -> Breach? {
  if word.is_empty() { return :empty }

  divided = @longest_divisible(word)
  if divided < word.size { return :shape(at: divided) }

  for at in 1..word.size {
    for rule, ban in @bans {
      if ban.first.has(word[at - 1]) and ban.second.has(word[at]) { return :ban(rule, at) }
    }
  }

  for rule, harmony in @harmonies {
    at = harmony.longest_agreeing(word)
    if at < word.size { return :harmony(rule, at) }
  }

  none
}

// Returns the size of the longest start of the word that one group allows.
fn Harmony.longest_agreeing(self, word: [Sound]) -> Size {
  var longest: Size = 0
  for group in 0..@groups.size {
    longest = max(longest, word.find_where(sound => not @allows(group, sound)) else word.size)
  }

  longest
}

// The best way to divide some sounds: how many syllables it has, and where the last one starts.
data Division { syllables: Size, last_start: Size }

// Returns the best division of each start of the word, by its size.
fn Grammar.divisions(self, word: [Sound]) -> List<Division?> {
  var best: List<Division?> = [Division { syllables: 0, last_start: 0 }]
  for end in 1..word.size + 1 { best.push(@best_division(word[..end], best)) }

  best
}

// The fewest syllables win, and then the longest last one, which gives "pa.ta" and not "pat.a".
fn Grammar.best_division(self, word: [Sound], shorter: [Division?]) -> Division? {
  require shorter.size == word.size

  var best: Division? = none
  for shape in @shapes {
    start = Size.of(word.size - shape.slots.size) else continue
    before = shorter[start] else continue
    if not shape.fits(word[start..]) { continue }

    syllables = before.syllables + 1
    if best is some(other) and (other.syllables, other.last_start) <= (syllables, start) {
      continue
    }

    best = Division { syllables, last_start: start }
  }

  best
}

fn Shape.fits(self, sounds: [Sound]) -> Bool {
  sounds.size == @slots.size and every at, slot in @slots { slot.has(sounds[at]) }
}

fn Grammar.longest_divisible(self, word: [Sound]) -> Size {
  @divisions(word).find_last_where(division => division is not none)
    else panic("no sounds at all divide into no syllables")
}

// Cuts a word into syllables, or returns none if the shapes give no way to.
pub fn Grammar.syllables(self, word: [Sound]) -> List<List<Sound>>? {
  divisions = @divisions(word)
  var syllables = List<List<Sound>>(), end = word.size
  while end > 0 {
    start = (try divisions[end]).last_start
    syllables.push(copy word[start..end])
    end = start
  }

  syllables.reverse()
  syllables
}
