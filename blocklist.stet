// Finds the entries of a list in a word. Here a word is a list of symbols, which are its sounds for
// forbidden sequences, and the bytes of its letters for blocked spellings.

// Where in a word an entry applies. It's never about a syllable.
pub table Place | needs_start: Bool | needs_end: Bool {
  anywhere      | false             | false
  start         | true              | false
  end           | false             | true
  whole         | true              | true
}

// Each slot holds the symbols that match it.
pub data Entry<Symbol: Plain + Equal> { slots: List<List<Symbol>>, place: Place }
  where slots.size > 0

// The entry at position `entry` matches the symbols from `at` on.
pub data Match { entry: Size, at: Size }

pub type Blocklist<Symbol: Plain + Equal> { pub readonly entries: List<Entry<Symbol>> }

pub fn Blocklist.new() -> Blocklist<Symbol> { Blocklist { entries: [] } }

pub fn Blocklist.add(edit self, take entry: Entry<Symbol>) {
  claim @entries == old @entries + [old entry]

  @entries.push(entry)
}

// Returns the match that begins first. A tie goes to the entry that was added first.
pub fn Blocklist.first_match(self, word: [Symbol]) -> Match? {
  claim (result is none) == @allows(word)
  claim if result is some(found) { @is_first(found, word) }

  for at in 0..word.size {
    if @entries.find_where(entry => entry.matches(word, at)) is some(entry) {
      return Match { entry, at }
    }
  }

  none
}

fn Entry.matches(self, word: [Symbol], at: Size) -> Bool {
  claim result == @is_at(word, at)

  left = word.size - at
  @slots.size <= left
    and (at == 0 or not @place.needs_start)
    and (@slots.size == left or not @place.needs_end)
    and every index, slot in @slots { slot.has(word[at + index]) }
}

pub spec fn Blocklist.allows(self, word: [Symbol]) -> Bool {
  every entry in @entries {
    every at in 0..word.size { not entry.is_at(word, at) }
  }
}

// Whether it's a real match, and no other begins earlier, or there with an earlier entry.
pub spec fn Blocklist.is_first(self, found: Match, word: [Symbol]) -> Bool {
  found.entry < @entries.size
    and @entries[found.entry].is_at(word, found.at)
    and every index, entry in @entries {
      every at in 0..word.size {
        if entry.is_at(word, at) { found.at < at or (found.at == at and found.entry <= index) }
      }
    }
}

// Whether the entry matches the symbols from `at` on, and that's in its place.
pub spec fn Entry.is_at(self, word: [Symbol], at: Int) -> Bool {
  0 <= at <= word.size - @slots.size
    and (at == 0 or not @place.needs_start)
    and (at + @slots.size == word.size or not @place.needs_end)
    and every index, slot in @slots { slot.has(word[at + index]) }
}
