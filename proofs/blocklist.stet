// Shows that following a word through the trie blocks it just when an entry matches.
part of blocklist

// How the trie holds the entries.

spec fn are_linked<Symbol: Plain + Equal>(nodes: [Node<Symbol>]) -> Bool {
  nodes.size >= 2
    and (every parent, node in nodes {
      every child in node.children { 2 <= child < nodes.size and nodes[child].parent == parent }
    })
    and every child in 2..nodes.size {
      nodes[child].parent < nodes.size and nodes[nodes[child].parent].children.has(child)
    }
}

// Whether the entry's first `count` slots lead from its root to this node.
spec fn is_path<Symbol: Plain + Equal>(
  nodes: [Node<Symbol>],
  node: Int,
  entry: Entry<Symbol>,
  count: Int,
) -> Bool {
  decreases max(count, 0)

  if count <= 0 {
    return node == if entry.place.needs_start { start_root } else { anywhere_root }
  }

  2 <= node < nodes.size
    and count <= entry.slots.size
    and nodes[node].slot == entry.slots[count - 1]
    and is_path(nodes, nodes[node].parent, entry, count - 1)
}

spec fn is_marked<Symbol: Plain + Equal>(nodes: [Node<Symbol>], node: Int, at_end: Bool) -> Bool {
  0 <= node < nodes.size and if at_end { nodes[node].blocks_end } else { nodes[node].blocks }
}

spec fn is_listed<Symbol: Plain + Equal>(
  nodes: [Node<Symbol>],
  entries: [Entry<Symbol>],
  node: Int,
  at_end: Bool,
) -> Bool {
  any entry in entries {
    entry.place.needs_end == at_end and is_path(nodes, node, entry, entry.slots.size)
  }
}

spec fn is_held<Symbol: Plain + Equal>(nodes: [Node<Symbol>], entry: Entry<Symbol>) -> Bool {
  any node in 0..nodes.size {
    is_marked(nodes, node, entry.place.needs_end) and is_path(nodes, node, entry, entry.slots.size)
  }
}

spec fn is_trie_of<Symbol: Plain + Equal>(nodes: [Node<Symbol>], entries: [Entry<Symbol>]) -> Bool {
  opaque

  are_linked(nodes)
    and (every entry in entries { is_held(nodes, entry) })
    and every node in 0..nodes.size {
      (if nodes[node].blocks { is_listed(nodes, entries, node, false) })
        and (if nodes[node].blocks_end { is_listed(nodes, entries, node, true) })
    }
}

spec fn keeps_links<Symbol: Plain + Equal>(before: [Node<Symbol>], after: [Node<Symbol>]) -> Bool {
  before.size <= after.size and every at, node in before {
    after[at].parent == node.parent and after[at].slot == node.slot
  }
}

spec fn keeps_marks<Symbol: Plain + Equal>(before: [Node<Symbol>], after: [Node<Symbol>]) -> Bool {
  every at, node in after {
    node.blocks == is_marked(before, at, false) and node.blocks_end == is_marked(before, at, true)
  }
}

proof fn path_is_kept<Symbol: Plain + Equal>(
  before: [Node<Symbol>],
  after: [Node<Symbol>],
  node: Int,
  entry: Entry<Symbol>,
  count: Int,
) {
  require keeps_links(before, after)
  claim if is_path(before, node, entry, count) { is_path(after, node, entry, count) }
  decreases max(count, 0)

  if count > 0 and 0 <= node < before.size {
    path_is_kept(before, after, before[node].parent, entry, count - 1)
  }
}

proof fn one_more_entry<Symbol: Plain + Equal>(
  before: [Node<Symbol>],
  after: [Node<Symbol>],
  entries: [Entry<Symbol>],
  entry: Entry<Symbol>,
  last: Int,
) {
  require is_trie_of(before, entries) and are_linked(after) and keeps_links(before, after)
  require is_path(after, last, entry, entry.slots.size)
  require every at, node in after {
    node.blocks == (is_marked(before, at, false) or (at == last and not entry.place.needs_end))
      and node.blocks_end == (is_marked(before, at, true) or (at == last and entry.place.needs_end))
  }

  claim is_trie_of(after, entries + [entry])

  prove every earlier in entries {
    every node in 0..before.size {
      if is_path(before, node, earlier, earlier.slots.size) {
        is_path(after, node, earlier, earlier.slots.size)
      }
    }
  } by {
    path_is_kept(before, after, node, earlier, earlier.slots.size)
  }
}

// What the code does, in terms of open nodes alone.

pub spec fn Blocklist.are_nodes(self, open: [Size]) -> Bool {
  every node in open { 1 <= node < @nodes.size }
}

pub spec fn Blocklist.first_open(self) -> [Size] {
  if any entry in @entries { entry.place.needs_start } { [start_root] } else { [] }
}

// Whether the node is open after the symbols before `end`, if those in `open` were at first.
spec fn Blocklist.opens(self, open: [Size], symbols: [Symbol], end: Int, node: Size) -> Bool {
  decreases max(end, 0)

  if node == anywhere_root { return true }
  if end <= 0 { return open.has(node) }
  2 <= node < @nodes.size
    and end <= symbols.size
    and @nodes[node].slot.has(symbols[end - 1])
    and @opens(open, symbols, end - 1, @nodes[node].parent)
}

spec fn Blocklist.follows(self, open: [Size], symbol: Symbol, node: Int) -> Bool {
  2 <= node < @nodes.size
    and @nodes[node].slot.has(symbol)
    and (@nodes[node].parent == anywhere_root or open.has(@nodes[node].parent))
}

spec fn Blocklist.are_open(self, now: [Size], open: [Size], symbols: [Symbol], end: Int) -> Bool {
  @are_nodes(now)
    and every node in 1..@nodes.size { now.has(node) == @opens(open, symbols, end, node) }
}

spec fn Blocklist.hits_at(self, open: [Size], symbols: [Symbol], end: Int) -> Bool {
  any node in 1..@nodes.size { @nodes[node].blocks and @opens(open, symbols, end, node) }
}

spec fn Blocklist.hits(self, open: [Size], symbols: [Symbol], end: Int) -> Bool {
  any count in 1..end + 1 { @hits_at(open, symbols, count) }
}

pub spec fn Blocklist.passes(self, open: [Size], symbols: [Symbol], next: [Size]) -> Bool {
  opaque

  @are_open(next, open, symbols, symbols.size) and not @hits(open, symbols, symbols.size)
}

pub spec fn Blocklist.stops(self, open: [Size], symbols: [Symbol]) -> Bool {
  opaque

  @hits(open, symbols, symbols.size)
}

pub spec fn Blocklist.stops_end(self, open: [Size]) -> Bool {
  any node in open { is_marked(@nodes, node, true) }
}

// What open nodes mean, for the symbols of a word before `end`.

pub spec fn Blocklist.tracks(self, open: [Size], word: [Symbol], end: Int) -> Bool {
  opaque

  @are_open(open, @first_open(), word, end) and not @hits(@first_open(), word, end)
}

// Whether the entry's first `count` slots match the symbols just before `end`.
spec fn Entry.reaches(self, count: Int, word: [Symbol], end: Int) -> Bool {
  0 <= count <= @slots.size
    and count <= end <= word.size
    and (end == count or not @place.needs_start)
    and every index in 0..count { @slots[index].has(word[end - count + index]) }
}

proof fn Blocklist.path_opens(
  self,
  node: Size,
  entry: Entry<Symbol>,
  count: Int,
  word: [Symbol],
  end: Int,
) {
  require @entries.has(entry) and is_path(@nodes, node, entry, count)
  require count >= 0 and 0 <= end <= word.size
  claim @opens(@first_open(), word, end, node) == entry.reaches(count, word, end)
  decreases count

  if count > 0 and end > 0 {
    @path_opens(@nodes[node].parent, entry, count - 1, word, end - 1)
  }
}

// A marked node is open just when an entry of that kind has matched.
proof fn Blocklist.marks_are_matches(self, word: [Symbol], end: Int, at_end: Bool) {
  require 0 <= end <= word.size
  claim (any node in 1..@nodes.size {
    is_marked(@nodes, node, at_end) and @opens(@first_open(), word, end, node)
  })
    == any entry in @entries {
      entry.place.needs_end == at_end and entry.reaches(entry.slots.size, word, end)
    }

  prove every entry in @entries {
    every node in 0..@nodes.size {
      if is_path(@nodes, node, entry, entry.slots.size) {
        node >= 2
          and @opens(@first_open(), word, end, node) == entry.reaches(entry.slots.size, word, end)
      }
    }
  } by {
    if is_path(@nodes, node, entry, entry.slots.size) {
      @path_opens(node, entry, entry.slots.size, word, end)
    }
  }
}

proof fn Blocklist.hit_is_match(self, word: [Symbol], end: Int) {
  require 0 <= end <= word.size and @hits_at(@first_open(), word, end)
  claim not @allows(word)

  @marks_are_matches(word, end, false)
  prove every entry in @entries {
    if not entry.place.needs_end and entry.reaches(entry.slots.size, word, end) {
      entry.is_at(word, end - entry.slots.size)
    }
  }
}

pub proof fn Blocklist.step_tracks(
  self,
  open: [Size],
  word: [Symbol],
  end: Int,
  more: [Symbol],
  next: [Size],
) {
  require 0 <= end <= word.size - more.size and word[end..end + more.size] == more
  require @tracks(open, word, end)
  claim if @passes(open, more, next) { @tracks(next, word, end + more.size) }
  claim if @stops(open, more) { not @allows(word) }

  prove every count in 0..more.size + 1 {
    every node in 1..@nodes.size {
      @opens(open, more, count, node) == @opens(@first_open(), word, end + count, node)
    }
  }

  prove every count in 1..more.size + 1 {
    if @hits_at(open, more, count) { not @allows(word) }
  } by {
    if @hits_at(open, more, count) { @hit_is_match(word, end + count) }
  }
}

pub proof fn Blocklist.end_decides(self, open: [Size], word: [Symbol]) {
  require @tracks(open, word, word.size)
  claim @allows(word) == not @stops_end(open)

  @marks_are_matches(word, word.size, true)
  prove every entry in @entries {
    every at in 0..word.size {
      entry.is_at(word, at)
        == (entry.place.needs_end
          and at + entry.slots.size == word.size
          and entry.reaches(entry.slots.size, word, word.size))
    }
  } by {
    if entry.is_at(word, at) { @marks_are_matches(word, at + entry.slots.size, false) }
  }

  prove every entry in @entries {
    if entry.place.needs_end and entry.reaches(entry.slots.size, word, word.size) {
      entry.is_at(word, word.size - entry.slots.size)
    }
  }
}
