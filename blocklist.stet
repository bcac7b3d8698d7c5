// Finds the entries of a list in a word. Here a word is a list of symbols, which are its sounds for
// forbidden sequences, and the bytes of its letters for blocked spellings. A whole word is
// searched by `first_match`, and the compiler follows one as it grows, from `start` by `after`.

part proofs/blocklist

// Where in a word an entry applies. It's never about a syllable.
pub table Place | needs_start: Bool | needs_end: Bool {
  anywhere      | false             | false
  start         | true              | false
  end           | false             | true
  whole         | true              | true
}

// Each slot holds the symbols that match it.
pub data Entry<Symbol: Plain + Equal> { slots: List<List<Symbol>>, place: Place }
  where slots.size > 0

// The entry at position `entry` matches the symbols from `at` on.
pub data Match { entry: Size, at: Size }

// Stands for the first slots of some entries, of which `slot` is the last.
data Node<Symbol: Plain + Equal> {
  // Only proofs read this, but a Language that held a ProofOnly couldn't be released in a constant.
  parent: Size,
  slot: List<Symbol> = [],
  children: List<Size> = [],
  // Whether an entry ends here that blocks any word, and one that only blocks a word that ends too.
  blocks: Bool = false,
  blocks_end: Bool = false,
}

// The entries that have to begin the word have a root of their own.
const anywhere_root = 0
const start_root = 1

// The nodes are a trie, so entries that begin alike are followed as one. A node is open when the
// last symbols match its slots. The anywhere_root always is, and isn't listed among them.
pub type Blocklist<Symbol: Plain + Equal> {
  pub readonly entries: List<Entry<Symbol>>,
  nodes: List<Node<Symbol>>,
}
  claim is_trie_of(@nodes, @entries)

pub fn Blocklist.new() -> Blocklist<Symbol> {
  claim result.entries.size == 0

  root = Node<Symbol> { parent: 0 }
  Blocklist { entries: [], nodes: [root, root] }
}

pub fn Blocklist.add(edit self, take entry: Entry<Symbol>) {
  claim @entries == old @entries + [old entry]

  var node: Size = if entry.place.needs_start { start_root } else { anywhere_root }
  for done, slot in entry.slots {
    invariant are_linked(@nodes)
      and keeps_links(old @nodes, @nodes)
      and keeps_marks(old @nodes, @nodes)

    // The slots so far lead from the entry's root to `node`.
    invariant node < @nodes.size and is_path(@nodes, node, entry, done)

    spec before = @nodes
    node = child_for(edit @nodes, node, slot)
    proof path_is_kept(before, @nodes, @nodes[node].parent, entry, done)
  }

  if entry.place.needs_end { @nodes[node].blocks_end = true } else { @nodes[node].blocks = true }
  proof one_more_entry(old @nodes, @nodes, @entries, entry, node)
  @entries.push(entry)
}

fn child_for<Symbol: Plain + Equal>(
  edit nodes: List<Node<Symbol>>,
  parent: Size,
  slot: [Symbol],
) -> Size {
  proved require are_linked(nodes) and parent < nodes.size
  claim are_linked(nodes) and keeps_links(old nodes, nodes) and keeps_marks(old nodes, nodes)
  claim 2 <= result < nodes.size and nodes[result].parent == parent and nodes[result].slot == slot

  if nodes[parent].children.first_where(child => nodes[child].slot == slot) is some(child) {
    return child
  }

  added = nodes.size
  nodes.push(Node { parent, slot })
  nodes[parent].children.push(added)
  added
}

// Returns the nodes that are open before a word's first symbol.
pub fn Blocklist.start(self) -> List<Size> {
  claim result == @first_open() and @are_nodes(result)

  if @entries.any(entry => entry.place.needs_start) { [start_root] } else { [] }
}

// Returns the nodes that are open after more symbols, or none if they complete an entry that blocks
// the word however it goes on.
pub fn Blocklist.after(self, open: [Size], symbols: [Symbol]) -> List<Size>? {
  proved require @are_nodes(open)
  claim if result is some(next) {
    @are_nodes(next) and @passes(open, symbols, next)
  } else {
    @stops(open, symbols)
  }

  var now = copy open
  for done, symbol in symbols {
    // An entry may end inside a sound, so every symbol is checked and not just the last.
    invariant @are_open(now, open, symbols, done) and not @hits(open, symbols, done)

    now = @step(now, symbol)
    prove @are_open(now, open, symbols, done + 1)
    if now.any(node => @nodes[node].blocks) { return none }
  }

  now
}

// The result is in the trie's breadth-first order, so the same nodes always make the same list.
fn Blocklist.step(self, open: [Size], symbol: Symbol) -> List<Size> {
  proved require @are_nodes(open)
  claim @are_nodes(result)
  claim every node in 1..@nodes.size { result.has(node) == @follows(open, symbol, node) }

  var next = List<Size>()
  @add_children(edit next, anywhere_root, symbol)
  for parent in open { @add_children(edit next, parent, symbol) }
  next
}

fn Blocklist.add_children(self, edit next: List<Size>, parent: Size, symbol: Symbol) {
  proved require parent < @nodes.size and @are_nodes(next)
  claim @are_nodes(next)
  claim every node in 1..@nodes.size {
    next.has(node)
      == ((old next).has(node)
        or (node >= 2 and @nodes[node].parent == parent and @nodes[node].slot.has(symbol)))
  }

  for done, child in @nodes[parent].children {
    invariant every node in 1..@nodes.size {
      next.has(node)
        == ((old next).has(node)
          or (@nodes[parent].children[..done].has(node) and @nodes[node].slot.has(symbol)))
    }

    if @nodes[child].slot.has(symbol) { next.push(child) }
  }
}

// Whether a word is blocked if it ends with these nodes open.
pub fn Blocklist.blocks_end(self, open: [Size]) -> Bool {
  proved require @are_nodes(open)
  claim result == @stops_end(open)

  open.any(node => @nodes[node].blocks_end)
}

// Returns the match that begins first. A tie goes to the entry that was added first.
pub fn Blocklist.first_match(self, word: [Symbol]) -> Match? {
  claim (result is none) == @allows(word)
  claim if result is some(found) { @is_first(found, word) }

  for at in 0..word.size {
    if @entries.find_where(entry => entry.matches(word, at)) is some(entry) {
      return Match { entry, at }
    }
  }

  none
}

fn Entry.matches(self, word: [Symbol], at: Size) -> Bool {
  claim result == @is_at(word, at)

  left = word.size - at
  @slots.size <= left
    and (at == 0 or not @place.needs_start)
    and (@slots.size == left or not @place.needs_end)
    and every index, slot in @slots { slot.has(word[at + index]) }
}

pub spec fn Blocklist.allows(self, word: [Symbol]) -> Bool {
  every entry in @entries {
    every at in 0..word.size { not entry.is_at(word, at) }
  }
}

// Whether it's a real match, and no other begins earlier, or there with an earlier entry.
pub spec fn Blocklist.is_first(self, found: Match, word: [Symbol]) -> Bool {
  found.entry < @entries.size
    and @entries[found.entry].is_at(word, found.at)
    and every index, entry in @entries {
      every at in 0..word.size {
        if entry.is_at(word, at) { found.at < at or (found.at == at and found.entry <= index) }
      }
    }
}

// Whether the entry matches the symbols from `at` on, and that's in its place.
pub spec fn Entry.is_at(self, word: [Symbol], at: Int) -> Bool {
  0 <= at <= word.size - @slots.size
    and (at == 0 or not @place.needs_start)
    and (at + @slots.size == word.size or not @place.needs_end)
    and every index, slot in @slots { slot.has(word[at + index]) }
}
