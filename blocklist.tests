// Each word of `slots` has the letters that match one slot.
fn entry(slots: Str, place: Place = :anywhere) -> Entry<u8> {
  Entry { slots: slots.words().map(slot => copy slot.bytes), place }
}

fn list_of(entries: [Entry<u8>]) -> Blocklist<u8> {
  var list = Blocklist<u8>()
  for each_entry in entries { list.add(each_entry) }
  list
}

fn found_at(place: Place, word: Str) -> Size? {
  list_of([entry("t ao", place)]).first_match(word)?.at
}

test found_at {
  :anywhere, "katoka" => 2
  :anywhere, "kat"    => none
  :anywhere, ""       => none
  :start, "tata"      => 0
  :start, "kata"      => none
  :end, "tata"        => 2
  :end, "taka"        => none
  :whole, "to"        => 0
  :whole, "tata"      => none
}

test "the match that begins first wins, though another is listed first or ends first" {
  list = list_of([entry("b"), entry("a b c")])
  expect list.first_match("abc") == Match { entry: 1, at: 0 }
}

test "a tie goes to the entry that's listed first" {
  list = list_of([entry("x"), entry("a b c"), entry("a"), entry("a b c")])
  expect list.first_match("cabc") == Match { entry: 1, at: 1 }
}

// Follows the word in pieces of `piece_size` symbols.
fn is_followed_to_end(list: Blocklist<u8>, word: [u8], piece_size: Int) -> Bool {
  var open = list.start()
  for piece in word.chunks(piece_size) { open = list.after(open, piece) else return false }
  not list.blocks_end(open)
}

type Three = u8 where it <= 2
type Slot = List<Three> where it.size <= 2
type Slots = List<Slot> where 1 <= it.size <= 4
type Entries = List<(Slots, Place)> where it.size <= 5

test "following a word blocks it just when searching it finds a match" (entries: Entries) {
  list = list_of(entries.map(((slots, place)) => Entry {
    slots: slots.map(slot => slot.map(symbol => u8(symbol))),
    place,
  }))

  for length in 0..=5 {
    for digits in 0..3.pow(length) {
      word = List.filled_by(length, at => u8(digits / 3.pow(at) % 3))
      expect is_followed_to_end(list, word, 1 + digits % 3) == (list.first_match(word) is none)
    }
  }
}

test "entries that begin alike share their open nodes" {
  list = list_of([entry("a b c"), entry("a b d"), entry("a b", :end), entry("a b c")])
  expect list.after(list.start(), "ab")?.size == 1
  expect list.after(list.start(), "abx") == list.start()
}
