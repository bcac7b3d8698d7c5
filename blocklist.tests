// Each word of `slots` has the letters that match one slot.
fn entry(slots: Str, place: Place = :anywhere) -> Entry<u8> {
  Entry { slots: slots.words().map(slot => copy slot.bytes), place }
}

fn list_of(entries: [Entry<u8>]) -> Blocklist<u8> {
  var list = Blocklist<u8>()
  for each_entry in entries { list.add(each_entry) }
  list
}

fn found_at(place: Place, word: Str) -> Size? {
  list_of([entry("t ao", place)]).first_match(word)?.at
}

test found_at {
  :anywhere, "katoka" => 2
  :anywhere, "kat"    => none
  :anywhere, ""       => none
  :start, "tata"      => 0
  :start, "kata"      => none
  :end, "tata"        => 2
  :end, "taka"        => none
  :whole, "to"        => 0
  :whole, "tata"      => none
}

test "the match that begins first wins, though another is listed first or ends first" {
  list = list_of([entry("b"), entry("a b c")])
  expect list.first_match("abc") == Match { entry: 1, at: 0 }
}

test "a tie goes to the entry that's listed first" {
  list = list_of([entry("x"), entry("a b c"), entry("a"), entry("a b c")])
  expect list.first_match("cabc") == Match { entry: 1, at: 1 }
}
