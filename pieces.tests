import ./alphabet { alphabet_of }

// The pieces that start at the letter, in the language's own case.
fn starting(spellings: Str, typed: Str, at: Size) -> Text {
  letters = alphabet_of(spellings)
  pieces = Pieces(letters, typed)
  pieces.starting[at].map(piece => pieces.text(piece)).join(" ")
}

test starting {
  "s H sh a", "ASHA", 1  => "s sh"
  "s H sh a", "AS'HA", 1 => "s s'"
  "s H sh a", "AS'HA", 2 => ""
  "q Q a", "Q'", 0       => "q q' Q Q'"
  "k kw", "\u{212a}", 0  => "k"
}

test "a piece only goes before a text if its separator is right there" {
  letters = alphabet_of("s h sh a")
  pieces = Pieces(letters, "S'")
  [plain, separated] = pieces.starting[0] else panic("s matches with and without the separator")
  expect pieces.head_before(plain, "h") is none and pieces.head_before(separated, "h") is not none
  expect pieces.head_before(plain, "") is not none and pieces.head_before(separated, "") is none
}
