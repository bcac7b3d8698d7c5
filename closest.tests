import ./alphabet { alphabet_of }

fn respelled(spellings: Str, typed: Str) -> Text {
  letters = alphabet_of(spellings)
  spelling(Pieces(letters, typed))
}

test "a letter takes the case of the sound that it's in" {
  expect respelled("t Th a", "THATA") == "Thata"
  expect respelled("t Th a", "thata") == "Thata"
}

test "only a spelling that has its separators in the right places is chosen" {
  expect respelled("m n ng gh H a o", "NGHA") == "ngHa"
  expect respelled("m n ng gh H a o", "manghom") == "mangHom"
  expect respelled("m n ng gh H a o", "MAN'GHOM") == "man'ghom"
  expect respelled("S H s h sh a", "AS'HA") == "as'ha"
  expect respelled("s Hx sh a", "SHXA") == "sHxa"
}

test "the fewest sounds are changed, then the fewest letters, and then the first listed wins" {
  expect respelled("q Q a", "qAQA") == "qaQa"
  expect respelled("s H sh a", "AsHa") == "asHa"
  expect respelled("t l H tlh a", "TLHA") == "tlha"
  expect respelled("ts tS a", "TSa") == "tSa"
  expect respelled("Sh sH a", "sha") == "Sha" and respelled("sH Sh a", "sha") == "sHa"
}

test "a text that's no spelling is respelled as far as it can be read" {
  expect respelled("t Th a", "thaXa").starts_with("ThaX")
  expect respelled("s H sh a", "AS'HA").starts_with("as'H")
  expect respelled("q Q", "") == ""
}

test "a long sound doesn't make the search try every case of the letters that it could cover" {
  expect respelled("q Q a x{"q".repeat(60)}", "A{"qQ".repeat(100)}") == "a{"qQ".repeat(100)}"
}
