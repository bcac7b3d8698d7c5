import ./alphabet { alphabet_of }
import ./automaton { State }

// Here the only rule is that a word may not end with the first sound.
fn found(spellings: Str, typed: Str) -> Candidates {
  alphabet = alphabet_of(spellings)
  sound_count = alphabet.spellings.size
  next = List.filled_by(sound_count, sound => Size(min(sound, 1)))
  states: List<State> = [State { is_final: false, next }, State { is_final: true, next }]
  find(Pieces(alphabet, typed), Automaton { sound_count, states })
}

test found {
  "σ ς ο", "ΟΣ"             => :one("ος")
  "σ ς ο", "ΟΣΟΣ"           => :several("ο")
  "σ ο", "ΟΣ"               => :no_word
  "σ ο", "ΟX"               => :no_word
  "x s H sh a", "ASHA"      => :several("a")
  "x s H sh a", "AS'HA"     => :no_word
  "x n ng gh H a", "ANGHA"  => :one("angHa")
  "x n ng gh H a", "AN'GHA" => :one("an'gha")
  "x n ng gq gQ", "N'GQ"    => :several("n'")
}

test "a separator, or the lack of one, settles the case of a later sound" {
  expect found("x s h H sh a", "AS'HA") == :one("as'ha")
  expect found("x t s h H tsh a", "AT'SHA") == :one("at'sha")
  expect found("sh s h H", "SH") == :one("sH")
}

test "neither many candidates nor a long sound makes the search try every case" {
  expect found("x{"q".repeat(60)} q Q a", "A{"qQ".repeat(100)}") == :several("a")
}
