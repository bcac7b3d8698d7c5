import ./automaton { State }
import ./tests/helpers { nat }

// Accepts the words of 0s and 1s that never have two 1s in a row.
fn without_double_ones() -> Automaton {
  Automaton {
    sound_count: 2,
    states: [
      State { is_final: true, next: [0, 1] },
      State { is_final: true, next: [0, 2] },
      State { is_final: false, next: [2, 2] },
    ],
  }
}

test "shorter words come first, and then alphabetical order" {
  numbering = Numbering.new(without_double_ones(), 3)
  words: List<List<Sound>> = [
    [0],
    [1],
    [0, 0],
    [0, 1],
    [1, 0],
    [0, 0, 0],
    [0, 0, 1],
    [0, 1, 0],
    [1, 0, 0],
    [1, 0, 1],
  ]

  expect numbering.count() == nat(10)
  for number, word in words {
    expect numbering.word(nat(u64(number))) == word
    expect numbering.number(word) == nat(u64(number))
  }

  expect numbering.word(nat(10)) is none
}

test "a word that's empty, too long or not accepted has no number" {
  numbering = Numbering.new(without_double_ones(), 3)
  expect numbering.number([]) is none
  expect numbering.number([0, 0, 0, 0]) is none
  expect numbering.number([0, 1, 1]) is none
}

test "a limit of 0 leaves no words" {
  numbering = Numbering.new(without_double_ones(), 0)
  expect numbering.count() == nat(0) and numbering.word(nat(0)) is none
}

// There are F(n + 2) such words of n sounds, so up to 100 there are F(104) - 3.
test "counts go beyond 64 bits" {
  numbering = Numbering.new(without_double_ones(), 100)
  expect "{numbering.count()}" == "2427893228399975082450"

  last = numbering.count().checked_sub(nat(1)) else panic("there are words")
  word = List.filled_by(100, at => Size((at + 1) % 2))
  expect numbering.word(last) == word and numbering.number(word) == last
}
