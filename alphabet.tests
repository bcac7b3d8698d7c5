import ./test/shorthand { list }

pub fn alphabet_of(spellings: Str) -> Alphabet {
  Alphabet { spellings: list(spellings), separator: '\'' }
}

test "a separator goes only where two sounds would be read as one" {
  letters = alphabet_of("s h sh a")
  expect letters.spell([2, 3]) == "sha" and letters.read("sha") == [2, 3]
  expect letters.spell([0, 1, 3]) == "s'ha" and letters.read("s'ha") == [0, 1, 3]
  expect letters.spell([0, 2, 1]) == "sshh"
}

test "a longer sound may span three shorter ones, or end inside one" {
  expect alphabet_of("t s h tsh").spell([0, 1, 2]) == "t'sh"
  expect alphabet_of("t s h tsh").spell([0, 1, 0]) == "tst"
  expect alphabet_of("n ng gw").spell([0, 2]) == "n'gw"
}

test "a separator further on makes an earlier one needless" {
  expect alphabet_of("t s h sh tsh").spell([0, 1, 2]) == "ts'h"
}

test "a sound may have any script, and combining marks" {
  letters = alphabet_of("ŋ a a\u{303} ʃ")
  expect letters.read("ŋa\u{303}ʃa") == [0, 2, 3, 1]
}

test "a text's head is the most of it that could finish an earlier sound" {
  letters = alphabet_of("t s h ts tsh a")
  expect letters.head("sha") == "sh" and letters.head("sa") == "s" and letters.head("tsh") == ""
}

test "a separator that isn't needed is refused" {
  letters = alphabet_of("s h sh a")
  expect letters.read("'sa") fails Unreadable { at: 0 }
  expect letters.read("s'a") fails Unreadable { at: 1 }
  expect letters.read("s''h") fails Unreadable { at: 1 }
  expect letters.read("as'") fails Unreadable { at: 2 }
  expect letters.read("sax") fails Unreadable { at: 2 }
}

test "every short word reads back, in every alphabet of sounds that overlap" {
  pool = ["a", "b", "aa", "ab", "ba", "aba", "bab"]
  for chosen in 1..1 << pool.size {
    var spellings = List<Text>()
    for at, spelling in pool {
      if (chosen >> at) % 2 == 1 { spellings.push(spelling) }
    }

    letters = Alphabet { spellings, separator: '\'' }
    base = spellings.size
    for digits in 0..base.pow(4) {
      word = List.filled_by(4, at => Sound(digits / base.pow(at) % base))
      expect letters.read(letters.spell(word)) == word
    }
  }
}
