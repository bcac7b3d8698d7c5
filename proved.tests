// The claims about recompiling say nothing of a call that fails, so these show that calls succeed.
import ./speakable { SoundClass }

fn sample() -> Definition {
  Definition {
    classes: [
      SoundClass { name: 'C', sounds: ["t", "p"] },
      SoundClass { name: 'V', sounds: ["a"] },
    ],
    shapes: ["CV(C)"],
    max_sounds: 4,
  }
}

test "a higher limit keeps a number's word, and a lower one may not" {
  expect keeps_its_word(sample(), 9, Nat.from_u64(each(0, 9)))
  expect not keeps_its_word(sample(), 3, Nat.from_u64(9))
}

test "rewording the shapes keeps a word's number, and changing them may not" {
  expect keeps_its_number(sample(), Definition { ..sample(), shapes: ["CVC", "CV"] }, "tapa")
  expect not keeps_its_number(sample(), Definition { ..sample(), shapes: ["CV"] }, "tapa")
}

test "a blocked spelling takes away the words that show it, and leaves the others" {
  blocked: List<Spelling> = [Spelling { text: "ta", place: :start }]
  expect code_for(Definition { ..sample(), blocked_spellings: blocked }, Nat.zero()) == "pa"
  expect is_still_a_word(sample(), blocked, "pata")
  expect not is_still_a_word(sample(), blocked, "tapa")
}
