const p = 0
const t = 1
const a = 2
const e = 3
const i = 4

// In a pattern, C is p or t, and V is a, e or i.
fn shape(pattern: Str) -> Shape {
  Shape {
    slots: pattern.bytes.map(class => if class == 'C' { set([p, t]) } else { set([a, e, i]) }),
  }
}

fn set(sounds: [Sound]) -> Set<Sound> { Set.of(sounds) }

fn with_shapes(patterns: [Str]) -> Grammar {
  Grammar {
    spellings: ["p", "t", "a", "e", "i"],
    shapes: patterns.map(pattern => shape(pattern)),
    bans: [],
    harmonies: [],
  }
}

test "a word has to divide into the shapes" {
  grammar = with_shapes(["CV", "CVC"])
  expect grammar.breach([p, a, t, t, a]) is none
  expect grammar.breach([]) == :empty
  expect grammar.breach([a, p, a]) == :shape(at: 0)
  expect grammar.breach([p, a, t, t]) == :shape(at: 3)
  expect grammar.syllables([p, a, t, t]) is none
}

test "a ban holds across a syllable boundary, and only in its own order" {
  grammar = Grammar {
    ..with_shapes(["CV", "CVC"]),
    bans: [Ban { first: set([t]), second: set([p]) }],
  }

  expect grammar.breach([p, a, t, p, a]) == :ban(rule: 0, at: 3)
  expect grammar.breach([p, a, p, t, a]) is none
}

test "a neutral vowel goes with either group, and doesn't shield one from the other" {
  harmony = Harmony { groups: [set([a]), set([e])] }
  grammar = Grammar { ..with_shapes(["V"]), harmonies: [harmony] }
  expect grammar.breach([each(a, e, i), i]) is none
  expect grammar.breach([a, i, e]) == :harmony(rule: 0, at: 2)
}

test "vowels that agree in pairs still need one group for them all" {
  harmony = Harmony { groups: [set([a, e]), set([e, i]), set([a, i])] }
  grammar = Grammar { ..with_shapes(["V"]), harmonies: [harmony] }
  expect grammar.breach([a, i, a]) is none
  expect grammar.breach([a, e, i]) == :harmony(rule: 0, at: 2)
}

test "a consonant between vowels starts the later syllable" {
  expect with_shapes(["CVC", "V", "CV"]).syllables([p, a, t, a]) == [[p, a], [t, a]]
}

test "the division with the fewest syllables wins" {
  expect with_shapes(["V", "CV", "CVV"]).syllables([t, a, i]) == [[t, a, i]]
}

test "a long syllable is passed over if the rest wouldn't divide" {
  expect with_shapes(["CVC", "CCV"]).syllables([p, a, t, t, p, a]) == [[p, a, t], [t, p, a]]
  expect with_shapes(["CV", "CVC", "CCV"]).syllables([p, a, t, a]) == [[p, a], [t, a]]
}
