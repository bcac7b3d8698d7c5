fn sample() -> Definition {
  Definition {
    classes: [
      SoundClass { name: 'C', sounds: ["t", "n", "ng"] },
      SoundClass { name: 'V', sounds: ["a", "e"] },
      SoundClass { name: 'N', sounds: ["ng", "m", "n", "n"] },
    ],
    shapes: ["CVN"],
    max_sounds: 4,
  }
}

fn with_class(name: Char, sounds: [Text]) -> Definition {
  var definition = sample()
  definition.classes.push(SoundClass { name, sounds })
  definition
}

fn resolved(definition: Definition) -> (Alphabet, Grammar) {
  var budget = Budget(1 << 20)
  resolve(definition, edit budget)
}

fn set(sounds: [Sound]) -> Set<Sound> { Set.of(sounds) }

test "a sound in several classes is one sound" {
  (alphabet, grammar) = resolved(sample())
  expect alphabet.spellings == ["t", "n", "ng", "a", "e", "m"]
  expect grammar.shapes == [Shape { slots: [set([0, 1, 2]), set([3, 4]), set([1, 2, 5])] }]
}

test "a rule names sounds or classes" {
  (_, grammar) = resolved(Definition {
    ..sample(),
    forbidden: [Neighbors { first: "N", second: "t" }],
    harmonies: [HarmonyRule { name: "nasal", groups: [["N", "a"], ["e"]] }],
  })

  expect grammar.bans == [Ban { first: set([1, 2, 5]), second: set([0]) }]
  expect grammar.harmonies == [Harmony { groups: [set([1, 2, 3, 5]), set([4])] }]
}

test "a sound has to be visible" {
  sound = each("", "p t", "p\n", "p\u{a0}t", "\u{7}")
  expect resolved(with_class('X', [sound])) fails :bad_sound(_)
}

test "a glottal stop needs another separator" {
  expect resolved(with_class('X', ["k'"])) fails :separator_in_sound("k'")
  expect resolved(Definition { ..with_class('X', ["k'"]), separator: '.' }) succeeds
  expect resolved(Definition {
    ..sample(),
    separator: each('x', '7', ' ', '·'),
  }) fails :bad_separator(_)
}

test "a name has to mean one thing" {
  expect resolved(with_class('C', ["p"])) fails :duplicate_class('C')
  expect resolved(with_class('X', ["V"])) fails :class_named_like_sound('V')
  expect resolved(with_class('t', ["p"])) fails :class_named_like_sound('t')
}

test "a mistyped name is refused, since its rule would never apply" {
  expect resolved(Definition { ..sample(), shapes: ["CW"] }) fails :unknown_class('W', "CW")
  expect resolved(Definition {
    ..sample(),
    forbidden: [Neighbors { first: "t", second: "q" }],
  }) fails :unknown_name("q")

  expect resolved(Definition {
    ..sample(),
    harmonies: [HarmonyRule { name: "height", groups: [["a"], ["i"]] }],
  }) fails :unknown_name("i")
}

test "a shape needs a class, and a harmony rule a group" {
  expect resolved(Definition { ..sample(), shapes: [""] }) fails :empty_shape("")
  expect resolved(Definition {
    ..sample(),
    harmonies: [HarmonyRule { name: "height", groups: [] }],
  }) fails :no_groups("height")
}

test "a shape's optional parts are written out" {
  (_, grammar) = resolved(Definition { ..sample(), shapes: ["(C)V(N)", "N"] })
  expect grammar.shapes.map(shape => shape.slots.size).sorted() == [1, 1, 2, 2, 3]
  expect resolved(Definition { ..sample(), shapes: ["(CV"] }) fails :unbalanced_shape("(CV")
  expect resolved(Definition { ..sample(), shapes: ["()"] }) fails :empty_shape("()")
  expect resolved(Definition { ..sample(), shapes: ["(C)(V)".repeat(40)] }) fails :too_large(_)
}
