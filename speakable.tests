import unicode
import ./tests/helpers { class, nat, readme_language, refusal_of }

fn all_words(language: Language) -> Text {
  count = language.count().to_u64() else panic("a test's language is small")
  List.filled_by(Int(count), number => language.word_for_u64(u64(number))).join(" ")
}

fn tiny(take shapes: List<Text>, max_sounds: Size) -> Definition {
  Definition { classes: [class('C', "t p"), class('V', "a")], shapes, max_sounds }
}

test "words go by length, and then by the order of the definition's sounds" {
  language = Language(tiny(["CV", "CVC"], 4))
  expect all_words(language) == "ta pa tat tap pat pap tata tapa pata papa"
  expect language.word(nat(10)) fails OutOfRange { count } and count == nat(10)
}

test "a word that divides in two ways is counted once" {
  words = all_words(Language(tiny(["V", "CV", "VC"], 3)))
  expect words == "a ta pa at ap aa taa paa ata apa aat aap aaa"
}

test "no word has forbidden neighbors across a syllable boundary" {
  language = Language(Definition {
    ..tiny(["CV", "VC"], 4),
    forbidden: [Neighbors { first: "t", second: "C" }, Neighbors { first: "V", second: "V" }],
  })

  expect all_words(language) == "ta pa at ap tata tapa pata papa atat atap apta appa apat apap"
}

test "a language may have no words" {
  language = Language(each(tiny([], 4), tiny(["CV"], 1), tiny(["V"], 0), Definition {
    classes: [],
    shapes: [],
    max_sounds: 3,
  }))

  expect language.count() == nat(0)
  expect language.word(nat(0)) fails OutOfRange { .. }
}

test "a language that wouldn't fit in memory is refused" {
  expect Language(tiny(["CV"], each(1_000_000, 1 << 56))) fails :too_large(_)
  expect Language(tiny(["CV"], 4), each(0, 1000)) fails :too_large(_)
  expect Language(Definition { classes: [], shapes: [], max_sounds: 1 << 56 }) fails :too_large(_)
  expect Language(tiny(["CV"], 4), 10_000) succeeds
}

fn sample() -> Language {
  Language(Definition {
    classes: [class('C', "k s h sh n"), class('V', "a ä i"), class('F', "n s")],
    shapes: ["V", "CV", "CVF"],
    forbidden: [Neighbors { first: "n", second: "k" }, Neighbors { first: "V", second: "V" }],
    harmonies: [HarmonyRule { name: "backness", groups: [["a"], ["ä"]] }],
    max_sounds: 6,
  }) catch e {
    panic("{e}")
  }
}

test "every number's word converts back to it" {
  language = sample()
  count = language.count().to_u64() else panic("the sample is small")
  for number in 0..count {
    expect language.number(language.word_for_u64(number)) == nat(number)
  }
}

test "s and h are a different word from sh" {
  language = sample()
  expect language.number("kas'ha") != language.number("kasha")
  expect language.syllables("kas'ha") == ["kas", "ha"]
  expect language.syllables("kasha") == ["ka", "sha"]
}

fn violation_of(word: Str) -> Violation? { sample().violation(word) }

test violation_of {
  "kansi"     => none
  ""          => :empty
  "käxa"      => :unknown_sound(3, 'x')
  "Ka"        => none
  "Xa"        => :unknown_sound(0, 'X')
  "kaŋ"       => :unknown_sound(2, 'ŋ')
  "ka'sa"     => :needless_separator(2)
  "käsk"      => :shape(4, "k")
  "kas'h"     => :shape(4, "h")
  "kka"       => :shape(0, "kka")
  "shanka"    => :neighbors(4, "n", "k", Neighbors { first: "n", second: "k" })
  "kai"       => :neighbors(2, "a", "i", Neighbors { first: "V", second: "V" })
  "käs'hika"  => :harmony(8, "a", "backness")
  "shashasha" => none
  "kakakan"   => :too_long(7, 6)
  "kakakakä"  => :harmony(7, "ä", "backness")
}

test "an illegal word has no number and no breakdown" {
  language = sample()
  expect language.number("kanka") fails :neighbors(3, "n", "k", _)
  expect language.syllables("kanka") fails :neighbors(3, "n", "k", _)
  expect language.number("kakakan") fails :too_long(7, 6)
  expect language.number("") fails :empty
}

fn message_for(word: Str) -> Text? { violation_of(word).map(violation => "{violation}") }

test message_for {
  ""        => "a word needs at least one sound"
  "ka'ka"   => "a separator only goes between sounds that would be read as another"
  "kax"     => `no sound can be read at "x"`
  "kask"    => `no syllable shape fits at "k"`
  "kai"     => `"i" can't follow "a", since V + V is forbidden`
  "kakä"    => `"ä" breaks backness harmony with the sounds before it`
  "kakakan" => "the word has 7 sounds, and the limit is 6"
}

test "any text either has a number or breaks a rule" (text: Text) {
  language = sample()
  if language.violation(text) is none {
    expect language.word(language.number(text)) == unicode.fold_simple(text)
  } else {
    expect language.number(text) fails _
  }
}

test "with another separator, an apostrophe can be a sound" {
  language = Language(Definition {
    classes: [class('C', "k ' k'")],
    shapes: ["C"],
    max_sounds: 2,
    separator: '.',
  })

  expect all_words(language) == "k ' k' kk k.' kk' 'k '' 'k' k'k k'' k'k'"
  expect language.number("k.'") == nat(4) and language.number("k'") == nat(2)
}

test "harmony groups that overlap in every way are refused before they fill memory" {
  vowels = List.filled_by(40, at => "v{at}x")
  groups = vowels.map(left_out => vowels.filter(vowel => vowel != left_out))
  source = Definition {
    classes: [SoundClass { name: 'V', sounds: vowels }],
    shapes: ["V"],
    harmonies: [HarmonyRule { name: "all but one", groups }],
    max_sounds: 40,
  }

  expect Language(source, 1 << 20) fails :too_large(1_048_576)
}

test "a refused definition says what to mend" {
  expect refusal_of(tiny(["CW"], 4)) == `"W" in the shape "CW" isn't a class`
  expect refusal_of(tiny(["(CV"], 4)) == `the parentheses in the shape "(CV" don't pair up`
  expect refusal_of(tiny(["CV"], 1_000_000), max_bytes: 1 << 20)
    == "the language needs more memory than max_bytes, which is 1048576"
  expect refusal_of(Definition { ..tiny(["CV"], 4), classes: [class('C', "t'")] })
    == `the sound "t'" has the separator in it, so set another separator`
}

table Key | letter: Text {
  c       | "C"
  v       | "V"
  open    | "("
  close   | ")"
  sound   | "t"
  blank   | ""
}

type Keys = List<Key> where it.size <= 6
type Lists = List<Keys> where it.size <= 3
type MaxBytes = Int where 0 <= it <= 1 << 20

fn texts(keys: [Key]) -> List<Text> { keys.map(key => key.letter) }

test "compiling never panics, on odd rules or at any limit" (
  shapes: Lists,
  forbidden: List<(Key, Key)>,
  groups: Lists?,
  max_sounds: Size,
  max_bytes: MaxBytes,
) {
  source = Definition {
    classes: [class('C', "t p"), class('V', each("a t", ""))],
    shapes: shapes.map(keys => texts(keys).join("")),
    forbidden: forbidden.first_items(2)
      .map(((first, second)) => Neighbors { first: first.letter, second: second.letter }),
    harmonies: if groups is some(lists) {
      [HarmonyRule { name: "", groups: lists.map(keys => texts(keys)) }]
    } else {
      []
    },
    max_sounds,
  }

  language = Language(source, max_bytes) catch _ { return }
  last = language.count().checked_sub(nat(1)) else return
  expect language.number(language.word(last)) == last
}

test "OutOfRange and a definition's mistakes have readable messages" {
  expect "{OutOfRange { count: nat(10) }}"
    == "the number has to be below 10, which is how many words there are"
  expect "{DefinitionError.bad_separator('x')}" == `the separator "x" isn't ASCII punctuation`
  expect "{DefinitionError.bad_sound("p t")}"
    == `the sound "p t" is empty, or has a space or a control character`
  expect "{DefinitionError.duplicate_class('C')}" == "two classes are named C"
  expect "{DefinitionError.class_named_like_sound('t')}" == "t is both a class and a sound"
  expect "{DefinitionError.empty_shape("()")}" == `the shape "()" has no classes`
  expect "{DefinitionError.unknown_name("q")}" == `"q" is neither a sound nor a class`
  expect "{DefinitionError.no_groups("height")}" == `the harmony rule "height" has no groups`
}

test "the README's example gives the answers that it shows" {
  language = Language(readme_language())
  expect language.count() == nat(412_698)
  expect language.word_for_u64(2027) == "sämös" and language.number("kasha") == nat(105)
  expect language.syllables("tonshi") == ["ton", "shi"]
}

// The count was worked out without the package, by following the shape's slots as they're written.
test "a shape may have as many optional consonants as Georgian's" {
  source = Definition {
    classes: [
      class('V', "a e i o u"),
      class('P', "b p ph m"),
      class('R', "r"),
      class('T', "d t th dz ts tsh j ch chh z s zh sh"),
      class('K', "g k kh gh x q"),
      class('W', "v"),
      class('N', "r l m n"),
    ],
    shapes: ["(P)(R)(T)(K)(W)(N)V(N)(W)(K)(T)(R)(P)"],
    max_sounds: 12,
  }

  language = Language(source, 32 << 20)
  expect "{language.count()}" == "19788241453930860"
  expect language.syllables("prtskvnamart") == ["prtskvna", "mart"]
}

// A slot that's always there, one that's optional, or one that opens or closes an optional part.
type Slot = needed | optional | opening | closing
type Slots = List<Slot> where 1 <= it.size <= 10

// Gives each slot a class and a sound of its own.
fn with_own_sounds(slots: [Slot]) -> Definition {
  var classes = List<SoundClass>(), shape = "", open = 0
  for at, slot in slots {
    name = Char(u8('A' + at))
    classes.push(class(name, "{name.lower_ascii()}"))
    match slot {
      :optional => shape.add("({name})")
      :opening => {
        shape.add("({name}")
        open += 1
      }
      :closing if open > 0 => {
        shape.add("{name})")
        open -= 1
      }
      :needed | :closing => shape.add("{name}")
    }
  }

  Definition { classes, shapes: [shape + ")".repeat(open)], max_sounds: 1 }
}

// The last sound then says where in the shape a word is, however it got there. The other two states
// are the start and the dead end.
test "a state for each slot is enough, whichever parts of a shape are optional" (slots: Slots) {
  expect Language(with_own_sounds(slots)).numbering.automaton.states.size <= slots.size + 2
}

test "normalizing can join or reorder marks that are sounds, so that a legal word is refused" {
  language = Language(Definition {
    classes: [class('V', "a"), class('M', "\u{303} \u{323}")],
    shapes: ["V(M)(M)"],
    forbidden: [Neighbors { first: "\u{323}", second: "\u{303}" }],
    max_sounds: 3,
  })

  (one_mark, two_marks) = ("a\u{303}", "a\u{303}\u{323}")
  expect language.violation(each(one_mark, two_marks)) is none
  expect language.violation(unicode.nfc(one_mark)) == :unknown_sound(0, '\u{e3}')
  expect language.violation(unicode.nfd(two_marks)) is some(:neighbors(3, _, _, _))
}
