// Compiles definitions under a cap on memory, to show that max_bytes is kept.
import speakable {
  Definition, HarmonyRule, Language, Neighbors, Place, Sequence, SoundClass, Spelling,
}
import tasks

// How many sounds, names and characters of shapes the definition has. The two lists get no such
// allowance, since max_bytes covers their copies too.
fn written_size(source: Definition) -> Int {
  source.classes.sum(class => 1 + class.sounds.size)
    + source.shapes.sum(shape => 1 + shape.size)
    + 2 * source.forbidden.size
    + source.harmonies.sum(rule => 1 + rule.groups.sum(group => 1 + group.size))
}

// Whether the definition is accepted. The test fails if that takes more memory than README.md
// allows, whatever the answer is.
fn fits(source: Definition, max_bytes: Size) -> Bool {
  memory = max_bytes + 16 * 1024 + 400 * written_size(source)
  tasks.isolated(limits: tasks.Limits { memory }, () => {
    _ = Language(source, max_bytes) catch :too_large(_) { return false }
    true
  })
}

fn sounds(count: Int) -> List<Text> { List.filled_by(count, at => "v{at}x") }

fn vowels(count: Int) -> Definition {
  Definition {
    classes: [SoundClass { name: 'V', sounds: sounds(count) }],
    shapes: ["V"],
    max_sounds: 2,
  }
}

test "forbidden neighbors that name a large class count toward the limit" {
  forbidden = sounds(500).map(first => Neighbors { first, second: "V" })
  expect not fits(Definition { ..vowels(500), forbidden }, 1 << 20)
}

test "harmony groups that name a large class count toward the limit" {
  harmonies: List<HarmonyRule> = [HarmonyRule { name: "", groups: List.filled(500, ["V"]) }]
  expect not fits(Definition { ..vowels(500), harmonies }, 1 << 20)
}

test "the limit is kept when every sound leads to a new state" {
  forbidden = sounds(2000).map(sound => Neighbors { first: sound, second: sound })
  expect not fits(Definition { ..vowels(2000), forbidden }, 1 << 20)
}

test "each length takes memory, however few states there are" {
  expect not fits(Definition { classes: [], shapes: [], max_sounds: 20_000 }, 1 << 20)
}

// Each amount is 0, or just over a power of two, where a list or a set has the most spare room.
type Scale = Int where 0 <= it <= 8

fn amount(scale: Int) -> Int {
  if scale == 0 { 0 } else { (1 << (scale - 1)) + 1 }
}

type Naming = sounds | classes

type Shape =
  | plain(Scale)
  | optional(Scale)
  | alternating(Scale)
  | nested(Scale)
  | overlapping(Scale)

type Rule { groups: Scale, naming: Naming }

// Has every part of a definition that can be made large.
type Draft {
  vowels: Scale,
  shapes: List<Shape>,
  pairs: Scale,
  naming: Naming,
  harmonies: List<Rule>,
  max_sounds: Scale,
} where shapes.size <= 3 and harmonies.size <= 3

fn Shape.written(self) -> Text {
  match self {
    :plain(scale) => "C" + "V".repeat(amount(scale))
    :optional(scale) => "C" + "(V)".repeat(amount(scale))
    :alternating(scale) => "C" + "(C)(V)".repeat(scale)
    :nested(scale) => "C" + "(CV".repeat(amount(scale)) + ")".repeat(amount(scale))
    :overlapping(scale) => "(V)C" + "V".repeat(2 * scale)
  }
}

fn Draft.definition(self) -> Definition {
  all = sounds(1 + amount(@vowels))
  Definition {
    classes: [SoundClass { name: 'C', sounds: all[..1] }, SoundClass { name: 'V', sounds: all }],
    shapes: @shapes.map(shape => shape.written()),
    forbidden: List.filled_by(amount(@pairs), at => Neighbors {
      first: name(all, at, :sounds),
      second: name(all, at, @naming),
    }),
    harmonies: @harmonies.map(rule => HarmonyRule {
      name: "",
      groups: List.filled_by(1 + amount(rule.groups), at => [name(all, at, rule.naming)]),
    }),
    max_sounds: 8 * amount(@max_sounds),
  }
}

fn name(all: [Text], at: Int, naming: Naming) -> Text {
  match naming {
    :sounds => all[at % all.size]
    :classes => "V"
  }
}

// This closes in on the lowest limit that's accepted, since an estimate that's short shows there.
fn close_in(source: Definition) {
  var refused: Size = 0, accepted: Size = 2 << 20
  expect not fits(source, refused)
  for _ in 0..7 {
    middle = (refused + accepted) / 2
    if fits(source, middle) { accepted = middle } else { refused = middle }
  }
}

test "no definition takes more than its limit, whether it's accepted or refused" (draft: Draft) {
  set_time_limit(120s)
  close_in(draft.definition())
}

test "long lists and long entries count toward the limit, even if they block nothing" {
  spellings = each(
    List.filled_by(5000, at => Spelling { text: "z{at}" }),
    [Spelling { text: "z".repeat(2 << 20) }].list(),
  )
  expect not fits(Definition { ..vowels(2), blocked_spellings: spellings }, 1 << 20)

  forbidden_sequences = List.filled(500, Sequence { names: ["V"], place: :whole })
  expect not fits(Definition { ..vowels(500), forbidden_sequences }, 1 << 20)
}

// The ways in which a list can be made large, or its states many or large.
type Entries = distinct(Scale) | repeated(Scale) | overlapping_itself(Scale) | with_gap(Scale)

type Lists { vowels: Scale, sequences: (Entries, Place)?, spellings: (Entries, Place)? }

fn Entries.names(self, all: [Text]) -> List<List<Text>> {
  match self {
    :distinct(scale) =>
      List.filled_by(amount(scale), at => [all[at % all.size], all[at / all.size % all.size]])
    :repeated(scale) => List.filled(4 * amount(scale), ["V"])
    :overlapping_itself(scale) => [List.filled(1 + amount(scale), all[0])]
    :with_gap(scale) => [[all[0]].list() + List.filled(2 * scale, "V") + [all[0]]]
  }
}

test "no definition with lists takes more than its limit" (lists: Lists) {
  set_time_limit(120s)
  all = sounds(1 + amount(lists.vowels))
  var source = Definition { ..vowels(all.size), max_sounds: 0 }
  if lists.sequences is some((entries, place)) {
    source.forbidden_sequences = entries.names(all).map(names => Sequence { names, place })
  }

  if lists.spellings is some((entries, place)) {
    source.blocked_spellings =
      entries.names(all).map(names => Spelling { text: names.join(""), place })
  }

  close_in(source)
}

// Such a language also has an automaton that leaves its blocked spellings out.
test "the limit is kept with a blocked spelling and a letter in two cases" (draft: Draft) {
  set_time_limit(120s)
  var source = draft.definition()
  source.classes.push(SoundClass { name: 'W', sounds: ["X"] })
  source.blocked_spellings = [Spelling { text: each("v", "z") }]
  close_in(source)
}
