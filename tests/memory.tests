// Compiles definitions under a cap on memory, to show that max_bytes is kept.
import speakable { Definition, HarmonyRule, Language, Neighbors, SoundClass }
import tasks

// How many sounds, names and characters of shapes the definition has.
fn written_size(source: Definition) -> Int {
  source.classes.sum(class => 1 + class.sounds.size)
    + source.shapes.sum(shape => 1 + shape.size)
    + 2 * source.forbidden.size
    + source.harmonies.sum(rule => 1 + rule.groups.sum(group => 1 + group.size))
}

// Whether the definition is accepted. The test fails if that takes more memory than README.md
// allows, whatever the answer is.
fn fits(source: Definition, max_bytes: Size) -> Bool {
  memory = max_bytes + 16 * 1024 + 400 * written_size(source)
  tasks.isolated(limits: tasks.Limits { memory }, () => {
    _ = Language(source, max_bytes) catch :too_large(_) { return false }
    true
  })
}

fn sounds(count: Int) -> List<Text> { List.filled_by(count, at => "v{at}x") }

fn vowels(count: Int) -> Definition {
  Definition {
    classes: [SoundClass { name: 'V', sounds: sounds(count) }],
    shapes: ["V"],
    max_sounds: 2,
  }
}

test "forbidden neighbors that name a large class count toward the limit" {
  forbidden = sounds(500).map(first => Neighbors { first, second: "V" })
  expect not fits(Definition { ..vowels(500), forbidden }, 1 << 20)
}

test "so do harmony groups that name one" {
  harmonies: List<HarmonyRule> = [HarmonyRule { name: "", groups: List.filled(500, ["V"]) }]
  expect not fits(Definition { ..vowels(500), harmonies }, 1 << 20)
}

test "the limit is kept when every sound leads to a new state" {
  forbidden = sounds(2000).map(sound => Neighbors { first: sound, second: sound })
  expect not fits(Definition { ..vowels(2000), forbidden }, 1 << 20)
}

test "each length takes memory, however few states there are" {
  expect not fits(Definition { classes: [], shapes: [], max_sounds: 20_000 }, 1 << 20)
}
