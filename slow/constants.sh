#!/bin/sh
# Releases a program that keeps its languages in both ways that README.md gives, and makes every
# call. Run it from the package's folder. The release proves most of the package again, which takes
# a minute or two.
set -eu

package=$PWD
project=$(mktemp -d)
trap 'rm -rf "$project"' EXIT

stet new "$project" tool empty
cd "$project"
stet add "$package" lang/speakable

cat > src/main.stet <<'END'
import lang/speakable {
  Definition, HarmonyRule, Language, Neighbors, Sequence, SoundClass, Spelling,
}

const definition = Definition {
  classes: [
    SoundClass { name: 'C', sounds: ["t", "q", "Q"] },
    SoundClass { name: 'V', sounds: ["a", "o"] },
  ],
  shapes: ["CV(C)"],
  forbidden: [Neighbors { first: "t", second: "t" }],
  harmonies: [HarmonyRule { name: "rounding", groups: [["a"], ["o"]] }],
  forbidden_sequences: [Sequence { names: ["Q"], place: :end }],
  blocked_spellings: [Spelling { text: "qo" }],
  max_sounds: 4,
}

const tiny = Language.new(Definition {
  classes: [SoundClass { name: 'V', sounds: ["a", "o"] }],
  shapes: ["V"],
  forbidden_sequences: [Sequence { names: ["a", "a"] }],
  blocked_spellings: [Spelling { text: "oo" }],
  max_sounds: 2,
})

const count = tiny.count()
const violation = tiny.violation("oo") else panic("oo is blocked")

fn main() {
  language = Language.new(definition)
  Console.print("{count} {tiny.violation("oo") == violation} {tiny.word(tiny.number("OA"))}")
  Console.print("{language.word(language.number("TAQ"))} {language.syllables("TATA").join("-")}")
}
END

stet release
test "$(out/main)" = "4 true oa
taq ta-ta"
