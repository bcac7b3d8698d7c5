#!/bin/sh
# Releases a program that keeps each kind of value that the package has in a constant, and makes
# every call on a constant language. Run it from the package's folder. The release proves most of
# the package again, which takes a minute or two.
set -eu

package=$PWD
project=$(mktemp -d)
trap 'rm -rf "$project"' EXIT

stet new "$project" tool empty
cd "$project"
stet add "$package" lang/speakable

cat > src/main.stet <<'END'
import lang/speakable {
  Definition, HarmonyRule, Language, Neighbors, Sequence, SoundClass, Spelling,
}

const definition = Definition {
  classes: [
    SoundClass { name: 'C', sounds: ["t", "q", "Q"] },
    SoundClass { name: 'V', sounds: ["a", "o"] },
  ],
  shapes: ["CV(C)"],
  forbidden: [Neighbors { first: "t", second: "t" }],
  harmonies: [HarmonyRule { name: "rounding", groups: [["a"], ["o"]] }],
  forbidden_sequences: [Sequence { names: ["Q"], place: :end }],
  blocked_spellings: [Spelling { text: "qo" }],
  max_sounds: 4,
}

const language = Language.new(definition) catch _ { panic("bad definition") }
const count = language.count()
const violation = language.violation("qo") else panic("qo is blocked")

fn main() {
  Console.print("{count == language.count()} {language.violation("qo") == violation}")
  Console.print("{language.word(language.number("TAQ"))} {language.syllables("TATA").join("-")}")
}
END

stet release
test "$(out/main)" = "true true
taq ta-ta"
