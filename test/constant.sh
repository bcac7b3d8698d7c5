#!/bin/sh
# Releases a program that adds this package and keeps its compiled language in a constant.
set -eu

package=$PWD
project=$(mktemp -d)
trap 'rm -rf "$project"' EXIT

stet new "$project" tool empty
cd "$project"
stet add "$package" lang/speakable

cat > src/main.stet <<'END'
import lang/speakable { Definition, Language, SoundClass }

const language = Language.new(Definition {
  classes: [SoundClass { name: 'V', sounds: ["a", "o"] }],
  shapes: ["V"],
  max_sounds: 2,
}) catch _ {
  panic("bad definition")
}

fn main() { Console.print(language.word_for_u64(3)) }
END

stet release
test "$(out/main)" = ao
