#!/bin/sh
# Builds each whole program in README.md as a user would, and checks that it prints what the comments
# on its Console.print lines say.
set -eu

package=$PWD
project=$(mktemp -d)
trap 'rm -rf "$project"' EXIT

stet new "$project" tool empty
cd "$project"
stet add "$package" lang/speakable

mkdir blocks
awk '/^```$/ { file = "" } file { print > file } /^```stet$/ { file = "blocks/" ++count }' \
  "$package/README.md"

programs=$(grep -l '^fn main' blocks/*)
for program in $programs; do
  cp "$program" src/main.stet
  stet build src/main.stet --dev -o example
  ./example > printed
  sed -n 's|.*Console\.print.*  // ||p' "$program" | diff - printed
done
