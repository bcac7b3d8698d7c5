# Notes

## Open questions about the spec
- **What does the length limit count?** Sounds. A word that divides in several ways has no single count of syllables, and letters belong to the spelling.
- **What if two words would be spelled alike,** as `s` + `h` and `sh` would? Both stay legal, and the first is written `s'h`. An inventor who doesn't want that forbids the pair.
- **What about a vowel that's in none of a harmony rule's groups?** It's neutral, like Finnish `i` and `e`, and may appear in any word. The package doesn't know which sounds are vowels, so it can't tell a neutral vowel from a forgotten one.
- **Which breakdown is given for a word that has several?** The one with the fewest syllables. Among those, later syllables take as much as they can, so it's `pa.ta` and not `pat.a`.
- **Should a rule that can have no effect be refused?** It's accepted. A harmony rule with one group forbids nothing, since the other vowels are neutral, and a shape that needs a class with no sounds gives no words. Refusing them would catch slips, but also drafts.
- **Should a text that's too long be refused before its other faults are looked for?** They're looked for first, so the time grows with the text. Stopping at the limit would bound it, but `:too_long` would no longer mean that the word is otherwise legal.
- **Should compiling have a limit on time?** It has one on memory alone, which assumes that whoever writes a definition is trusted.
- **What about characters that don't show?** A sound may have ones such as a zero-width joiner, which some scripts need, so two words can look alike. A message quotes a refused character as it is, even a line break or an escape, and could name its code point instead.

## Rules that must always hold
1. Every legal word within the length limit has exactly one number, however many ways it divides into syllables, and no two words share a number.
2. The numbers run from 0 to just below the count, with no gaps. A number's word converts back to that number.
3. No produced word breaks a rule of the language, inside a syllable or across a boundary.
4. An illegal word gets no number, and the rule that's named is one that it really breaks.
5. A breakdown is the word itself, cut into syllables that each have one of the shapes.
6. A word's number never changes unless the sounds, their order or the rules do. Raising the length limit only adds numbers at the end.

## Other rules
- The empty text isn't a word, even if every part of a shape is optional.
- A separator that isn't needed is refused, so that each word has one text.
- A text with several faults is refused for its spelling first, then shapes, neighbors, harmony and length. So `:too_long` means that the word is otherwise legal. It gets no breakdown either.
- Each syllable of a breakdown is spelled on its own, so `kas'ha` gives `kas` and `ha`, with no separator.
- A shape violation points just past the longest run of whole syllables that the word starts with.
- A definition is refused if a sound is empty or has a space or a control character, two classes share a name, a class is named like a sound, a shape has no class, or a harmony rule has no groups.
- The separator is one ASCII punctuation mark. Parentheses in a shape always mark an optional part, and never name a class.
- A definition that's too large may be refused for that before a mistake in it is found.
- A definition with no legal words is accepted, and its count is 0.
