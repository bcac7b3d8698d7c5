# Notes

## Open questions about the spec
- **What does the length limit count?** Sounds. A word that divides in several ways has no single count of syllables, and letters belong to the spelling.
- **What if two words would be spelled alike,** as `s` + `h` and `sh` would? Both stay legal, and the first is written `s'h`. An inventor who doesn't want that forbids the pair.
- **What about a vowel that's in none of a harmony rule's groups?** It's neutral, like Finnish `i` and `e`, and may appear in any word. The package doesn't know which sounds are vowels, so it can't tell a neutral vowel from a forgotten one.
- **Which breakdown is given for a word that has several?** The one with the fewest syllables. Among those, later syllables take as much as they can, so it's `pa.ta` and not `pat.a`.

## Rules that must always hold
1. Every legal word within the length limit has exactly one number, however many ways it divides into syllables, and no two words share a number.
2. The numbers run from 0 to just below the count, with no gaps. A number's word converts back to that number.
3. No produced word breaks a rule of the language, inside a syllable or across a boundary.
4. An illegal word gets no number, and the rule that's named is one that it really breaks.
5. A breakdown is the word itself, cut into syllables that each have one of the shapes.
6. A word's number never changes unless the sounds, their order or the rules do. Raising the length limit only adds numbers at the end.

## Other rules
- The empty text isn't a word, even if every part of a shape is optional.
- A separator that isn't needed is refused, so that each word has one text.
- A text with several faults is refused for its spelling first, then shapes, neighbors, harmony and length. So `:too_long` means that the word is otherwise legal. It gets no breakdown either.
- Each syllable of a breakdown is spelled on its own, so `kas'ha` gives `kas` and `ha`, with no separator.
- A shape violation points just past the longest run of whole syllables that the word starts with.
- A definition is refused if a sound is empty or has a space or a control character, two classes share a name, a class is named like a sound, a shape has no class, or a harmony rule has no groups.
- The separator is one ASCII punctuation mark. Parentheses in a shape always mark an optional part, and never name a class.
- A definition with no legal words is accepted, and its count is 0.
