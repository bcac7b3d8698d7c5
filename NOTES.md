# Notes

## Open questions about the spec
None.

## Rules that must always hold
1. Every legal word within the length limit has exactly one number, however many ways it divides into syllables, and no two words share one. The numbers run from 0 to just below the count, with no gaps, and a number's word converts back to that number.
2. No word that has a number breaks a rule, or has a forbidden sequence or a blocked spelling in its place, however its sounds and syllables divide. The lists take away no other word.
3. A violation names a rule or an entry that the word really breaks, and its offset points at that fault in the text as typed. A text that spells no sounds in any case has the same fault, at the same letter, however it's typed.
4. A breakdown is the word itself, cut into syllables that each have one of the shapes.
5. A word's number never changes unless the sounds, their order or the rules do. Raising the length limit only adds numbers at the end.
6. A text is judged as the one word that it stands for, and gets that word's number, breakdown or violation. An exact spelling stands for itself. Any other text stands for its candidate if it has one, and is unclear if it has several. A candidate is a word that the text spells in another case, and that keeps every rule but the blocked spellings and the length limit. So changing case never gets a word past a rule or a blocked spelling, or gives it another word's number, unless the text is then that word's exact spelling.

## Other rules
Definitions:
- A definition is refused if a sound is empty or has a space, two classes share a name, a class is named like a sound, a shape has no class, a harmony rule has no groups, a sequence is empty, or a blocked spelling is empty or has the separator in it.
- One that's too large may be refused for that before a mistake in it is found.
- A definition with no legal words is accepted, and its count is 0. So is a rule that can have no effect, such as a harmony rule with one group, or a shape or a sequence that needs a class with no sounds. A list's entries may repeat and overlap.
- The separator is one ASCII punctuation mark. Parentheses in a shape always mark an optional part, and never name a class.
- A control character, in a sound or a blocked spelling, also means a line or paragraph separator, or a mark that changes the direction of text. Characters that don't show and that README.md doesn't name, such as a soft hyphen, are accepted.
- Of several refused characters in an entry, the first is named. A message quotes a refused character as it is, even a line break or an escape.

Words:
- The empty text isn't a word, even if every part of a shape is optional.
- A separator that isn't needed in the language's own spelling is refused, so that each word has one text, apart from case.
- Case has no locale, so `I` matches `i`, and neither matches `ı` or `İ`.
- A letter is only reported as unknown if no sound starts there in any case.
- A shape violation points just past the longest run of whole syllables that the word starts with.
- For a blocked spelling, a letter is a Unicode character, so "a" also blocks an `a` that has a combining mark after it. A match's offset counts separators, and is that of its first letter.
- For both lists, the end of an overlong text is its real end, and not the limit. Such a text gets no breakdown.
- Each syllable of a breakdown is spelled on its own, so `kas'ha` gives `kas` and `ha`, with no separator.
