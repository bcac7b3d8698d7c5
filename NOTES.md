# Notes

## Open questions about the spec
None.

## Rules that must always hold
1. Every legal word within the length limit has exactly one number, however many ways it divides into syllables, and no two words share a number.
2. The numbers run from 0 to just below the count, with no gaps. A number's word converts back to that number.
3. No produced word breaks a rule of the language, inside a syllable or across a boundary.
4. An illegal word gets no number, and the rule that's named is one that it really breaks.
5. A breakdown is the word itself, cut into syllables that each have one of the shapes.
6. A word's number never changes unless the sounds, their order or the rules do. Raising the length limit only adds numbers at the end.
7. No word that has a number contains a forbidden sequence or a blocked spelling in its place, however its sounds and syllables divide, and the lists take away no other word.
8. A reported entry really matches the word that the text stands for, in its place, at the offset given.
9. A word that's typed in another case gets the number and the breakdown of the word that it stands for.
10. Changing case never gets a word past a rule or a blocked spelling. A text is judged as the one word that it stands for, and a text that's spelled exactly as a word stands for no other.
11. A violation's offset points at the fault in the text as typed. A text that spells no sounds in any case has the same fault, at the same letter, however it's typed.
12. A word that's typed in another case never gets another word's number, unless it's then that word's exact spelling.
13. A text that's no exact spelling, and has one candidate, is judged as that word. With several it's unclear. A candidate is a word that the text spells in another case, and that keeps every rule but the blocked spellings and the length limit.

## Other rules
- The length limit counts sounds, and not letters or syllables.
- Two words that would be spelled alike, as with `s` + `h` and `sh`, both stay legal, and the first is written `s'h`.
- A vowel that's in none of a harmony rule's groups is neutral, and may appear in any word.
- A word that divides in several ways gets the breakdown with the fewest syllables. Among those, later syllables take as much as they can, so it's `pa.ta` and not `pat.a`.
- A rule that can have no effect is accepted, such as a harmony rule with one group, or a shape or a sequence that needs a class with no sounds.
- A text that's too long has its other faults looked for first, so the time grows with the text.
- Compiling has a limit on memory, which covers both lists, and none on time. A language that has a letter in two cases and blocks a spelling also has to fit without its blocked spellings, and needs a little more than it otherwise would.
- A control character, in a sound or a blocked spelling, also means a line or paragraph separator, or a mark that changes the direction of text. Of several refused characters in an entry, the first is named.
- Apart from those, U+FEFF and U+200B, a sound or an entry may have characters that don't show, such as a joiner or a soft hyphen. A message quotes a refused character as it is, even a line break or an escape.
- The empty text isn't a word, even if every part of a shape is optional.
- A separator that isn't needed in the language's own spelling is refused, so that each word has one text, apart from case.
- An exact spelling is that word even if it's illegal, so it may be refused though another case of it has a number.
- A letter is only reported as unknown if no sound starts there in any case.
- Case is Unicode's simple folding, in no locale, so `I` matches `i`, and neither matches `ı` or `İ`.
- A text with several faults is refused for its spelling first, which includes being unclear, then shapes, neighbors, harmony, sequences, blocked spellings and length. So `:too_long` means that the word is otherwise legal. It gets no breakdown either.
- Each syllable of a breakdown is spelled on its own, so `kas'ha` gives `kas` and `ha`, with no separator.
- A shape violation points just past the longest run of whole syllables that the word starts with.
- An entry's place is of the word, and never of a syllable. The end of an overlong text is its real end, and not the limit.
- A blocked spelling goes by the word's letters with its separators left out, so it may begin or end inside a sound. A letter is a Unicode character, so "a" also blocks an `a` that has a combining mark after it.
- Of several matches from one list, the one that begins first is reported, and a tie goes to the entry that's listed first. Its offset counts separators, and is that of the match's first letter.
- A definition is refused if a sequence is empty or has a name that isn't defined, or a blocked spelling is empty or has the separator in it. Entries may repeat and overlap, and text that the language can't spell blocks nothing.
- 500 blocked spellings on an ordinary language compile within 10 seconds, under the default memory limit.
- A definition is refused if a sound is empty or has a space or a control character, two classes share a name, a class is named like a sound, a shape has no class, or a harmony rule has no groups.
- The separator is one ASCII punctuation mark. Parentheses in a shape always mark an optional part, and never name a class.
- A definition that's too large may be refused for that before a mistake in it is found.
- A definition with no legal words is accepted, and its count is 0.
