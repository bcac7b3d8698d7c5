# Reviews

## 2027-01-07, of ef93aff
Two bugs, both in languages whose sounds have a letter in two cases. I found none in any other language.

### Bugs
**1. Legal words are refused in capitals, though they match only one legal word.** C is λ, γ, κ, σ. V is α, ο. F is ς, ν. The shape is CV(F), and the limit is 6. This is Greek's own rule for its two sigmas, and no two of the 1112 words differ only in case.
- **Input:** `number("ΛΟΓΟΣ")`. `syllables` and `violation` agree with it.
- **Right answer:** 126, with the syllables λο and γος, as for `λογος`. The ticket says that matching "covers every script", and that a word typed in another case gets the number of the word that it stands for (rule 9 in NOTES.md). The text is no exact spelling, and matches no other legal word.
- **It gave:** `:shape(8, "Σ")`. In capitals, 328 of the 1112 words are refused.
- With F listed before C, `ΛΟΓΟΣ` is accepted, but `Σοκο` gives `:shape(0, "Σοκο")` where `σοκο` is 85. Then 554 words are refused in capitals, and 278 with just a first capital, as a phone types them. `ΣΟΚΟΣ` is refused in both orders.
- NOTES.md does say that legality plays no part in which word a text stands for. I count this all the same, since the ticket asks otherwise, and the reason that NOTES.md gives, that each word needs its own number, isn't at stake here.

**2. The same misspelling gets another violation, at another offset, in capitals.** This one is small, since the text is refused either way. C is m, n, ng, gh, H, as in Klingon. V is a, o. The shape is CV(C), and the limit is 8.
- **Input:** `violation("MAN'GOM")`, which is `man'ghom` with its h dropped.
- **Right answer:** `:unknown_sound(4, 'G')`. Case is to be ignored, and the offset has to point at the fault (rule 11). `man'gom` gives `:unknown_sound(4, 'g')`, and the language has no capital G. With h in place of the sound H, `MAN'GOM` gets the right answer too.
- **It gave:** `:needless_separator(3)`. The separator is needed between n and g, and someone who takes it out gets `mangom`, which is another legal word.

### For the owner to decide
README.md or NOTES.md names each of these, but they could hurt a user.
- **A capital can silently change a code's number.** With C = q, Q, t, V = a, the shape CV and a limit of 4, `qata` is 5, and a phone's `Qata` is 8. In capitals, 6 of the 12 words read back as another. If `taqa` is blocked, `TAQA` still gets a number, that of `taQa`. Should such a text, or such a definition, be refused?
- **An exact spelling wins even if it's illegal.** With C = k, n, t, V = a, o, F = N, the shape CV(F) and a limit of 6, a phone's `Naka` fits no shape, though `naka` is the only legal word that it matches. A first capital loses 124 of the 372 words.
- **A list of rude words in small letters doesn't block sounds in capitals.** With the sounds SH, I and T, and "shit" blocked, `SHIT` is handed out, and the typed text `shit` gets its number. The ticket asks for this, but nothing warns of it when the definition is compiled.
- **Turkish capitals give another word's number.** With both i and ı as sounds, `KIZ` is read as `kiz` and not `kız`, `Irak` as `irak` and not `ırak`, and `KİZ` is refused. That's what simple folding gives.
- **Many forbidden pairs compile slowly.** 400 sounds with 15,600 pairs took 21 s. The same pairs took 0.2 s as forbidden sequences, and gave the same count.

### What I tried
All of it went through a separate program that added the package with `stet add`.
- 6,000 generated languages and about 230,000 numbers and texts in random cases, against a brute-force model in Python that follows README.md. Counts, words, numbers, breakdowns, the closest word and every broken rule's offset agreed. Of a misspelling, it only checked that it's refused as one.
- Case folding for every character, against Perl's table for Unicode 14. The only differences are 58 more pairs, from later versions.
- README.md's example, the demo, stray and curly separators, decomposed accents, empty text, no sounds, and limits of 0, 9,000 and 2^56.
- 50,000 blocked spellings (2 s), 5,000 in the English-sized language (2 s), 11,172 sounds, and a megabyte of text (about 1 s).
- Runaway shapes, harmony rules, sequences and spellings under a `max_bytes` of 200 MiB. Each was refused within a second, and none took over 103 MB.

## 2027-01-07, second review, of 2cb12ca
One small bug, in shipping a program that uses the package. I found no new wrong answer. The code hasn't changed since the review above, so its two bugs are still open.

### Bugs
**1. A program that keeps its language in a `const` can't be released.** It's a small one, since the failure is loud, and the same language can be compiled in `main`.
- **Input:** `stet release`, in a project from `stet new DIR tool` that has added the package as README.md says, with this as src/main.stet:
  ```stet
  import lang/speakable { Definition, Language, SoundClass }

  const language = Language.new(Definition {
    classes: [SoundClass { name: 'V', sounds: ["a", "o"] }],
    shapes: ["V"],
    max_sounds: 2,
  }) catch _ {
    panic("bad definition")
  }

  fn main() { Console.print(language.word_for_u64(3)) }
  ```
- **Right answer:** a release that prints `ao`. SPEC.md asks for a package that other programs import, and README.md says "Compile a language once, and keep it". A constant is Stet's way to do that for a fixed definition. This program does release with the package as it was at bed46e1, before the two lists were added.
- **It gave:** `release: FAILED: the claim at deps/lang.speakable/blocklist.stet:42 isn't proved`, because "the prover wasn't run on it". The program has no claim of its own, and uses neither list. README.md's example fails in the same way once its language is a constant, and `stet prove` fails there too.
- `stet check` and `stet build` pass, and the built program is right, so a user only finds out when shipping. `stet prove deps` passes too. A `const` that holds the `Definition`, or one of its words, releases. I didn't establish whether the package or the toolchain is at fault.

### For the owner to decide
README.md or NOTES.md names the gap behind each of these, but they could hurt a user.
- **A tiny language can be refused as too large.** C is p b t d k g f v s z m n l r sh zh ch j th dh w y, V is a e i o u, and the shape is CV. Twelve harmony rules keep sounds that are easily confused out of one code: p or b, t or d, and so on through C, and then e or i. With a limit of 4 there are 10,736 words, and with a limit of 2 there are 110. Both are `:too_large` under the default 1 GiB. With 8 GiB allowed, the first compiles in 15 s. README.md warns that optional parts and sequences multiply the work, but not that harmony rules do, or that a lower limit doesn't help.
- **With thousands of sounds, either list compiles slowly.** The review above found sequences fast where pairs were slow, but that doesn't hold here. Forbidding each sound twice in a row, as sequences, took 6 s for 1,296 sounds and 26 s for 2,048. For 7,776, the size of a Diceware list, I stopped it after 5 minutes. The 11,172 Hangul syllables compile in 0.2 s, but take 6 s with 500 blocked spellings and 60 s with 5,000.
- **An entry that only looks right blocks nothing, with no warning.** With C = k, t, V = a, ä and the shape CV, blocking "kä" works. But word 1 is still `kä` if the entry has a trailing space, a byte order mark or a decomposed ä, any of which a list that's read from a file may have. A sound with a space in it is refused, and an entry isn't.
- **An invisible character in a sound gets a blocked word handed out.** Take C = k, t, where a file's byte order mark (U+FEFF) is stuck to the k, V = a, o, the shape CV and a limit of 4, and block "tako". Word 13 shows as `tako`, and someone who types `ka` is told that k is no sound. A sound that's only a zero-width space is accepted too, and then two numbers have words that look the same.
- **With tone marks as sounds, README.md's advice to normalize can't be followed.** C is t, m, V is a, â, ê, T is the combining acute and dot below, as in Vietnamese, the shape is CV(T), and the limit is 3. With the sounds and the typed words both in NFC, 12 of the 18 words are refused. With both in NFD, 4 are, since the marks change order. And where e, é and the combining acute are all sounds, two words are both `ké` to a reader, and normalizing silently turns one's number into the other's.
- **A message passes on control characters from the typed text.** For `ka` and then an escape, a NUL or a right-to-left override, the violation's text has that character as it is.

### What I tried
I looked where the review above didn't, again through separate programs that added the package.
- Releasing the package, and callers that run README.md's example, have a claim of their own, say `must only panic explicitly`, or keep the language in a record, a shared type or a constant. Only the constant failed.
- Sixteen tasks that share one language, and a CPU limit by `tasks.isolated` on three slow definitions. Each was stopped on time.
- `max_bytes` near the lowest value that's accepted, for about 100 definitions: limits of up to 5,000 sounds, deep parentheses, empty classes, and long or repeated entries. About 70 ran under a cap of what README.md allows, and none was stopped. Since that cap is loose, I measured the process's peak for the other 35, and it grew by at most 81% of the allowance.
- Where a misspelling is reported, for about 120,000 texts in 3,000 generated alphabets, against trying every case of each text. No text was wrongly accepted or refused, and every unknown letter was as far in as any case can be read. The only differences were 400 needless separators that came early, as in bug 2 above.
- Known answers: the proquint for 127.0.0.1, and a brute-force count of short Toki Pona words. Also the last number, the count itself and a number of 100,000 digits.
- Rules that meet: lists of up to 100,000 entries in the English-sized and ordinary languages, 5,000 with Georgian's shape or with 5,400 forbidden pairs, and sequences that keep a consonant from repeating. Each compiled within 7 s, except that 100,000 whole words in the English-sized language were `:too_large`.
