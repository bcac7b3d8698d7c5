# Reviews

## 2027-01-07, of ef93aff
Two bugs, both in languages whose sounds have a letter in two cases. I found none in any other language.

### Bugs
**1. Legal words are refused in capitals, though they match only one legal word.** C is λ, γ, κ, σ. V is α, ο. F is ς, ν. The shape is CV(F), and the limit is 6. This is Greek's own rule for its two sigmas, and no two of the 1112 words differ only in case.
- **Input:** `number("ΛΟΓΟΣ")`. `syllables` and `violation` agree with it.
- **Right answer:** 126, with the syllables λο and γος, as for `λογος`. The ticket says that matching "covers every script", and that a word typed in another case gets the number of the word that it stands for (rule 9 in NOTES.md). The text is no exact spelling, and matches no other legal word.
- **It gave:** `:shape(8, "Σ")`. In capitals, 328 of the 1112 words are refused.
- With F listed before C, `ΛΟΓΟΣ` is accepted, but `Σοκο` gives `:shape(0, "Σοκο")` where `σοκο` is 85. Then 554 words are refused in capitals, and 278 with just a first capital, as a phone types them. `ΣΟΚΟΣ` is refused in both orders.
- NOTES.md does say that legality plays no part in which word a text stands for. I count this all the same, since the ticket asks otherwise, and the reason that NOTES.md gives, that each word needs its own number, isn't at stake here.

**2. The same misspelling gets another violation, at another offset, in capitals.** This one is small, since the text is refused either way. C is m, n, ng, gh, H, as in Klingon. V is a, o. The shape is CV(C), and the limit is 8.
- **Input:** `violation("MAN'GOM")`, which is `man'ghom` with its h dropped.
- **Right answer:** `:unknown_sound(4, 'G')`. Case is to be ignored, and the offset has to point at the fault (rule 11). `man'gom` gives `:unknown_sound(4, 'g')`, and the language has no capital G. With h in place of the sound H, `MAN'GOM` gets the right answer too.
- **It gave:** `:needless_separator(3)`. The separator is needed between n and g, and someone who takes it out gets `mangom`, which is another legal word.

### For the owner to decide
README.md or NOTES.md names each of these, but they could hurt a user.
- **A capital can silently change a code's number.** With C = q, Q, t, V = a, the shape CV and a limit of 4, `qata` is 5, and a phone's `Qata` is 8. In capitals, 6 of the 12 words read back as another. If `taqa` is blocked, `TAQA` still gets a number, that of `taQa`. Should such a text, or such a definition, be refused?
- **An exact spelling wins even if it's illegal.** With C = k, n, t, V = a, o, F = N, the shape CV(F) and a limit of 6, a phone's `Naka` fits no shape, though `naka` is the only legal word that it matches. A first capital loses 124 of the 372 words.
- **A list of rude words in small letters doesn't block sounds in capitals.** With the sounds SH, I and T, and "shit" blocked, `SHIT` is handed out, and the typed text `shit` gets its number. The ticket asks for this, but nothing warns of it when the definition is compiled.
- **Turkish capitals give another word's number.** With both i and ı as sounds, `KIZ` is read as `kiz` and not `kız`, `Irak` as `irak` and not `ırak`, and `KİZ` is refused. That's what simple folding gives.
- **Many forbidden pairs compile slowly.** 400 sounds with 15,600 pairs took 21 s. The same pairs took 0.2 s as forbidden sequences, and gave the same count.

### What I tried
All of it went through a separate program that added the package with `stet add`.
- 6,000 generated languages and about 230,000 numbers and texts in random cases, against a brute-force model in Python that follows README.md. Counts, words, numbers, breakdowns, the closest word and every broken rule's offset agreed. Of a misspelling, it only checked that it's refused as one.
- Case folding for every character, against Perl's table for Unicode 14. The only differences are 58 more pairs, from later versions.
- README.md's example, the demo, stray and curly separators, decomposed accents, empty text, no sounds, and limits of 0, 9,000 and 2^56.
- 50,000 blocked spellings (2 s), 5,000 in the English-sized language (2 s), 11,172 sounds, and a megabyte of text (about 1 s).
- Runaway shapes, harmony rules, sequences and spellings under a `max_bytes` of 200 MiB. Each was refused within a second, and none took over 103 MB.
