# speakable
speakable is a Stet package that numbers the legal words of an invented language. Use it to list a language's words, or to turn numbers into codes that people can say. You give it sound classes, syllable shapes and the rules that words have to keep. It counts the words, converts between words and numbers, cuts a word into syllables, and says which rule an illegal word breaks.

## Getting started
Add the package to a project with `stet add path/to/this/folder lang/speakable`. Then define a language, compile it once, and convert in either direction:

```stet
import lang/speakable { Definition, HarmonyRule, Language, Neighbors, SoundClass }

fn main() {
  language = Language.new(Definition {
    classes: [
      SoundClass { name: 'C', sounds: ["k", "t", "m", "s", "h", "sh"] },
      SoundClass { name: 'V', sounds: ["a", "o", "ä", "ö", "i"] },
      SoundClass { name: 'F', sounds: ["n", "s"] },
    ],
    shapes: ["CV(F)"],
    forbidden: [Neighbors { first: "n", second: "m" }],
    harmonies: [HarmonyRule { name: "backness", groups: [["a", "o"], ["ä", "ö"]] }],
    max_sounds: 8,
  })

  Console.print("{language.count()}")                    // 412698
  Console.print(language.word_for_u64(2027))             // sämös
  Console.print("{language.number("kasha")}")            // 105
  Console.print(language.syllables("tonshi").join("-"))  // ton-shi
  if language.violation("kanma") is some(violation) {
    Console.print("{violation}")  // "m" can't follow "n", since n + m is forbidden
  }
}
```

Words are numbered from 0, shortest first, and then in the order in which their sounds first appear in `classes`.

**Fix the definition before you hand out codes.** Raising `max_sounds` only adds numbers at the end, but any other change to the sounds, their order or the rules can renumber the words. A code has no check digit, so a slip that gives another legal word isn't noticed.

| Call | What it gives |
|-|-|
| `Language.new(definition)` | The compiled language. It fails with a `DefinitionError`, such as for a name that isn't defined. |
| `count()` | How many legal words there are within the limit. |
| `word(number)`, `word_for_u64(number)` | The word. It fails with `OutOfRange` unless the number is below the count. |
| `number(word)` | The number. It fails with a `Violation`. |
| `syllables(word)` | The breakdown with the fewest syllables. It fails with a `Violation`. |
| `violation(word)` | The rule that the word breaks and where, or none. |

Numbers are `big.Nat`s, so they can be of any size. Make one with `Nat.from_u64`, `Nat.from_bytes` or `Nat.parse_decimal`, and get it back with `to_u64`.

demo/main.stet is a larger example. Build it with `stet build demo/main.stet -o tmp/demo`, and try `tmp/demo 2027 kasha kalä`.

## Defining a language
| Field | What it holds |
|-|-|
| `classes` | Each has a name of one character, and its sounds. A sound may have several letters, and be in several classes. |
| `shapes` | Runs of class names. Parentheses make a part optional, as in `(C(L))V(N)`. A word is one or more syllables. |
| `forbidden` | Pairs of sounds or classes. `second` may not come straight after `first`, in a syllable or across a boundary. |
| `harmonies` | Each rule has groups of sounds or classes, and a word has to keep to one group. A sound in no group is neutral. Groups may overlap. |
| `forbidden_sequences` | Runs of one or more sounds or classes. Consecutive sounds may not match one in its place, in a syllable or across boundaries. |
| `blocked_spellings` | Plain text. A word's spelling, with its separators left out, may not have one in its place. |
| `max_sounds` | The length limit, in sounds. |
| `separator` | Goes between sounds that would be read as another: with `s`, `h` and `sh`, `kas'ha` and `kasha` are two words. It's `'` unless you set it, as you must if a sound has `'` in it. To have no such words, forbid the pair. |

A definition is read exactly as it's written, so write its names and blocked spellings in the same case as its sounds. It's refused if a sound or a blocked spelling has a control character, a byte order mark (U+FEFF) or a zero-width space (U+200B), or if a blocked spelling begins or ends with white space. So trim a list that you read from a file. The joiners U+200C and U+200D are allowed.

## Keeping out sequences and rude words
Both lists are optional. An entry's `place` is `:anywhere` unless you set it to `:start`, `:end` or `:whole`, and it's always of the word, never of a syllable. Import `Sequence` and `Spelling`, and add these fields to the first example's definition:

```stet
forbidden_sequences: [
  Sequence { names: ["h"], place: :start },
  Sequence { names: ["F", "sh", "i"] },
],
blocked_spellings: [
  Spelling { text: "shit" },
  Spelling { text: "kaka", place: :whole },
],
```

| Text | Violation | Message |
|-|-|-|
| `hata` | `:sequence(0, entry)` | the sequence h is forbidden at the start of a word |
| `tonshi` | `:sequence(2, entry)` | the sequence F + sh + i is forbidden anywhere in a word |
| `mishita`, `mis'hita` | `:blocked(2, entry)` | the spelling "shit" is blocked anywhere in a word |
| `kaka` | `:blocked(0, entry)` | the spelling "kaka" is blocked as a whole word |
| `kakan` | none | |

A blocked spelling goes by letters, as a reader does, so it may begin or end inside a sound. It never names a class. Text that the language can't spell blocks nothing, so one list can serve many languages. That also means that **an entry in another case or Unicode form than your sounds blocks nothing,** with no warning. If several entries of a list match, the one that begins first is reported, and a tie goes to the one that's listed first.

The remaining words are numbered without gaps, so **adding an entry can renumber codes that you've already handed out.** So can removing one. Settle both lists before you hand out any.

## Words that are typed in another case
`number`, `syllables` and `violation` ignore case, so `Kasha` and `KASHA` both stand for `kasha`. Sounds that you define in capitals may be typed in small letters too.
- Letters match one for one in every script, by Unicode's simple case folding. So `Ä` matches `ä`, but `SS` doesn't match `ß`. Accents matter, and so does Unicode form, so normalize what people type in the way that you wrote your sounds, unless combining marks are sounds of their own (see "Costs and limits").
- A text is judged as the word that it stands for, in your own spelling. Separators, both lists and the order of faults apply to that word.
- A breakdown is in your spelling, and so is any sound that a violation names. An unknown letter, and the rest of a word that fits no shape, are quoted as they were typed. Offsets count the bytes that were typed.

**Case still counts if your sounds have a letter in two cases,** as with `q` and `Q`, `s` + `H` beside `sh`, or Greek's `σ` and `ς`. A text that's exactly how some sounds are spelled is that word, legal or not. For any other, the *candidates* are the words that it spells in another case, and that keep the shapes, neighbors, harmony and forbidden sequences. Blocked spellings and the length limit play no part in finding them.

| Candidates | The text is | Example |
|-|-|-|
| One | Judged as that word, which may still be blocked or too long | `ΛΟΓΟΣ` is `λογος`, if only `ς` may end a syllable |
| Several | Refused as `:unclear(at)`, ahead of the other rules. The offset is that of the first sound in which any two differ | `TAQA` and `Taqa` could be `taqa` or `taQa`, and are unclear at 2 |
| None | Refused for a rule that its closest spelling breaks, or as a misspelling if it has none | `QATT` fits no shape at 3 |

The closest spelling has the fewest sounds in another case, then the fewest such letters, and then comes first in your order of sounds.

**A change of case that makes another exact spelling can't be noticed.** If a phone turns `qat` into `Qat`, that gets the number of `Qat`. So avoid sounds that differ only in case in codes that people will type.

## Keeping a fixed language
Keep the `Definition` in a constant, compile it at the start of `main`, and pass the language on:

```stet
import lang/speakable { Definition, Language, SoundClass }

const definition = Definition {
  classes: [SoundClass { name: 'C', sounds: ["k", "t"] }, SoundClass { name: 'V', sounds: ["a"] }],
  shapes: ["CV(C)"],
  max_sounds: 8,
}

fn main() {
  language = Language.new(definition)
  Console.print(language.word_for_u64(3))  // kat
}
```

## Costs and limits
**Compiling takes far longer than converting,** so compile a language once and keep it.

| Language | Time to compile |
|-|-|
| The demo's | About a millisecond |
| One the size of English, with two harmony rules and words of up to 64 sounds | About 50 ms, in 30 MB. Each word then takes tens of microseconds |
| 24 sounds and 500 blocked spellings | About 15 ms |
| 24 sounds and 5,000 blocked spellings | About 200 ms |
| 2,000 sounds with a forbidden pair each | Half a minute |

**Some rules multiply the work.**
- A shape is written out in all its forms, so each optional part can double the work. So can each class in a long sequence.
- Each harmony rule multiplies the work, whatever the length limit. A language of 110 words takes seconds with eleven rules of two groups, and is too large with twelve.
- If your sounds have a letter in two cases and you block any spellings, the rules are compiled a second time without those. The language has to fit that way too, and needs a little more memory than it otherwise would.

**Compiling has a limit on memory, and none on time.**
- `Language.new` fails with `:too_large` if it estimates that it needs more than its second argument, `max_bytes`, which is 1 GiB by default.
- Whether it accepts a definition or refuses it, it takes no more than that, plus 16 KB and its copies of the definition. Those take up to 400 bytes for each short sound, name and character of a shape. `max_bytes` covers the two lists in full.
- Compile a stranger's definition in `tasks.isolated`, with a limit on CPU time.

**Limit the size of the texts that people send.** `number`, `syllables` and `violation` check the whole of a text before they refuse it as too long.
- With twelve optional parts in a shape, a kilobyte takes about 70 ms, and each 500 entries in the lists add 2 ms.
- If your sounds have a letter in two cases, a text that isn't an exact spelling also takes about 1 ms and 400 KB a kilobyte in a language like Klingon. It takes more if your rules tell many of its readings apart.

**Don't normalize a text if combining marks are sounds of their own.** Normalizing can join a mark to its letter or reorder two marks, so that a legal word is refused. If `a` and the tilde U+0303 are both sounds, NFC turns them into `ã`, which is an unknown letter.

**Only a tiny compiled language can be released in a constant.** Any compiled language in a constant builds and runs. But `stet release` then has to prove the package's claims of that very value, and it's only known to manage that for a language of a few sounds. For one like the first example, it fails and says that a claim in `deps/` isn't proved. The package can't prevent that without giving up those claims, so compile such a language in `main`.

## What's proved
The proofs start from the `Definition` as you write it, and hold for every language that compiles and every text. meaning.stet says what a definition means, terms.stet defines the words that the calls' claims use, and proved.stet has the promises that span several calls.
- A text has a number exactly when it stands for a word that divides into your shapes, with each optional part kept or left out, has no forbidden neighbors anywhere, keeps every harmony rule, has no forbidden sequence or blocked spelling in its place, and is within the limit.
- Every such word has one spelling and one number, and no two share either. The numbers are those from 0 to just below `count()`, and an `OutOfRange` gives that count.
- A number's word converts back to that number, and a word's number to that word, in your spelling.
- No produced word breaks a rule, and `violation` is none for just the words that have numbers.
- No produced word shows a blocked spelling in its place once its separators are left out, and blocking takes away no word that doesn't show one. Here case counts, so blocking `shit` doesn't keep `SHIT` out of a language that's written in capitals.
- Words are numbered shortest first, and then in the order in which their sounds first appear in `classes`.
- Raising `max_sounds` keeps every word's number, and the new words come after the old ones. Rewriting the rules keeps the numbers too, if they allow the same words and you keep the sounds, their order and the separator, though a text in another case may then become unclear.
- A breakdown is the word's own sounds in order, each syllable has one of the shapes, and no other breakdown has fewer syllables. Among those with as few, it has the longest last syllable, then the longest one before that, and so on.
- A text that's exactly how some sounds are spelled stands for those sounds, whether or not they make a legal word. Any other text stands for its candidate if it has just one, and is unclear exactly when it has several. With none, it stands for sounds that it spells in another case, if there are any.
- A word that's typed in another case never gets another word's number, unless it's then that word's exact spelling. If each letter of your sounds has one case, it always gets the same number and breakdown, and changing case gets no word past a rule.
- An unclear text's offset is that of a sound which all candidates agree up to, and at which two of them differ, in that sound or in the separator after it.
- Any other `Violation` names a rule of yours that the word really breaks, with the sounds or letters that break it. Its offset and its quotes are from the text as typed.
- Spelling is reported first, then shapes, neighbors, harmony, sequences, blocked spellings and length. Of a list's entries, the one whose match begins first is reported, and a tie goes to the one that's listed first.
- `Language.new`, `word`, `word_for_u64`, `number`, `syllables` and `violation` never panic and always end, whatever they're given.
- A definition is refused if it has any mistake that `DefinitionError` lists, such as a name that isn't defined. Every error but `:too_large` names a mistake that it really has.

The proofs rely on the claims of Stet's standard library, `big` and `unicode`, and take `unicode`'s table of cases as given. They don't cover time, or running out of memory.

## What's only tested
- No proof says when a definition is `:too_large`, so it's only tested that one which fits is accepted, and that `max_bytes` is kept.
- Where your sounds have a letter in two cases, the choice of the closest spelling for a text with no candidate is only tested. So is the rule that a text which spells no sounds in any case has the same fault, at the same letter, however it's typed.
- The wording of the messages is only tested, and so is the rule that 500 blocked spellings on an ordinary language compile within 10 seconds.

Each module has its own tests beside it, and these files test the whole package.

| Test | What it checks |
|-|-|
| tests/model.tests | Every word of small generated languages, and every short text, against the brute-force model in tests/plain.tests |
| tests/sampled.tests | Random words and numbers of languages with large classes, long shapes and many rules, against the same model |
| tests/typed.tests | Words and misspellings in random cases, in generated languages, against the same model |
| tests/capitals.tests | Examples of words that are typed in another case |
| tests/two_cases.tests | Examples of languages like Klingon and Greek, which have a letter in two cases |
| tests/lists.tests | Examples of both lists, with their counts and numbers pinned |
| tests/invisible.tests | Sounds and blocked spellings with characters that don't show |
| tests/memory.tests | Generated definitions, compiled under a cap on memory |
| test/large.stet | The English-sized language in the built package, with its count and twelve words pinned |
| test/pin_check.py | That slow/large_reference.py passes on those pins, and fails if one is wrong or missing, whatever else is in their file |
| test/long_list.stet | 500 blocked spellings in the built package, with the count, a word and the time to compile |
| test/mixed_case.stet | A language like Klingon in the built package, typed in capitals and in small letters, and the time for a long unclear text |
| test/readme.sh | That each whole program on this page builds, and prints what its comments say |
| test/constant.sh | That a program with a tiny language in a constant releases |
| slow/constants.sh | The same with both lists and every call, and with a `Definition` in a constant. Run it by hand if you change what a `Language` holds |
| slow/large_reference.py | The pins in test/large.stet, by counting in another way without the package. Run it by hand if you change that language |
