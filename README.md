# speakable
A Stet package that numbers the legal words of an invented language. You give it sound classes, syllable shapes, forbidden neighbors and harmony rules. It counts the words, converts between words and numbers, cuts a word into syllables, and says which rule an illegal word breaks.

Add it to a project with `stet add path/to/this/folder lang/speakable`.

```stet
import lang/speakable { Definition, HarmonyRule, Language, Neighbors, SoundClass }

fn main() {
  language = Language.new(Definition {
    classes: [
      SoundClass { name: 'C', sounds: ["k", "t", "m", "s", "h", "sh"] },
      SoundClass { name: 'V', sounds: ["a", "o", "ä", "ö", "i"] },
      SoundClass { name: 'F', sounds: ["n", "s"] },
    ],
    shapes: ["CV(F)"],
    forbidden: [Neighbors { first: "n", second: "m" }],
    harmonies: [HarmonyRule { name: "backness", groups: [["a", "o"], ["ä", "ö"]] }],
    max_sounds: 8,
  })

  Console.print("{language.count()}")                    // 412698
  Console.print(language.word_for_u64(2027))             // sämös
  Console.print("{language.number("kasha")}")            // 105
  Console.print(language.syllables("tonshi").join("-"))  // ton-shi
  if language.violation("kanma") is some(violation) {
    Console.print("{violation}")  // "m" can't follow "n", since n + m is forbidden
  }
}
```
demo/main.stet is a larger example. Build it with `stet build demo/main.stet -o tmp/demo`, and try `tmp/demo 2027 kasha kalä`.

## Defining a language
| Field | What it holds |
|-|-|
| `classes` | Each has a name of one character, and its sounds. A sound may have several letters, and be in several classes. |
| `shapes` | Runs of class names. Parentheses make a part optional, as in `(C(L))V(N)`. A word is one or more syllables. |
| `forbidden` | Pairs of sounds or classes. `second` may not come straight after `first`, in a syllable or across a boundary. |
| `harmonies` | Each rule has groups of sounds or classes, and a word has to keep to one group. A sound in no group is neutral. Groups may overlap. |
| `max_sounds` | The length limit, in sounds. |
| `separator` | Goes between sounds that would be read as another: with `s`, `h` and `sh`, `kas'ha` and `kasha` are two words. It's `'` unless you set it, as you must if a sound has `'` in it. To have no such words, forbid the pair. |

Text is matched exactly, with no change of case or Unicode form, so normalize what people type in the way that you wrote your sounds.

## Calls
| Call | What it gives |
|-|-|
| `Language.new(definition)` | The compiled language. It fails with a `DefinitionError`, such as for a name that isn't defined. |
| `count()` | How many legal words there are within the limit. |
| `word(number)`, `word_for_u64(number)` | The word. It fails with `OutOfRange` unless the number is below the count. |
| `number(word)` | The number. It fails with a `Violation`. |
| `syllables(word)` | The breakdown with the fewest syllables. It fails with a `Violation`. |
| `violation(word)` | The rule that the word breaks and where, or none. |

Numbers are `big.Nat`s, so they can be of any size. Make one with `Nat.from_u64`, `Nat.from_bytes` or `Nat.parse_decimal`, and get it back with `to_u64`.

Words are numbered from 0, shortest first, and then in the order in which their sounds first appear in `classes`. Raising `max_sounds` only adds numbers at the end. **Any other change to the sounds, their order or the rules can renumber the words,** so fix a definition before you hand out codes. A code has no check digit, and a slip that gives another legal word isn't noticed.

Compile a language once, and keep it. The demo's takes about a millisecond. One the size of English, with two harmony rules and words of up to 64 sounds, takes about 3 s and 125 MB, and then tens of microseconds for each word. `Language.new` fails with `:too_large` if it estimates that it needs more than its second argument, `max_bytes`, which is 1 GiB by default.

## What's proved
The proofs start from the rules as lists of sounds, and hold for every language and every word.
- A text has a number exactly when it spells a word that divides into the shapes, has no forbidden neighbors anywhere, keeps every harmony rule and is within the limit.
- Every such word has one spelling and one number, and no two share either. The numbers are those from 0 to just below `count()`.
- A number's word converts back to that number, and a word's number to that word. Neither conversion can panic on the way.
- No produced word breaks a rule, and `violation` is none for just the words that have numbers.
- A breakdown is the word's own sounds in order, and each syllable has one of the shapes.
- The shape, neighbor or harmony rule that's found is one that the sounds really break, at that sound.

## What's only tested
- Turning a `Definition` into those lists of sounds: class names, optional parts, and the errors.
- Wording a broken rule as a `Violation`, with its names and byte offset.
- The order of the words, that raising the limit keeps their numbers, and which breakdown is chosen.
- That compiling, `syllables` and explaining a refusal never panic. The memory estimate was only measured by hand.

tests/model.tests compares the package with a brute-force model on generated languages, and test/large.stet runs the English-sized one.
