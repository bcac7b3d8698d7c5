#!/usr/bin/env python3
"""Works out the count and the words that test/large.stet pins, and checks that it has them.

This uses neither the package nor an automaton. In that language each syllable has one vowel, so a
word is an onset, then vowels with a cluster of consonants between each two, and then a coda. This
lists those clusters, and counts harmony by inclusion and exclusion.
"""
from collections import defaultdict
from functools import cache
from itertools import combinations, product, zip_longest
from pathlib import Path
import re
import sys

C = "p b t d k g f v th dh s z sh zh h ch j m n ng l r w y".split()
V = "a e i o u aa ee ii oo uu ai au oi ei ou ä ö ü".split()
S, L, N = "s sh".split(), "l r w y".split(), "m n ng l r".split()
HARMONIES = [["a o u aa oo uu", "ä ö ü"], ["o u oo uu ö ü", "a e i ä"]]
MAX_SOUNDS = 64
FORBIDDEN = {
    (first, second)
    for (i, first), (j, second) in product(enumerate(C), repeat=2)
    if i == j or (7 * i + 3 * j) % 5 == 0
}


def optional(sounds):
    return [()] + [(sound,) for sound in sounds]


def joined(*parts):
    clusters = (sum(choice, ()) for choice in product(*parts))
    return {cluster for cluster in clusters if FORBIDDEN.isdisjoint(zip(cluster, cluster[1:]))}


def by_start(clusters):
    """For each start of a cluster, how many clusters have each number of further sounds."""
    counts = defaultdict(lambda: defaultdict(int))
    for cluster in clusters:
        for cut in range(len(cluster) + 1):
            counts[cluster[:cut]][len(cluster) - cut] += 1
    return counts


onsets = {()} | joined(optional(S), [(c,) for c in C], optional(L))
codas = joined(optional(N), optional(C), optional(C), optional(S))
ONSETS, CODAS, MIDDLES = by_start(onsets), by_start(codas), by_start(joined(codas, onsets))

# Each rule has two groups, so picking one rules out the other's vowels.
CHOICES = [set(V) - set(" ".join(ruled_out).split()) for ruled_out in product(*HARMONIES)]
TERMS = [
    ((-1) ** (size + 1), set.intersection(*some))
    for size in range(1, len(CHOICES) + 1)
    for some in combinations(CHOICES, size)
]


def through_vowel(clusters, started, left, vowel_count):
    return sum(
        ways * vowel_count * after_vowel((), left - more - 1, vowel_count)
        for more, ways in clusters[started].items()
        if more < left
    )


@cache
def after_vowel(started, left, vowel_count):
    return CODAS[started].get(left, 0) + through_vowel(MIDDLES, started, left, vowel_count)


def words_from(start, length):
    """How many words of this length begin with `start`, all but whose last sound begin some word."""
    runs = [()]
    for sound in start:
        runs[-1:] = [runs[-1], ()] if sound in V else [runs[-1] + (sound,)]
    if len(runs) > 1 and not (ONSETS if len(runs) == 2 else MIDDLES)[runs[-2]].get(0):
        return 0

    vowels, left = set(start) & set(V), length - len(start)
    return sum(
        sign * after_vowel(runs[-1], left, len(allowed))
        if vowels
        else sign * through_vowel(ONSETS, runs[-1], left, len(allowed))
        for sign, allowed in TERMS
        if vowels <= allowed
    )


def word(number):
    length = 1
    while number >= words_from([], length):
        number -= words_from([], length)
        length += 1

    sounds = []
    while len(sounds) < length:
        for sound in C + V:
            block = words_from(sounds + [sound], length)
            if number < block:
                sounds.append(sound)
                break
            number -= block

    text = ""
    for sound in reversed(sounds):
        misread = any(len(other) > len(sound) and (sound + text).startswith(other) for other in C + V)
        text = sound + ("'" if misread else "") + text
    return text


count = sum(words_from([], length) for length in range(1, MAX_SOUNDS + 1))
numbers = [0, 18, 2027, 10**6, 10**9, 2**32, 10**15, 2**64, 10**30, 2**128, 2**256, count - 1]
pins = [str(count)] + [value for number in numbers for value in (str(number), word(number))]


def texts_in(constant, script):
    """The quoted texts in a constant, which runs up to the next item at the left margin, if any."""
    code = re.sub(r"//.*", "", script)
    found = re.search(rf"^const {constant}\b.*?(?=^\w|\Z)", code, re.MULTILINE | re.DOTALL)
    return re.findall(r'"(.*?)"', found[0]) if found else []


def paired(values):
    return set(zip_longest(values[::2], values[1::2]))


def has_pins(script):
    counts, words = texts_in("count", script), texts_in("pinned_words", script)
    return counts == pins[:1] and paired(words) == paired(pins[1:])


if __name__ == "__main__":
    print("\n".join(pins))
    if not has_pins((Path(__file__).parent.parent / "test/large.stet").read_text(encoding="utf-8")):
        sys.exit("test/large.stet doesn't pin these")
