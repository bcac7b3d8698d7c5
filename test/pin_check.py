#!/usr/bin/env python3
"""Tests slow/large_reference.py, the check of the pins in test/large.stet."""
from concurrent.futures import ThreadPoolExecutor
from pathlib import Path
import re
import runpy
import shutil
import subprocess
import tempfile
import unittest

PACKAGE = Path(__file__).resolve().parent.parent
SOURCE = (PACKAGE / "test/large.stet").read_text(encoding="utf-8")
LINES = SOURCE.splitlines(keepends=True)
ITEMS = re.split(r"(?m)^(?=(?:import|const|fn) )", SOURCE)
PIN_ITEMS = [at for at, item in enumerate(ITEMS) if re.match(r"const (count|pinned_words)\b", item)]


def edited(old, new):
    assert SOURCE.count(old) == 1, f"test/large.stet should have {old!r} once"
    return SOURCE.replace(old, new)


def inserted(parts, at, new):
    return "".join(parts[:at] + [new] + parts[at:])


def replaced(parts, at, new=""):
    return "".join(parts[:at] + [new] + parts[at + 1 :])


def line(pair):
    return '  ("{}", "{}"),\n'.format(*pair)


def pinning(count, pairs):
    """A file that has just these pins, with each on one line."""
    return f'const count = "{count}"\nconst pinned_words = [\n{"".join(map(line, pairs))}]\n'


def run_check(source):
    """Runs the check in a folder that has this as its test/large.stet, and none of the package."""
    with tempfile.TemporaryDirectory() as folder:
        Path(folder, "slow").mkdir()
        Path(folder, "test").mkdir()
        Path(folder, "test/large.stet").write_text(source, encoding="utf-8")
        check = shutil.copy(PACKAGE / "slow/large_reference.py", Path(folder, "slow"))
        return subprocess.run([check], cwd=folder, capture_output=True, encoding="utf-8")


class WholeRuns(unittest.TestCase):
    def test_the_pins_as_they_are_pass(self):
        run = run_check(SOURCE)
        self.assertEqual((run.returncode, run.stderr), (0, ""))
        lines = run.stdout.splitlines()
        self.assertEqual(len(lines), 25)
        self.assertRegex(lines[0], r"^\d+037970794$")
        self.assertEqual(lines[1:7], ["0", "a", "18", "pa", "2027", "biai"])

    def test_a_wrong_or_missing_pin_fails_with_a_message(self):
        sources = {
            "a wrong word": edited('"biai"', '"biao"'),
            "a wrong count": edited('037970794"', '037970795"'),
            "a missing pin": edited('  ("18", "pa"),\n', ""),
            "a word that's a letter short": edited("ü" * 64, "ü" * 63),
        }
        with ThreadPoolExecutor(2) as pool:
            for name, run in zip(sources, pool.map(run_check, sources.values())):
                with self.subTest(name):
                    self.assertEqual(run.stderr, "test/large.stet doesn't pin these\n")
                    self.assertEqual(run.returncode, 1)


class Verdicts(unittest.TestCase):
    """The verdict goes by the pins, and by nothing else in the file."""

    @classmethod
    def setUpClass(cls):
        check = runpy.run_path(PACKAGE / "slow/large_reference.py")
        cls.has_pins = staticmethod(check["has_pins"])
        cls.count, *values = check["pins"]
        cls.pairs = list(zip(values[::2], values[1::2]))

    def expect(self, verdict, sources):
        self.assertTrue(sources)
        for source in sources:
            self.assertEqual(self.has_pins(source), verdict, source)

    def test_any_other_item_may_go(self):
        self.expect(True, [replaced(ITEMS, at) for at in range(len(ITEMS)) if at not in PIN_ITEMS])

    def test_any_item_may_move_anywhere(self):
        for at, item in enumerate(ITEMS):
            rest = ITEMS[:at] + ITEMS[at + 1 :]
            self.expect(True, [inserted(rest, to, item) for to in range(len(rest) + 1)])

    def test_a_constant_with_a_similar_name_may_be_added_anywhere(self):
        for item in ['const counted = "1"\n', 'const pinned_words_2 = [("1", "e")]\n']:
            self.expect(True, [inserted(ITEMS, at, item) for at in range(len(ITEMS) + 1)])

    def test_a_comment_may_be_added_anywhere(self):
        comment = '// const count = "1", const pinned_words = [("1", "e")]\n'
        self.expect(True, [inserted(LINES, at, comment) for at in range(len(LINES) + 1)])
        self.expect(True, [SOURCE.replace("\n", "  " + comment)])

    def test_the_pins_may_be_in_any_order_and_layout(self):
        self.expect(True, [pinning(self.count, self.pairs), pinning(self.count, self.pairs[::-1])])

    def test_no_value_may_change(self):
        for value in {self.count, *sum(self.pairs, ())}:
            wrong_values = [value[:-1], value + value[-1], value + "//"]
            self.expect(False, [edited(f'"{value}"', f'"{wrong}"') for wrong in wrong_values])

    def test_no_pin_may_go_or_be_commented_out(self):
        source = pinning(self.count, self.pairs)
        for pair in self.pairs:
            self.expect(False, [source.replace(line(pair), new) for new in ["", "//" + line(pair)]])
        for at in PIN_ITEMS:
            commented = re.sub(r"(?m)^(?=.)", "// ", ITEMS[at])
            self.expect(False, [replaced(ITEMS, at), replaced(ITEMS, at, commented)])

    def test_no_other_pin_may_be_added(self):
        self.expect(False, [pinning(self.count, self.pairs + [("1", "e")])])

    def test_each_word_has_to_be_with_its_own_number(self):
        numbers, words = zip(*self.pairs)
        self.expect(False, [pinning(self.count, zip(numbers, reversed(words)))])


unittest.main()
