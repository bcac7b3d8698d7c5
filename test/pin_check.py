#!/usr/bin/env python3
"""Tests slow/large_reference.py, the check of the pins in test/large.stet."""
from concurrent.futures import ThreadPoolExecutor
from pathlib import Path
import shutil
import subprocess
import tempfile
import unittest

PACKAGE = Path(__file__).resolve().parent.parent
SOURCE = (PACKAGE / "test/large.stet").read_text(encoding="utf-8")


def edited(old, new):
    assert SOURCE.count(old) == 1, f"test/large.stet should have {old!r} once"
    return SOURCE.replace(old, new)


def run_check(source):
    """Runs the check in a folder that has this as its test/large.stet, and none of the package."""
    with tempfile.TemporaryDirectory() as folder:
        Path(folder, "slow").mkdir()
        Path(folder, "test").mkdir()
        Path(folder, "test/large.stet").write_text(source, encoding="utf-8")
        check = shutil.copy(PACKAGE / "slow/large_reference.py", Path(folder, "slow"))
        return subprocess.run([check], cwd=folder, capture_output=True, encoding="utf-8")


class WholeRuns(unittest.TestCase):
    def test_the_pins_as_they_are_pass(self):
        run = run_check(SOURCE)
        self.assertEqual((run.returncode, run.stderr), (0, ""))
        lines = run.stdout.splitlines()
        self.assertEqual(len(lines), 25)
        self.assertRegex(lines[0], r"^\d+037970794$")
        self.assertEqual(lines[1:7], ["0", "a", "18", "pa", "2027", "biai"])

    def test_a_wrong_or_missing_pin_fails_with_a_message(self):
        sources = {
            "a wrong word": edited('"biai"', '"biao"'),
            "a wrong count": edited('037970794"', '037970795"'),
            "a missing pin": edited('  ("18", "pa"),\n', ""),
            "a word that's a letter short": edited("ü" * 64, "ü" * 63),
        }
        with ThreadPoolExecutor(2) as pool:
            for name, run in zip(sources, pool.map(run_check, sources.values())):
                with self.subTest(name):
                    self.assertEqual(run.stderr, "test/large.stet doesn't pin these\n")
                    self.assertEqual(run.returncode, 1)


unittest.main()
