#!/usr/bin/env python3
"""Runs a copy of the built program with faulty code in place of its Python module."""
import os
import shutil
import sys
import textwrap
import unittest
from pathlib import Path

sys.dont_write_bytecode = True

from support import program

REFUSAL = (
    "snow-course: the Python module didn't give a valid fit, with one weight for each pillow, none negative, "
    "a total of 10,000 and a possible count of visits"
)


def setUpModule():
    built = os.environ["PROGRAM"]
    shutil.copy(built, "copy")
    shutil.copytree(f"{built}.foreign", "copy.foreign", symlinks=True)
    Path("archive").mkdir()
    Path("archive/visits.csv").write_text("date,course,a\n")
    Path("day.csv").write_text("pillow,swe,flag\na,100,\nb,200,\nc,300,\n")
    Path("private.txt").write_text("not for Python")
    Path("archive/link.csv").symlink_to("../private.txt")


def run_with_module(body, preamble="import os, socket", options=(), winters_body="os._exit(0)"):
    [glue] = Path("copy.foreign").glob("**/fitter.py")
    shutil.rmtree(glue.parent / "__pycache__", ignore_errors=True)
    bodies = {"fit": body, "fit_winters": winters_body}
    functions = [f"def {name}(folder, excluded):\n{textwrap.indent(code, '    ')}\n" for name, code in bodies.items()]
    glue.write_text(f"{preamble}\nfrom stet import *\n{''.join(functions)}")
    return program.run("--archive", "archive", "day.csv", *options, path="./copy")


def run_with_weights(parts, names="abc", visits=1, visits_used=1):
    weights = list(zip(names, parts))
    return run_with_module(f"return Fit([Weight(*weight) for weight in {weights}], {visits}, {visits_used})")


def run_with_winters(last_fit, options=("--check",)):
    """Today's fit is valid, and so is the first winter's. The last has no visit that could be checked."""
    winters_body = f"""
        from datetime import date
        return [
            Winter([Visit(date(2025, 2, 1), 5, {{'a': 7}})], Fit([Weight('a', 10_000)], 1, 1)),
            Winter([Visit(date(2026, 2, 1), None, {{}})], {last_fit}),
        ]"""
    return run_with_module("return Fit([Weight('a', 10_000)], 2, 1)", options=options, winters_body=winters_body)


class FaultyModuleTest(unittest.TestCase):
    def assert_refused(self, result):
        # Before the command's message, the runtime prints a trace for whoever has to mend the module.
        self.assertEqual((result.code, result.stdout, result.stderr.splitlines()[-1]), (3, "", REFUSAL))

    def test_valid_weights_are_applied(self):
        result = run_with_weights([2500, 7500, 0])
        self.assertEqual((result.code, result.stdout.splitlines()[0]), (0, "Estimate: 175.00"))

    def test_invalid_weights_are_refused(self):
        most = 2**63 - 1
        for parts in [[], [0, 0], [5000, 4999], [5000, 5001], [-1, 5001, 5000], [most, most, 10_002]]:
            with self.subTest(parts):
                result = run_with_weights(parts)
                self.assert_refused(result)

    def test_each_weight_needs_a_pillow_of_its_own(self):
        for names in ["aab", "aba", ["a", "", "b"]]:
            with self.subTest(names):
                self.assert_refused(run_with_weights([2500, 2500, 5000], names))

    def test_a_pillow_that_is_set_aside_cannot_have_weight(self):
        self.assert_refused(run_with_module("return Fit([Weight('a', 9999), Weight('b', 1, True)], 1, 1)"))

    def test_just_the_pillows_that_were_named_are_excluded_and_they_have_no_weight(self):
        def run_without_b(weights):
            return run_with_module(f"return Fit([{weights}], 1, 1)", options=["--without", "b"])

        self.assertEqual(run_without_b("Weight('a', 10_000), Weight('b', 0, is_excluded=True)").code, 0)
        for weights in [
            "Weight('a', 9999), Weight('b', 1, is_excluded=True)",
            "Weight('a', 9999), Weight('b', 1)",
            "Weight('a', 10_000), Weight('b', 0)",
            "Weight('a', 10_000)",
            "Weight('a', 10_000), Weight('b', 0, is_excluded=True), Weight('c', 0, is_excluded=True)",
        ]:
            with self.subTest(weights):
                self.assert_refused(run_without_b(weights))

    def test_an_impossible_count_of_visits_is_refused(self):
        for visits, visits_used in [(1, 7), (1, 2), (1, 0), (0, 0), (1, -1)]:
            with self.subTest(visits=visits, visits_used=visits_used):
                self.assert_refused(run_with_weights([10_000], visits=visits, visits_used=visits_used))

    def test_each_winters_fit_has_to_pass_the_same_test_as_todays(self):
        self.assertIn("Mean error: 2.00", run_with_winters("Fit([Weight('a', 10_000)], 1, 1)").stdout)
        for fit in [
            "Fit([], 1, 1)",
            "Fit([Weight('a', 9999)], 1, 1)",
            "Fit([Weight('a', 10_001), Weight('b', -1)], 1, 1)",
            "Fit([Weight('a', 5000), Weight('a', 5000)], 1, 1)",
            "Fit([Weight('', 10_000)], 1, 1)",
            "Fit([Weight('a', 10_000, is_set_aside=True)], 1, 1)",
            "Fit([Weight('a', 10_000), Weight('b', 0, is_excluded=True)], 1, 1)",
            "Fit([Weight('a', 10_000)], 1, 0)",
            "Fit([Weight('a', 10_000)], 1, 2)",
            "1 / 0",
        ]:
            with self.subTest(fit):
                self.assert_refused(run_with_winters(fit))
                self.assertEqual(run_with_winters(fit, options=()).code, 0)

    def test_a_fit_that_counts_its_own_winters_visits_is_refused(self):
        self.assert_refused(run_with_winters("Fit([Weight('a', 10_000)], 2, 1)"))

    def test_it_can_only_read_the_archive(self):
        for action, outcome in [
            ("open(f'{folder}/visits.csv').read()", "allowed"),
            (f"open({os.path.abspath('day.csv')!r}).read()", "denied"),
            ("open(f'{folder}/../private.txt').read()", "denied"),
            ("open(f'{folder}/link.csv').read()", "denied"),
            ("os.listdir(f'{folder}/..')", "denied"),
            ("open(f'{folder}/visits.csv', 'a')", "denied"),
            ("open(f'{folder}/new.csv', 'w')", "denied"),
            ("os.remove(f'{folder}/visits.csv')", "denied"),
            ("os.truncate(f'{folder}/visits.csv', 0)", "denied"),
            ("os.rename(f'{folder}/visits.csv', f'{folder}/moved.csv')", "denied"),
            ("os.chmod(f'{folder}/visits.csv', 0o600)", "denied"),
            ("os.utime(f'{folder}/visits.csv', (0, 0))", "denied"),
            ("os.mkdir(f'{folder}/new')", "denied"),
            ("os.link(f'{folder}/../private.txt', f'{folder}/private.csv')", "denied"),
            ("open(f'{folder}/../day.csv', 'a')", "denied"),
            ("open(f'{folder}/../new.txt', 'w')", "denied"),
            ("open(__file__, 'a')", "denied"),
            ("socket.socket()", "denied"),
        ]:
            with self.subTest(action):
                result = run_with_module(
                    f"try: {action}\nexcept PermissionError: raise BadArchive('denied')\nraise BadArchive('allowed')"
                )
                self.assertEqual(result.stderr, f"snow-course: archive: {outcome}\n")

    def test_what_it_prints_stays_out_of_the_report(self):
        answer = "return Fit([Weight('a', 10_000)], 1, 1)"
        result = run_with_module(f"print('Estimate: 999.00', flush=True)\n{answer}")
        self.assertEqual((result.code, result.stdout), (0, run_with_module(answer).stdout))

    def test_an_answer_of_the_wrong_type_is_refused(self):
        for parts in [[2500.5, 7499.5], [2**64 + 10_000], ["10000"], [None]]:
            with self.subTest(parts):
                self.assert_refused(run_with_weights(parts))

    def test_a_crash_gives_no_estimate(self):
        for body in ["raise ValueError('a bug')", "os._exit(0)"]:
            with self.subTest(body):
                result = run_with_module(body)
                self.assert_refused(result)

    def test_a_module_that_crashes_as_it_is_loaded_gives_no_estimate(self):
        # The runtime loads the module before main starts, so this exit code is its own.
        result = run_with_module("return Fit([Weight('a', 10_000)], 1, 1)", preamble="import no_such_module")
        self.assertEqual((result.code, result.stdout), (2, ""))
        self.assertIn("the foreign module src/fitter can't start", result.stderr)


if __name__ == "__main__":
    unittest.main()
