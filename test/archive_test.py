#!/usr/bin/env python3
"""Tests how the Python module reads an archive."""
import contextlib
import datetime
import itertools
import os
import sys
import tempfile
import unittest
from pathlib import Path
from unittest import mock

sys.dont_write_bytecode = True
sys.path.insert(0, str(Path(__file__).resolve().parent.parent / "src"))

from pillow_fit import archive
from pillow_fit.archive import ArchiveError, Visit

HEADER = b"date,course,a\n"
FEBRUARY, MARCH = datetime.date(2025, 2, 1), datetime.date(2025, 3, 1)


def read(files, excluded=frozenset()):
    with tempfile.TemporaryDirectory() as folder:
        for name, contents in files.items():
            Path(folder, name).parent.mkdir(exist_ok=True)
            Path(folder, name).write_bytes(contents)
        return archive.read(folder, excluded)


def unquoted_csv(rows, newline="\n"):
    return "".join(",".join(row) + newline for row in rows).encode()


class ArchiveTest(unittest.TestCase):
    def assert_refused(self, files, message, excluded=frozenset()):
        with self.assertRaises(ArchiveError) as caught:
            read(files, excluded)
        self.assertEqual(str(caught.exception), message)

    def test_each_file_has_its_own_columns(self):
        files = {
            "2025.csv": b"date,course,a,b\n2025-02-01,10.5,bad,0\n2025-03-01,,1.15,\n",
            "2026.CSV": b'\xef\xbb\xbfb, course ,date,"c, upper"\r\n.5, 1e1 ,2026-02-01,2.500\r\n,,,\r\n\r\n',
        }
        self.assertEqual(
            read(files),
            [
                Visit(FEBRUARY, 1050, {"a": None, "b": 0}),
                Visit(MARCH, None, {"a": 115, "b": None}),
                Visit(datetime.date(2026, 2, 1), 1000, {"b": 50, "c, upper": 250}),
            ],
        )

    def test_a_no_break_space_beside_a_name_does_not_make_it_another_pillow(self):
        files = {"x.csv": "date,course,a\xa0\n2025-02-01,1,2\n".encode()}
        self.assertEqual(read(files), [Visit(FEBRUARY, 100, {"a": 200})])

    def test_quotes_after_a_space_do_not_become_part_of_a_name(self):
        message = "x.csv: line 1: a quoted cell can't have a space before its opening quote"
        self.assert_refused({"x.csv": b'date, course, "Gin Flat"\n2025-02-01, 1, 2\n'}, message)

    def test_any_quoted_text_is_read_unless_a_space_is_outside_its_quotes(self):
        texts = ["".join(chars) for size in range(4) for chars in itertools.product(' ",x', repeat=size)]
        quoted = ['"' + text.replace('"', '""') + '"' for text in texts]
        message = "x.csv: line 2: a quoted cell can't have a space before its opening quote"
        for earlier, cell in itertools.product(["", " x ", '5" of snow', '""', '" ""x"", """'], quoted):
            start = f"date,b,c,course\n2025-02-01,{earlier},"
            with self.subTest(earlier=earlier, cell=cell):
                visits = read({"x.csv": f"{start}{cell},1\n".encode()}, {"b", "c"})
                self.assertEqual(visits, [Visit(FEBRUARY, 100, {})])
                if "," not in cell:
                    self.assert_refused({"x.csv": f"{start} {cell},1\n".encode()}, message, {"b", "c"})

    def test_other_files_are_ignored(self):
        self.assertEqual(read({"notes.txt": b"\xff", "._2025.csv": b"\xff", ".empty.csv": b"", "empty.txt": b""}), [])

    def test_a_file_needs_a_header_but_no_visits(self):
        blanks = ["", "\n", "\r\n", "\r", " \t\xa0\n", ",,\n", '""," "\n']
        for mark, first, second, last in itertools.product(["", "\ufeff"], blanks, blanks, ["", " ", ","]):
            for name, excluded in [("2024.csv", set()), ("2026.CSV", {"a"})]:
                with self.subTest(mark + first + second + last, name=name):
                    files = {"2025.csv": HEADER + b"2025-02-01,1,1\n"}
                    with_header = {name: f"{mark}{first}date,course,b\n{second}{last}".encode()}
                    self.assertEqual(read(files | with_header, excluded), read(files, excluded))
                    blank = {name: f"{mark}{first}{second}{last}".encode()}
                    self.assert_refused(files | blank, f"{name}: it's empty, or has only blank rows", excluded)

    def test_a_subfolder_is_ignored_whatever_its_name(self):
        contents = HEADER + b"2025-02-01,1,1\n"
        self.assertEqual(read({"old/x.csv": contents, "old.csv/x.csv": contents}), [])

    def test_a_value_that_cannot_be_a_water_equivalent_is_refused(self):
        message = "x.csv: line 2: a must be a number from 0 up with at most two decimals, bad or blank"
        for cell in ["-0.01", "1.234", "nan", "inf", "1/2", "1_0", "BAD", "92233720368547758.08", "9" * 5000]:
            with self.subTest(cell[:30]):
                self.assert_refused({"x.csv": HEADER + f"2025-02-01,1,{cell}\n".encode()}, message)

    def test_a_very_long_value_is_refused_without_hanging(self):
        message = "x.csv: line 2: a must be a number from 0 up with at most two decimals, bad or blank"
        digits = "9" * 1_000_000
        for cell in [digits, f"{digits}x", f"1.{digits}", f"1.{digits.replace('9', '0')}1"]:
            self.assert_refused({"x.csv": HEADER + f"2025-02-01,1,{cell}\n".encode()}, message)

    def test_the_largest_reading_is_read_exactly(self):
        files = {"x.csv": HEADER + b"2025-02-01,92233720368547758.07,0e999\n"}
        self.assertEqual(read(files), [Visit(FEBRUARY, 2**63 - 1, {"a": 0})])

    def test_a_copied_file_does_not_count_twice(self):
        contents = HEADER + b"2025-02-01,1,1\n"
        message = "y.csv: line 2: the visit of 2025-02-01 is in the archive twice"
        self.assert_refused({"x.csv": contents, "y.csv": contents}, message)

    def test_a_damaged_file_is_refused(self):
        for contents, message in [
            (b"date,a\n", "line 1: the header needs the columns date and course"),
            (b"date,course,a,a\n", "line 1: each column needs a name of its own"),
            (b"date,course,a,\n", "line 1: each column needs a name of its own"),
            (HEADER + b"2025-02-01,1\n", "line 2: expected 3 cells, but found 2"),
            (HEADER + b"2025-02-30,1,1\n", "line 2: the date must be a real one, written as 2026-02-01"),
            (HEADER + b'2025-02-01,1,"1\n', "line 2: unexpected end of data"),
            (HEADER + b"\xff", "it isn't UTF-8"),
        ]:
            with self.subTest(message):
                self.assert_refused({"x.csv": contents}, f"x.csv: {message}")

    def test_a_fault_names_the_line_on_which_its_row_begins(self):
        faulty_headers = ['date,"course,a', '"date\n",a', 'date,course,"a\n",a', 'date,"course\n", "a"']
        faulty_headers += ["date,a", "date,course,a,a", 'date,course, "a"']
        faulty_rows = [
            '2025-02-01,"1,1',
            '2025-02-01,"1\n","1',
            '2025-02-01,"1\n"x,1',
            '2025-02-01,"1\n", "1"',
            '2025-02-01,"1\n\n"',
            '2025-02-30,"1\n",1',
            '2025-01-01,"1\n",1',
            '2025-02-01,x,"1\n"',
            '2025-02-01,1, "1"',
            "2025-02-01,1",
            "2025-02-30,1,1",
            "2025-01-01,1,1",
            "2025-02-01,x,1",
            '2025-02-01,"1' + "\n1" * 70_000,
        ]
        start = 'date,course,"a"\n2025-01-01,"1",1\n'
        cases = [("", row) for row in faulty_headers] + [(start, row) for row in faulty_rows]
        blanks = ["", "\n\n", ',,\n""\n']
        endings = ["", "\n", "\n\n2025-03-01,1,1\n", '\n2025-03-01,"1",1\n']
        for (before, row), blank, ending, newline in itertools.product(cases, blanks, endings, ["\n", "\r\n", "\r"]):
            line = 1 + (before + blank).count("\n")
            contents = (before + blank + row + ending).replace("\n", newline).encode()
            with self.subTest(contents[:100]), self.assertRaisesRegex(ArchiveError, f"^x.csv: line {line}: "):
                read({"x.csv": contents})

    def test_whatever_quotes_the_notes_have_a_file_is_refused_or_has_the_visit_of_every_line(self):
        dates = [FEBRUARY, MARCH, datetime.date(2025, 4, 1)]
        all_notes = itertools.product(["", "x", '"', '""', '"x', 'x"', '"x"'], repeat=3)
        for notes, column, newline in itertools.product(all_notes, [0, 2, 3], ["\n", "\r"]):
            rows = [["date", "course", "a"]] + [[str(date), "1", "2"] for date in dates]
            for row, note in zip(rows, ["notes", *notes]):
                row.insert(column, note)
            with self.subTest(rows), contextlib.suppress(ArchiveError):
                visits = read({"x.csv": unquoted_csv(rows, newline)}, {"notes"})
                self.assertEqual([visit.date for visit in visits], dates)

    def test_a_line_break_in_any_cell_is_refused_at_the_line_where_its_row_begins(self):
        blank = ["", "", "", ""]
        rows = [blank, ["date", "course", "a", "notes"], ["2025-02-01", "1", "bad", "windy"], blank, ["", "", "", "x"]]
        shapes = ['"\n{}"', '"{}\n"', '"{}\nx"']
        for at, column, shape, line_break in itertools.product(range(5), range(4), shapes, ["\n", "\r", "\r\n"]):
            broken = [list(row) for row in rows]
            broken[at][column] = shape.format(rows[at][column]).replace("\n", line_break)
            with self.subTest(broken):
                message = f"x.csv: line {at + 1}: a cell holds a line break"
                self.assert_refused({"x.csv": unquoted_csv(broken)}, message, {"notes"})

    def test_the_first_of_any_number_of_ditto_marks_is_blamed(self):
        for count in range(2, 6):
            dittos = "".join(f'2025-03-0{day + 1},1,2,"\n' for day in range(count))
            files = {"x.csv": f"date,course,a,notes\n2025-02-01,1,2,windy\n{dittos}".encode()}
            with self.subTest(count):
                self.assert_refused(files, "x.csv: line 3: a cell holds a line break", {"notes"})

    def test_an_excluded_column_is_no_part_of_a_visit_and_makes_no_row_a_visit(self):
        contents = b'date,notes,course,a\n2025-02-01,"icy, late",1,2\n,new tube,,\n2025-03-01,7,3,4\n'
        self.assertEqual(
            read({"x.csv": contents}, {"notes"}),
            [Visit(FEBRUARY, 100, {"a": 200}), Visit(MARCH, 300, {"a": 400})],
        )

    def test_an_excluded_column_still_needs_its_cell(self):
        files = {"x.csv": b"date,course,a,notes\n2025-02-01,1,2,\n2025-03-01,1,2\n"}
        self.assert_refused(files, "x.csv: line 3: expected 4 cells, but found 3", {"notes"})

    def test_unknown_names_are_reported_before_the_notes_that_they_leave_in(self):
        files = {"x.csv": b"date,course,a,notes\n2025-02-01,1,2,windy\n", "y.csv": b"date,course,unvisited\n"}
        message = 'there\'s no pillow named "Notes" or "unvisited" to exclude'
        self.assert_refused(files, message, {"a", "Notes", "unvisited"})

    def test_the_first_fault_is_reported_but_with_names_to_exclude_the_pillows_cells_come_last(self):
        number = "must be a number from 0 up with at most two decimals, bad or blank"
        start = b"date,a,course,notes\n2025-01-01,1,1,\n"
        early = {
            b"2025-02-01,deep,1,\n": f"x.csv: line 3: a {number}",
            b",1,,\n": "x.csv: line 3: the date must be a real one, written as 2026-02-01",
        }
        late = {
            b"2025-03-01,1\n": "line 2: expected 3 cells, but found 2",
            b"2025-03-32,1,1\n": "line 2: the date must be a real one, written as 2026-02-01",
            b"2025-01-01,1,1\n": "line 2: the visit of 2025-01-01 is in the archive twice",
            b"2025-03-01,x,1\n": f"line 2: course {number}",
            b"\xff": "it isn't UTF-8",
        }
        for (first, first_message), (second, second_message) in itertools.product(early.items(), late.items()):
            with self.subTest(first=first, second=second):
                files = {"x.csv": start + first, "y.csv": HEADER + second}
                self.assert_refused(files, first_message)
                self.assert_refused(files, f"y.csv: {second_message}", {"notes"})
                self.assert_refused(files, f"y.csv: {second_message}", {"Notes"})
                self.assert_refused({"x.csv": start + first}, 'there\'s no pillow named "Notes" to exclude', {"Notes"})
                self.assert_refused({"x.csv": start + first}, first_message, {"notes"})

        # That holds within a row too.
        files = {"x.csv": start + b"2025-02-01,deep,deep,\n"}
        self.assert_refused(files, f"x.csv: line 3: a {number}")
        self.assert_refused(files, f"x.csv: line 3: course {number}", {"notes"})

    def test_each_file_is_opened_once_even_with_names_to_exclude(self):
        with mock.patch("builtins.open", wraps=open) as opening:
            read({"x.csv": HEADER + b"2025-02-01,1,1\n", "y.csv": HEADER}, {"a"})
        self.assertEqual([Path(call.args[0]).name for call in opening.call_args_list], ["x.csv", "y.csv"])

    def test_a_name_that_is_not_utf8_can_be_reported(self):
        message = "\ufffd.csv: line 1: the header needs the columns date and course"
        self.assert_refused({os.fsdecode(b"\xff.csv"): b"a\n"}, message)


if __name__ == "__main__":
    unittest.main()
