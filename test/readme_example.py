#!/usr/bin/env python3
"""Checks that README.md's example gives the report and the picture that it shows."""
import pathlib
import textwrap

from helpers.program import run

project = pathlib.Path(__file__).resolve().parent.parent
readme, description, picture = (
    (project / name).read_text() for name in ("README.md", "examples/bench.txt", "examples/bench.svg")
)


def is_shown(text):
    return f"\n\n{textwrap.indent(text, '    ')}\n" in readme


assert is_shown(description), "README.md's lab isn't the one in examples/bench.txt"
exit_code, report, errors = run(description, "--check")
assert (exit_code, errors) == (4, "") and is_shown(report), f"README.md doesn't show this report:\n{report}"
assert run(description) == (0, picture, ""), "examples/bench.svg has to be drawn again"
