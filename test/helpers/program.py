"""Runs the built program, $PROGRAM."""
import os
import subprocess

from .picture_reader import Picture


def options_for(choices, trim):
    """Each choice gets an --only of its own, and is "all", "failing" or a list of IDs."""
    options = ["--trim"] if trim else []
    for choice in choices:
        options += ["--only", choice if isinstance(choice, str) else ",".join(map(str, choice))]
    return options


def run(description, *options):
    """Returns the exit code, the output and the errors."""
    done = subprocess.run([os.environ["PROGRAM"], *options], input=description.encode(), capture_output=True)
    return done.returncode, done.stdout.decode(), done.stderr.decode()


def draw(description, *options):
    exit_code, svg, errors = run(description, *options)
    assert (exit_code, errors) == (0, ""), errors
    return Picture(svg)
