#!/usr/bin/env python3
"""However the two are named, the picture is saved if and only if that spares the description."""
import itertools
import pathlib
import subprocess
import tempfile

DESCRIPTION = "network 10\n"
NAMES = ["lab.txt", "./lab.txt", '"$PWD"/lab.txt', "soft-link", "hard-link"]
WAYS_IN = ["{}", "< {}", "- < {}", "/dev/stdin < {}", "<> {}"]

wrong = []
for way_in, name, out in itertools.product(WAYS_IN, NAMES, NAMES + ["copy.txt", "new.svg"]):
    with tempfile.TemporaryDirectory(dir=".") as folder:
        lab = pathlib.Path(folder, "lab.txt")
        lab.write_text(DESCRIPTION)
        setup = "ln -s lab.txt soft-link && ln lab.txt hard-link && cp lab.txt copy.txt"
        command = f'"$PROGRAM" -o {out} {way_in.format(name)}'
        code = subprocess.run(f"{setup} && {command}", shell=True, cwd=folder, capture_output=True).returncode
        is_right = code == 2 if out in NAMES else code == 0 and "<svg" in pathlib.Path(folder, out).read_text()
        if not is_right or lab.read_text() != DESCRIPTION:
            wrong.append(command)

assert not wrong, f"{len(wrong)} commands went wrong, such as {wrong[0]}"
