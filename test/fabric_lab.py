#!/usr/bin/env python3
"""Checks a lab whose thin management cables, which are declared first, cross many wide ones."""
from helpers.lab import Lab
from helpers.paint_rules import encloses
from helpers.picture_reader import between, segments, trace
from helpers.program import draw

LEAVES, SPINES = range(1, 5), range(1, 4)
lab = Lab([1, *range(101, 125)], labels={1: "management"}, title="Fabric")
for leaf in LEAVES:
    lab.join(f"mgmt:{leaf}", f"leaf{leaf}:m", [1])
for leaf in LEAVES:
    for spine in SPINES:
        lab.join(f"leaf{leaf}:s{spine}", f"spine{spine}:l{leaf}", "101-124")

for options in [], ["--only", "1"]:
    picture = draw(lab.describe(), *options)
    sheaths = {name: trace(picture.all(cable, "sheath")[0])[0] for name, cable in picture.cables.items()}
    painted, crossed = list(picture.cables), set()
    for leaf in LEAVES:
        name = f"mgmt:{leaf}", f"leaf{leaf}:m"
        [(_, _, [stroke])] = picture.strands(picture.cables[name])
        points = [between(a, b, step / 50) for a, b in segments(stroke) for step in range(50)]
        for other in painted:
            if other != name and any(encloses(sheaths[other], point) for point in points):
                assert painted.index(other) < painted.index(name), f"{other} covers {name}, with the options {options}"
                crossed.add(other)

    assert crossed, "this lab's management cables no longer cross any others, so add some that do"
