#!/usr/bin/env python3
"""Checks a lab whose thin management cables, which are declared first, cross many wide ones."""
from helpers.paint_rules import encloses
from helpers.picture_reader import between, segments, trace
from helpers.program import draw

LEAVES, SPINES = range(1, 5), range(1, 4)
lines = ["title Fabric", "network 1 management"] + [f"network {network}" for network in range(101, 125)]
for leaf in LEAVES:
    lines += [f"device leaf{leaf}", "port m 1"] + [f"port s{spine} 101-124" for spine in SPINES]
for spine in SPINES:
    lines += [f"device spine{spine}"] + [f"port l{leaf} 101-124" for leaf in LEAVES]
lines += ["device mgmt"] + [f"port {leaf} 1" for leaf in LEAVES]
lines += [f"cable mgmt:{leaf} leaf{leaf}:m" for leaf in LEAVES]
lines += [f"cable leaf{leaf}:s{spine} spine{spine}:l{leaf}" for leaf in LEAVES for spine in SPINES]

for options in [], ["--only", "1"]:
    picture = draw("\n".join(lines), *options)
    sheaths = {name: trace(picture.all(cable, "sheath")[0])[0] for name, cable in picture.cables.items()}
    painted, crossed = list(picture.cables), set()
    for leaf in LEAVES:
        name = f"mgmt:{leaf}", f"leaf{leaf}:m"
        [(_, _, [stroke])] = picture.strands(picture.cables[name])
        points = [between(a, b, step / 50) for a, b in segments(stroke) for step in range(50)]
        for other in painted:
            if other != name and any(encloses(sheaths[other], point) for point in points):
                assert painted.index(other) < painted.index(name), f"{other} covers {name}, with the options {options}"
                crossed.add(other)

    assert crossed, "this lab's management cables no longer cross any others, so add some that do"
