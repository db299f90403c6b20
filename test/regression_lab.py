#!/usr/bin/env python3
"""Checks a lab that has 173 breaks and one real fault: rack 2's uplinks leave out network 105."""
from helpers.all_rules import check
from helpers.lab import Lab
from helpers.legend_rules import check_columns
from helpers.paint_rules import cross_colors
from helpers.program import run

UNITS = range(1, 13)
IDS = [10, 20] + [side + n for n in UNITS for side in (100, 200)]
lab = Lab(IDS, title="Appliance regression lab")
lab.join("core1:peer", "core2:peer", IDS)
lab.join("generator:lan", "core1:gen", [10] + [100 + n for n in UNITS], IDS)
lab.join("generator:wan", "core2:gen", [200 + n for n in UNITS], IDS)
lab.join("pxe:eth0", "core1:srv", [10, 20])
lab.allow("core2:srv", [10, 20])
for rack in range(1, 5):
    units = UNITS[3 * rack - 3:3 * rack]
    uplink = {10, 20} | {side + n for n in units for side in (100, 200)} - {105}
    for core in (1, 2):
        lab.join(f"core{core}:Eth1/{rack}", f"tor{rack}:up{core}", IDS, uplink)
    for n in units:
        lab.join(f"tor{rack}:{n}a", f"dut{n}:lan", [10, 20, 100 + n])
        lab.join(f"tor{rack}:{n}b", f"dut{n}:wan", [200 + n])

lab.needs += [(network, "pxe", f"dut{n}") for network in (10, 20) for n in UNITS]
lab.needs += [(side + n, "generator", f"dut{n}") for n in UNITS for side in (100, 200)]

assert run(lab.describe(), "--check") == (4, "105 generator to dut5: allow at tor2:up1\nneeds met: 47 of 48\n", "")
picture = check(lab)
colors = [color for cable in picture.cables.values() for color in cross_colors(picture, cable)]
assert len(colors) == 173 and colors.count(True) == 1

# The legend fills most of the drawing's width without passing it, and so takes little of the height.
entries = check_columns(picture)
drawing_width = max(right for _, _, right, _ in picture.boxes)
assert 0.8 * drawing_width < max(right for _, _, right, _ in entries) < drawing_width + 100
assert max(bottom for _, _, _, bottom in entries) < int(picture.root.get("height")) / 8

assert list(check(lab, "failing").legend) == [105]
