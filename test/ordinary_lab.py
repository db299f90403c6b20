#!/usr/bin/env python3
"""Checks the pictures of labs of an ordinary size, and that their crossings haven't grown. Each has
two joined cores, four racks cabled to both, 12 appliances with two cables each, and 26 networks."""
from helpers.all_rules import check
from helpers.lab import Lab

MANAGEMENT, STORAGE = 10, 20
IDS = [MANAGEMENT, STORAGE] + [side + n for n in range(1, 13) for side in (100, 200)]


def ordinary_lab(second_rack):
    """Appliance n has the networks 100 + n and 200 + n, one on each cable. `second_rack` says where
    the second cable goes, given the rack that has the first."""
    lab = Lab(IDS)
    for peer in ("peer1", "peer2"):
        lab.join(f"core1:{peer}", f"core2:{peer}", "all")
    for rack in range(1, 5):
        for core in (1, 2):
            lab.join(f"core{core}:{rack}", f"rack{rack}:up{core}", "all")
    for n in range(1, 13):
        rack = (n + 2) // 3
        lab.join(f"rack{rack}:a{n}", f"unit{n:02}:eth0", {MANAGEMENT, 100 + n})
        lab.join(f"rack{second_rack(rack)}:b{n}", f"unit{n:02}:eth1", {STORAGE, 200 + n})

    # These ports are misconfigured. Network 212 is cut in two, and the others have another way around.
    lab.allow("core2:peer2", "1-199")
    lab.allow("rack4:up1", "10-110,201-212")
    lab.allow("rack4:up2", "10-111,200-299")
    lab.allow("unit05:eth1", {MANAGEMENT, 205})
    return lab


# A counter that missed crossings would pass every limit. Two strands that fork three ways cross once.
hub = Lab([1, 2])
for n in range(3):
    hub.join(f"hub:{n}", f"leaf{n}:{n}", {1, 2})
picture = check(hub)
assert picture.count_crossings(picture.devices.values()) == 1

has_nested_hairpins = False

# The last two numbers are how often strands cross today, in devices and between them. They aren't
# the fewest possible, so lower them when the searches improve.
for name, second_rack, most_inside, most_between in [
    ("both cables to one rack", lambda rack: rack, 2768, 650),
    ("racks in pairs", {1: 2, 2: 1, 3: 4, 4: 3}.get, 3070, 2088),
    ("racks in a ring", lambda rack: rack % 4 + 1, 3409, 2054),
]:
    picture = check(ordinary_lab(second_rack))
    inside = picture.count_crossings(picture.devices.values())
    between = picture.count_crossings(picture.cables.values())
    assert inside <= most_inside, f"{name}: crossings in devices grew from {most_inside} to {inside}"
    assert between <= most_between, f"{name}: crossings of cables grew from {most_between} to {between}"

    core_links = [picture.cables[f"core1:{peer}", f"core2:{peer}"] for peer in ("peer1", "peer2")]
    assert picture.count_crossings(core_links) == 0, "they run side by side, or nest"
    has_nested_hairpins |= all("A" in picture.all(link, "sheath")[0].get("d") for link in core_links)

assert has_nested_hairpins, "these labs no longer try wide, nested hairpins, so add one that does"
