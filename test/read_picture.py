#!/usr/bin/env python3
"""Checks the pictures of random labs."""
import os
import random

from picture_rules import check, describe


def random_lab(rng):
    """Returns the network IDs, the IDs that each port allows, and the cables."""
    ids = rng.sample(range(1, rng.choice([30, 5000])), rng.randint(1, 14))
    devices = [f"d{n}" + "-long" * rng.choice([0, 0, 4]) for n in range(rng.randint(1, 9))]
    density = rng.choice([0.2, 0.5, 0.9])
    ports, cables = {}, []

    def some_networks():
        return {network for network in ids if rng.random() < density}

    def add_port(allowed):
        name = f"{rng.choice(devices)}:p{len(ports)}"
        ports[name] = allowed
        return name

    for _ in range(rng.randint(0, 14)):
        allowed = some_networks()
        cables.append((add_port(allowed), add_port(rng.choice([allowed, some_networks()]))))
    for _ in range(rng.randint(0, 4)):
        add_port(some_networks())
    return ids, ports, cables


for seed in range(int(os.environ.get("LAB_COUNT", 150))):
    lab = random_lab(random.Random(seed))
    try:
        check(*lab)
    except Exception:
        print(f"The picture of this lab is wrong (seed {seed}):\n{describe(*lab)}")
        raise
