#!/usr/bin/env python3
"""Checks the pictures and reports of random labs with some of their networks hidden."""
import dataclasses
import os
import random

from helpers.all_rules import check
from helpers.program import draw, run
from helpers.random_labs import random_lab, with_needs

lab_count = int(os.environ.get("LAB_COUNT", 90))
for seed in range(lab_count):
    rng = random.Random(seed)
    lab = with_needs(rng, random_lab(rng)) if seed % 5 else random_lab(rng)
    picture = check(lab, "failing" if seed % 3 == 0 else rng.sample(lab.ids, rng.randint(1, len(lab.ids))))

    whole = draw(lab.describe())
    assert picture.network_of.items() <= whole.network_of.items(), "networks keep their colors"
    assert run(lab.describe(), "--only", "all") == run(lab.describe())

    # Hidden networks take no more room than if they had never been declared. Warnings take room too,
    # and a lab that loses all its needs would have other warnings, so this leaves the needs out.
    if shown := list(picture.legend):
        lab.needs = []
        ports = {port: allowed & set(shown) for port, allowed in lab.ports.items()}
        limited = draw(lab.describe(), "--only", ",".join(map(str, shown)))
        smaller = draw(dataclasses.replace(lab, ids=shown, ports=ports, spellings={}).describe())
        assert (limited.boxes, limited.sockets, limited.tags) == (smaller.boxes, smaller.sockets, smaller.tags)

# Several choices may overlap, repeat one another or choose nothing.
for seed in range(lab_count):
    rng = random.Random(lab_count + seed)
    lab = with_needs(rng, random_lab(rng))
    lists = [rng.sample(lab.ids, rng.randint(1, min(3, len(lab.ids)))) for _ in range(5)]
    check(lab, *rng.choices(lists + ["failing", "failing", "all"], k=rng.randint(2, 4)), trim=seed % 4 == 0)
