#!/usr/bin/env python3
"""Checks the pictures of random labs with their idle devices left out."""
import os
import random

from helpers.all_rules import check
from helpers.lab import Lab
from helpers.program import draw
from helpers.random_labs import random_lab, with_needs


def trouble_in(picture):
    """Returns each cable's number of breaks and each port's warnings, where there are any."""
    breaks = {name: len(picture.crosses(cable)) for name, cable in picture.cables.items()}
    warnings = {name: picture.texts(port, "alert") + picture.texts(port, "aside") for name, port in picture.ports.items()}
    return {name: found for name, found in (breaks | warnings).items() if found}


for seed in range(int(os.environ.get("LAB_COUNT", 200))):
    rng = random.Random(seed)
    lab = random_lab(rng)

    # Few devices would be idle unless many ports allowed nothing.
    lab.spellings = {}
    for port in rng.sample(list(lab.ports), int(len(lab.ports) * rng.choice([0, 0.6, 0.9]))):
        lab.ports[port] = set()
    if seed % 2:
        with_needs(rng, lab)
    choices = rng.choice([[], ["failing"] if lab.needs else [], [[rng.choice(lab.ids)]], [[rng.choice(lab.ids)]]])

    picture, whole = check(lab, *choices, trim=True), check(lab, *choices)
    assert picture.network_of == whole.network_of, "networks keep their colors"
    assert trouble_in(picture) == trouble_in(whole), "no break or warning is lost"

    # What remains lies just as it would in a lab that had nothing else. Needs would add warnings.
    if not lab.needs:
        ports = {port: set(tags) for port, tags in picture.tags.items()}
        cables = [cable for cable in lab.cables if cable in picture.cables]
        alone = draw(Lab(list(picture.legend), ports, cables).describe())
        assert (picture.boxes, picture.sockets, picture.tags) == (alone.boxes, alone.sockets, alone.tags)
