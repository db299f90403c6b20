#!/usr/bin/env python3
"""Checks the pictures of random labs."""
import os
import random

from lettering import check_lettering
from picture_rules import check, draw
from random_labs import random_lab, with_needs, wordy_lab

lab_count = int(os.environ.get("LAB_COUNT", 150))
for seed in range(lab_count):
    check(random_lab(random.Random(seed)))
for seed in range(lab_count // 3):
    check(wordy_lab(random.Random(lab_count + seed)))
for seed in range(lab_count):
    rng = random.Random(2 * lab_count + seed)
    check(with_needs(rng, wordy_lab(rng) if seed % 4 == 0 else random_lab(rng)))

# XML forbids these characters, so each is drawn as U+FFFD, which needs room like any other.
for character in "\x00\x1b\uffff":
    name = "x" + character * 40
    check_lettering(draw(f"title {name * 9}\nnetwork 1 {name}\ndevice {name}\nport {name} 1\nport 2{name} 1"))
