#!/usr/bin/env python3
"""Checks the pictures of random labs whose names, labels and IDs are long or odd."""
import os
import random

from helpers.all_rules import check
from helpers.lettering_rules import check_lettering
from helpers.program import draw
from helpers.random_labs import wordy_lab

FIRST_SEED = 150  # Lower seeds would repeat the labs of random_cabling.py.

for seed in range(int(os.environ.get("LAB_COUNT", 50))):
    check(wordy_lab(random.Random(FIRST_SEED + seed)))

# XML forbids these characters, so each is drawn as U+FFFD, which needs room like any other.
for character in "\x00\x1b\uffff":
    name = "x" + character * 40
    check_lettering(draw(f"title {name * 9}\nnetwork 1 {name}\ndevice {name}\nport {name} 1\nport 2{name} 1"))
