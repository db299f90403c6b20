#!/usr/bin/env python3
"""Checks the pictures and reports of random labs that have needs."""
import os
import random

from helpers.all_rules import check
from helpers.random_labs import random_lab, with_needs, wordy_lab

FIRST_SEED = 300  # Lower seeds would repeat the labs of random_cabling.py and random_names.py.

for seed in range(int(os.environ.get("LAB_COUNT", 150))):
    rng = random.Random(FIRST_SEED + seed)
    check(with_needs(rng, wordy_lab(rng) if seed % 4 == 0 else random_lab(rng)))
