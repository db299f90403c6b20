#!/usr/bin/env python3
"""Checks the pictures of random labs that have no needs."""
import os
import random

from helpers.all_rules import check
from helpers.random_labs import random_lab

for seed in range(int(os.environ.get("LAB_COUNT", 150))):
    check(random_lab(random.Random(seed)))
