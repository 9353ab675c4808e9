#!/usr/bin/env python3
"""Runs the built program, $PROGRAM, on labels that are printed from known recipes.

It checks the printed report with Python's own fractions: each recipe totals one whole and fits the
label, each end is its recipe's share rounded outward, the real recipe is inside every range, and a
claim that's true of the real recipe is never called impossible.
"""
import math
import os
import random
import re
import subprocess
import sys
from fractions import Fraction

from foods import Food, decimal


def check(food):
    food.write()
    last = len(food.shares) - 1
    true_percent = math.floor(food.shares[last] * 100_000) / Fraction(1000)
    claims = [f"i{last} at least {decimal(true_percent, 3)}%", f"i{last} more than 51%"]
    command = [os.environ["PROGRAM"], "label", "table", "-c", claims[0], "-c", claims[1]]
    report = subprocess.run(command, check=True, capture_output=True, text=True, timeout=300).stdout
    true_claim, false_claim, ranges, *sections = report.split("\n\n")
    assert true_claim.startswith(("CERTAIN", "POSSIBLE")), true_claim
    assert false_claim.startswith("IMPOSSIBLE"), false_claim

    recipes = [[Fraction(share) for share in re.findall(r"\d+/\d+", text)] for text in sections]
    assert all(food.fits(recipe) for recipe in recipes)
    rows = ranges.splitlines()[2:]
    assert len(rows) == len(food.shares)
    for i, row in enumerate(rows):
        (low, low_recipe), (high, high_recipe) = re.findall(r"([\d.]+)% +(\d+)", row)
        lowest, highest = recipes[int(low_recipe) - 1][i], recipes[int(high_recipe) - 1][i]
        assert Fraction(low) * 100 == math.floor(lowest * 10_000), row
        assert Fraction(high) * 100 == math.ceil(highest * 10_000), row
        assert all(lowest <= recipe[i] <= highest for recipe in recipes + [food.shares]), row


def main():
    rng = random.Random(1)
    if len(sys.argv) == 3:  # One food, with this many ingredients and nutrients.
        return check(Food(rng, int(sys.argv[1]), int(sys.argv[2])))
    for _ in range(150):
        check(Food(rng, rng.randint(2, 10), rng.randint(0, 8)))
    check(Food(rng, 60, 15))


main()
