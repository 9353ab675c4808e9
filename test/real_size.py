#!/usr/bin/env python3
"""Runs the built program, $PROGRAM, on labels that are printed from known recipes.

It checks the printed report with Python's own fractions: each recipe totals one whole and fits the
label, each end is its recipe's share rounded outward, the real recipe is inside every range, and a
claim that's true of the real recipe is never called impossible.
"""
import math
import os
import random
import re
import subprocess
import sys
from fractions import Fraction

HALF_STEP = Fraction(1, 20)  # Figures are printed to one decimal place.


def decimal(number, places):
    scaled = round(number * 10**places)
    return f"{scaled // 10**places}.{scaled % 10**places:0{places}}"


class Food:
    def __init__(self, rng, ingredient_count, nutrient_count):
        parts = sorted((int(rng.paretovariate(0.9) * 20) for _ in range(ingredient_count)), reverse=True)
        self.shares = [Fraction(part, sum(parts)) for part in parts]
        self.columns = [[self.content(rng) for _ in parts] for _ in range(nutrient_count)]
        real = [[rng.choice(content) for content in column] for column in self.columns]
        self.figures = [round(self.total(column, self.shares), 1) for column in real]

    @staticmethod
    def content(rng):
        least = Fraction(rng.choice([0, rng.randrange(9000)]), 100)
        return least, least + Fraction(rng.choice([0, rng.randrange(300)]), 100)

    @staticmethod
    def total(values, shares):
        return sum(value * share for value, share in zip(values, shares))

    def write(self):
        with open("label", "w") as label:
            print("Ingredients:", *(f"i{i}" for i in range(len(self.shares))), sep="\n", file=label)
            print("Nutrition per 100 g:", file=label)
            for n, figure in enumerate(self.figures):
                print(f"n{n}: {decimal(figure, 1)} g", file=label)
        with open("table", "w") as table:
            print("name", *(f"n{n} (g)" for n in range(len(self.columns))), sep=",", file=table)
            for i in range(len(self.shares)):
                row = (column[i] for column in self.columns)
                cells = (f"{decimal(least, 2)}..{decimal(most, 2)}" for least, most in row)
                print(f"i{i}", *cells, sep=",", file=table)

    def fits(self, shares):
        return (
            len(shares) == len(self.shares)
            and sum(shares) == 1
            and shares == sorted(shares, reverse=True)
            and all(
                self.total((least for least, _ in column), shares) <= figure + HALF_STEP
                and self.total((most for _, most in column), shares) >= figure - HALF_STEP
                for column, figure in zip(self.columns, self.figures)
            )
        )


def check(food):
    food.write()
    last = len(food.shares) - 1
    true_percent = math.floor(food.shares[last] * 100_000) / Fraction(1000)
    claims = [f"i{last} at least {decimal(true_percent, 3)}%", f"i{last} more than 51%"]
    command = [os.environ["PROGRAM"], "label", "table", "-c", claims[0], "-c", claims[1]]
    report = subprocess.run(command, check=True, capture_output=True, text=True, timeout=300).stdout
    true_claim, false_claim, ranges, *sections = report.split("\n\n")
    assert true_claim.startswith(("CERTAIN", "POSSIBLE")), true_claim
    assert false_claim.startswith("IMPOSSIBLE"), false_claim

    recipes = [[Fraction(share) for share in re.findall(r"\d+/\d+", text)] for text in sections]
    assert all(food.fits(recipe) for recipe in recipes)
    rows = ranges.splitlines()[2:]
    assert len(rows) == len(food.shares)
    for i, row in enumerate(rows):
        (low, low_recipe), (high, high_recipe) = re.findall(r"([\d.]+)% +(\d+)", row)
        lowest, highest = recipes[int(low_recipe) - 1][i], recipes[int(high_recipe) - 1][i]
        assert Fraction(low) * 100 == math.floor(lowest * 10_000), row
        assert Fraction(high) * 100 == math.ceil(highest * 10_000), row
        assert all(lowest <= recipe[i] <= highest for recipe in recipes + [food.shares]), row


def main():
    rng = random.Random(1)
    if len(sys.argv) == 3:  # One food, with this many ingredients and nutrients.
        return check(Food(rng, int(sys.argv[1]), int(sys.argv[2])))
    for _ in range(150):
        check(Food(rng, rng.randint(2, 10), rng.randint(0, 8)))
    check(Food(rng, 60, 15))


main()
