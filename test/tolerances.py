#!/usr/bin/env python3
"""Checks the reports with --tolerance, on labels with compounds and without."""
import math
from fractions import Fraction

from compounds import CompoundFood
from foods import Food, draw_figure
from report_checker import check_drawn_foods


class Tolerant:
    def draw_recipe(self):
        self.percent = self.rng.choice([1, 5, 10, 20, 100, self.rng.randint(1, 100)])
        self.options = ["--tolerance", f"{self.percent}%"]
        self.preface = f"Nutrition figures are allowed a tolerance of {self.percent}%.\n\n"
        super().draw_recipe()

    def widened(self, text, low, high):
        if "<" in text or ".." in text:
            return text, low, high
        printed = Fraction(text.split()[0])
        ends = [low, high] + [printed * Fraction(100 + side * self.percent, 100) for side in (-1, 1)]
        return text, Fraction(math.floor(min(ends) * 10**6), 10**6), Fraction(math.ceil(max(ends) * 10**6), 10**6)

    def draw_nutrient(self, amount, unit):
        """An honest maker prints an average that's within the tolerance, or else rounds the real amount."""
        average = amount * Fraction(100, 100 + self.rng.randint(-min(self.percent, 99), self.percent))
        text, low, high = self.widened(*draw_figure(self.rng, average, unit))
        if self.is_honest and low <= amount <= high and self.rng.random() < 0.7:
            return text, low, high
        return self.widened(*super().draw_nutrient(amount, unit))


class TolerantFood(Tolerant, Food):
    pass


class TolerantCompoundFood(Tolerant, CompoundFood):
    pass


if __name__ == "__main__":
    check_drawn_foods(TolerantFood, honest_count=80, wrong_count=80, largest=(60, 15))
    check_drawn_foods(TolerantCompoundFood, honest_count=40, wrong_count=20, largest=(30, 8), least_of_each=10)
