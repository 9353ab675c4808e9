"""Draws foods with known recipes, and says in plain fractions what their labels and claims mean.

This follows README.md, and shares nothing with the program.
"""
import math
import operator
from dataclasses import dataclass
from fractions import Fraction


def decimal(number, places):
    whole, rest = divmod(number * 10**places, 10**places)
    assert rest == int(rest), (number, places)
    return f"{whole}.{int(rest):0{places}}" if places else f"{whole}"


def shortest(number):
    return decimal(number, 7).rstrip("0").rstrip(".")


def total(values, shares):
    return sum(value * share for value, share in zip(values, shares) if value)


def draw_figure(rng, amount, unit):
    """Returns a way to print the amount, and the ends of the interval that it stands for."""
    form = rng.choice(["digits"] * 5 + ["nearest", "below", "range"])
    places = rng.choice([0, 1, 1, 2, 6])
    step = Fraction(rng.choice([2, 5, 10, 25]) if form == "nearest" else 1, 10**places)
    down, up = math.floor(amount / step) * step, math.ceil(amount / step) * step
    if form == "below":
        return f"<{decimal(up, places)}{unit}", 0, up
    if form == "range":
        return f"{decimal(down, places)}..{decimal(up, places)}{unit}", down, up
    figure = min(rng.sample([down, up], 2), key=lambda end: abs(end - amount))  # A tie goes either way.
    rounding = f" to the nearest {decimal(step, places)}" if form == "nearest" else ""
    return f"{decimal(figure, places)}{unit}{rounding}", max(figure - step / 2, 0), figure + step / 2


def draw_percent(rng, share):
    text, low, high = draw_figure(rng, share * 100, "%")
    return text, low, min(high, 100)


@dataclass
class Rule:
    """One thing that a label's line says. Each limit says that total(values, shares) >= bound."""

    number: int
    meaning: str
    limits: list


def between(least, most, low, high):
    return [(most, low), ([-value for value in least], -high)]


class Food:
    def __init__(self, rng, ingredient_count, nutrient_count):
        self.rng, self.count = rng, ingredient_count
        parts = sorted((int(rng.paretovariate(0.9) * 20) for _ in range(self.count)), reverse=True)
        self.shares = [Fraction(part, sum(parts)) for part in parts]
        self.columns = [[self.draw_content() for _ in parts] for _ in range(nutrient_count)]
        self.amounts = [total(map(rng.choice, column), self.shares) for column in self.columns]
        self.text, self.rules = ["Ingredients:"], []
        for i in range(self.count):
            self.add_ingredient(i)
        nutrients = rng.sample(range(nutrient_count), nutrient_count)
        cut = rng.randint(0, nutrient_count)
        self.add_section(100, nutrients[:cut])
        self.add_section(Fraction(rng.randint(1, 2500), 10), nutrients[max(cut - 1, 0) :])

    def draw_content(self):
        least = Fraction(self.rng.choice([0, self.rng.randrange(9000)]), 100)
        return least, least + Fraction(self.rng.choice([0, self.rng.randrange(300)]), 100)

    def values(self, group, value=1):
        return [value if i in group else 0 for i in range(self.count)]

    def add_line(self, text):
        self.text += self.rng.choice([[]] * 8 + [[""], ["# n0: 1 g"]]) + [text]

    def add_rule(self, meaning, limits):
        self.rules.append(Rule(len(self.text), meaning, limits))

    def add_ingredient(self, i):
        self.add_line(f"i{i}")
        if i > 0:
            difference = list(map(operator.sub, self.values([i - 1]), self.values([i])))
            self.add_rule(f"no more i{i} than i{i - 1}", [(difference, 0)])
        if self.rng.random() < 1 / self.count:
            figure, low, high = draw_percent(self.rng, self.shares[i])
            self.text[-1] += f": {figure}"
            percent = self.values([i], 100)
            self.add_rule(f"{shortest(low)} to {shortest(high)}% i{i}", between(percent, percent, low, high))

    @staticmethod
    def heading(n):
        """Columns come in pairs that differ only in their unit."""
        return f"n{n // 2}", ["g", "mg"][n % 2]

    def add_section(self, grams, nutrients):
        self.add_line(f"Nutrition per {shortest(grams)} g:")
        serving = Fraction(grams, 100)
        for n in nutrients:
            name, unit = self.heading(n)
            figure, low, high = draw_figure(self.rng, self.amounts[n] * serving, f" {unit}")
            self.add_line(f"{name}: {figure}")
            least, most = ([end * serving for end in ends] for ends in zip(*self.columns[n]))
            meaning = f"{shortest(low)} to {shortest(high)} {unit} of {name} per {shortest(grams)} g"
            self.add_rule(meaning, between(least, most, low, high))

    @staticmethod
    def cell(least, most):
        if least == most:
            return shortest(least)
        return f"<{shortest(most)}" if least == 0 else f"{decimal(least, 2)}..{decimal(most, 2)}"

    def write(self):
        """The table's rows and columns aren't in the label's order."""
        with open("label", "w") as label:
            print(*self.text, sep="\n", file=label)
        nutrients = self.rng.sample(range(len(self.columns)), len(self.columns))
        with open("table", "w") as table:
            print("name", *("{} ({})".format(*self.heading(n)) for n in nutrients), sep=",", file=table)
            for i in self.rng.sample(range(self.count), self.count):
                print(f"i{i}", *(self.cell(*self.columns[n][i]) for n in nutrients), sep=",", file=table)

    def fits(self, shares):
        return (
            len(shares) == self.count
            and sum(shares) == 1
            and min(shares) >= 0
            and all(total(values, shares) >= bound for rule in self.rules for values, bound in rule.limits)
        )
