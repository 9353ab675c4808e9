"""Draws foods with known recipes, and says in plain fractions what their labels and claims mean.

This follows README.md, and shares nothing with the program.
"""
import functools
import math
import operator
import re
from dataclasses import dataclass, field
from fractions import Fraction

import plain_simplex


def decimal(number, places):
    whole, rest = divmod(number * 10**places, 10**places)
    assert rest == int(rest), (number, places)
    return f"{whole}.{int(rest):0{places}}" if places else f"{whole}"


def shortest(number):
    return decimal(number, 7).rstrip("0").rstrip(".")


def total(values, shares):
    return sum(value * share for value, share in zip(values, shares) if value)


def draw_figure(rng, amount, unit):
    """Returns a way to print the amount, and the ends of the interval that it stands for."""
    form = rng.choice(["digits"] * 5 + ["nearest", "below", "range"])
    places = rng.choice([0, 1, 1, 2, 6])
    step = Fraction(rng.choice([2, 5, 10, 25]) if form == "nearest" else 1, 10**places)
    down, up = math.floor(amount / step) * step, math.ceil(amount / step) * step
    if form == "below":
        return f"<{decimal(up, places)}{unit}", 0, up
    if form == "range":
        return f"{decimal(down, places)}..{decimal(up, places)}{unit}", down, up
    figure = min(rng.sample([down, up], 2), key=lambda end: abs(end - amount))  # A tie goes either way.
    rounding = f" to the nearest {decimal(step, places)}" if form == "nearest" else ""
    return f"{decimal(figure, places)}{unit}{rounding}", max(figure - step / 2, 0), figure + step / 2


def draw_percent(rng, share):
    text, low, high = draw_figure(rng, share * 100, "%")
    return text, low, min(high, 100)


def draw_serving(rng):
    """Returns a serving's real weight, a way to print it, and the ends of the interval that it stands for."""
    form = rng.choice(["hundred"] * 2 + ["exact"] + ["rounded"] * 4)
    if form == "hundred":
        return 100, rng.choice(["100 g", "100.0 g"]), 100, 100
    grams = Fraction(rng.randint(1, rng.choice([400, 2500])), 10)
    if form == "exact":
        return grams, f"{shortest(grams)}..{shortest(grams)} g", grams, grams
    text, low, high = draw_figure(rng, grams, " g")
    is_plain_hundred = re.fullmatch(r"100(\.0+)? g", text)
    return draw_serving(rng) if low == 0 or is_plain_hundred else (grams, text, low, high)


@dataclass(eq=False)
class Rule:
    """One thing that a label's line says, as limits for plain_simplex.

    Besides the shares, their unknowns are the amount of each nutrient in 100 g of the food, and the
    number of each heading's servings in 100 g.
    """

    number: int
    meaning: str
    limits: list


def at_least(values, bound):
    return tuple(values.items()), bound


def at_most(values, bound):
    return at_least({name: -value for name, value in values.items()}, -bound)


@dataclass
class Subject:
    """What a claim is about. `group` has the positions of its plain ingredients."""

    typed: str
    said_back: str
    group: list

    def __add__(self, other):
        group = sorted({*self.group, *other.group})
        return Subject(f"{self.typed} + {other.typed}", f"{self.said_back} + {other.said_back}", group)


@dataclass
class Place:
    """One appearance of a name. It's a compound if it has parts."""

    name: str
    full_name: str
    grams: int = 0
    parts: list = field(default_factory=list)
    is_varying: bool = False
    group: list = None


def walk(places):
    for place in places:
        yield place
        yield from walk(place.parts)


class Food:
    """`shares` is the real recipe. A label that isn't honest has some figures wrong, and may clash."""

    LAST_LIMIT = 51  # A percentage that the label's last name can't exceed.
    PERCENTAGES = 1  # About how many ingredients declare one.
    options, preface = [], ""  # What the command is given besides claims, and what its report starts with.

    def __init__(self, rng, ingredient_count, nutrient_count, is_honest=True):
        self.rng, self.count, self.is_honest = rng, ingredient_count, is_honest
        self.draw_recipe()
        self.columns = [self.draw_column() for _ in range(nutrient_count)]
        self.amounts = [total(map(rng.choice, column), self.shares) for column in self.columns]
        self.text, self.rules, self.spans = ["Ingredients:"], [], {}
        self.add_list(self.top, None)
        nutrients = rng.sample(range(nutrient_count), nutrient_count)
        cut = rng.randint(0, nutrient_count)
        self.add_section(nutrients[:cut])
        self.add_section(nutrients[max(cut - rng.choice([1, 1, 4]), 0) :])
        if nutrients and rng.random() < 0.3:
            self.add_section(rng.choices(nutrients, k=3))

    def draw_places(self):
        weights = sorted((int(self.rng.paretovariate(0.9) * 20) for _ in range(self.count)), reverse=True)
        return [Place(f"i{i}", f"i{i}", grams) for i, grams in enumerate(weights)]

    def draw_recipe(self):
        self.top = self.draw_places()
        self.grams = sum(place.grams for place in self.top)
        plain = [place for place in walk(self.top) if not place.parts]
        self.shares = [Fraction(place.grams, self.grams) for place in plain]
        self.names = [place.name.lower() for place in plain]
        self.full_names = [place.full_name for place in plain]
        for place in walk(self.top):
            place.group = [self.full_names.index(inner.full_name) for inner in walk([place]) if not inner.parts]

    def rows(self):
        totals = [(each.said_back, each.group) for each in self.subjects() if each.said_back.endswith("(total)")]
        return [(place.full_name, place.group) for place in walk(self.top)] + totals

    def subjects(self):
        by_name = {}
        for place in walk(self.top):
            by_name.setdefault(place.name.lower(), []).append(place)
        return [
            Subject(name, places[0].name + " (total)" * (len(places) > 1), [i for each in places for i in each.group])
            for name, places in by_name.items()
        ]

    def draw_column(self):
        contents = {name: self.draw_content() for name in dict.fromkeys(self.names)}
        return [contents[name] for name in self.names]

    def draw_content(self):
        least = Fraction(self.rng.choice([0, self.rng.randrange(9000)]), 100)
        return least, least + Fraction(self.rng.choice([0, self.rng.randrange(300)]), 100)

    def stated(self, amount):
        if self.is_honest or self.rng.random() < 0.6:
            return amount
        return amount * Fraction(self.rng.randint(50, 150), 100)

    def values(self, group, value=1):
        return [value if i in group else 0 for i in range(self.count)]

    def add_line(self, text):
        self.text += self.rng.choice([[]] * 8 + [[""], ["# n0: 1 g"]]) + [text]

    def add_rule(self, *details):
        self.rules.append(Rule(len(self.text), *details))

    def draw_indent(self):
        return ""

    def add_list(self, places, compound):
        for previous, place in zip([None] + places, places):
            self.add_line(self.draw_indent() + place.name)
            if previous and not (compound and compound.is_varying):
                values = {**dict.fromkeys(previous.group, 1), **dict.fromkeys(place.group, -1)}
                self.add_rule(f"no more {place.full_name} than {previous.full_name}", [at_least(values, 0)])
            if self.rng.random() < self.PERCENTAGES / self.count:
                self.add_percentage(place, compound)
            if place.parts:
                self.text[-1] += " ("
                self.add_list(place.parts, place)
                self.add_line(") in varying proportions" if place.is_varying else ")")

    def add_percentage(self, place, compound):
        base, grams, ending, words = range(self.count), self.grams, "", place.name
        if compound and compound.grams > 0 and self.rng.random() < 0.6:
            base, grams = compound.group, compound.grams
            ending, words = " of the compound", f"of {compound.full_name} is {place.name}"
        elif compound:
            ending, words = " of the food", f"of the food is {place.full_name}"
        figure, low, high = draw_percent(self.rng, min(self.stated(Fraction(place.grams, grams)), 1))
        self.text[-1] += f": {figure}{ending}"
        limits = [
            limit({i: 100 * (i in place.group) - percent for i in base}, 0)
            for limit, percent in [(at_least, low), (at_most, high)]
        ]
        self.add_rule(f"{shortest(low)} to {shortest(high)}% {words}", limits)

    @staticmethod
    def heading(n):
        """Columns come in pairs that differ only in their unit."""
        return f"n{n // 2}", ["g", "mg"][n % 2]

    def draw_nutrient(self, amount, unit):
        return draw_figure(self.rng, self.stated(amount), unit)

    def add_section(self, nutrients):
        grams, weight, lightest, heaviest = draw_serving(self.rng)
        self.add_line(f"Nutrition per {weight}:")
        per = shortest(lightest) + ("" if lightest == heaviest else f" to {shortest(heaviest)}")
        servings = f"servings of line {len(self.text)}"
        for n in nutrients:
            name, unit = self.heading(n)
            figure, low, high = self.draw_nutrient(self.amounts[n] * Fraction(grams, 100), f" {unit}")
            self.add_line(f"{name}: {figure}")
            amount = f"amount of column {n}"
            least, most = (dict(enumerate(ends)) for ends in zip(*self.columns[n]))
            limits = [
                at_most({**least, amount: -1}, 0),
                at_least({**most, amount: -1}, 0),
                at_most({servings: low, amount: -1}, 0),
                at_least({servings: high, amount: -1}, 0),
                at_most({servings: lightest}, 100),
                at_least({servings: heaviest}, 100),
            ]
            self.add_rule(f"{shortest(low)} to {shortest(high)} {unit} of {name} per {per} g", limits)

    @staticmethod
    def cell(least, most):
        if least == most:
            return shortest(least)
        return f"<{shortest(most)}" if least == 0 else f"{decimal(least, 2)}..{decimal(most, 2)}"

    def draw_files(self):
        """Returns the label and the table, whose rows and columns aren't in the label's order."""
        nutrients = self.rng.sample(range(len(self.columns)), len(self.columns))
        rows = [["name", *("{} ({})".format(*self.heading(n)) for n in nutrients)]]
        for i in self.rng.sample(range(self.count), self.count):
            if self.names.index(self.names[i]) == i:
                rows.append([self.names[i], *(self.cell(*self.columns[n][i]) for n in nutrients)])
        return {"label": "\n".join(self.text) + "\n", "table": "".join(",".join(row) + "\n" for row in rows)}

    def fits(self, shares):
        """Takes the recipe as a single ingredient, and looks for amounts and servings that suit it."""
        limits = []
        for terms, bound in dict.fromkeys(limit for rule in self.rules for limit in rule.limits):
            left = bound - sum(value * shares[name] for name, value in terms if value and isinstance(name, int))
            others = {name: value for name, value in terms if not isinstance(name, int)}
            if others or left > 0:
                limits.append(at_least(others, left))
        is_recipe = len(shares) == self.count and sum(shares) == 1 and min(shares) >= 0
        return is_recipe and plain_simplex.span([1], limits) is not None

    def end(self, group, rules, direction):
        """Just one end of the span, for rules that don't clash."""
        limits = [limit for rule in rules for limit in rule.limits]
        return plain_simplex.span(self.values(group, 100), limits, [direction])[0]

    def span(self, group, rules):
        """The group's lowest and highest percentage under these rules, or None if they clash."""
        key = tuple(group), tuple(rules)
        if key not in self.spans:
            limits = [limit for rule in rules for limit in rule.limits]
            self.spans[key] = plain_simplex.span(self.values(group, 100), limits)
        return self.spans[key]


COMPARISONS = {"at least": operator.ge, "at most": operator.le, "more than": operator.gt, "less than": operator.lt}


@dataclass
class Claim:
    """Says that the subject's percentage passes each test, which is a comparison and its threshold."""

    subject: Subject
    ending: str
    tests: list

    @staticmethod
    def comparing(subject, words, percent):
        return Claim(subject, f" {words} {decimal(percent, 6)}%", [(words, percent)])

    @staticmethod
    def rounded(subject, figure, low, high):
        return Claim(subject, f": {figure}", [("at least", low), ("at most", high)])

    @property
    def group(self):
        return self.subject.group

    def allows(self, percent):
        return all(COMPARISONS[words](percent, threshold) for words, threshold in self.tests)

    def is_true_of(self, shares):
        return self.allows(100 * sum(shares[i] for i in self.group))

    def verdict(self, food, rules):
        """Every share in the span has a recipe, and the answer can only change at a threshold."""
        lowest, highest = food.span(self.group, rules)
        inside = [threshold for _, threshold in self.tests if lowest <= threshold <= highest]
        answers = [self.allows(percent) for percent in [lowest, highest] + inside]
        return "CERTAIN" if all(answers) else "POSSIBLE" if any(answers) else "IMPOSSIBLE"


def draw_claims(rng, food):
    """Aims claims at an end of a group's range, as nearly as six decimal places can, on both sides."""
    subjects = food.subjects()
    subject = functools.reduce(operator.add, rng.sample(subjects, rng.randint(1, min(len(subjects), 3))))
    end = rng.choice(food.span(subject.group, food.rules) or [50])
    nearest = sorted({Fraction(rounded(end * 10**6), 10**6) for rounded in (math.floor, math.ceil)})
    claims = [Claim.comparing(subject, words, percent) for words in COMPARISONS for percent in nearest]
    return claims + [Claim.rounded(subject, *draw_percent(rng, Fraction(end) / 100))]
