#!/usr/bin/env python3
"""Checks the reports on labels with compounds, whose names repeat and vary in case."""
from dataclasses import dataclass, field
from fractions import Fraction

from foods import Food, Subject, at_least, at_most, draw_percent, shortest
from report_checker import check_drawn_foods


@dataclass
class Place:
    name: str
    full_name: str
    grams: int = 0
    parts: list = field(default_factory=list)
    is_varying: bool = False
    group: list = None


def walk(places):
    for place in places:
        yield place
        yield from walk(place.parts)


class CompoundFood(Food):
    LAST_LIMIT = 100

    def draw_list(self, count, outer_names, is_varying):
        """Draws a list that has `count` plain ingredients, at any depth."""
        rng, places = self.rng, []
        while count > 0:
            taken = {name.lower() for name in outer_names + [place.name for place in places]}
            name = rng.choice([f"i{n}" for n in range(len(taken) + 2) if f"i{n}" not in taken])
            name = rng.choice([name, name.upper()])
            place = Place(name, " in ".join([name] + outer_names))
            if len(outer_names) < 4 and rng.random() < 0.4:
                size, place.is_varying = rng.randint(1, min(count, 8)), rng.random() < 0.3
                place.parts = self.draw_list(size, [name] + outer_names, place.is_varying)
                place.grams = sum(part.grams for part in place.parts)
            else:
                size, place.grams = 1, rng.choice([0, 20, 20] + [int(rng.paretovariate(0.9) * 20)] * 12)
            places.append(place)
            count -= size
        return places if is_varying else sorted(places, key=lambda place: -place.grams)

    def draw_recipe(self):
        self.top = self.draw_list(self.count, [], is_varying=False)
        self.grams = sum(place.grams for place in self.top)
        if self.grams == 0:
            return self.draw_recipe()
        plain = [place for place in walk(self.top) if not place.parts]
        self.shares = [Fraction(place.grams, self.grams) for place in plain]
        self.names = [place.name.lower() for place in plain]
        self.full_names = [place.full_name for place in plain]
        for place in walk(self.top):
            place.group = [self.full_names.index(inner.full_name) for inner in walk([place]) if not inner.parts]

    def rows(self):
        totals = [(each.said_back, each.group) for each in self.subjects() if each.said_back.endswith("(total)")]
        return [(place.full_name, place.group) for place in walk(self.top)] + totals

    def subjects(self):
        by_name = {}
        for place in walk(self.top):
            by_name.setdefault(place.name.lower(), []).append(place)
        return [
            Subject(name, places[0].name + " (total)" * (len(places) > 1), [i for each in places for i in each.group])
            for name, places in by_name.items()
        ]

    def add_ingredients(self):
        self.add_list(self.top, None)

    def add_list(self, places, compound):
        for previous, place in zip([None] + places, places):
            self.add_line(" " * self.rng.randrange(4) + place.name)
            if previous and not (compound and compound.is_varying):
                values = {**dict.fromkeys(previous.group, 1), **dict.fromkeys(place.group, -1)}
                self.add_rule(f"no more {place.full_name} than {previous.full_name}", [at_least(values, 0)])
            if self.rng.random() < 1.5 / self.count:
                self.add_percentage(place, compound)
            if place.parts:
                self.text[-1] += " ("
                self.add_list(place.parts, place)
                self.add_line(") in varying proportions" if place.is_varying else ")")

    def add_percentage(self, place, compound):
        base, grams, ending, words = range(self.count), self.grams, "", place.name
        if compound and compound.grams > 0 and self.rng.random() < 0.6:
            base, grams = compound.group, compound.grams
            ending, words = " of the compound", f"of {compound.full_name} is {place.name}"
        elif compound:
            ending, words = " of the food", f"of the food is {place.full_name}"
        figure, low, high = draw_percent(self.rng, min(self.stated(Fraction(place.grams, grams)), 1))
        self.text[-1] += f": {figure}{ending}"
        limits = [
            limit({i: 100 * (i in place.group) - percent for i in base}, 0)
            for limit, percent in [(at_least, low), (at_most, high)]
        ]
        self.add_rule(f"{shortest(low)} to {shortest(high)}% {words}", limits)


if __name__ == "__main__":
    check_drawn_foods(CompoundFood, honest_count=200, wrong_count=80, largest=(30, 8))
