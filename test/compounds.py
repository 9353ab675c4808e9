#!/usr/bin/env python3
"""Checks the reports on labels with compounds, whose names repeat and vary in case."""
from foods import Food, Place
from report_checker import check_drawn_foods


class CompoundFood(Food):
    LAST_LIMIT = 100
    PERCENTAGES = 1.5

    def draw_list(self, count, outer_names, is_varying):
        """Draws a list that has `count` plain ingredients, at any depth."""
        rng, places = self.rng, []
        while count > 0:
            taken = {name.lower() for name in outer_names + [place.name for place in places]}
            name = rng.choice([f"i{n}" for n in range(len(taken) + 2) if f"i{n}" not in taken])
            name = rng.choice([name, name.upper()])
            place = Place(name, " in ".join([name] + outer_names))
            if len(outer_names) < 4 and rng.random() < 0.4:
                size, place.is_varying = rng.randint(1, min(count, 8)), rng.random() < 0.3
                place.parts = self.draw_list(size, [name] + outer_names, place.is_varying)
                place.grams = sum(part.grams for part in place.parts)
            else:
                size, place.grams = 1, rng.choice([0, 20, 20] + [int(rng.paretovariate(0.9) * 20)] * 12)
            places.append(place)
            count -= size
        return places if is_varying else sorted(places, key=lambda place: -place.grams)

    def draw_places(self):
        places = self.draw_list(self.count, [], is_varying=False)
        return places if any(place.grams for place in places) else self.draw_places()

    def draw_indent(self):
        return " " * self.rng.randrange(4)


if __name__ == "__main__":
    check_drawn_foods(CompoundFood, honest_count=200, wrong_count=80, largest=(30, 8))
