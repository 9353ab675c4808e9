"""Runs the built program, $PROGRAM, on drawn foods, and checks its reports.

It reads back every range, recipe, verdict and responsible line of each report, and checks them with
Python's own fractions and a solver of its own.
"""
import collections
import math
import os
import random
import re
import subprocess
import sys
import tempfile
from concurrent.futures import ProcessPoolExecutor
from fractions import Fraction
from pathlib import Path

from foods import Claim, Food, draw_claims
from plain_simplex import LEAST, MOST

KINDS = ["CERTAIN", "POSSIBLE", "IMPOSSIBLE", "exactly at an end", "clash"]


def rounded_outward(lowest, highest):
    return Fraction(math.floor(lowest * 100), 100), Fraction(math.ceil(highest * 100), 100)


def read_recipe(food, number, section):
    heading, *rows = section.splitlines()
    assert heading == f"Recipe {number}:", section
    shares = []
    for i, (name, percent, share) in enumerate(re.split("  +", row.strip()) for row in rows):
        shares.append(Fraction(share))
        assert name == food.full_names[i] and abs(Fraction(percent[:-1]) - 100 * shares[i]) <= Fraction(1, 200), section
    assert food.fits(shares), section
    return shares


def quoted_rules(food, text):
    """Each quoted line has to be one of the label's, with its own number and meaning."""
    rules = {f"line {rule.number}: {rule.meaning}": rule for rule in food.rules}
    return [rules[line.strip()] for line in text.strip().splitlines()]


def responsible_rules(food, introduction, section):
    shown = re.search(rf"{introduction} by(?: arithmetic alone\.|:((?:\n    .*)+))", section)
    assert shown, section
    return quoted_rules(food, shown[1] or "")


def each_without_one(rules):
    return (rules[:at] + rules[at + 1 :] for at in range(len(rules)))


def numbered_rules(food, cell):
    runs = [] if cell == "none" else [run.split("-") for run in cell.split(", ")]
    numbers = {number for run in runs for number in range(int(run[0]), int(run[-1]) + 1)}
    assert numbers <= {rule.number for rule in food.rules}, cell
    return [rule for rule in food.rules if rule.number in numbers]


def check_row(food, i, row, recipes):
    name, low, low_recipe, low_lines, high, high_recipe, high_lines = re.split("  +", row.strip())
    expected_name, group = food.rows()[i]
    percents = {number: 100 * sum(recipe[j] for j in group) for number, recipe in recipes.items()}
    lowest, highest = percents[int(low_recipe)], percents[int(high_recipe)]
    assert name == expected_name, row
    assert (Fraction(low[:-1]), Fraction(high[:-1])) == rounded_outward(lowest, highest), row
    assert all(lowest <= percent <= highest for percent in percents.values()), row
    assert lowest <= 100 * sum(food.shares[j] for j in group) <= highest or not food.is_honest, row
    # The plain solver is too slow for every row of a long label.
    if i < 10 or i == len(food.rows()) - 1 or food.count <= 10:
        assert food.end(group, numbered_rules(food, low_lines), LEAST) == lowest, row
        assert food.end(group, numbered_rules(food, high_lines), MOST) == highest, row


def check_wording(claim, wording):
    """The claim that's printed has to be true of the same shares as the one that was given."""
    start, end, names = re.fullmatch(r"(.+) ([\d.]+)% (.+)", wording).groups()
    tests = [("at least", start[:-3]), ("at most", end)] if start.endswith(" to") else [(start, end)]
    printed = Claim(claim.subject, "", [(words, Fraction(number)) for words, number in tests])
    near = [at + Fraction(side, 10**8) for _, at in claim.tests + printed.tests for side in (-1, 0, 1)]
    assert names == claim.subject.said_back, wording
    assert all(printed.allows(at) == claim.allows(at) for at in near if 0 <= at <= 100), wording


def check_claim(food, claim, section, recipes):
    """Returns the kinds of case that this one is."""
    heading, summary, *_ = section.splitlines()
    verdict, wording = heading.split(": ")
    assert verdict == claim.verdict(food, food.rules), section
    check_wording(claim, wording)

    lowest, highest = ends = food.span(claim.group, food.rules)
    pattern = r"  The label allows from (just over )?(\S+)% to (just under )?(\S+)%\. See recipes (\d+) and (\d+)\."
    over, low, under, high, *numbers = re.fullmatch(pattern, summary).groups()
    assert (Fraction(low), Fraction(high)) == rounded_outward(*ends), section
    assert (bool(over), bool(under)) == (Fraction(low) != lowest, Fraction(high) != highest), section
    assert tuple(100 * sum(recipes[int(n)][i] for i in claim.group) for n in numbers) == ends, section

    if verdict == "POSSIBLE":
        numbers = re.search(r"Recipe (\d+) satisfies the claim, and recipe (\d+) doesn't", section).groups()
        assert [claim.is_true_of(recipes[int(n)]) for n in numbers] == [True, False], section
        for side, word in enumerate(["lowest", "highest"]):
            rules = responsible_rules(food, f"The {word} share is set", section)
            assert food.span(claim.group, rules)[side] == ends[side], section
    else:
        introduction = "The claim is guaranteed" if verdict == "CERTAIN" else "The claim is ruled out"
        rules = responsible_rules(food, introduction, section)
        assert claim.verdict(food, rules) == verdict, section
        assert all(claim.verdict(food, fewer) == "POSSIBLE" for fewer in each_without_one(rules)), section

    is_at_end = any(0 < at < 100 and at in ends for _, at in claim.tests)
    return [verdict, "exactly at an end"] if is_at_end else [verdict]


def check_clash(food, report):
    heading, quoted = report.split("\n", 1)
    assert heading.startswith("No recipe fits this label.") and not food.is_honest, report
    rules = quoted_rules(food, quoted)
    assert food.span([], rules) is None, report
    assert all(food.span([], fewer) for fewer in each_without_one(rules)), report


def run_program(food, claims, files):
    options = [f"--claim={claim.subject.typed}{claim.ending}" for claim in claims]
    command = [os.path.abspath(os.environ["PROGRAM"]), "label", "table", *food.options, *options]
    with tempfile.TemporaryDirectory() as folder:
        for name, text in files.items():
            Path(folder, name).write_text(text)
        return subprocess.run(command, cwd=folder, capture_output=True, text=True, timeout=300)


def check_report(food, drawn_claims, files):
    """Returns the kinds of case that the report had."""
    last = food.subjects()[-1]
    true_percent = math.floor(sum(food.shares[i] for i in last.group) * 100_000) / Fraction(1000)
    claims = [Claim.comparing(last, "at least", true_percent), Claim.comparing(last, "more than", food.LAST_LIMIT)]
    claims += drawn_claims
    run = run_program(food, claims, files)
    assert (run.returncode, run.stderr) == (0 if food.span([], food.rules) else 1, ""), run
    assert run.stdout.startswith(food.preface), run
    report = run.stdout[len(food.preface) :]
    if run.returncode == 1:
        check_clash(food, report)
        return ["clash"]

    sections = report.split("\n\n")
    ranges, *recipe_sections = sections[len(claims) :]
    assert sections[0].startswith(("CERTAIN", "POSSIBLE")) or not food.is_honest, sections[0]
    assert sections[1].startswith("IMPOSSIBLE"), sections[1]
    recipes = {number: read_recipe(food, number, text) for number, text in enumerate(recipe_sections, 1)}
    kinds = []
    for claim, section in zip(claims, sections):
        kinds += check_claim(food, claim, section, recipes)
    rows = ranges.splitlines()[2:]
    assert len(rows) == len(food.rows())
    for i, row in enumerate(rows):
        check_row(food, i, row, recipes)
    return kinds


def check(case):
    food, claims, files = case
    try:
        return check_report(food, claims, files)
    except Exception as failure:
        raise AssertionError("with this label and table:\n" + "\n".join(files.values())) from failure


def check_drawn_foods(food_type, honest_count, wrong_count, largest, least_of_each=20):
    """The reports have to show `least_of_each` of each kind of case."""
    rng, cases = random.Random(1), []
    if len(sys.argv) == 3:  # One food, with this many ingredients and nutrients.
        food = food_type(rng, int(sys.argv[1]), int(sys.argv[2]))
        return check((food, [], food.draw_files()))
    for is_honest in [True] * honest_count + [False] * wrong_count:
        food = food_type(rng, rng.randint(2, 10), rng.randint(0, 8), is_honest)
        cases.append((food, draw_claims(rng, food), food.draw_files()))
    food = food_type(rng, *largest)
    cases.append((food, [], food.draw_files()))

    # The largest takes about as long as all the rest, so it starts first.
    with ProcessPoolExecutor(max_workers=2) as pool:
        seen = collections.Counter(kind for kinds in pool.map(check, reversed(cases)) for kind in kinds)
    assert all(seen[kind] >= least_of_each for kind in KINDS), seen
