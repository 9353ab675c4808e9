"""The textbook two-phase simplex method, as a second opinion on the program's.

Each row is an equation in whole numbers, whose last cell is its constant.
"""
import math
from fractions import Fraction


def whole_numbers(row):
    scale = math.lcm(*(cell.denominator for cell in row))
    return [cell.numerator * (scale // cell.denominator) for cell in row]


def pivot(rows, basis, at, column):
    if rows[at][column] < 0:
        rows[at] = [-cell for cell in rows[at]]
    for other, row in enumerate(rows):
        if other != at and row[column]:
            kept, removed = rows[at][column], row[column]
            cells = [a * kept - b * removed for a, b in zip(row, rows[at])]
            common = math.gcd(*cells)
            rows[other] = [cell // common for cell in cells]
    basis[at] = column


def improve(rows, basis, variable, direction):
    """Raises a variable as far as it goes, or lowers it if `direction` is -1, by Bland's rule."""
    while variable in basis:
        own = rows[basis.index(variable)]
        column = next((j for j, cell in enumerate(own[:-1]) if j != variable and cell * direction < 0), None)
        if column is None:
            return Fraction(own[-1], own[variable])
        ratios = ((Fraction(row[-1], row[column]), basis[i], i) for i, row in enumerate(rows) if row[column] > 0)
        pivot(rows, basis, min(ratios)[2], column)
    return Fraction(0)


def span(goal, limits):
    """Returns the least and the most that total(goal, shares) can be, or None if no shares fit.

    No value of the goal may be negative. A limit is some (unknown, value) pairs and the least that they
    may total. The shares are unknowns 0, 1 and so on. Any others may be whatever isn't negative.
    """
    others = list(dict.fromkeys(name for terms, _ in limits for name, _ in terms if not isinstance(name, int)))
    unknowns = list(range(len(goal))) + others
    limits = [(dict(terms), bound) for terms, bound in dict.fromkeys(limits)]
    count, size = len(unknowns), len(limits)

    # The columns are the unknowns, a slack for each limit, the goal's total, and a shortfall that eases
    # every limit.
    reached, shortfall = count + size, count + size + 1
    rows = [
        whole_numbers(
            [-values.get(name, 0) for name in unknowns] + [int(j == i) for j in range(size)] + [0, -1, -bound]
        )
        for i, (values, bound) in enumerate(limits)
    ]
    rows.append(goal + [0] * (len(others) + size) + [-1, 0, 0])
    rows.append([1] * len(goal) + [0] * (len(others) + size) + [0, 0, 1])
    basis = list(range(count, shortfall + 1))
    pivot(rows, basis, size, reached)
    pivot(rows, basis, size + 1, 0)
    worst = min(range(len(rows)), key=lambda i: Fraction(rows[i][-1], rows[i][basis[i]]))
    if rows[worst][-1] < 0:
        pivot(rows, basis, worst, shortfall)
    if improve(rows, basis, shortfall, -1) > 0:
        return None
    if shortfall in basis:
        at = basis.index(shortfall)
        pivot(rows, basis, at, next(j for j in range(shortfall) if rows[at][j]))

    for row in rows:
        del row[shortfall]
    return improve(rows, basis, reached, -1), improve(rows, basis, reached, 1)
