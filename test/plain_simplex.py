"""The textbook two-phase simplex method, as a second opinion on the program's.

Each row is an equation in whole numbers. It maps columns to the cells that aren't zero.
"""
import math
from fractions import Fraction

CONSTANT = -1
LEAST, MOST = -1, 1


def whole_numbers(row):
    scale = math.lcm(*(cell.denominator for cell in row.values()))
    return {j: cell.numerator * (scale // cell.denominator) for j, cell in row.items() if cell}


def ratio(row, column):
    return Fraction(row.get(CONSTANT, 0), row[column])


def pivot(rows, basis, at, column):
    if rows[at][column] < 0:
        rows[at] = {j: -cell for j, cell in rows[at].items()}
    for other, row in enumerate(rows):
        if other != at and column in row:
            shared = math.gcd(row[column], rows[at][column])
            removed, kept = row[column] // shared, rows[at][column] // shared
            if kept > 1:
                row = {j: cell * kept for j, cell in row.items()}
            for j, cell in rows[at].items():
                if left := row.get(j, 0) - cell * removed:
                    row[j] = left
                else:
                    del row[j]
            common = math.gcd(*row.values())
            rows[other] = {j: cell // common for j, cell in row.items()} if common > 1 else row
    basis[at] = column


def tightest_row(rows, basis, column):
    """Returns the row with the least ratio, and then the first variable. Fractions would be much slower."""
    best, *others = sorted((i for i, row in enumerate(rows) if row.get(column, 0) > 0), key=lambda i: basis[i])
    for i in others:
        if rows[i].get(CONSTANT, 0) * rows[best][column] < rows[best].get(CONSTANT, 0) * rows[i][column]:
            best = i
    return best


def improve(rows, basis, variable, direction):
    """Raises a variable as far as it goes, or lowers it if `direction` is LEAST, by Bland's rule."""
    while variable in basis:
        own = rows[basis.index(variable)]
        helpful = [j for j, cell in own.items() if j not in (variable, CONSTANT) and cell * direction < 0]
        if not helpful:
            return ratio(own, variable)
        column = min(helpful)
        pivot(rows, basis, tightest_row(rows, basis, column), column)
    return Fraction(0)


def span(goal, limits, directions=(LEAST, MOST)):
    """Returns the least and the most that total(goal, shares) can be, or None if no shares fit.

    No value of the goal may be negative. A limit is some (unknown, value) pairs and the least that they
    may total. The shares are unknowns 0, 1 and so on. Any others may be whatever isn't negative.
    To save time, `directions` can ask for just one end.
    """
    others = list(dict.fromkeys(name for terms, _ in limits for name, _ in terms if not isinstance(name, int)))
    columns = {name: j for j, name in enumerate(list(range(len(goal))) + others)}
    limits = list(dict.fromkeys(limits))
    count, size = len(columns), len(limits)

    # The columns are the unknowns, a slack for each limit, the goal's total, and a shortfall that eases
    # every limit that a food of just the first ingredient breaks.
    reached, shortfall = count + size, count + size + 1
    rows = [
        {**{columns[name]: -value for name, value in terms}, count + i: 1, CONSTANT: -bound}
        for i, (terms, bound) in enumerate(limits)
    ]
    rows.append({**dict(enumerate(goal)), reached: -1})
    rows.append({**dict.fromkeys(range(len(goal)), 1), CONSTANT: 1})
    rows = list(map(whole_numbers, rows))
    basis = list(range(count, shortfall + 1))
    pivot(rows, basis, size, reached)
    pivot(rows, basis, size + 1, 0)
    broken = [i for i, row in enumerate(rows) if row.get(CONSTANT, 0) < 0]
    for i in broken:
        rows[i][shortfall] = -rows[i][basis[i]]
    if broken:
        pivot(rows, basis, min(broken, key=lambda i: ratio(rows[i], basis[i])), shortfall)
    if improve(rows, basis, shortfall, LEAST) > 0:
        return None
    if shortfall in basis:
        at = basis.index(shortfall)
        pivot(rows, basis, at, next(j for j in range(shortfall) if j in rows[at]))

    for row in rows:
        row.pop(shortfall, None)
    return tuple(improve(rows, basis, reached, direction) for direction in directions)
