#!/usr/bin/env python3
# Reads the built program's SVG as XML, and redoes its fit, correction and verdict in exact fractions.
import os
import subprocess
from fractions import Fraction
from xml.etree import ElementTree

SVG = "{http://www.w3.org/2000/svg}"


def determinant(m):
    return sum(m[0][i] * (m[1][i - 2] * m[2][i - 1] - m[1][i - 1] * m[2][i - 2]) for i in range(3))


def least_squares(points):
    """Solves the normal equations for (1, row, column, reading) points, by Cramer's rule."""
    sums = [[sum(p[i] * p[j] for p in points) for j in range(4)] for i in range(3)]
    whole = determinant([row[:3] for row in sums])
    return [determinant([row[:i] + row[3:] + row[i + 1 : 3] for row in sums]) / whole for i in range(3)]


def check(rows, columns, names, controls, tolerance):
    run = subprocess.run(
        [os.environ["PROGRAM"], "--plate", f"{rows}x{columns}", "--controls", names]
        + ["--drift", "10", "--edge", "4", "--tolerance", str(tolerance), "--out", "maps.svg"],
        capture_output=True,
    )
    discs = list(ElementTree.parse("maps.svg").iter(SVG + "circle"))
    values = [Fraction(disc.find(SVG + "title").text.split()[1].rstrip("%")) for disc in discs]
    count = rows * columns
    assert len(values) == 3 * count
    raw, fitted, corrected = values[:count], values[count : 2 * count], values[2 * count :]

    # The picture's numbers are rounded to 0.01, which the fit can magnify a little.
    plane = least_squares([(1, r, c, raw[r * columns + c]) for r, c in controls])
    for index in range(count):
        row, column = divmod(index, columns)
        assert abs(fitted[index] - (plane[0] + plane[1] * row + plane[2] * column)) <= Fraction(2, 100)
        assert abs(corrected[index] - (raw[index] - fitted[index] + 100)) <= Fraction(1, 100)

    # The plate that's drawn is the worst, so it decides the verdict.
    passes = all(abs(value - 100) <= tolerance for value in corrected)
    assert run.returncode == (0 if passes else 1)
    return passes


assert check(8, 12, "B3,B10,G3,G10,D6", [(1, 2), (1, 9), (6, 2), (6, 9), (3, 5)], 12)
assert not check(8, 12, "A1,H12,A12,C2", [(0, 0), (7, 11), (0, 11), (2, 1)], 5)

# The largest standard plate, with every well a control.
assert not check(48, 72, "A1:AV72", [(r, c) for r in range(48) for c in range(72)], 5)
