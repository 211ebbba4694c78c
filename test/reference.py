#!/usr/bin/env python3
"""Compares the built program, $PROGRAM, with a textbook calculation in floats, on random deeds."""
import collections
import math
import os
import random
import re
import subprocess


def random_legs(rng):
    """Returns (azimuth in seconds, distance) for each side of a roughly measured polygon."""
    angles = [rng.uniform(0, math.tau) for _ in range(rng.randint(3, 9))]
    if rng.random() < 0.6:
        angles.sort()
    points = [rng.uniform(50, 900) * complex(math.cos(a), math.sin(a)) for a in angles]
    sides = [b - a for a, b in zip(points, points[1:] + points[:1])]
    return [
        (round(math.degrees(math.atan2(s.imag, s.real)) * 3600) % 1296000,
         round(abs(s) + rng.uniform(0, 0.1), 2))
        for s in sides
    ]


def deed_line(azimuth, distance):
    meridian = "S" if 324000 < azimuth < 972000 else "N"
    side = "E" if azimuth <= 648000 else "W"
    angle = min(azimuth % 648000, -azimuth % 648000)
    return f"{meridian} {angle // 3600}-{angle // 60 % 60}-{angle % 60} {side} {distance}\n"


def cross(a, b):
    return (a.conjugate() * b).imag


def straddles(line, other):
    direction = line[1] - line[0]
    return cross(direction, other[0] - line[0]) * cross(direction, other[1] - line[0]) < 0


def assert_printed(pattern, report, expected):
    printed = [float(n) for n in re.findall(pattern, report, re.M)]
    assert len(printed) == len(expected), report
    assert all(abs(p - e) < 0.00006 for p, e in zip(printed, expected)), (expected, report)


def check(legs):
    """Checks the report for one deed, and returns its exit code. A point is north + east * i."""
    run = subprocess.run(
        [os.environ["PROGRAM"], "--max-gap", "0.1", "--max-share", "1:30000", "--north", "5000"],
        input="".join(deed_line(*leg) for leg in legs), capture_output=True, text=True)
    report = run.stdout
    steps = [d * complex(math.cos(math.radians(a / 3600)), math.sin(math.radians(a / 3600)))
             for a, d in legs]
    gap, perimeter = sum(steps), sum(d for _, d in legs)
    assert_printed(r"^Misclosure +(\S+)", report, [abs(gap)])
    if abs(gap) > 0.1 or abs(gap) / perimeter > 1 / 30000:
        assert run.returncode == 1 and "Area" not in report, report
        return 1

    corners = [complex(5000, 0)]
    for step in steps:
        corners.append(corners[-1] + step - gap * abs(step) / perimeter)
    sides = list(zip(corners, corners[1:]))
    crossing = [
        i + 1 for i, a in enumerate(sides)
        if any(1 < abs(i - j) < len(sides) - 1 and straddles(a, b) and straddles(b, a)
               for j, b in enumerate(sides))
    ]
    if crossing:
        assert run.returncode == 3 and "Area" not in report, report
        assert_printed(r"^  Leg (\d+)", report, crossing)
        return 3

    assert run.returncode == 0, report
    assert_printed(r"^(?:Start|\d).* (\S+) +\S+$", report, [c.real for c in corners])
    assert_printed(r"^(?:Start|\d).* (\S+)$", report, [c.imag for c in corners])
    area = abs(sum(cross(a, b) for a, b in sides)) / 2
    assert_printed(r"^Area +(\S+)", report, [area])
    return 0


rng = random.Random(1)
exit_codes = collections.Counter(check(random_legs(rng)) for _ in range(500))
assert all(exit_codes[code] >= 20 for code in (0, 1, 3)), exit_codes
