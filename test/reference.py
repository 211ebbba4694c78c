#!/usr/bin/env python3
"""Compares the built program, $PROGRAM, with a textbook calculation to 80 digits, on random deeds."""
import collections
import decimal
import functools
import math
import os
import random
import subprocess
from decimal import Decimal

decimal.getcontext().prec = 80
PI = Decimal("3.1415926535897932384626433832795028841971693993751058209749445923078164062862090")
NOISE = Decimal("1e-50")  # Figures that are this close are equal.
BILLIONTH = Decimal("1e-9")
ALLOWANCE = Decimal("1e-25")  # What "The report" in NOTES.md takes off the gap for each leg.
FULL_TURN = 360 * 3600
LAND_UNITS = {"ft": ("acres", 43560), "m": ("ha", 10000)}

# A leg is (azimuth in seconds, distance).
Job = collections.namedtuple("Job", "legs max_gap one_in start unit")


class Point(collections.namedtuple("Point", "north east")):
    def __add__(self, other):
        return Point(self.north + other.north, self.east + other.east)

    def __sub__(self, other):
        return Point(self.north - other.north, self.east - other.east)

    def __mul__(self, factor):
        return Point(self.north * factor, self.east * factor)

    def __abs__(self):
        return self.dot(self).sqrt()

    def dot(self, other):
        return self.north * other.north + self.east * other.east

    def cross(self, other):
        return self.north * other.east - self.east * other.north


ORIGIN = Point(Decimal(0), Decimal(0))


@functools.lru_cache
def step_for(azimuth, distance):
    """Adds up the series for distance * e^(i * azimuth)."""
    radians = 2 * PI * azimuth / FULL_TURN
    total, term = ORIGIN, Point(distance, 0)
    for power in range(1, 110):
        total += term
        term = Point(-term.east, term.north) * (radians / power)
    return total


def bearing_parts(azimuth):
    meridian = "S" if 324000 < azimuth < 972000 else "N"
    side = "E" if azimuth <= 648000 else "W"
    angle = min(azimuth, abs(azimuth - 648000), FULL_TURN - azimuth)
    return meridian, int(angle // 3600), int(angle // 60 % 60), angle % 60, side


def plain(number):
    return f"{Decimal(number).normalize():f}"


def rounded(figure, step, rounding):
    """Rounds a figure, without letting noise decide a tie. Adding 0 drops the sign of -0."""
    return Decimal(figure).quantize(NOISE).quantize(step, rounding) + 0


def shown(figure):
    return rounded(figure, Decimal("0.0001"), decimal.ROUND_HALF_UP)


def kept(point):
    return Point(*(rounded(part, BILLIONTH, decimal.ROUND_HALF_EVEN) for part in point))


def deed_line(azimuth, distance):
    meridian, degrees, minutes, seconds, side = bearing_parts(azimuth)
    return f"{meridian} {degrees}-{minutes}-{plain(seconds)} {side} {plain(distance)}\n"


def printed_bearing(azimuth):
    meridian, degrees, minutes, seconds, side = bearing_parts(azimuth)
    padding = "0" if seconds < 10 else ""
    return f"{meridian} {degrees:02}°{minutes:02}'{padding}{plain(seconds)}\" {side}"


def lies_on(point, side):
    start, end = side
    direction = end - start
    along = (point - start).dot(direction) / max(direction.dot(direction), NOISE)
    distance = abs(start + direction * min(max(along, 0), 1) - point)

    # Rounding decides a miss this narrow, so there would be no one right answer.
    assert not NOISE < distance < 5 * BILLIONTH
    return distance <= NOISE


def straddles(line, other):
    direction = line[1] - line[0]
    turns = [direction.cross(end - line[0]) for end in other]
    return min(turns) < -NOISE and max(turns) > NOISE


def contact(sides, i, j, are_opposite):
    """Returns the report's words for how leg i meets leg j, or None if it doesn't."""
    for first, second in ((i, j), (j, i)):
        if (first + 1) % len(sides) == second:
            a, b = sides[first], sides[second]
            return "overlaps" if are_opposite or lies_on(a[0], b) or lies_on(b[1], a) else None

    a, b = sides[i], sides[j]
    touches = any(lies_on(end, b) for end in a) or any(lies_on(end, a) for end in b)
    return "crosses or touches" if touches or (straddles(a, b) and straddles(b, a)) else None


def offending_lines(job, sides, is_rough=False):
    for i, (azimuth, distance) in enumerate(job.legs):
        for j, (other_azimuth, _) in enumerate(job.legs):
            are_opposite = not is_rough and abs(azimuth - other_azimuth) == FULL_TURN // 2
            if j != i and (verb := contact(sides, i, j, are_opposite)):
                leg = f"{printed_bearing(azimuth)} {plain(distance)} {job.unit}"
                if is_rough and i == len(sides) - 1:
                    leg = "run to the start"
                yield f"Leg {i + 1} ({leg}) {verb} leg {j + 1}."
                break


def adjusted_corners(job, steps):
    gap, perimeter = sum(steps, ORIGIN), sum(distance for _, distance in job.legs)
    corners = [job.start]
    for step, (_, distance) in zip(steps, job.legs):
        corners.append(corners[-1] + step - gap * (distance / perimeter))
    return corners


def area_figures(corners, unit):
    area = abs(sum(a.cross(b) for a, b in zip(corners, corners[1:]))) / 2
    land_unit, land_size = LAND_UNITS[unit]
    return f"{shown(area)} sq {unit} ({shown(area / land_size)} {land_unit})"


def expected_report(job):
    """Returns the exit code and the lines, with single spaces between their words."""
    unit = job.unit
    steps = [step_for(*leg) for leg in job.legs]
    gap, perimeter = sum(steps, ORIGIN), sum(distance for _, distance in job.legs)
    least_gap = abs(gap) - len(steps) * ALLOWANCE
    lines = [
        f"Legs {len(steps)}",
        f"Perimeter {shown(perimeter)} {unit}",
        f"Misclosure {shown(abs(gap))} {unit} (north {shown(gap.north)}, east {shown(gap.east)})",
        f"Precision 1:{int(perimeter / least_gap)}" if least_gap > 0 else "Precision closes exactly",
        f"Limits {plain(job.max_gap)} {unit} and 1:{job.one_in}",
    ]

    missed = []
    if least_gap > job.max_gap:
        rounded_up = plain(least_gap.quantize(BILLIONTH, decimal.ROUND_UP))
        missed.append(f"The gap of {rounded_up} {unit} is over the limit of {plain(job.max_gap)} {unit}.")
    if least_gap > perimeter / job.one_in:
        missed.append(f"The gap is more than 1:{job.one_in} of the perimeter.")
    if missed:
        lines.append("Not adjusted: the misclosure is too large, so there are no corners or area.")
        return 1, lines + missed

    corners = adjusted_corners(job, steps)
    if offending := list(offending_lines(job, list(zip(corners, corners[1:])))):
        lines.append("Adjustment rejected: the boundary would cross or touch itself, "
                     "so there are no corners or area.")
        return 3, lines + offending

    corners = [job.start + kept(corner - job.start) for corner in corners]
    lines.append("Adjusted by the compass rule.")
    lines.append("Leg Deed bearing Deed distance Corner north Corner east")
    lines.append(f"Start {shown(job.start.north)} {shown(job.start.east)}")
    for number, (azimuth, distance) in enumerate(job.legs, 1):
        north, east = corners[number]
        lines.append(f"{number} {printed_bearing(azimuth)} {shown(distance)} {shown(north)} {shown(east)}")
    lines.append(f"Area {area_figures(corners, unit)}")
    return 0, lines


def with_rough_area(job, refusal):
    """Returns what --rough-area makes of the lines for a deed that's over its limits."""
    corners = [job.start]
    for leg in job.legs[:-1]:
        corners.append(corners[-1] + step_for(*leg))
    corners.append(job.start)

    closing = f"with leg {len(job.legs)} run to the start"
    if offending := list(offending_lines(job, list(zip(corners, corners[1:])), is_rough=True)):
        reason = f"No rough area: {closing}, the unadjusted boundary would cross or touch itself."
        return "no rough area", [*refusal, reason, *offending]

    corners = [job.start + kept(corner - job.start) for corner in corners]
    return "rough area", [
        *(line.replace("no corners or area.", "no corners.") for line in refusal),
        f"Rough area {area_figures(corners, job.unit)}, unadjusted, {closing}",
    ]


def azimuth_of(side):
    """Takes a float's answer, and corrects it by the tiny angle that's left over."""
    guess = Decimal(math.atan2(side.east, side.north)) * FULL_TURN / (2 * PI)
    direction = step_for(guess, Decimal(1))
    return guess + direction.cross(side) / direction.dot(side) * FULL_TURN / (2 * PI) + FULL_TURN


def expected_description(job):
    """Returns an accepted deed's extra places and description, or None if it has none."""
    exact_corners = adjusted_corners(job, [step_for(*leg) for leg in job.legs])
    corners = [kept(corner - job.start) for corner in exact_corners]
    exact = [(azimuth_of(b - a), abs(b - a)) for a, b in zip(corners, corners[1:])]
    for extra in range(5):
        second = Decimal(10) ** -extra
        place = second * Decimal({"ft": "0.01", "m": "0.001"}[job.unit])
        calls = [
            (rounded(azimuth, second, decimal.ROUND_HALF_UP) % FULL_TURN,
             rounded(distance, place, decimal.ROUND_HALF_UP))
            for azimuth, distance in exact
        ]
        distances = [distance for _, distance in calls]
        if min(distances) == 0 or sum(distances) > 10**9:
            continue
        exit_code, report = expected_report(job._replace(legs=calls))
        if exit_code == 0:
            start = f"north {shown(job.start.north)}, east {shown(job.start.east)}"
            return extra, [
                f"# Adjusted by the compass rule, in {job.unit}, from {start}",
                *(f"{printed_bearing(azimuth)} {distance:f}" for azimuth, distance in calls),
                f"# {report[2]}", f"# {report[3]}", f"# {report[-1]}",
            ]
    return None


def expect_output(job, deed, flags, exit_code, lines):
    """Runs the program with the job's options, and checks its exit code and every line."""
    options = [
        "--max-gap", plain(job.max_gap), "--max-share", f"1:{job.one_in}", "--unit", job.unit,
        "--north", plain(job.start.north), "--east", plain(job.start.east), *flags,
    ]
    run = subprocess.run(
        [os.environ["PROGRAM"], *options], input=deed, capture_output=True, encoding="utf-8")
    printed = [" ".join(line.split()) for line in run.stdout.splitlines() if line]

    context = f"{' '.join(options)}\n{deed}\n{run.stdout}{run.stderr}"
    assert (run.returncode, len(printed)) == (exit_code, len(lines)), f"{lines}\n{context}"
    for printed_line, line in zip(printed, lines):
        assert printed_line == line, f"expected {line}\n{context}"


def check(job):
    """Checks one deed's report, and what --rough-area and --describe give it. Returns the outcomes."""
    deed = "".join(deed_line(*leg) for leg in job.legs)
    exit_code, lines = expected_report(job)
    expect_output(job, deed, [], exit_code, lines)
    rough, rough_lines = with_rough_area(job, lines) if exit_code == 1 else ("unchanged", lines)
    expect_output(job, deed, ["--rough-area"], exit_code, rough_lines)
    if exit_code != 0:
        expect_output(job, deed, ["--describe"], exit_code, lines)
        expect_output(job, deed, ["--describe", "--rough-area"], exit_code, rough_lines)
        return [exit_code, rough]

    if description := expected_description(job):
        extra, lines = description
        expect_output(job, deed, ["--describe"], 0, lines)
        return [0, f"{extra} extra"]

    expect_output(job, deed, ["--describe"], 5, [])
    return [0, "no description"]


def placed(rng, legs, max_gap, one_in):
    """Gives a deed a start, which may be anywhere that's allowed, and a unit."""
    def coordinate():
        reach = rng.choice([0, 10**13, 10**18])
        return rng.choice([-reach, reach, rng.randint(-reach, reach)]) * BILLIONTH

    return Job(legs, max_gap, one_in, Point(coordinate(), coordinate()), rng.choice(["ft", "m"]))


def surveyed_polygon(rng):
    """Draws a polygon that's measured to a second and a hundredth, with limits near its gap."""
    angles = [rng.uniform(0, math.tau) for _ in range(rng.randint(3, 9))]
    if rng.random() < 0.6:
        angles.sort()
    points = [rng.uniform(50, 900) * complex(math.cos(a), math.sin(a)) for a in angles]
    sides = [b - a for a, b in zip(points, points[1:] + points[:1])]
    legs = [
        (round(math.degrees(math.atan2(s.imag, s.real)) * 3600) % FULL_TURN,
         round(Decimal(abs(s) + rng.uniform(0, 0.1)), 2))
        for s in sides
    ]
    return placed(rng, legs, Decimal(rng.randint(0, 400)) / 1000, rng.randint(1, 60000))


def turned(rng, legs):
    """Turns a deed to any bearing, and starts it at any of its corners."""
    turn = rng.choice([0, rng.randrange(FULL_TURN), rng.randrange(FULL_TURN * 10**9) * BILLIONTH])
    first = rng.randrange(len(legs))
    return [((azimuth + turn) % FULL_TURN, distance) for azimuth, distance in legs[first:] + legs[:first]]


def lattice_walk(rng):
    """Draws a walk on squares or triangles that closes exactly, and often touches itself exactly."""
    moves = rng.choice([
        [(1, 0), (0, 1), (-1, 0), (0, -1)],
        [(1, 0), (0, 1), (-1, 1), (-1, 0), (0, -1), (1, -1)],
    ])
    while True:
        # Most walks never turn straight back, so that legs that aren't neighbors get to meet.
        turns = [t for t in range(len(moves)) if 2 * t != len(moves) or rng.random() < 0.2]
        walk, heading = [], 0
        for _ in range(rng.randint(3, 10)):
            heading = (heading + rng.choice(turns)) % len(moves)
            walk.append((heading, rng.randint(1, 3)))
        if all(sum(moves[way][axis] * count for way, count in walk) == 0 for axis in (0, 1)):
            break

    size = rng.randint(10**3, 10**11) * BILLIONTH
    legs = [(way * FULL_TURN // len(moves), count * size) for way, count in walk]
    return placed(rng, turned(rng, legs), 0, rng.choice([1, 2**63 - 1]))


def stray_last_leg(rng):
    """Draws a lattice walk whose last call is wrong, or that has a call too many."""
    job = lattice_walk(rng)
    stray = (rng.randrange(FULL_TURN), rng.randint(1, 10**12) * BILLIONTH)
    return job._replace(legs=(job.legs[:-1] if rng.random() < 0.9 else job.legs) + [stray])


def out_and_back(rng):
    """Draws a rectangle with a small gap, and a spike whose calls are opposite, or nearly so."""
    def measured(distance):
        return distance + Decimal(rng.randint(1, 99)) / 1000

    sizes = [rng.randint(50, 500), rng.randint(50, 500)]
    legs = [(way * FULL_TURN // 4, measured(sizes[way % 2])) for way in range(4)]
    out, length = rng.randrange(8) * FULL_TURN // 8, rng.randint(10, 300)
    back = out + FULL_TURN // 2 + rng.choice([0, 0, -1, 1]) * Decimal("0.3")
    at = rng.randrange(4)
    legs[at:at] = [(out, measured(length)), (back, measured(length))]
    return placed(rng, turned(rng, legs), rng.choice([0, 1, 1]), 1)


def gap_on_a_limit(rng):
    """Draws a rectangle whose gap is exactly on each limit, or the least step to either side."""
    a, b, c = rng.choice([(0, 1, 1), (3, 4, 5), (12, 5, 13), (8, 15, 17)])
    size = 2 * rng.choice([1, rng.randint(1, 10**6)]) * BILLIONTH
    gap = c * size
    one_in = 2 * rng.randint(int(10 / gap), int(2000 / gap))
    half = (gap * one_in - (a + b) * size) / 2
    height = round(half * Decimal(rng.uniform(0.2, 0.8)), 9)
    width = half - height
    distances = [height + a * size, width + b * size, height, width]
    legs = turned(rng, [(way * FULL_TURN // 4, distance) for way, distance in enumerate(distances)])
    nudges = [0, 0, -1, 1]
    return placed(rng, legs, gap + rng.choice(nudges) * BILLIONTH, one_in + rng.choice(nudges))


def figures_on_a_half(rng):
    """Draws a hexagon whose figures are often exactly on a half, or a billionth to either side."""
    def halves(low, high):
        return rng.randint(low, high) * Decimal("0.00005") + rng.choice([0, 0, 0, 0, -1, 1]) * BILLIONTH

    a, b = rng.choice([(0, 1), (1, 0), (3, 4), (12, 5)])
    size = halves(1, 2000)
    width, upper, lower = (halves(10**6, 10**7) for _ in range(3))

    # One slanting side is in two legs, so that the errors in the sines needn't cancel.
    slant = rng.randint(10 * 3600, 80 * 3600)
    north, east, south, west = (way * FULL_TURN // 4 for way in range(4))
    legs = [
        (north, width + a * size), (slant, upper + lower), (east, width + b * size),
        (south, width), (slant + south, upper), (slant + south, lower), (west, width),
    ]
    turn = rng.choice([north, east, south, west, rng.randrange(FULL_TURN)])
    legs = [((azimuth + turn) % FULL_TURN, distance) for azimuth, distance in legs]
    start = Point(halves(-10**7, 10**7), halves(-10**7, 10**7))
    return Job(legs, rng.choice([0, 2]), 1, start, "ft")


def fine_polygon(rng):
    """Draws a polygon of any size that all but closes, with limits that rounding it may miss."""
    count, size = rng.randint(3, 7), 10 ** rng.randint(7, 17)
    points = [
        step_for(Decimal(at + rng.uniform(0, 0.4)) * FULL_TURN / count,
                 rng.randint(size // 2, size) * BILLIONTH)
        for at in range(count)
    ]
    sides = [b - a for a, b in zip(points, points[1:] + points[:1])]
    legs = [(round(azimuth_of(side), 9) % FULL_TURN, round(abs(side), 9)) for side in sides]
    max_gap = max(size // 10**5, 10**7) // 10 ** rng.randint(0, 5) * BILLIONTH
    return placed(rng, legs, max_gap, 1)


def check_many(draw, count, expected_outcomes):
    rng = random.Random(1)
    outcomes = collections.Counter(outcome for _ in range(count) for outcome in check(draw(rng)))
    assert all(outcomes[outcome] >= 20 for outcome in expected_outcomes), outcomes


check_many(surveyed_polygon, 500, (0, 1, 3, "rough area", "no rough area"))
check_many(lattice_walk, 500, (0, 3))
check_many(stray_last_leg, 300, ("rough area", "no rough area"))
check_many(out_and_back, 500, (0, 3, "rough area", "no rough area"))
check_many(gap_on_a_limit, 300, (0, 1))
check_many(figures_on_a_half, 300, (0, 1))
check_many(fine_polygon, 400, (*(f"{extra} extra" for extra in range(5)), "no description"))
