#!/usr/bin/env python3
"""Runs the built program on a large random archipelago, and checks every card against a model.

The model shares nothing with the program. It lays a flat sheet on the earth at each place that it
measures, and uses floats. That's good to well under a metre over these distances.
"""
import cmath
import math
import os
import random
import re
import subprocess

random.seed(1)


# A place is longitude + latitude * 1j, in degrees.
def somewhere():
    return complex(random.uniform(-61.6, -61.1), random.uniform(12.4, 13.0))


def ring(centre, radius, corners):
    turn = math.tau / corners
    return [centre + cmath.rect(radius * random.uniform(0.5, 1), turn * i) for i in range(corners)]


def metres(origin, place):
    """The way from origin to place, as east + north * 1j."""
    latitude = math.radians((origin.imag + place.imag) / 2)
    bulge = math.sqrt(1 - 0.00669438 * math.sin(latitude) ** 2)
    step = (place - origin) * math.pi / 180
    return complex(step.real * 6378137 * math.cos(latitude) / bulge, step.imag * 6335439 / bulge**3)


def bearing(origin, place):
    return 90 - math.degrees(cmath.phase(metres(origin, place)))


def apart(a, b):
    return abs((a - b + 180) % 360 - 180)


def edges(corners):
    return zip(corners, corners[1:] + corners[:1])


def crosses(start, end, corners):
    """Turns the line onto the real axis from 0 to 1, and looks for an edge that cuts it."""
    for a, b in edges([(corner - start) / (end - start) for corner in corners]):
        if a.imag * b.imag < 0 and 0 <= (a + (b - a) * a.imag / (a.imag - b.imag)).real <= 1:
            return True
    return False


def gap_to_line(place, start, end):
    a, b = metres(place, start), metres(place, end)
    share = 0 if a == b else min(1, max(0, (-a / (b - a)).real))
    return abs(a + (b - a) * share)


def clearance(start, end, corners):
    winding = sum(cmath.phase((b - start) / (a - start)) for a, b in edges(corners))
    if abs(winding) > 3 or crosses(start, end, corners):
        return 0
    return min(
        min(gap_to_line(a, start, end), gap_to_line(start, a, b), gap_to_line(end, a, b))
        for a, b in edges(corners)
    )


route = [complex(-61.35, 12.7)]
for _ in range(100):
    route.append(route[-1] + cmath.rect(random.uniform(0.003, 0.03), random.uniform(0, math.tau)))
islands = [ring(somewhere(), 0.012, 500) for _ in range(100)]
marks = [somewhere() for _ in range(300)]
hazards = [
    (ring(somewhere(), 0.004, random.choice([1, 2, 6])), random.randrange(600)) for _ in range(200)
]

with open("large.plan", "w") as plan:
    def entry(head, places):
        print(head, *(f"{place.imag:.9f} {place.real:.9f}" for place in places), sep="\n", file=plan)

    entry("variation 14.8W\ndeviation 000 3W\ndeviation 180 3E", [])
    for i, place in enumerate(route):
        entry(f"waypoint W{i}", [place])
    for i, corners in enumerate(islands):
        entry(f"island I{i}", corners)
    for i, place in enumerate(marks):
        entry(f"landmark L{i}", [place])
    for i, (corners, margin) in enumerate(hazards):
        entry(f"hazard H{i}\nmargin {margin}m", corners)


def run(*options):
    return subprocess.check_output([os.environ["PROGRAM"], "large.plan", *options], encoding="utf-8")


cards = run("--text").split("\n\n")[1:]
legs = [tuple(map(int, re.search(r"W(\d+) to W(\d+)", card).groups())) for card in cards]
assert legs == [(i, i + 1) for i in range(100)] + [(i, i - 1) for i in range(100, 0, -1)]

sights = warnings = 0
for card, (first, second) in zip(cards, legs):
    start, end = route[first], route[second]
    assert all(int(degrees) <= 359 for degrees in re.findall(r"([\d.]+)°[CMT]", card)), card

    # The deviation changes by a thirtieth of a degree for each degree of heading.
    steer = int(re.search(r"Steer (\d+)", card)[1])
    made_good = steer + apart(steer, 0) / 30 - 3 - 14.8
    assert apart(made_good, bearing(start, end)) < 0.55, card
    miles = float(re.search(r"for ([\d.]+) nm", card)[1])
    assert abs(miles - abs(metres(start, end)) / 1852) < 0.0051, card

    for magnetic, index in re.findall(r"(\d+)°M  L(\d+)", card):
        mark = marks[int(index)]
        # No island is as much as 3 km across.
        near = [corners for corners in islands if gap_to_line(corners[0], end, mark) < 3000]
        assert not any(crosses(end, mark, corners) for corners in near), card
        assert apart(int(magnetic) - 14.8, bearing(end, mark)) < 0.55, card
        sights += 1

    for i, (corners, margin) in enumerate(hazards):
        gap = clearance(start, end, corners)
        is_warned = f"WARNING: H{i} " in card
        assert gap < margin + 1 if is_warned else gap > margin, card
        warnings += is_warned

assert sights > 300 and warnings > 20, "the archipelago is too empty to test much"
page = run()
assert page.count("<svg") == 200 and page.count("WARNING: H") == warnings
