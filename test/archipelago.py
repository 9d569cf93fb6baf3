#!/usr/bin/env python3
"""Runs the built program on random archipelagos, and checks every card against model.py."""
import cmath
import collections
import concurrent.futures
import functools
import itertools
import math
import os
import random
import re
import subprocess

from model import abeam, apart, bearing, clearance, cuts, edges, first_touch_or_near_miss, gap_to_line, is_inside, metres, touches
from model import first_entry, gap_to_area, hold, sail, vector

random.seed(1)

Plan = collections.namedtuple(
    "Plan", "route islands marks hazards visibility speed current leg_currents preferred", defaults=[None, None, {}, {}]
)
Mark = collections.namedtuple("Mark", "kind place overlooks range", defaults=[None])


def somewhere():
    return complex(random.uniform(-61.6, -61.1), random.uniform(12.4, 13.0))


def step(shortest, longest):
    return cmath.rect(random.uniform(shortest, longest), random.uniform(0, math.tau))


def ring(centre, radius, corners):
    turn = math.tau / corners
    return [centre + cmath.rect(radius * random.uniform(0.5, 1), turn * i) for i in range(corners)]


def marks_on(corners):
    a, b = random.choice(list(edges(corners)))
    centre = sum(corners) / len(corners)
    inland = centre + (random.choice(corners) - centre) * random.random()
    return [
        Mark("headland", random.choice(corners), random.choice([None, random.randrange(2000)])),
        Mark("shore", a + (b - a) * random.random(), random.choice([None, random.randrange(2000)])),
        Mark("inland", inland, random.randrange(2000)),
    ]


def horseshoe(start, end):
    """A reef round the end of a leg, with a ragged arm down each side of it."""
    def arm(sign):
        return [complex(random.uniform(0.004, 0.008) * -i, sign * random.uniform(0.0005, 0.003)) for i in range(3)]

    beyond = random.uniform(0.0003, 0.001)
    corners = arm(1)[::-1] + [beyond + 0.003j, beyond - 0.003j] + arm(-1) + [0.004 - 0.006j, 0.004 + 0.006j]
    return [end + corner * (end - start) / abs(end - start) for corner in corners]


def write(plan):
    with open("random.plan", "w") as file:
        def entry(head, places=()):
            print(head, *(f"{place.imag:.9f} {place.real:.9f}" for place in places), sep="\n", file=file)

        entry("variation 14.8W\ndeviation 000 3W\ndeviation 180 3E")
        if plan.visibility is not None:
            entry(f"visibility {plan.visibility}m")
        if plan.speed is not None:
            entry("speed {}kn\ncurrent {} {}kn".format(plan.speed, *plan.current))
        for i, place in enumerate(plan.route):
            entry(f"waypoint W{i}", [place])
            if i in plan.leg_currents:
                entry("leg current {} {}kn".format(*plan.leg_currents[i]))
            if i in plan.preferred:
                entry(f"prefer L{plan.marks.index(plan.preferred[i])}")
        for i, corners in enumerate(plan.islands):
            entry(f"island I{i}", corners)
        for i, mark in enumerate(plan.marks):
            entry(f"landmark L{i}", [mark.place])
            if mark.overlooks is not None:
                entry(f"overlooks {mark.overlooks}m")
            if mark.range is not None:
                entry(f"range {mark.range}m")
        for i, (corners, margin) in enumerate(plan.hazards):
            entry(f"hazard H{i}\nmargin {margin}m", corners)


def run(options):
    done = subprocess.run([os.environ["PROGRAM"], "random.plan", *options], capture_output=True, encoding="utf-8")
    assert done.returncode == 0, done.stderr
    return done.stdout


def islands_near(plan, start, end):
    # No island is as much as 3 km across.
    return {i: shore for i, shore in enumerate(plan.islands) if gap_to_line(shore[0], start, end) < 3000}


def is_in_view(plan, eye, mark):
    distance = abs(metres(eye, mark.place))
    if not 50 <= round(distance) <= (plan.visibility or 12 * 1852):
        return False
    if mark.range is not None and round(distance) > mark.range:
        return False
    for corners in islands_near(plan, eye, mark.place).values():
        landfall = min(cuts(eye, mark.place, corners), default=1)
        if (1 - landfall) * distance > (1 if mark.overlooks is None else mark.overlooks):
            return False
        if is_inside(eye, corners) or landfall < 1 and clearance(mark.place, mark.place, corners) > 0.01:
            return False
    return True


def bow(steer):
    """The deviation changes by a thirtieth of a degree for each degree of heading."""
    return steer + apart(steer, 0) / 30 - 3 - 14.8


def check_course(card, start, end, heading):
    assert all(int(degrees) <= 359 for degrees in re.findall(r"([\d.]+)°[CMT]", card)), card

    steer, magnetic, true = map(int, re.search(r"Steer (\d+)°C \((\d+)°M, (\d+)°T", card).groups())
    for made_good in [bow(steer), magnetic - 14.8, true]:
        assert apart(made_good, heading) < 0.55, card
    miles = float(re.search(r"for ([\d.]+) nm", card)[1])
    assert abs(miles - abs(metres(start, end)) / 1852) < 0.0051, card


def check_marks(plan, card, eye, preferred, seen):
    """The card's marks are in view and cross well, and no others would do better."""
    in_view = functools.cache(lambda mark: is_in_view(plan, eye, mark))
    distance = {mark: abs(metres(eye, mark.place)) for mark in plan.marks}
    way = {mark: bearing(eye, mark.place) for mark in plan.marks}

    def angle(a, b):
        return 90 - abs(apart(way[a], way[b]) - 90)

    def uncertainty(a, b):
        return math.hypot(distance[a], distance[b]) / math.sin(math.radians(angle(a, b)))

    chosen = []
    for magnetic, index in re.findall(r"(\d+)°M  L(\d+)", card):
        mark = plan.marks[int(index)]
        assert in_view(mark) and apart(int(magnetic) - 14.8, way[mark]) < 0.55, card
        assert all(angle(mark, other) > 29.98 for other in chosen), card
        chosen.append(mark)
        seen[mark.kind if mark.overlooks is None else f"overlooking {mark.kind}"] += 1
    assert ("No position check" in card) == (len(chosen) < 2), card
    seen[f"{len(chosen)} marks"] += 1
    seen["ranged"] += any(mark.range is not None for mark in chosen)

    # Plotting may put a waypoint that's centimetres from a shore on land, where nothing is in view.
    if not chosen and any(clearance(eye, eye, shore) < 0.16 for shore in islands_near(plan, eye, eye).values()):
        return

    # A preferred mark that's in view is A, unless only other marks give a position check.
    is_led = chosen[:1] == [preferred]
    if is_led:
        seen[f"preferred of {len(chosen)}"] += 1
    elif preferred and in_view(preferred):
        assert len(chosen) >= 2, card
        assert not any(angle(preferred, mark) > 30.02 and in_view(mark) for mark in plan.marks), card
    elif preferred:
        seen["preferred out of view"] += 1

    # The program rounds to a metre and to a hundredth of a degree, so a near tie may go either way.
    to_beat = uncertainty(*chosen[:2]) * 0.999 - 3 if len(chosen) >= 2 else math.inf
    for a, b in itertools.combinations([mark for mark in plan.marks if distance[mark] < to_beat], 2):
        if is_led and preferred not in (a, b):
            continue
        assert not (angle(a, b) > 30.02 and uncertainty(a, b) < to_beat and in_view(a) and in_view(b)), card

    # A lone mark is preferred or else the nearest in view, and a third is the nearest that crosses the pair.
    if chosen == [preferred]:
        return
    pair = chosen[:2] if len(chosen) >= 2 else []
    to_beat = distance[chosen[-1]] - 1 if len(chosen) in (1, 3) else math.inf
    for mark in plan.marks:
        if distance[mark] < to_beat and all(angle(mark, other) > 30.02 for other in pair):
            assert not in_view(mark), card


WHEN = r"at the start|at the end|after [\d.]+ n?m"


def along(when, start, end):
    if when.startswith("at the"):
        return 0 if when == "at the start" else abs(metres(start, end))
    _, number, unit = when.split()
    return float(number) * (1852 if unit == "nm" else 1)


def check_passing(line, start, end, corners, margin, seen):
    """The warning says where the leg meets its hazard, or else gives each side that it's abeam on."""
    def is_at(when, distance):
        return abs(along(when, start, end) - distance) < (11 if when.endswith("nm") else 1.5)

    first = line.split(". ")[0]
    more = re.findall(rf"It is also (\d+) m on the (\w+) beam ({WHEN})", line)
    assert len(more) == line.count("It is also"), line
    if "on the track" in first:
        assert clearance(start, end, corners) < 0.7 and not more, line
        assert is_at(re.search(WHEN, first)[0], first_touch_or_near_miss(start, end, corners)), line
        seen["on the track"] += 1
        return

    seen[f"{len(more)} more sides"] += 1
    for side, sign in [("port", 1), ("starboard", -1)]:
        off, distance = abeam(start, end, corners, sign) or (math.inf, None)
        if more and more[0][1] == side:
            said, _, when = more.pop(0)
            assert side not in first and off < margin + 1, line
            assert abs(int(said) - off) < 1 and is_at(when, distance), line
        else:
            assert side in first or off > margin, line
    assert not more, line


def check_watch(line, start, end, corners, margin, seen):
    """The warning says where the leg enters the margin, if that's long before. Returns its place in the order."""
    when = re.search(WHEN, line)[0]
    first, doubt = along(when, start, end), 10 if when.endswith("nm") else 1

    # A margin is rounded outward, and the model's sheet is flat, so each way has a metre's doubt.
    entries = [first_entry(start, end, corners, max(margin + wider, 0)) for wider in [1, -1]]
    early, late = (int(first if entry is None else entry) // 50 * 50 for entry in entries)
    watch = re.search(rf"margin. Watch for it (from the start|{WHEN}).$", line)
    if not watch:
        assert line.endswith("margin.") and first - late <= margin + 100 + doubt, line
        return first

    said = 0 if watch[1] == "from the start" else along(watch[1], start, end)
    entry = round(said / 50) * 50
    assert abs(said - entry) < (10 if watch[1].endswith("nm") else 1), line
    assert early <= entry <= late and first - entry > margin + 100 - doubt, line
    seen["watch after" if entry else "watch from the start"] += 1
    return entry


def check_warnings(plan, card, start, end, seen):
    aground = [i for i, shore in islands_near(plan, start, end).items() if touches(start, end, shore)]
    assert list(map(int, re.findall(r"WARNING: this leg crosses land at I(\d+)", card))) == aground, card
    seen["two islands"] += len(aground) >= 2

    places = {}
    for i, (corners, margin) in enumerate(plan.hazards):
        gap = clearance(start, end, corners)
        is_warned, is_noted = f"WARNING: H{i} " in card, f"Nearby: H{i} " in card
        assert gap < margin + 1 if is_warned else gap > margin, card
        assert gap < margin + 927 if is_warned or is_noted else gap > margin + 926, card
        seen["warning"] += is_warned
        if is_warned:
            line = re.search(rf"WARNING: H{i} .*", card)[0]
            check_passing(line, start, end, corners, margin, seen)
            places[i] = check_watch(line, start, end, corners, margin, seen)

    # Miles are printed to 19 m, so a later warning may seem that much sooner.
    alongs = [places[int(i)] for i in re.findall(r"WARNING: H(\d+)", card)]
    assert all(sooner < later + 19 for sooner, later in zip(alongs, alongs[1:])), card


def check_cautions(plan, card, triangle, seen):
    """Over these distances, the model's straight lines are within 2 m of the chart's."""
    def gap(corners):
        is_near = abs(metres(triangle[0], corners[0])) < 3000 + max(abs(metres(triangle[0], end)) for end in triangle)
        return gap_to_area(triangle, corners) if is_near else math.inf

    named = re.findall(r"CAUTION: in a weaker current, this heading can take you (?:onto|inside the margin of) (\w+)", card)
    dangers = {f"I{i}": (shore, 0) for i, shore in enumerate(plan.islands)}
    dangers |= {f"H{i}": hazard for i, hazard in enumerate(plan.hazards)}
    assert named == [name for name in dangers if name in named], card
    for name, (corners, margin) in dangers.items():
        if re.search(rf"WARNING: (this leg crosses land at )?{name}\b", card):
            assert name not in named, card
        elif name in named:
            assert gap(corners) < margin + 2, (name, card)
            seen[f"caution {name[0]}"] += 1
            seen["wholly inside"] += all(clearance(*side, corners) > margin + 2 for side in edges(triangle))
        else:
            assert gap(corners) > margin, (name, card)


def check_time(card, start, end, hours, hours_in_all):
    time = r"(?:(\d+) h )?(\d+) min"
    line = re.search(rf"Time: {time} at ([\d.]+) kn over the ground, {time} in all", card)
    leg_h, leg_min, knots, all_h, all_min = map(float, line.groups(0))
    assert abs(leg_h * 60 + leg_min - max(hours * 60, 1)) < 0.52, card
    assert abs(all_h * 60 + all_min - max(hours_in_all * 60, 1)) < 0.55, card
    assert abs(knots - abs(metres(start, end)) / 1852 / hours) < 0.052, card


def check_currents(plan, still):
    """Checks a plan that has a speed, given its cards without one."""
    cards, page = cards_and_page(plan)
    seen, hours_in_all = collections.Counter(), [0, 0]
    for card, before in zip(cards, still, strict=True):
        first, second = leg_of(card)
        start, end = plan.route[first], plan.route[second]
        toward, rate = plan.leg_currents.get(min(first, second), plan.current)
        heading, hours = hold(start, end, plan.speed, vector(toward, rate))
        hours_in_all[first > second] += hours
        check_course(card, start, end, heading)
        check_time(card, start, end, hours, hours_in_all[first > second])

        unchanged = r"(?:WARNING|Nearby|Sight lines).*|\w  \d+°M  .* off"
        assert re.findall(unchanged, card) == re.findall(unchanged, before), card
        if rate == 0:
            assert "Current" not in card and "CAUTION" not in card, card
            seen["slack"] += 1
            continue

        line = rf"Current: {rate:.1f} kn toward {toward % 360:03}°T. Your track is (\d+)°T. In slack water, steer (\d+)"
        track, steer = re.search(line, card).groups()
        assert re.search(rf"Steer {steer}°C \(\d+°M, {track}°T", before), card
        slack_end = sail(start, vector(heading, plan.speed * hours * 1852))
        check_cautions(plan, card, [start, end, slack_end], seen)

    assert page.count("CAUTION") == seen["caution I"] + seen["caution H"]
    return seen


def cards_and_page(plan):
    write(plan)
    with concurrent.futures.ThreadPoolExecutor() as pool:
        text, page = pool.map(run, [["--text"], []])
    return text.split("\n\n")[1:], page


def leg_of(card):
    return tuple(map(int, re.search(r"W(\d+) to W(\d+)", card).groups()))


def check(plan):
    """Returns how often each case came up."""
    cards, page = cards_and_page(plan)
    legs = [leg_of(card) for card in cards]
    assert legs == [(i, i + 1) for i in range(100)] + [(i, i - 1) for i in range(100, 0, -1)]

    seen = collections.Counter()
    for card, (first, second) in zip(cards, legs):
        start, end = plan.route[first], plan.route[second]
        check_course(card, start, end, bearing(start, end))
        check_marks(plan, card, end, plan.preferred.get(second), seen)
        check_warnings(plan, card, start, end, seen)

    assert page.count("<svg") == 200 and page.count("WARNING: H") == seen["warning"]
    return seen


route = [complex(-61.35, 12.7)]
for _ in range(100):
    route.append(route[-1] + step(0.003, 0.03))
islands = [ring(somewhere(), 0.012, 500) for _ in range(100)]
marks = [Mark("anywhere", somewhere(), None) for _ in range(300)]
hazards = [
    (ring(somewhere(), 0.004, random.choice([1, 2, 6])), random.randrange(600)) for _ in range(200)
]
marks += [mark for corners in islands for mark in marks_on(corners)]
large = check(Plan(route, islands, marks, hazards, visibility=None))
assert large["3 marks"] > 100 and large["warning"] > 20, "the archipelago is too empty to test much"

# Here cays crowd the route, every mark is ashore, and haze leaves few to choose from.
cays = [ring(random.choice(route) + step(0.005, 0.03), 0.008, random.randrange(3, 12)) for _ in range(50)]
ashore = [mark for cay in cays for mark in marks_on(cay)]
ashore[::4] = [mark._replace(range=random.randrange(500, 4000)) for mark in ashore[::4]]
lagoons = [(horseshoe(*leg), random.randrange(100, 400)) for leg in zip(route[::3], route[1::3])]
hazy = check(Plan(route, cays, ashore, hazards + lagoons, visibility=2500))
kinds = ["headland", "shore", "overlooking headland", "overlooking shore", "overlooking inland"]
kinds += ["ranged", "on the track", "0 more sides", "1 more sides", "2 more sides", "watch after", "watch from the start"]
for case in kinds + ["0 marks", "1 marks", "2 marks", "3 marks", "two islands"]:
    assert hazy[case] >= 10, f"too few cards have this case: {case}"

# The same cays, among small rocks, where most legs have a current of their own.
rocks = [([random.choice(route) + step(0.002, 0.02)], random.randrange(100)) for _ in range(100)]
still = Plan(route, cays, ashore, hazards + rocks, visibility=2500)
leg_currents = {i: (random.randrange(361), random.choice([0, 0.4, 1.5, 3, 4.5])) for i in range(100) if i % 4}
running = check_currents(still._replace(speed=6, current=(270, 1.5), leg_currents=leg_currents), cards_and_page(still)[0])
for case in ["slack", "caution I", "caution H", "wholly inside"]:
    assert running[case] >= 10, f"too few cards have this case: {case}"

# The same cays again, where most waypoints prefer one of their nearest marks, in view or not.
preferred = {
    i: random.choice(sorted(ashore, key=lambda mark: abs(metres(place, mark.place)))[:6])
    for i, place in enumerate(route) if i % 7 != 3
}
lesson = check(Plan(route, cays, ashore, [], visibility=2500, preferred=preferred))
for case in ["preferred of 1", "preferred of 2", "preferred of 3", "preferred out of view"]:
    assert lesson[case] >= 5, f"too few cards have this case: {case}"
