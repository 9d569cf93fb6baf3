"""A plain model of the sea, for archipelago.py to check the program against.

It shares nothing with the program. It lays a flat sheet on the earth at each place that it measures,
and uses floats. That's good to well under a metre over these distances.

A place is longitude + latitude * 1j, in degrees.
"""
import cmath
import itertools
import math


def metres(origin, place):
    """The way from origin to place, as east + north * 1j."""
    latitude = math.radians((origin.imag + place.imag) / 2)
    bulge = math.sqrt(1 - 0.00669438 * math.sin(latitude) ** 2)
    step = (place - origin) * math.pi / 180
    return complex(step.real * 6378137 * math.cos(latitude) / bulge, step.imag * 6335439 / bulge**3)


def bearing(origin, place):
    return 90 - math.degrees(cmath.phase(metres(origin, place)))


def apart(a, b):
    return abs((a - b + 180) % 360 - 180)


def edges(corners):
    return zip(corners, corners[1:] + corners[:1])


def cuts(start, end, corners):
    """Turns the line onto the real axis from 0 to 1, and lists where the edges cut it."""
    shares = (
        (a + (b - a) * a.imag / (a.imag - b.imag)).real
        for a, b in edges([(corner - start) / (end - start) for corner in corners])
        if a.imag * b.imag <= 0 and a.imag != b.imag
    )
    return [share for share in shares if 0 <= share <= 1]


def is_inside(place, corners):
    return abs(sum(cmath.phase((b - place) * (a - place).conjugate()) for a, b in edges(corners))) > 3


def gap_to_line(place, start, end):
    a, b = metres(place, start), metres(place, end)
    share = 0 if a == b else min(1, max(0, (-a / (b - a)).real))
    return abs(a + (b - a) * share)


def touches(start, end, corners):
    return is_inside(start, corners) or start != end and bool(cuts(start, end, corners))


def clearance(start, end, corners):
    if touches(start, end, corners):
        return 0
    return min(
        min(gap_to_line(a, start, end), gap_to_line(start, a, b), gap_to_line(end, a, b))
        for a, b in edges(corners)
    )


def abeam(start, end, corners, sign):
    """The closest place that's abeam to port (1) or starboard (-1), as metres off and along."""
    leg = metres(start, end)
    turned = [metres(start, corner) * abs(leg) / leg for corner in corners]
    spots = [(place.imag, place.real) for place in turned if 0 <= place.real <= abs(leg)]
    for (a, b), along in itertools.product(edges(turned), [0, abs(leg)]):
        if (a.real - along) * (b.real - along) < 0:
            spots.append(((a + (b - a) * (along - a.real) / (b.real - a.real)).imag, along))
    return min(((off * sign, along) for off, along in spots if off * sign > 0), default=None)


def first_touch_or_near_miss(start, end, corners):
    """How many metres along the line it first touches the outline, or comes within half a metre."""
    if clearance(start, start, corners) < 0.5:
        return 0
    grazed = [abs(metres(start, corner)) for corner in corners if gap_to_line(corner, start, end) < 0.5]
    length = abs(metres(start, end))
    return min([share * length for share in cuts(start, end, corners)] + grazed, default=length)


def first_entry(start, end, corners, margin):
    """How many metres along the line it's first within the margin, or None if it never is."""
    leg = metres(start, end)
    turned = [metres(start, corner) * abs(leg) / leg for corner in corners]
    if clearance(start, start, corners) <= margin:
        return 0

    # The margin is bounded by a circle round each corner, and by a line on each side of each edge.
    entries = [place.real - math.sqrt(margin**2 - place.imag**2) for place in turned if abs(place.imag) <= margin]
    for (a, b), sign in itertools.product(edges(turned), [1j, -1j]):
        if a != b:
            aside = sign * margin * (b - a) / abs(b - a)
            entries += [share * abs(leg) for share in cuts(0, abs(leg), [a + aside, b + aside])]
    return min((along for along in entries if 0 <= along <= abs(leg)), default=None)


def vector(degrees, size):
    return cmath.rect(size, math.radians(90 - degrees))


def hold(start, end, speed, drift):
    """The true heading and the hours for a leg, found as when the boat can first reach its end."""
    leg = metres(start, end) / 1852
    early, late = 0, 5 * abs(leg) / speed
    for _ in range(60):
        hours = (early + late) / 2
        early, late = (hours, late) if abs(leg - drift * hours) > speed * hours else (early, hours)
    return 90 - math.degrees(cmath.phase(leg - drift * hours)), hours


def sail(start, way):
    """The place that's this many metres east and north of the start."""
    place = start
    for _ in range(12):
        place += (way - metres(start, place)) / 110_000
    return place


def gap_to_area(area, corners):
    if any(is_inside(corner, area) for corner in corners):
        return 0
    return min(clearance(a, b, corners) for a, b in edges(area))
