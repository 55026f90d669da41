#!/usr/bin/env python3
"""Makes random edits with the built program, at sites around the world, and checks all it prints.

The astronomy here shares no formula with the program's: it has the Astronomical Almanac's Sun, the
Earth rotation angle, and precession by small steps.
"""
import json
import os
import random
import re
import subprocess
from collections import namedtuple
from datetime import datetime, timezone
from math import asin, atan2, cos, degrees, inf, radians, sin, tan, tau

SINE_TOLERANCE = 5e-5  # 10 arcseconds of altitude
SUN_TOLERANCE = 0.02  # degrees
Site = namedtuple("Site", "place gap limit twilight")
NIGHTS = [
    (Site((31.9583, -111.5967), 15, 2, 18), "2027-01-07"),
    (Site((-31.2733, 149.0617), 0, 1.8, 12), "2027-07-01"),
    (Site((0.0, 180.0), 45, 2.5, 0), "2028-02-29"),
    (Site((69.65, 18.96), 7, 1.4, 15.5), "2026-12-21"),
    (Site((-89.9, 0.0), 120, 1.25, 18), "2027-06-21"),
    (Site((51.5, 0.0), 1, 4, 6), "2049-10-30"),
]


def days(unix):
    return (unix - 946_728_000) / 86_400


def sine_of_altitude(place, ra, dec, unix):
    latitude, longitude = map(radians, place)
    rotation = tau * (0.7790572732640 + 1.00273781191135448 * days(unix))
    sidereal = rotation + radians(4612.156534 / 3600) * days(unix) / 36_525
    return sin(latitude) * sin(dec) + cos(latitude) * cos(dec) * cos(sidereal + longitude - ra)


def sun_altitude(place, unix):
    n = days(unix)
    anomaly = radians(357.528 + 0.9856003 * n)
    along = radians(280.460 + 0.9856474 * n + 1.915 * sin(anomaly) + 0.020 * sin(2 * anomaly))
    tilt = radians(23.439 - 4e-7 * n)
    ra, dec = atan2(cos(tilt) * sin(along), cos(along)), asin(sin(tilt) * sin(along))
    return degrees(asin(sine_of_altitude(place, ra, dec, unix)))


def precessed(ra, dec, unix):
    m, n = (radians(yearly / 3600) * days(unix) / 365.25 / 100 for yearly in (46.124, 20.043))
    for _ in range(100):
        ra, dec = ra + m + n * sin(ra) * tan(dec), dec + n * cos(ra)
    return ra, dec


def clock(unix):
    return datetime.fromtimestamp(unix, timezone.utc).strftime("%H:%M:%S")


def next_time(text, after):
    """The first time from `after` on at which a UTC clock shows this."""
    hours, minutes, seconds = map(int, text.split(":"))
    return after + (hours * 3600 + minutes * 60 + seconds - after) % 86_400


def write_site(rng, site):
    """Writes the two files, and returns each star's J2000 position."""
    place = site.place
    with open("site.json", "w") as file:
        json.dump(dict(name="Test", latitude=place[0], longitude=place[1], time_zone="UTC",
                       filters=["V"], readout_seconds=site.gap, airmass_limit=site.limit,
                       twilight_degrees=site.twilight), file)
    stars = {}
    with open("catalog.csv", "w") as file:
        file.write("name,ra,dec\n")
        for i in range(40):
            ra = rng.randrange(24 * 60)
            dec = rng.randrange(max(int(place[0]) - 50, -85) * 60, min(int(place[0]) + 50, 85) * 60)
            sign = "-" if dec < 0 else "+"
            file.write(f"S{i},{ra // 60}:{ra % 60},{sign}{abs(dec) // 60}:{abs(dec) % 60}\n")
            stars[f"S{i}"] = radians(ra / 4), radians(dec / 60)
    return stars


def random_edit(rng, site, plan, stars):
    """Returns a command, and the plan that it asks for."""
    kind = rng.choice(["insert", "insert", "insert", "move", "delete"]) if plan else "insert"
    wanted = list(plan)
    if kind == "insert":
        at = rng.randint(0, len(plan))
        name, count, length = rng.choice(list(stars)), rng.randint(1, 4), rng.randint(1, 2400)
        limit = rng.choice([None, 1.5, 2, 3])
        wanted.insert(at, (name, count, length, limit or site.limit))
        under = f" under {limit}" if limit else ""
        return f"insert {at + 1} {name} V {count} {length}{under}", wanted
    at, to = rng.randrange(len(plan)), rng.randrange(len(plan))
    taken = wanted.pop(at)
    if kind == "delete":
        return f"delete {at + 1}", wanted
    wanted.insert(to, taken)
    return f"move {at + 1} {to + 1}", wanted


def lay_out(plan, site, stars, dusk):
    """Yields each exposure's start, its end and the sine of its lowest altitude."""
    start = dusk
    for name, count, length, _ in plan:
        end = start + count * length + (count - 1) * site.gap
        times = [*range(start, end, 60), end]
        yield start, end, min(sine_of_altitude(site.place, *stars[name], time) for time in times)
        start = end + site.gap


def ask(editor, command):
    editor.stdin.write(command + "\n")
    editor.stdin.flush()
    lines = [editor.stdout.readline()]
    while "Airmass" in lines[0] and lines[-1] and "left before twilight" not in lines[-1]:
        lines.append(editor.stdout.readline())
    return lines


def check_night(rng, site, date):
    place = site.place
    stars = write_site(rng, site)
    editor = subprocess.Popen(
        [os.environ["PROGRAM"], "site.json", "catalog.csv", "--date", date],
        stdin=subprocess.PIPE, stdout=subprocess.PIPE, text=True)
    heading = editor.stdout.readline()
    editor.stdout.readline()

    dusk_text, dawn_text = re.findall(r"\d\d:\d\d:\d\d", heading)
    noon = int(datetime.fromisoformat(date + "T12:00+00:00").timestamp() - place[1] * 240)
    dusk = next_time(dusk_text, noon)
    dawn = next_time(dawn_text, dusk + 1)
    for edge in dusk, dawn:
        altitude = sun_altitude(place, edge)
        is_polar_noon = (edge - noon) % 86_400 == 0 and altitude < -site.twilight
        assert abs(altitude + site.twilight) < SUN_TOLERANCE or is_polar_noon, (heading, altitude)
    assert sun_altitude(place, (dusk + dawn) / 2) < -site.twilight, heading

    stars = {name: precessed(*position, dusk) for name, position in stars.items()}
    plan, accepted, readouts = [], 0, 0
    for step in range(500):
        is_readout = step % 5 == 4
        if is_readout:
            gap = rng.randint(0, rng.choice([10, 120, 3600]))
            command, wanted, wanted_site = f"readout {gap}", plan, site._replace(gap=gap)
        else:
            command, wanted = random_edit(rng, site, plan, stars)
            wanted_site = site
        slots = list(lay_out(wanted, wanted_site, stars, dusk))
        margin = min((sine - 1 / it[3] for it, (_, _, sine) in zip(wanted, slots)), default=inf)
        is_in_time = all(end < dawn for _, end, _ in slots)
        lines = ask(editor, command)
        if lines[0].startswith("Refused"):
            assert not is_in_time or margin < SINE_TOLERANCE, (heading, command, lines)
            continue

        assert is_in_time and margin > -SINE_TOLERANCE, (heading, command, lines)
        rows = [line.split() for line in lines[1:-1]]
        assert len(rows) == len(wanted), (heading, command, lines)
        for row, (name, count, length, limit), (start, end, sine) in zip(rows, wanted, slots):
            assert row[1:7] == [clock(start), clock(end), name, "V", str(count), f"{length}s"], row
            worst = float(row[7])
            assert 1 / (worst + 0.001) - SINE_TOLERANCE < sine < 1 / worst + SINE_TOLERANCE, row
            assert worst < float(row[8]) == limit, row
        plan, site = wanted, wanted_site
        accepted += not is_readout
        readouts += is_readout

    editor.stdin.close()
    assert editor.wait() == 1 and accepted >= 20, (heading, accepted)
    assert 10 <= readouts < 100, (heading, readouts)
    print(heading.strip(), f"({accepted} edits and {readouts} readouts accepted)")


for site, date in NIGHTS:
    check_night(random.Random(date), site, date)
