#!/usr/bin/env python3
"""Puts the saved discs together as a person would, and compares the window with the real sky.

It goes only by what's drawn, and works out the sky for itself.
"""
import os
import random
import re
import subprocess
import xml.etree.ElementTree as xml
from cmath import phase, rect
from datetime import datetime, timedelta
from math import asin, atan2, cos, degrees, pi, radians, sin

MONTHS = ("january february march april may june july august september october november december"
          .split())
DAYS = [datetime(2027, 1, 1) + timedelta(days=n) for n in range(365)]

# Latitude, longitude, zone, and the offset in hours for each row of the hour ring.
TOWNS = [
    (51.45, -2.59, "Europe/London", {"hours": 0, "summer-hours": 1}),
    (-33.87, 151.21, "Australia/Sydney", {"hours": 10, "summer-hours": 11}),
    (27.7, 85.3, "+5:45", {"hours": 5.75}),
    (0, -78.5, "-5", {"hours": -5}),
    (1.87, -157.4, "Pacific/Kiritimati", {"hours": 14}),
    (-77.85, 166.67, "+12", {"hours": 12}),
]


def part(disc, name):
    return disc.find(f".//*[@id='{name}']")


def points(text):
    numbers = [float(number) for number in re.findall(r"-?[\d.]+", text)]
    return [complex(x, y) for x, y in zip(numbers[::2], numbers[1::2])]


def labels(disc, group):
    return [(text.text, points(text.get("transform"))[0]) for text in part(disc, group)]


def encloses(polygon, point):
    edges = zip(polygon, polygon[1:] + polygon[:1])
    return sum(point.real < a.real + (point.imag - a.imag) / (b - a).imag * (b - a).real
               for a, b in edges if (a.imag > point.imag) != (b.imag > point.imag)) % 2 == 1


def altitude_and_azimuth(star, latitude, longitude, utc):
    days = (utc - datetime(2000, 1, 1, 12)) / timedelta(days=1)
    hour_angle = radians(280.46061837 + 360.98564736629 * days + longitude - star[0])
    lat, dec = radians(latitude), radians(star[1])
    up = sin(lat) * sin(dec) + cos(lat) * cos(dec) * cos(hour_angle)
    north = cos(lat) * sin(dec) - sin(lat) * cos(dec) * cos(hour_angle)
    return degrees(asin(up)), degrees(atan2(-cos(dec) * sin(hour_angle), north)) % 360


def read_rim(disc):
    """Checks the rim, and returns the middle of each day's cell."""
    cells = list(part(disc, "days"))
    assert [cell.get("id") for cell in cells] == [f"{MONTHS[d.month - 1]}-{d.day}" for d in DAYS]
    corners = [points(cell.get("d")) for cell in cells]
    for cell, following in zip(corners, corners[1:] + corners[:1]):
        assert abs(cell[2] - following[1]) < 0.002, "the cells don't meet"
        assert abs(abs(phase(cell[2] / cell[1])) - 2 * pi / 365) < 1e-4, "the cells aren't equal"

    middles = {day: sum(cell) / 4 for day, cell in zip(DAYS, corners)}
    day_at = lambda point: min(DAYS, key=lambda day: abs(phase(middles[day] / point)))
    for number, point in labels(disc, "day-numbers"):
        assert day_at(point).day == int(number)
    for name, point in labels(disc, "months"):
        assert MONTHS[day_at(point).month - 1] == name.lower() and 14 <= day_at(point).day <= 16
    return middles


def check_town(latitude, longitude, zone, rows, stars):
    meeting = random.randrange(24)
    subprocess.run([os.environ["PROGRAM"], "--latitude", str(latitude), "--longitude",
                    str(longitude), "--zone", zone, "--stars", "stars.csv", "--per-patch", "999",
                    "--targets", "targets.csv", "--hour", str(meeting), "--out", "wheel"],
                   check=True, stdout=subprocess.DEVNULL)
    disc, cover = (xml.parse(f"wheel/{name}.svg").getroot() for name in ("stars", "cover"))
    assert disc.attrib == cover.attrib and part(disc, "pin").attrib == part(cover, "pin").attrib

    dots = {int(dot[0].text): complex(float(dot.get("cx")), float(dot.get("cy")))
            for dot in part(disc, "stars")}
    assert set(dots) == {n for n, star in enumerate(stars) if abs(latitude - star[1]) < 90}

    dates, window = read_rim(disc), points(part(cover, "window").get("d"))
    ticks = points(part(cover, "ticks").get("d"))
    for row, offset in rows.items():
        # A person finds the hour by its label, and then lines up the tick beside it.
        hours = {hour: min(ticks, key=lambda tick: abs(phase(tick / point)))
                 for hour, point in labels(cover, row)}
        if row == "hours":
            check_targets(disc, latitude, stars[:120], dots, dates, hours[f"{meeting:02}:00"])

        for day in DAYS[::52]:
            hour = random.randint(18, 30)
            utc = day + timedelta(hours=hour - offset)
            turn = rect(1, phase(hours[f"{hour % 24:02}:00"] / dates[day]))
            for n, dot in dots.items():
                altitude, azimuth = altitude_and_azimuth(stars[n], latitude, longitude, utc)
                check_star(dot * turn, altitude, azimuth, window, dict(labels(cover, "compass")))


def check_targets(disc, latitude, targets, dots, dates, tick):
    """Follows each line of the key to its number on the disc, and from there to its mark."""
    cells = [text.text for text in part(xml.parse("wheel/key.svg").getroot(), "entries")]
    entries = list(zip(*(cells[column::5] for column in range(5))))
    risen = [n for n in range(len(targets)) if n in dots]
    assert [entry[:2] for entry in entries] == [(str(at + 1), str(n)) for at, n in enumerate(risen)]

    marks = [sum(corners) / len(corners)
             for corners in (points(mark.get("d")) for mark in part(disc, "targets"))]
    leaders = [points(line.get("d")) for line in part(disc, "leaders")]
    numbers = dict(labels(disc, "target-numbers"))
    for number, name, _, height, date in entries:
        middle = numbers[number]
        ends = [end for start, end in leaders
                if abs(start - middle) < 2.5 and abs(phase((end - start) / (start - middle))) < 0.01]
        mark = min(marks, key=lambda mark: abs(mark - (ends[0] if ends else middle)))
        assert abs(mark - dots[int(name)]) < 0.002, f"{number} doesn't lead to target {name}"

        # A target is highest when it's straight below the pin. The file rounds its place a little.
        turned = mark * tick / dates[datetime.strptime(f"{date} 2027", "%d %B %Y")]
        assert abs(phase(turned / 1j)) < pi / 365 + 0.001 / abs(mark) + 2e-5, f"{name} on {date}"
        assert abs(int(height[:-1]) - (90 - abs(latitude - targets[int(name)][1]))) <= 0.5


def check_star(point, altitude, azimuth, window, compass):
    where = f"a star at altitude {altitude} and azimuth {azimuth} is drawn at {point}"
    is_by_bridge = abs(point) < 3.3 or (point.imag < 0 and abs(point.real) < 1.7)
    if abs(altitude) > 1 and not is_by_bridge:
        assert encloses(window, point) == (altitude > 0), where

    if 0 < altitude < 5:
        for name, bearing in ("EAST", 90), ("WEST", 270), ("NORTH", 0), ("SOUTH", 180):
            # Seen from the equator, the far pole is stretched around the whole edge.
            if abs((azimuth - bearing + 180) % 360 - 180) < 10 and abs(point) < 60:
                assert abs(compass[name] - point) < 15, f"{where}, far from {name}"


random.seed(1)
catalog = [(round(random.uniform(0, 360), 4), round(degrees(asin(random.uniform(-1, 1))), 4))
           for _ in range(400)]
with open("stars.csv", "w") as file:
    file.write("name,ra_deg,dec,mag\n")
    file.writelines(f"{n},{ra},{dec},3\n" for n, (ra, dec) in enumerate(catalog))

# Each target is where the star of the same name is.
with open("targets.csv", "w") as file:
    file.write("name,ra_deg,dec,kind\n")
    file.writelines(f"{n},{ra},{dec},double\n" for n, (ra, dec) in enumerate(catalog[:120]))

for town in TOWNS:
    check_town(*town, catalog)
