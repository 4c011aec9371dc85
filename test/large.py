#!/usr/bin/env python3
"""Thins a catalog of 300,000 stars, and checks from the saved disc which of them stayed."""
import os
import random
import subprocess
import time
import xml.etree.ElementTree as xml
from collections import defaultdict
from math import asin, degrees

random.seed(2)
magnitudes = [round(random.uniform(0, 12), 2) for _ in range(300_000)]
with open("stars.csv", "w") as file:
    file.write("name,ra,dec,mag\n")
    for n, magnitude in enumerate(magnitudes):
        declination = degrees(asin(random.uniform(-1, 1)))
        file.write(f"{n},{random.uniform(0, 24):.6f},{declination:.5f},{magnitude}\n")

figure_stars = set(range(1000))
with open("figures.txt", "w") as file:
    file.writelines(f"Figure {n // 10}: {n}, {n + 1}\n" for n in range(0, 1000, 2))


def plot(per_patch, *options):
    """Checks the warning of unnamed figures, and returns the position of each star on the disc."""
    start = time.monotonic()
    run = subprocess.run([os.environ["PROGRAM"], "--latitude", "35", "--longitude", "0", "--zone",
                          "UTC", "--stars", "stars.csv", "--figures", "figures.txt", "--per-patch",
                          str(per_patch), "--out", "wheel", *options],
                         check=True, stderr=subprocess.PIPE, text=True)
    print(f"--per-patch {per_patch} took {time.monotonic() - start:.1f} s")
    disc = xml.parse("wheel/stars.svg")
    dots, figures, names = (disc.find(f".//*[@id='{group}']")
                            for group in ("stars", "figures", "figure-names"))
    named = {name.text for name in names}
    unnamed = ", ".join(figure[0].text for figure in figures if figure[0].text not in named)
    assert run.stderr == (f"star-wheel: warning: no room to name {unnamed}\n" if unnamed else "")
    return {int(dot[0].text): (float(dot.get("cx")), float(dot.get("cy"))) for dot in dots}


everything, thinned = plot(len(magnitudes)), plot(6)

# The file rounds positions, so it can't say which patch holds a star that's on a border.
patches, unsure = defaultdict(list), set()
for n, (x, y) in everything.items():
    possible = {(round((x + dx) / 8), round((y + dy) / 8))
                for dx in (-0.0006, 0.0006) for dy in (-0.0006, 0.0006)}
    if len(possible) == 1:
        patches[possible.pop()].append(n)
    elif n in thinned:
        unsure |= possible

assert len(patches) > 200 and len(unsure) < 10
for patch, stars in patches.items():
    brightest = set(sorted(stars, key=lambda n: (magnitudes[n], n))[:6])
    if patch not in unsure:
        assert thinned.keys() & stars == brightest | figure_stars.intersection(stars), patch

assert thinned.keys() & figure_stars == everything.keys() & figure_stars

# The patches' sixth brightest stars lie on both sides of the first limit.
for faintest, per_patch, full in [(0.07, 6, thinned), (4.5, len(magnitudes), everything)]:
    wanted = {n: at for n, at in full.items() if magnitudes[n] <= faintest or n in figure_stars}
    assert plot(per_patch, "--faintest", str(faintest)) == wanted != full

# Every number and the 20 brightest names still find room when the whole disc is bright stars.
with open("targets.csv", "w") as file:
    file.write("name,kind,ra,dec\n" + "Heap,galaxy,12.5,12\n" * 120)

assert plot(len(magnitudes), "--targets", "targets.csv") == everything
disc = xml.parse("wheel/stars.svg")
numbers, names = ([int(text.text) for text in disc.find(f".//*[@id='{group}']")]
                  for group in ("target-numbers", "star-names"))
assert sorted(numbers) == list(range(1, 121))
assert names[:20] == sorted(everything, key=lambda n: (magnitudes[n], n))[:20]
