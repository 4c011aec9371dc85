#!/usr/bin/env python3
"""Checks that a symbolic link in any sheet's place stops a run, with targets or without."""
import os
import subprocess
from pathlib import Path

Path("targets.csv").write_text("name,kind,ra,dec\nM42,nebula,5.59,-5.4\n")


def run(folder, seed, *options):
    return subprocess.run([os.environ["PROGRAM"], "--latitude", "50", "--longitude", "0", "--zone",
                           "0", "--invent", str(seed), "--out", folder, *options]).returncode


def contents(folder):
    return {path.name: (path.is_symlink(), path.read_bytes()) for path in folder.iterdir()}


for sheet in "stars", "cover", "key":
    folder = Path(sheet)
    assert run(folder, 7, "--targets", "targets.csv") == 0
    (folder / f"{sheet}.svg").rename(folder / "kept.svg")
    (folder / f"{sheet}.svg").symlink_to("kept.svg")
    before = contents(folder)
    for options in [], ["--targets", "targets.csv"]:
        assert run(folder, 8, *options) == 3 and contents(folder) == before, (sheet, options)
