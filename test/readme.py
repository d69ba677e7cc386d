#!/usr/bin/env python3
"""Runs the examples in README.md as they're shown, in order, with the built program as tmp/main."""
import os
import pathlib
import shutil
import subprocess

from reading import Picture

PROJECT = pathlib.Path(__file__).resolve().parent.parent

shutil.copytree(PROJECT / "examples", "examples")
os.mkdir("tmp")
os.symlink(os.environ["PROGRAM"], "tmp/main")

commands = [line.strip() for line in (PROJECT / "README.md").read_text().splitlines() if line.startswith("    tmp/main ")]
assert commands
for command in commands:
    print("checking", command)
    subprocess.run(command, shell=True, check=True)
    written = pathlib.Path(command.split()[-1])
    assert written.stat().st_size > 0
    if written.suffix == ".svg":
        assert Picture(written.read_bytes()).floor.points
