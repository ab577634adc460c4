#!/usr/bin/env python3
"""Checks that README.md's first scene is the file that it names, and gives the report that it shows."""
import os
import re
import subprocess
from pathlib import Path

PROJECT = Path(__file__).parent / ".."
README = (PROJECT / "README.md").read_text()


def first_block(language):
    return re.search(f"```{language}\n(.*?)```", README, re.DOTALL)[1]


_, scene, *options = first_block("sh").splitlines()[-1].split()
assert (PROJECT / scene).read_text() == first_block("json")

Path("tmp").mkdir(exist_ok=True)
report = subprocess.check_output([os.environ["PROGRAM"], PROJECT / scene, *options], text=True)
assert report == first_block("text"), report
