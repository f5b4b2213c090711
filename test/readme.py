#!/usr/bin/env python3
"""Runs README.md's first example as it's shown, and compares the gradebook with the one there."""
import os, pathlib, re, subprocess

readme = (pathlib.Path(__file__).parent.parent / "README.md").read_text()


def block(language): return re.search(f"```{language}\n(.*?)```", readme, re.DOTALL)[1]
def without_deadlines(gradebook): return re.sub(r"\d{4}-\d\d-\d\d \d\d:\d\d:\d\d UTC", "DEADLINE", gradebook)


script = 'stood() { "$PROGRAM" "$@"; }\n' + block("sh")
printed = subprocess.check_output(["sh", "-ec", script], env=os.environ | {"TZ": "UTC"}, text=True)
assert without_deadlines(printed) == without_deadlines(block("csv")), printed
