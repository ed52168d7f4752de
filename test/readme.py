#!/usr/bin/env python3
"""Runs the examples in README.md, and expects just the output that it shows."""
import os
import pathlib
import subprocess

from harness import PROGRAM

readme = pathlib.Path(__file__).resolve().parent.parent / "README.md"
commands, shown, is_in_script = [], [], False
for line in readme.read_text().splitlines():
    if not line.startswith("    "):
        continue
    line = line[4:]
    if is_in_script or line.startswith("$ "):
        commands.append(line.removeprefix("$ "))
        is_in_script = line.endswith("<<'END'") or (is_in_script and line != "END")
    else:
        shown.append(line)

os.mkdir("tmp")
os.symlink(PROGRAM, "tmp/main")
result = subprocess.run(["sh", "-c", "\n".join(commands)], capture_output=True, text=True)
assert shown and (result.stdout.splitlines(), result.stderr) == (shown, ""), result
