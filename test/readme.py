#!/usr/bin/env python3
"""Runs README.md's example as one paste, and checks that it prints what its comments show."""
import os
import re
import subprocess
import tempfile
from pathlib import Path

readme = (Path(__file__).resolve().parent.parent / "README.md").read_text(encoding="utf-8")
section = readme.split("\n## Trying it\n")[1].split("\n## ")[0]
lines = [line[4:] for line in section.splitlines() if line.startswith("    ")]
shown = [line[2:] for line in lines if line.startswith("# ")]

# A script is given its own program, database and port.
commands = "\n".join(lines).replace("kit/bin/with-database tmp/main", '"$PROGRAM"')
commands = commands.replace(":8080", ":" + os.environ["PORT"])

with tempfile.TemporaryDirectory() as folder:
    os.mkdir(f"{folder}/tmp")
    done = subprocess.run(
        ["bash", "-c", commands + "\nwait"],
        cwd=folder,
        env=dict(os.environ, TMPDIR=folder),
        stdout=subprocess.PIPE,
        encoding="utf-8",
    )

printed = [line for line in done.stdout.splitlines() if line]
assert shown and len(printed) == len(shown), printed
for reply, comment in zip(printed, shown):
    assert re.fullmatch(".*".join(map(re.escape, comment.split("…"))), reply), (reply, comment)
