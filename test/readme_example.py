#!/usr/bin/env python3
# Runs the example in README.md twice, and checks that it prints what's shown there each time.
import datetime
import os
import pathlib
import re
import subprocess
import textwrap

project = pathlib.Path(__file__).resolve().parent.parent
section = (project / "README.md").read_text().split("## Try it\n")[1].split("\n## ")[0]
blocks = re.findall(r"^    .*\n(?:\n?    .*\n)*", section, re.MULTILINE)
commands, shown = [textwrap.dedent(block) for block in blocks]

# The example gets this script's port and build.
os.mkdir("demo")
for name in ["portal.py", "vendors.json"]:
    text = (project / "demo" / name).read_text()
    pathlib.Path("demo", name).write_text(text.replace("8301", os.environ["PORT"]))
commands = commands.replace("tmp/main", '"$PROGRAM"')

# In this time zone it's about noon, so the date can't change during the run.
now = datetime.datetime.now(datetime.timezone.utc)
environment = {**os.environ, "TZ": f"UTC{now.hour - 12:+}"}
shown_date = re.search(r"RMA report for (\S+)", shown)[1]

for _ in range(2):
    done = subprocess.run(["sh", "-c", commands], capture_output=True, text=True, env=environment)
    assert done.stderr == "", done.stderr
    assert done.stdout == shown.replace(shown_date, str(now.date())), done.stdout
