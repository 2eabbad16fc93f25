#!/usr/bin/env python3
# Runs the commands under README.md's "Trying it without a host" as they're written, but on the
# program that's already built and on a free port. Each `sleep` is three times as long, in case the
# machine is busy.
import os
import pathlib
import subprocess

project = pathlib.Path(__file__).resolve().parent.parent
section = (project / "README.md").read_text().split("\n## Trying it without a host\n")[1]
build, *commands = (line.strip() for line in section.split("\n\n")[1].splitlines())
assert build == "stet build -o out/wakeful", build

os.symlink(project / "example", "example")
script = "\n".join(commands).replace("out/wakeful", '"$PROGRAM"').replace("8765", os.environ["PORT"])
patient = "sleep() { command sleep $((3 * $1)); }\n"
run = subprocess.run(["sh", "-c", patient + script], capture_output=True, text=True, timeout=120)

shown = run.stdout + run.stderr
assert run.returncode == 0 and "error" not in run.stderr and "can't" not in run.stderr, shown
assert "Reserved 45 minutes for viva" in shown and "Demonstration viva" in shown, shown
assert " of 100 h, as of " in shown and "# planned awake" in shown, shown
