#!/usr/bin/env python3
"""The example in README.md runs as it's shown, with no mail server."""
import os
import pathlib
import re
import subprocess

readme = (pathlib.Path(__file__).resolve().parent.parent / "README.md").read_text(encoding="utf-8")
setup, session = re.search(r"## Try it.*?```sh\n(.*?)```.*?```console\n(.*?)```", readme, re.S).groups()
os.environ.pop("SMTP", None)


def run(command):
    script = 'chaser() { "$PROGRAM" "$@"; }\n' + command
    return subprocess.run(["sh", "-ec", script], capture_output=True, text=True, check=True).stdout


run(setup)
commands = re.findall(r"^\$ (.*)", session, re.M)
printed = "".join(f"$ {command}\n{run(command)}" for command in commands)
assert commands and printed == session, printed
