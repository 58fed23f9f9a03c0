#!/usr/bin/env python3
"""Runs README.md's `sh` blocks in order on an empty database. They have to print the replies that
their comments show, though a comment may break a long reply into indented lines."""
import difflib
import os
import re
import subprocess
from pathlib import Path

from venue import running_server

readme = (Path(__file__).resolve().parent.parent / "README.md").read_text(encoding="utf-8")
examples = "".join(re.findall(r"^```sh\n(.*?)^```", readme, re.MULTILINE | re.DOTALL))
shown = re.findall(r"^# (.*)", examples.replace("\n#   ", ""), re.MULTILINE)
assert shown

with running_server():
    commands = examples.replace("http://127.0.0.1:8080", os.environ["URL"])
    output = subprocess.check_output(["sh", "-ec", commands], text=True, timeout=120)

printed = [line.strip() for line in output.splitlines()]
assert printed == shown, "\n".join(difflib.unified_diff(shown, printed, "README.md", "printed", lineterm=""))
