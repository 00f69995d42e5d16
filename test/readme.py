#!/usr/bin/env python3
"""Runs README.md's commands and its short form, and checks that they give what it says."""
import os
import pathlib
import re
import subprocess

project = pathlib.Path(__file__).resolve().parent.parent
readme = (project / "README.md").read_text(encoding="utf-8")


def blocks(kind):
    found = re.findall(rf"^```{kind}\n(.*?)^```$", readme, re.DOTALL | re.MULTILINE)
    assert found, f"README.md has no {kind} block"
    return found


def output_of(command, given=""):
    command = command.replace("tmp/main", '"$PROGRAM"')
    return subprocess.check_output(command, shell=True, cwd=project, input=given, encoding="utf-8")


os.environ["PROGRAM"] = os.path.abspath(os.environ["PROGRAM"])

for block in blocks("console"):
    command, shown = block.removeprefix("$ ").split("\n", 1)
    assert output_of(command) == shown, command

[form] = blocks("json")
report = output_of("tmp/main factory -", form)
assert "  Action: Unlock the east door.\n  Due: 2027-01-06\n" in report
