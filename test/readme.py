#!/usr/bin/env python3
"""Runs the examples in README.md with the built program.

An indented block is either commands, or a part of what the commands before it print.
"""
import os
import pathlib
import re
import shutil
import subprocess
import textwrap

project = pathlib.Path(__file__).resolve().parent.parent
shutil.copytree(project / "example", "example")
os.mkdir("tmp")
os.symlink(os.environ["PROGRAM"], "tmp/main")

blocks = re.findall(r"\n\n((?:    .*\n)+)", (project / "README.md").read_text())
assert blocks

printed = ""
for block in map(textwrap.dedent, blocks):
    if "tmp/main" in block:
        commands = block.replace("stet build\n", "")
        printed = subprocess.check_output(["sh", "-ec", commands], text=True)
    else:
        assert block in printed, block
