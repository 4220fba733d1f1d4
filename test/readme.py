#!/usr/bin/env python3
"""Runs the commands that README.md shows, in order, and checks that they print what it says."""
import os, pathlib, re, shutil, subprocess

project = pathlib.Path(__file__).resolve().parent.parent
shutil.copytree(project / "sample", "sample")
os.mkdir("tmp")
os.symlink(os.environ["PROGRAM"], "tmp/main")

readme = (project / "README.md").read_text()
examples = re.findall(r"^```console\n\$ (.*?)\n(.*?)^```$", readme, re.M | re.S)
assert 0 < len(examples) == readme.count("```console")

for command, shown in examples:
    printed = subprocess.run(command, shell=True, check=True, stdout=subprocess.PIPE, text=True).stdout
    assert printed == shown, f"{command} printed:\n{printed}"
