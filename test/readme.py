#!/usr/bin/env python3
# Runs README.md's examples in order, and compares what each prints with what's shown below it.
import os, pathlib, re, shutil, subprocess

project = pathlib.Path(__file__).resolve().parent.parent
shutil.copytree(project / "examples", "examples")
os.mkdir("on_path")
os.symlink(os.environ["PROGRAM"], "on_path/relic")
os.environ["PATH"] = os.path.abspath("on_path") + os.pathsep + os.environ["PATH"]

# A command follows `$ `. It runs on past a backslash, or to the END of the text that it's given.
EXAMPLE = re.compile(r"^\$ (.*<<END\n(?:.*\n)*?END\n|(?:.*\\\n)*.*\n)((?:(?!\$ |```).*\n)*)", re.M)

readme = (project / "README.md").read_text()
examples = EXAMPLE.findall(readme)
assert len(examples) == len(re.findall(r"^ *\$ ", readme, re.M)) > 0
for command, shown in examples:
    ran = subprocess.run(command, shell=True, capture_output=True, text=True)
    assert (ran.returncode, ran.stdout, ran.stderr) == (0, shown, ""), ran
