#!/usr/bin/env python3
"""The examples in README.md run as they're shown, one after another in one folder."""
import re
import subprocess
from pathlib import Path

from harness import run_tests, same

README = (Path(__file__).resolve().parent.parent / "README.md").read_text()


def blocks(kind):
    found = re.findall(rf"(?ms)^```{kind}\n(.*?)^```$", README)
    assert found, f"README.md has no {kind} block"
    return found


def test_each_command_prints_what_is_shown(folder):
    (folder.path / "data").mkdir()
    for recipe in blocks("recipe"):
        (folder.path / recipe.splitlines()[0].removeprefix("-- ")).write_text(recipe)

    for command, shown in re.findall(r"(?m)^\$ (.*)\n((?:(?!\$ ).*\n)*)", "".join(blocks("console"))):
        print(command, flush=True)
        line = command.replace("out/fixture", '"$PROGRAM"')
        done = subprocess.run(["bash", "-o", "pipefail", "-c", line], cwd=folder.path, capture_output=True, text=True)
        same((done.returncode, done.stdout, done.stderr), (0, shown, ""))

    shown = set(re.findall(r"(?m)^\| (.*) \| (is .*) \|$", README))
    assert shown, "README.md shows no reasons"
    same(shown - set(folder.query("data/explained.db", "SELECT * FROM why_here")), set())


run_tests(globals())
