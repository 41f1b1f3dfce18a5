#!/usr/bin/env python3
"""Runs the built program, $PROGRAM, with two of its inputs reached in each way that a shell offers.

Both are read in full, unless they're one pipe. Then the run is refused.
"""
import itertools
import shutil
import subprocess
import tempfile
from pathlib import Path

SAMPLES = Path(__file__).resolve().parent.parent / "samples"
ROLES = ["first", "second", "salts", "solvents"]
COMMAND = '"$PROGRAM" {first} {second} -s {salts} --solvents {solvents} {outputs}'
TO_FILES = "-o out -g table"

# The ways to give two inputs the text of solvents.sdf: what comes before the command, and the names.
ONE_PIPE = [
    ("cat solvents.sdf |", "/dev/stdin", "/dev/stdin"),
    ("cat solvents.sdf |", "/dev/stdin", "/dev/fd/0"),
    ("exec 3< <(cat solvents.sdf) 4<&3;", "/dev/fd/3", "/dev/fd/4"),
    # These have no writer, so a run that opened one would wait.
    ("mkfifo pipe;", "pipe", "./pipe"),
    ("mkfifo pipe; ln -s pipe soft;", "pipe", "soft"),
    ("mkfifo pipe; ln pipe hard;", "pipe", "hard"),
]
READABLE = [
    ("", "solvents.sdf", "solvents.sdf"),
    ("exec < solvents.sdf;", "/dev/stdin", "/dev/stdin"),
    ("cat solvents.sdf |", "/dev/stdin", "solvents.sdf"),
    ("", "<(cat solvents.sdf)", "<(cat solvents.sdf)"),
]


def run(roles, way, outputs=TO_FILES):
    """Returns the command, its result, and the outputs that it leaves."""
    before, *names = way
    files = dict(zip(ROLES, ["catalog.sdf", "reagents.sdf", "salts.sdf", "solvents.sdf"]))
    command = f"{before} timeout 30 " + COMMAND.format(outputs=outputs, **{**files, **dict(zip(roles, names))})
    with tempfile.TemporaryDirectory() as top:
        folder = Path(top, "work")
        shutil.copytree(SAMPLES, folder)
        result = subprocess.run(["bash", "-c", command], cwd=folder, capture_output=True)
        saved = [folder / "out", folder / "table"]
        return command, result, {file.name: file.read_bytes() for file in saved if file.exists()}


for roles in itertools.combinations(ROLES, 2):
    for way, flags in itertools.product(ONE_PIPE, [TO_FILES, ""]):
        command, result, outputs = run(roles, way, flags)
        assert result.returncode == 2, f"exit code {result.returncode}: {command}"
        assert b"one pipe" in result.stderr and not result.stdout and not outputs, command

    _, _, expected = run(roles, READABLE[0])
    for way in READABLE:
        command, result, outputs = run(roles, way)
        assert result.returncode == 0, f"exit code {result.returncode}: {command}"
        assert outputs["out"] == expected["out"], command

# Nothing is lost by reading /dev/null twice.
assert run(["salts", "solvents"], ("", "/dev/null", "/dev/null"))[1].returncode == 0
