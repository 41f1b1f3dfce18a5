#!/usr/bin/env python3
"""Runs the built program, $PROGRAM, with its files reached in each way that a shell offers."""
import itertools
import shutil
import subprocess
import tempfile
from pathlib import Path

SAMPLES = Path(__file__).resolve().parent.parent / "samples"
INPUTS = ["catalog.sdf", "salts.sdf"]

# The ways to send an output to a file: a command that prepares for it, and then the arguments.
ANY_OUTPUT = [
    (":", "{flag} {file}"),
    (":", "{flag} ../work/{file}"),
    ("ln -s {file} soft{fd}", "{flag} soft{fd}"),
    ("touch {file}; ln {file} hard{fd}", "{flag} hard{fd}"),
    (":", "{flag} /dev/fd/{fd} {fd}>> {file}"),
    (":", "{flag} /dev/stdout >> {file}"),
]
RECORDS = ANY_OUTPUT + [(":", ">> {file}")]


def records_to(file, way):
    return [part.format(flag="-o", fd=3, file=file) for part in way]


def table_to(file, way):
    return [part.format(flag="-g", fd=4, file=file) for part in way]


def run(*outputs):
    """Returns the command, its exit code, and the files that it leaves with something in them."""
    command = "; ".join(prepare for prepare, _ in outputs)
    command += '; "$PROGRAM" catalog.sdf -s salts.sdf ' + " ".join(words for _, words in outputs)
    with tempfile.TemporaryDirectory() as top:
        folder = Path(top, "work")
        shutil.copytree(SAMPLES, folder)
        code = subprocess.run(["bash", "-c", command], cwd=folder, capture_output=True, timeout=60).returncode
        files = [file for file in folder.iterdir() if file.is_file() and file.stat().st_size > 0]
        return command, code, {file.name: file.read_bytes() for file in files}


def expect_refused(*outputs):
    command, code, files = run(*outputs)
    assert code == 2, f"exit code {code}: {command}"
    assert all(files[name] == (SAMPLES / name).read_bytes() for name in INPUTS), command
    assert "both" not in files, command


# No file is used for two things, however each of them reaches it.
for name in INPUTS:
    for way in RECORDS:
        expect_refused(records_to(name, way))
    for way in ANY_OUTPUT:
        expect_refused(table_to(name, way))

for records, table in itertools.product(RECORDS, ANY_OUTPUT):
    expect_refused(records_to("both", records), table_to("both", table))
