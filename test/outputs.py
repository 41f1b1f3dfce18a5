#!/usr/bin/env python3
"""Runs the built program, $PROGRAM, with its files reached in each way that a shell offers."""
import itertools
import shutil
import subprocess
import tempfile
from pathlib import Path

SAMPLES = Path(__file__).resolve().parent.parent / "samples"
INPUTS = ["catalog.sdf", "salts.sdf", "solvents.sdf"]

# The ways to send an output to a file: a command that prepares for it, and then the arguments.
HARD_LINK = ("touch {file}; ln {file} hard{fd}", "{flag} hard{fd}")
NAMED_STDOUT = (":", "{flag} /dev/stdout >> {file}")
PLAIN_STDOUT = (":", ">> {file}")
ANY_OUTPUT = [
    (":", "{flag} {file}"),
    (":", "{flag} ../work/{file}"),
    ("ln -s {file} soft{fd}", "{flag} soft{fd}"),
    HARD_LINK,
    (":", "{flag} /dev/fd/{fd} {fd}>> {file}"),
    NAMED_STDOUT,
]
THROUGH_A_PIPE = [
    (":", "{flag} >(cat > {file})"),
    ("mkfifo pipe{fd}; (timeout 30 cat pipe{fd} > {file} &)", "{flag} pipe{fd}"),
]
RECORDS = ANY_OUTPUT + [PLAIN_STDOUT]


def records_to(file, way):
    return [part.format(flag="-o", fd=3, file=file) for part in way]


def table_to(file, way):
    return [part.format(flag="-g", fd=4, file=file) for part in way]


def run(*outputs, catalog="catalog.sdf"):
    """Returns the command, its result, and the files that it leaves with something in them."""
    command = "; ".join(prepare for prepare, _ in outputs)
    command += f'; "$PROGRAM" {catalog} -s salts.sdf --solvents solvents.sdf '
    command += " ".join(words for _, words in outputs)
    with tempfile.TemporaryDirectory() as top:
        folder = Path(top, "work")
        shutil.copytree(SAMPLES, folder)
        result = subprocess.run(["bash", "-c", command], cwd=folder, capture_output=True, timeout=60)
        files = [file for file in folder.iterdir() if file.is_file() and file.stat().st_size > 0]
        return command, result, {file.name: file.read_bytes() for file in files}


def expect_refused(reason, *outputs, catalog="catalog.sdf"):
    command, result, files = run(*outputs, catalog=catalog)
    assert result.returncode == 2, f"exit code {result.returncode}: {command}"
    assert reason in result.stderr.decode(), command
    assert all(files[name] == (SAMPLES / name).read_bytes() for name in INPUTS), command
    assert "both" not in files, command


# No file is used for two things, however each of them reaches it.
for name in INPUTS:
    for way in RECORDS:
        expect_refused("is an input", records_to(name, way))
    for way in ANY_OUTPUT:
        expect_refused("is an input", table_to(name, way))

# A file that's redirected to standard input is an input too.
expect_refused("is an input", (":", "-o catalog.sdf"), catalog="/dev/stdin < catalog.sdf")

for records, table in itertools.product(RECORDS, ANY_OUTPUT):
    expect_refused("different files", records_to("both", records), table_to("both", table))

expect_refused("different files", (":", "-g both > both"))

# Two different files get the same bytes, however each is reached.
_, _, expected = run(records_to("records", RECORDS[0]), table_to("table", ANY_OUTPUT[0]))
for records, table in itertools.product(RECORDS + THROUGH_A_PIPE, ANY_OUTPUT + THROUGH_A_PIPE):
    if records in (NAMED_STDOUT, PLAIN_STDOUT) and table == NAMED_STDOUT:
        continue  # There's only one standard output.
    command, result, files = run(records_to("records", records), table_to("table", table))
    assert result.returncode == 0, f"exit code {result.returncode}: {command}"
    # An output is replaced whole, so a hard link is parted from its file.
    assert files["hard3" if records == HARD_LINK else "records"] == expected["records"], command
    assert files["hard4" if table == HARD_LINK else "table"] == expected["table"], command

# Nothing is kept in /dev/null, so it can stand for anything.
assert run((":", "-o /dev/null -g /dev/null"))[1].returncode == 0
assert run((":", "/dev/null -g /dev/null > /dev/null"))[1].returncode == 0
