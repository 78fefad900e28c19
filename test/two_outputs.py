#!/usr/bin/env python3
"""Checks --cover with real pipes and devices, as either output or as both."""
import os
import pathlib
import signal
import subprocess

from helpers import contents, run, run_to_success, write_raster

SMALL = "--to rotated --pole 180,90 --size 4x1 --first 5,0 --step 8,4"

# This takes two batches.
LARGE = "--to rotated --pole 180,90 --size 1100x1000 --first 0,-5 --step 0.02,0.01"

write_raster("in", (5, 1), (0, 0), (4, 4), [8, 13, 512, 8, 15], marker=512)
kept = pathlib.Path("kept")


def output_of(arguments):
    return run_to_success(f"in {arguments}", timeout=60).stdout


def check_keeps_file(arguments, exit_codes, stdout=subprocess.PIPE):
    kept.write_text("earlier")
    before = set(os.listdir())
    result = run(f"in {arguments}", stdout, timeout=60)
    assert result.returncode in exit_codes, (arguments, result.returncode)
    assert not result.stdout, arguments
    assert kept.read_bytes() == b"earlier", arguments
    assert set(os.listdir()) == before, arguments


os.mkfifo("means_pipe")
os.mkfifo("covers_pipe")
reading_end, closed_pipe = os.pipe()
os.close(reading_end)

# A closed pipe ends a run by SIGPIPE, but a very short run may fail before it notices the signal.
for grid, ends_when_closed in [(SMALL, [-signal.SIGPIPE, 1]), (LARGE, [-signal.SIGPIPE])]:
    area = f"{grid} --method area --min-cover 0.5"
    means = output_of(f"/dev/stdout {area}")
    covers = output_of(f"/dev/stdout {grid} --method cover")

    assert output_of(f"/dev/stdout {area} --cover kept") == means
    assert kept.read_bytes() == covers
    assert output_of(f"kept {area} --cover /dev/stdout") == covers
    assert kept.read_bytes() == means
    assert output_of(f"/dev/null {area} --cover /dev/null") == b""

    readers = [subprocess.Popen(["timeout", "60", "cp", f"{name}_pipe", name])
               for name in ["means", "covers"]]
    output_of(f"means_pipe {area} --cover covers_pipe")
    assert [reader.wait() for reader in readers] == [0, 0]
    assert contents("means") == means
    assert contents("covers") == covers

    # A small raster is only written as its output is closed, so that's when these fail.
    for outputs in ["{} --cover kept", "kept --cover {}"]:
        check_keeps_file(f"{outputs.format('/dev/full')} {area}", [1])
        check_keeps_file(f"{outputs.format('/dev/stdout')} {area}", ends_when_closed, closed_pipe)

for pipe in ["/dev/stdout", "/dev/fd/1"]:
    check_keeps_file(f"/dev/stdout {SMALL} --method area --cover {pipe}", [2])

# Standard output is written to, and not replaced, even if it's a file that's named by a link.
area = f"{SMALL} --method area"
os.symlink("/dev/stdout", "link_to_output")
for target in ["/dev/stdout", "link_to_output"]:
    with open("redirected", "w+b") as file:
        assert run(f"in {target} {area} --cover kept", file, timeout=60).returncode == 0, target
        file.seek(0)
        assert file.read() == output_of(f"/dev/stdout {area}"), target

# A file keeps its mode, and a name that ends in a slash isn't a file's.
kept.chmod(0o640)
output_of(f"kept {area} --cover /dev/null")
assert kept.stat().st_mode & 0o777 == 0o640
check_keeps_file(f"absent/ {area} --cover kept", [1])
