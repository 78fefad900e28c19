"""What the scripts share. Rasters are written and read from the layout in README.md alone."""
import array
import os
import pathlib
import struct
import subprocess

HEADER = struct.Struct("<8sIIddddf")


def write_raster(path, size, first, step, cells=(), marker=-999):
    """Any cells that aren't given are zeros, which take no room on the disk."""
    width, height = size
    with open(path, "wb") as file:
        file.write(HEADER.pack(b"OBLIQUE1", width, height, *first, *step, marker))
        file.write(array.array("f", cells).tobytes())
        file.truncate(HEADER.size + 4 * width * height)


def contents(path):
    return pathlib.Path(path).read_bytes()


def cells_in(path):
    return array.array("f", contents(path)[HEADER.size:])


def start(arguments, stdout=subprocess.PIPE):
    command = [os.environ["PROGRAM"], *arguments.split()]
    return subprocess.Popen(command, stdout=stdout, stderr=subprocess.PIPE)


def finish(process, timeout=None):
    """Waits for a run, and returns its exit code and output. One that's late is killed."""
    try:
        stdout, stderr = process.communicate(timeout=timeout)
    finally:
        process.kill()

    return subprocess.CompletedProcess(process.args, process.returncode, stdout, stderr)


def run(arguments, stdout=subprocess.PIPE, timeout=None):
    return finish(start(arguments, stdout), timeout)


def run_to_success(arguments, timeout=None):
    result = run(arguments, timeout=timeout)
    assert result.returncode == 0, (arguments, result.returncode, result.stderr)
    return result
