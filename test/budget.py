#!/usr/bin/env python3
"""Checks that large budgets, and the default of 64M, are kept to the byte.

A budget has to hold two rows, so the widest source that a run accepts shows what its budget is.
"""
from helpers import run, write_raster


def run_on_row(width, flags):
    write_raster("in", (width, 1), (0, 0), (1e-6, 1))
    return run(f"in out --to rotated --pole 180,90 --size 1x1 --first 0,0 --step 1,1 {flags}")


for flags, budget in [("", 64 << 20), ("--cache 512K", 512 << 10), ("--cache 100M", 100 << 20)]:
    widest = budget // 8
    assert run_on_row(widest, flags).returncode == 0, flags

    refused = run_on_row(widest + 1, flags)
    assert refused.returncode == 2, flags
    assert f"which take {budget + 8} bytes".encode() in refused.stderr, refused.stderr
