#!/usr/bin/env python3
"""Checks that every edit and lookup in tests/work/ takes logarithmic time.

It compares the work that `stet eval --cost` counts, and not times, so a busy machine can't change
the answer. Squaring the number of records only doubles a logarithm.

To measure another collection, give it a file in tests/work/ and an entry in WORKLOADS. Have each
call check its own result, so that it can't pass for cheap by doing nothing.
"""

import json
import subprocess
import sys
from typing import NamedTuple

SMALL = 128
LARGE = SMALL * SMALL

# This leaves some room for a tree's shape. A square root would grow 11 times, and a scan 128.
MAX_GROWTH = 2.5


class Workload(NamedTuple):
    file: str  # It's in tests/work/.
    setup: str  # Makes a collection of SIZE records. That has to be its first choice.
    calls: list[str]
    calls_on_every_record: list[str] = []  # Their work is divided by the number of records.


WORKLOADS = [
    Workload(
        "tickets.tests",
        "var tickets = sold(SIZE, each(Arrival.all))",
        ["make(edit tickets, each(Call.all))"],
        calls_on_every_record=["rotate_seats(edit tickets)", "save_and_load(tickets)"],
    ),
    Workload(
        "tasks.tests",
        "tasks = planned(SIZE)",
        ["count_tasks(tasks, each(Search.all))"],
    ),
    Workload(
        "digits.tests",
        "numbers = counted(SIZE, each(0..16))",
        ["count_ones(numbers, each(Prefix.all))"],
    ),
    Workload(
        "lists.tests",
        "var lists = tagged(SIZE)",
        ["make(edit lists, each(Call.all))"],
        calls_on_every_record=["save_and_load(lists)"],
    ),
]


def work_by_case(line):
    """Maps each case's size and its other choices to its work."""
    if line["outcome"] != "ran" or not line["is_complete"] or not line["cases"]:
        sys.exit(f"`{line['text']}` didn't run in full: {line['message']}")

    work = {}
    for case in line["cases"]:
        if case["ending"] != "finished":
            sys.exit(f"`{line['text']}` went wrong: {case}")
        size, *choices = case["choices"]
        work[(int(size), *choices)] = case["work"]
    return work


def measure(workload):
    """Maps the name of each case of each call to its work at each size."""
    calls = workload.calls + workload.calls_on_every_record

    # An indented line starts from the state above it, and its count includes that line's work.
    lines = "\n  ".join([workload.setup.replace("SIZE", f"each({SMALL}, {LARGE})"), *calls])
    command = ["stet", "eval", f"tests/work/{workload.file}", "--cost", "--json", "--for", "10m"]
    output = subprocess.run(command, input=lines, stdout=subprocess.PIPE, text=True).stdout
    setup, *totals = map(work_by_case, json.loads(output)["lines"])
    setup_choices = len(next(iter(setup)))

    work = {}
    for call, cases in zip(calls, totals, strict=True):
        for case, total in cases.items():
            size, *choices = case
            records = size if call in workload.calls_on_every_record else 1
            name = ", ".join([call, *choices])
            work.setdefault(name, {})[size] = (total - setup[case[:setup_choices]]) // records
    return work


def main():
    too_slow = []
    for workload in WORKLOADS:
        for name, work in measure(workload).items():
            print(f"{name}: {work[SMALL]} units at {SMALL} records, and {work[LARGE]} at {LARGE}")
            if work[LARGE] > MAX_GROWTH * work[SMALL]:
                too_slow.append(name)

    if too_slow:
        sys.exit("These grow faster than a logarithm: " + "; ".join(too_slow))


main()
