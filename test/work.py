#!/usr/bin/env python3
"""Checks that every edit and lookup in tests/work.tests takes logarithmic time.

It compares the work that `stet eval --cost` counts, and not times, so a busy machine can't change
the answer. Squaring the number of records only doubles a logarithm.
"""

import json
import subprocess
import sys

SMALL = 128
LARGE = SMALL * SMALL

# This leaves some room for a tree's shape. A square root would grow 11 times, and a scan 128.
MAX_GROWTH = 2.5

# An indented line starts from the state above it, and its count includes that line's work.
LINES = f"""\
var tickets = sold(each({SMALL}, {LARGE}), each(Arrival.all))
  make(edit tickets, each(Call.all))
  rotate_seats(edit tickets)
  save_and_load(tickets)
tasks = planned(each({SMALL}, {LARGE}))
  count_tasks(tasks, each(Search.all))
numbers = counted(each({SMALL}, {LARGE}), each(0..16))
  count_ones(numbers, each(Prefix.all))
var lists = tagged(each({SMALL}, {LARGE}))
  make_on_lists(edit lists, each(ListCall.all))
  save_and_load(lists)
"""


def work_by_case(line):
    """Maps each case's size and its other choices to its work."""
    if line["outcome"] != "ran" or not line["is_complete"] or not line["cases"]:
        sys.exit(f"`{line['text']}` didn't run in full: {line['message']}")

    work = {}
    for case in line["cases"]:
        if case["ending"] != "finished":
            sys.exit(f"`{line['text']}` went wrong: {case}")
        size, *choices = case["choices"]
        work[(int(size), *choices)] = case["work"]
    return work


def main():
    command = ["stet", "eval", "tests/work.tests", "--cost", "--json", "--for", "10m"]
    output = subprocess.run(command, input=LINES, stdout=subprocess.PIPE, text=True).stdout
    lines = map(work_by_case, json.loads(output)["lines"])
    setup, calls, batch, loading, planning, searches, counting, prefixes, *with_lists = lines
    tagging, list_calls, list_loading = with_lists

    work = {}
    for (size, arrival, call), total in calls.items():
        work[size, f"{call}, {arrival}"] = total - setup[size, arrival]
    for (size, arrival), total in batch.items():
        work[size, f"each record of a batch, {arrival}"] = (total - setup[size, arrival]) // size
    for (size, arrival), total in loading.items():
        work[size, f"each record of a load, {arrival}"] = (total - setup[size, arrival]) // size
    for (size, search), total in searches.items():
        work[size, f"tasks by {search}"] = total - planning[size,]
    for (size, varied, prefix), total in prefixes.items():
        work[size, f"{prefix}, varying {int(varied):04b}"] = total - counting[size, varied]
    for (size, call), total in list_calls.items():
        work[size, f"{call}, with several keys"] = total - tagging[size,]
    for (size,), total in list_loading.items():
        work[size, "each record of a load, with several keys"] = (total - tagging[size,]) // size

    too_slow = []
    for name in [name for size, name in work if size == SMALL]:
        small, large = work[SMALL, name], work[LARGE, name]
        print(f"{name}: {small} units at {SMALL} records, and {large} at {LARGE}")
        if large > MAX_GROWTH * small:
            too_slow.append(name)

    if too_slow:
        sys.exit("These grow faster than a logarithm: " + "; ".join(too_slow))


main()
