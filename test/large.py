#!/usr/bin/env python3
"""Runs the built program, $PROGRAM, on a large office and on very deep trees."""
import os
import subprocess
import sys
import tempfile

PROGRAM = os.path.abspath(os.environ["PROGRAM"])
RECORDS = int(sys.argv[1]) if len(sys.argv) > 1 else 200_000
DEPTH = RECORDS // 2

HEADINGS = {
    "categories": "id,parent",
    "schedules": "id,category,keep,after",
    "inventory": "id,kind,inside,categories,matters,created",
    "events": "id,matter,action,date,corrects",
    "holds": "id,items,categories,matters,placed,lifted",
}


def write_office(folder, **rows):
    os.makedirs(folder, exist_ok=True)
    for name, heading in HEADINGS.items():
        with open(f"{folder}/{name}.csv", "w") as file:
            file.write("\n".join([heading, *rows.get(name, [])]) + "\n")


def explain(folder, on):
    command = [PROGRAM, folder, "--on", on]
    output = subprocess.run(command, check=True, stdout=subprocess.PIPE, text=True, timeout=120)
    return output.stdout.splitlines()


def count(lines, start, part):
    return sum(line.startswith(start) and part in line for line in lines)


def wide_office():
    """Each folder has the 20 records of one contract, and each box has 10 folders."""
    folders = RECORDS // 20
    boxes = folders // 10
    write_office(
        "wide",
        categories=["deals,"] + [f"C{n},deals" for n in range(1000)],
        schedules=["S,deals,6 years,contract ended"],
        inventory=[f"R{n},record,F{n // 20},C{n % 1000},contract:{n // 20}," for n in range(RECORDS)]
        + [f"F{n},folder,B{n // 10},,," for n in range(folders)]
        + [f"B{n},box,,,," for n in range(boxes)],
        # One contract in every second box hasn't ended, and one in every fourth is on hold.
        events=[f"E{n},contract:{n},ended,2010-01-31," for n in range(folders) if n % 20 != 0],
        holds=[f"H{n},,,contract:{n},2020-01-01," for n in range(10, folders, 40)],
    )
    lines = explain("wide", "2027-01-01")
    assert count(lines, "box", "no end date yet") == boxes // 2
    assert count(lines, "box", "on hold") == boxes // 4
    assert count(lines, "box", "may be destroyed since 2016-02-01") == boxes // 4
    assert count(lines, "record", "may be destroyed") == RECORDS - 20 * (boxes // 2 + boxes // 4)


def deep_office():
    """Boxes, categories and corrections each form one long chain. Each box has an old record."""
    write_office(
        "deep",
        categories=["C0,"] + [f"C{n},C{n - 1}" for n in range(1, DEPTH)],
        schedules=["S,C0,1 year,case closed"],
        inventory=["B0,box,,,,"]
        + [f"B{n},box,B{n - 1},,," for n in range(1, DEPTH)]
        + [f"R{n},record,B{n},C{DEPTH - 1},case:old," for n in range(DEPTH)]
        + [f"last,record,B{DEPTH - 1},C{DEPTH - 1},case:new,"],
        events=["E0,case:old,closed,2040-01-01,", "new,case:new,closed,2030-01-01,"]
        + [f"E{n},case:old,closed,2000-01-01,E{n - 1}" for n in range(1, DEPTH)],
        holds=["H,B0,,,2035-01-01,"],
    )
    lines = explain("deep", "2027-01-01")
    assert count(lines, "box", "retained through 2031-01-01") == DEPTH
    assert count(lines, "  via", "") == count(lines, "  via last: schedule S", "") == DEPTH
    assert count(lines, "record", "may be destroyed since 2001-01-02") == DEPTH
    assert count(explain("deep", "2035-01-01"), "record", "on hold") == DEPTH + 1


with tempfile.TemporaryDirectory() as work:
    os.chdir(work)
    wide_office()
    deep_office()
