#!/usr/bin/env python3
"""Checks that a long history doesn't multiply the work that $PROGRAM does for each item."""
import datetime
import os
import resource
import subprocess
import tempfile

PROGRAM = os.path.abspath(os.environ["PROGRAM"])
ITEMS = 10_000

HEADINGS = {
    "categories": "id,parent",
    "schedules": "id,category,keep,after",
    "inventory": "id,kind,inside,categories,matters,created",
    "events": "id,matter,action,date,corrects",
    "holds": "id,items,categories,matters,placed,lifted",
}

# A box of records that are all under one category, and about one matter.
PLAIN = {
    "categories": ["C0,"],
    "schedules": ["S,C0,1 year,case closed"],
    "inventory": ["B,box,,,,"] + [f"R{n},record,B,C0,case:a," for n in range(ITEMS)],
    "events": ["E,case:a,closed,1950-01-01,"],
    "holds": [],
}


def day(number):
    return datetime.date(1960, 1, 1) + datetime.timedelta(number)


def old_holds(targets):
    """One hold for each of the targets. Each is lifted on a later day than the one before."""
    return [f"H{n},{target},{day(0)},{day(n)}" for n, target in enumerate(targets)]


def holds_on_a_category(count):
    return {"holds": old_holds([",C0,"] * count)}


def holds_on_a_matter(count):
    return {"holds": old_holds([",,case:a"] * count)}


def holds_on_a_box(count):
    return {"holds": old_holds(["B,,"] * count)}


def holds_on_nested_categories(count):
    return {
        "categories": [f"C{n},C{n + 1}" for n in range(count)] + [f"C{count},"],
        "holds": old_holds(f",C{n}," for n in range(count)),
    }


def holds_on_nested_boxes(count):
    return {
        "inventory": ["B0,box,,,,", f"R,record,B{ITEMS - 1},C0,case:a,"]
        + [f"B{n},box,B{n - 1},,," for n in range(1, ITEMS)],
        "holds": old_holds(f"B{n},," for n in reversed(range(count))),
    }


def corrections(count):
    """Each is earlier than the last, so they're all named unless the reasons are left out."""
    return {
        "events": [
            f"E{n},case:a,closed,{day(-n)},{f'E{n - 1}' if n else ''}" for n in range(count)
        ]
    }


def repeated_reports(count):
    return {"events": [f"E{n},case:a,closed,{day(0)}," for n in range(count)]}


def processor_seconds(rows, options):
    """Takes the least of three runs, since other scripts share the machine."""
    for name, heading in HEADINGS.items():
        with open(f"{name}.csv", "w") as file:
            file.write("\n".join([heading, *rows.get(name, PLAIN[name])]) + "\n")

    times = []
    for _ in range(3):
        before = resource.getrusage(resource.RUSAGE_CHILDREN)
        command = [PROGRAM, ".", "--on", "2027-01-01", *options]
        subprocess.run(command, check=True, stdout=subprocess.DEVNULL, timeout=120)
        after = resource.getrusage(resource.RUSAGE_CHILDREN)
        times.append(after.ru_utime + after.ru_stime - before.ru_utime - before.ru_stime)

    return min(times)


def is_cheap(history, count, *options):
    """The history is never much larger than the inventory, and adds little to the output."""
    ratio = processor_seconds(history(count), options) / processor_seconds(history(1), options)
    print(f"{history.__name__}: {count} take {ratio:.1f} times as long as one")
    return ratio < 5


with tempfile.TemporaryDirectory() as work:
    os.chdir(work)
    results = [
        is_cheap(holds_on_a_category, 1000),
        is_cheap(holds_on_a_matter, 1000),
        is_cheap(holds_on_a_box, 5000),
        is_cheap(holds_on_nested_categories, 1000),
        is_cheap(holds_on_nested_boxes, ITEMS),
        is_cheap(corrections, 1000, "--brief"),
        is_cheap(repeated_reports, 1000, "--brief"),
    ]
    assert all(results)
