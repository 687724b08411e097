#!/usr/bin/env python3
"""Ranks a leap year of a short road that jams every weekday, and loses a sensor for all of June."""
import datetime
import os
import subprocess
from xml.etree import ElementTree

dates = [datetime.date(2028, 1, 1) + datetime.timedelta(days=day) for day in range(366)]
with open("year.csv", "w") as file:
    file.write("sensor,km,time,speed,count\n")
    for date in dates:
        for i in range(288):
            for sensor, km in [("A", 0), ("B", 0.5), ("C", 1)]:
                if sensor == "C" and date.month == 6:
                    continue
                is_queued = sensor == "B" and date.weekday() < 5 and 7 * 12 <= i < 8 * 12
                speed = (20 if is_queued else 85) + i % 3
                file.write(f"{sensor},{km},{date} {i // 12:02}:{i % 12 * 5:02},{speed},{300 + i % 4}\n")


def run(format):
    command = [os.environ["PROGRAM"], "bottlenecks", "year.csv", "--format", format]
    return subprocess.run(command, check=True, stdout=subprocess.PIPE, encoding="utf-8").stdout


def planted(date):
    return "not watched" if date.month == 6 else "jammed" if date.weekday() < 5 else "clear"


expected = [planted(date) for date in dates]
text = run("text")
assert f"Days jammed: {expected.count('jammed')} of 336 watched, recurring" in text, text
assert text.endswith("of the delay, in 22 jams\n"), text

[header, row, unseen] = [line.split(",")[7:] for line in run("csv").splitlines()]
assert header == [str(date) for date in dates]
assert [{"": "not watched", "0.0": "clear"}.get(cell, "jammed") for cell in row] == expected
assert [cell != "" for cell in unseen] == [date.month == 6 and date.weekday() < 5 for date in dates]

boxes = ElementTree.fromstring(run("svg")).findall(".//*[@class='days']/*")
fills = {"url(#unwatched)": "not watched", "#ddf1e6": "clear"}
assert [fills.get(box.get("fill"), "jammed") for box in boxes] == expected
