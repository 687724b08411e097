#!/usr/bin/env python3
"""Runs the built program on a week of a 100 km road, with a planted jam every morning
and a blockage every evening.

An argument sets another number of days. 34 is the most that fits on one map.
"""
import datetime
import os
import random
import re
import subprocess
import sys
from xml.etree import ElementTree

days = int(sys.argv[1]) if len(sys.argv) > 1 else 7
noise = random.Random(1)
posts = [0] + [500 * i + noise.randrange(-150, 150) for i in range(1, 200)] + [99_950]
bottleneck = 80_250


def is_jammed(post, hour):
    """From 07:00 the tail runs upstream at 10 km/h for three hours, and then comes back."""
    return bottleneck - 10_000 * (3 - abs(hour - 10)) < post < bottleneck


def is_blocked(post, minute):
    """Ten sensors count nothing from 20:00 to 20:10."""
    return posts[40] <= post <= posts[49] and 20 * 60 <= minute < 20 * 60 + 10


def run(*arguments):
    return subprocess.run(
        [os.environ["PROGRAM"], *arguments], check=True, stdout=subprocess.PIPE, encoding="utf-8"
    ).stdout


with open("large.csv", "w") as file:
    file.write("sensor,km,time,speed,count\n")
    for minute in range(days * 1440):
        time = str(datetime.datetime(2027, 1, 4) + datetime.timedelta(minutes=minute))
        for post in posts:
            mean = 20 if is_jammed(post, minute % 1440 / 60) else 60
            speed = mean + noise.uniform(-1, 1)
            count = 0 if is_blocked(post, minute % 1440) else 49 + minute % 3
            file.write(f"S{post},{post / 1000},{time},{speed:.1f},{count}\n")

report = run("report", "large.csv")
delays = re.findall(r"^\d+\. .*: ([\d,]+) vehicle-hours", report, re.M)
gaps = re.findall(r"Bottleneck near .*, between S(\d+) and S(\d+)", report)
tail_speeds = re.findall(r"at ([\d.]+) km/h", report)
assert (len(delays), len(gaps), len(tail_speeds)) == (days, days, 2 * days), report

# The jam is a triangle of 30 km by 6 hours, where 3,000 vehicles an hour do 20 km/h and not 80.
# Smoothing blurs its edges, which may lose up to one sensor gap of its mean length of 15 km.
exact_delay = 30 * 6 / 2 * 3000 * (1 / 20 - 1 / 80)
assert all(14.5 / 15 < int(each.replace(",", "")) / exact_delay <= 1 for each in delays), report
assert all(int(before) < bottleneck < int(after) for before, after in gaps), report
assert all(abs(float(speed) - 10) <= 0.2 for speed in tail_speeds), report

blockages = re.findall(r"^   S(\d+) at \S+ to S(\d+) at \S+ \S+ (.*)", report, re.M)
assert blockages == [(str(posts[40]), str(posts[49]), "20:00 to 20:10")] * days, report

picture = ElementTree.fromstring(run("draw", "large.csv"))
assert len(picture.findall("*[@id='jams']/*[@class='outline']")) == days
assert picture.find("*[@class='blocked']").get("d").count("z") == 9 * days

with open("names.csv", "w") as file:
    file.write("name,km\n" + "".join(f"Exit {km},{km}\n" for km in range(2, 100, 5)))

naming = ["--interchanges", "names.csv", "--near", "5000"]
sheet = run("bottlenecks", "large.csv", "--format", "csv", *naming)
[header, row] = [line.split(",") for line in sheet.splitlines()]
assert len(header) == len(row) == 7 + days, sheet
assert row[1:6] == ["Exit 82", f"S{gaps[0][0]}", f"S{gaps[0][1]}", "recurring", str(days)], sheet
listed = sorted(int(each.replace(",", "")) for each in delays)
assert all(abs(a - b) <= 0.5 for a, b in zip(sorted(map(float, row[7:])), listed)), sheet
