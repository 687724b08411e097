#!/usr/bin/env python3
"""Times bottlenecks on four years of a road that's blocked every 20 minutes, and on the same road
left open. Its 18 places only jam on the first day, so every other date is checked for a blockage.

It takes a few minutes and 4 GB. Run it in an empty folder, with the program's path in PROGRAM.
"""
import datetime
import os
import subprocess
import time


def seconds(has_blockages):
    with open("years.csv", "w") as file:
        file.write("sensor,km,time,speed,count\n")
        for i in range(1460 * 288):
            when = str(datetime.datetime(2027, 1, 1) + datetime.timedelta(minutes=5 * i))
            for sensor in range(20):
                is_queued = i < 288 and i % 4 >= 2 and 0 <= sensor - i // 4 % 18 <= 1
                speed = (10 if is_queued else 70) + i % 7
                count = 0 if has_blockages and i % 4 == 0 else 200 + i % 5
                file.write(f"S{sensor},{sensor / 10},{when},{speed},{count}\n")

    start = time.monotonic()
    command = [os.environ["PROGRAM"], "bottlenecks", "years.csv"]
    text = subprocess.run(command, check=True, stdout=subprocess.PIPE, encoding="utf-8").stdout
    assert text.count(f"Days jammed: 1 of {1 if has_blockages else 1460} watched") == 18
    return time.monotonic() - start


blocked, clear = seconds(True), seconds(False)
print(f"{blocked:.0f} s with blockages, and {clear:.0f} s without")
assert blocked <= 2 * clear
