#!/usr/bin/env python3
"""Times the built program on a year of readings, with and without faults."""
import datetime
import os
import resource
import subprocess


def healthy(sensor, i):
    return f"{70 + i % 7},{20 + i % 5}"


def freezing(sensor, i):
    """Two of the sensors only refresh their values every 15 minutes."""
    return healthy(sensor, i // 15 if sensor < 2 else i)


def silent_nights(sensor, i):
    """Each night has a dozen spells of 17 minutes with nothing counted."""
    return ",0" if i % 1440 < 240 and i % 20 >= 3 else healthy(sensor, i)


def write(values, days):
    """Three sensors send `values` each minute. Returns the file's name."""
    name = f"{values.__name__}-{days}.csv"
    with open(name, "w") as file:
        file.write("sensor,km,time,speed,count\n")
        for i in range(days * 1440):
            time = str(datetime.datetime(2027, 1, 1) + datetime.timedelta(minutes=i))
            for sensor in range(3):
                file.write(f"S{sensor},{sensor / 5},{time},{values(sensor, i)}\n")
    return name


def seconds(*arguments):
    """The processor's time, which other work on the machine disturbs less than the clock's."""
    before = resource.getrusage(resource.RUSAGE_CHILDREN)
    subprocess.run([os.environ["PROGRAM"], *arguments], check=True, stdout=subprocess.DEVNULL)
    after = resource.getrusage(resource.RUSAGE_CHILDREN)
    return after.ru_utime + after.ru_stime - before.ru_utime - before.ru_stime


def expect_at_most(ratio, slow, quick, command, *options):
    """Noise only adds time, so each file gets the best of up to five runs."""
    times = {slow: [], quick: []}
    for _ in range(5):
        for name in times:
            times[name].append(seconds(command, name, *options))
        if min(times[slow]) <= ratio * min(times[quick]):
            return
    raise AssertionError(f"{command} {' '.join(options)} took {times}")


morning = ["--from", "2027-03-01T06:00", "--to", "2027-03-01T10:00"]
clean = write(healthy, 365)
for values in [freezing, silent_nights]:
    expect_at_most(2, write(values, 365), clean, "report", *morning)
