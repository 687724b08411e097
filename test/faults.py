#!/usr/bin/env python3
"""Times the built program on a year of readings, with and without faults."""
import datetime
import functools
import os
import resource
import subprocess


def healthy(sensor, i):
    return f"{70 + i % 7},{20 + i % 5}"


def freezing(sensor, i):
    """Two of the sensors only refresh their values every 15 minutes."""
    return healthy(sensor, i // 15 if sensor < 2 else i)


def silent_nights(sensor, i):
    """Each night has a dozen spells of 17 minutes with nothing counted."""
    return ",0" if i % 1440 < 240 and i % 20 >= 3 else healthy(sensor, i)


def queuing(sensor, i):
    """A queue stands at the middle sensor for 8 minutes in every 50."""
    return f"{10 + i % 7},{20 + i % 5}" if sensor == 1 and i % 50 >= 42 else healthy(sensor, i)


def every_fault(sensor, i):
    """Before each of those queues, the sensors spend 31 minutes on the next kind of fault."""
    speed, count = healthy(sensor, i).split(",")
    faults = [
        ",0",
        f",{count}",
        "60,9",
        f"60,{count}",
        f"{speed},9",
        None if i % 2 else f"{speed},{count}",
        f"{speed},{9000 + i % 2}",
        f"255,{count}",
        None,
    ]
    return faults[i // 50 % len(faults)] if 8 <= i % 50 < 39 else queuing(sensor, i)


def write(values, days):
    """Three sensors send `values` each minute, unless that's None. Returns the file's name."""
    name = f"{values.__name__}-{days}.csv"
    with open(name, "w") as file:
        file.write("sensor,km,time,speed,count\n")
        for i in range(days * 1440):
            time = str(datetime.datetime(2027, 1, 1) + datetime.timedelta(minutes=i))
            for sensor in range(3):
                if sent := values(sensor, i):
                    file.write(f"S{sensor},{sensor / 5},{time},{sent}\n")
    return name


@functools.cache
def seconds(_attempt, *arguments):
    """The processor's time, which other work on the machine disturbs less than the clock's."""
    before = resource.getrusage(resource.RUSAGE_CHILDREN)
    subprocess.run([os.environ["PROGRAM"], *arguments], check=True, stdout=subprocess.DEVNULL)
    after = resource.getrusage(resource.RUSAGE_CHILDREN)
    return after.ru_utime + after.ru_stime - before.ru_utime - before.ru_stime


def expect_at_most(ratio, slow, quick, command, *options):
    """Noise only adds time, so each file gets the best of up to five runs."""
    times = {slow: [], quick: []}
    for attempt in range(5):
        for name in times:
            times[name].append(seconds(attempt, command, name, *options))
        if min(times[slow]) <= ratio * min(times[quick]):
            return
    raise AssertionError(f"{command} {' '.join(options)} took {times}")


morning = ["--from", "2027-03-01T06:00", "--to", "2027-03-01T10:00"]
clean = write(healthy, 365)
for values in [freezing, silent_nights]:
    expect_at_most(2, write(values, 365), clean, "report", *morning)

sound, faulty, quarter = write(queuing, 364), write(every_fault, 364), write(every_fault, 91)
for command in ["report", "draw", "bottlenecks"]:
    expect_at_most(2, faulty, sound, command)

    # In step with the file is 4 times as long, and with its square would be 16.
    expect_at_most(6, faulty, quarter, command)
