import random
import ./clock { hour }
import ./sensors { Count, Speed }

// A sensor that works for 200 readings, except that `size` of them, from the 10th, are `broken`.
fn broken_for(size: Int, broken: fn(Int) -> (Speed?, Count), interval: Int = minute) -> Screened {
  readings = List.filled_by(200, i => {
    healthy: (Speed?, Count) = (700 + i % 7, 50 + i % 5)
    (speed, count) = if 10 <= i < 10 + size { broken(i) } else { healthy }
    Reading { time: i * interval, speed, count }
  })

  screen(Sensor { name: "A", position: 0, readings })
}

test "a frozen sensor is rejected from its first repeated reading until it recovers" {
  size = each(15, 60, 190)
  sensor = broken_for(size, _ => (120, 9))
  expect sensor.faults
    == [Fault { reason: :stuck(:frozen), start: 10 * minute, end: (10 + size) * minute }]
  expect sensor.readings.size == 200 - size
  expect sensor.readings.all(reading => reading.speed != 120)
}

fn Screened.reasons(self) -> List<Reason> { @faults.map(fault => fault.reason) }

test "each symptom has to last for its time" {
  expect broken_for(14, _ => (120, 9)).reasons() == []
  expect broken_for(14, _ => (none, 0)).reasons() == []
  expect broken_for(15, _ => (none, 0)).reasons() == [:stuck(:silent)]
  expect broken_for(29, i => (120, 9 + i % 2)).reasons() == []
  expect broken_for(30, i => (120, 9 + i % 2)).reasons() == [:stuck(:stuck_speed)]
  expect broken_for(29, i => (120 + i % 2, 9)).reasons() == []
  expect broken_for(30, i => (120 + i % 2, 9)).reasons() == [:stuck(:stuck_count)]
}

test "a few long readings may agree by chance" {
  expect broken_for(3, _ => (120, 9), 5 * minute).reasons() == []
  expect broken_for(4, _ => (120, 9), 5 * minute).reasons() == [:stuck(:frozen)]
  expect broken_for(11, i => (120, 9 + i % 2), 5 * minute).reasons() == []
  expect broken_for(12, i => (120, 9 + i % 2), 5 * minute).reasons() == [:stuck(:stuck_speed)]
}

test "blanks don't hide a stuck speed" {
  expect broken_for(41, i => if i % 4 == 0 { (none, 0) } else { (120, 9) }).reasons()
    == [:stuck(:frozen)]
  expect broken_for(41, i => if i % 4 == 0 { (none, 0) } else { (120, 9 + i % 2) }).reasons()
    == [:stuck(:stuck_speed)]
}

test "a long crawl isn't a fault" {
  expect broken_for(180, i => (50 + i % 3, 9 + i % 2)).readings.size == 200
}

test "a reading may count 500 vehicles for each minute of the interval, and no more" {
  (interval, most) = each((20, 166), (60, 500), (90, 750), (300, 2500))
  expect broken_for(1, _ => (120, most), interval).readings.size == 200

  sensor = broken_for(1, _ => (each(120, none), most + 1), interval)
  expect (sensor.readings.size, sensor.impossible_rows) == (199, 1)
}

test "a sensor that's frozen on an error code is only reported as frozen" {
  sensor = broken_for(15, _ => (120, 9999))
  expect sensor.reasons() == [:stuck(:frozen)] and sensor.impossible_rows == 0
}

fn interval_of(times: [Int]) -> Interval? {
  usual_interval(times.map(time => Reading { time, speed: none, count: 0 }))
}

expect interval_of([0, 60, 120, 300, 900, 5000]) == 60
expect interval_of([0, 120, 180]) == 60
expect interval_of([0, 2 * hour]) is none
expect interval_of([0]) is none
expect interval_of([]) is none

test "lost rows don't hide a frozen sensor" {
  readings = [0, 1, 2, 14].map(at => Reading { time: at * minute, speed: 120, count: 9 })
  expect screen(Sensor { name: "A", position: 0, readings }).faults
    == [Fault { reason: :stuck(:frozen), start: 0, end: 15 * minute }]
}

// A healthy sensor with an interval of 100 s, and these gaps after its 30th reading.
fn with_gaps(gaps: [Int]) -> Screened {
  var readings = List<Reading>(), time = 0
  for i, gap in List.filled(30, 100) + gaps + List.filled(30, 100) {
    readings.push(Reading { time, speed: 700 + i % 7, count: 50 + i % 5 })
    time += gap
  }

  screen(Sensor { name: "A", position: 0, readings })
}

test "an interval has changed after ten equal gaps that are off by over a tenth" {
  expect with_gaps(List.filled(10, each(90, 110))).faults == []
  expect with_gaps(List.filled(9, 20) + [21] + List.filled(9, 20)).faults == []

  gap = each(89, 111)
  sensor = with_gaps(List.filled(10, gap))
  expect sensor.faults == [Fault { reason: :changed_interval, start: 3000, end: 3100 + 10 * gap }]
  expect sensor.readings.size == 70 - 11
}

test "one reading can end a changed interval and begin another" {
  expect with_gaps(List.filled(10, 20) + List.filled(10, 50)).faults
      .map(fault => (fault.start, fault.end))
    == [(3000, 3300), (3200, 3800)]
}

test "no reading is kept from the time that's reported for a changed interval" {
  sensor = with_gaps(List.filled(10, 20) + [40, 60])
  expect sensor.faults.map(fault => fault.end) == [3300]
  expect sensor.readings[29..31].map(reading => Int(reading.time)) == [2900, 3300]
}

type Behavior = healthy | dead | no_speed | same_both | same_speed | same_count

// Spells that end close to the rules' limits, with lost rows, blanks, a clock that wanders and
// readings that are longer or shorter than the rest.
fn drawn_history(seed: u64) -> List<Reading> {
  var rng = random.new(seed), readings = List<Reading>(), due = 0
  interval = [20, 47, 60, 150, 300, 900, 3600, 3601][rng.below(8)]
  for _ in 0..4 {
    behavior = Behavior.all[rng.below(Behavior.all.size)]
    size = [4, 12, 900 / interval, 1800 / interval][rng.below(4)] + rng.below(4) - 1
    (loses, blanks, wanders) = (rng.below(3) == 0, rng.below(3) == 0, rng.below(5) == 0)
    percent = if rng.below(4) == 0 { [20, 89, 90, 110, 111, 200][rng.below(6)] } else { 100 }
    for _ in 0..size {
      due += interval * percent / 100
      if loses and rng.below(3) == 0 { continue }
      time = due + if wanders { rng.below(3) - 1 } else { 0 }
      var reading = Reading {
        time,
        speed: if behavior is :same_both | :same_speed { 120 } else { 120 + rng.below(4) },
        count: if behavior is :same_both | :same_count { 1 } else { 1 + rng.below(4) },
      }

      is_blank = blanks and rng.below(6) == 0
      if behavior is :dead | :no_speed or is_blank { reading.speed = none }
      if behavior is :dead or (is_blank and rng.below(2) == 0) { reading.count = 0 }
      readings.push(reading)
    }
  }

  readings
}

fn plain_interval(readings: [Reading]) -> Int? {
  var gaps = List<Int>()
  for i in 1..readings.size { gaps.push(readings[i].time - readings[i - 1].time) }
  commonest = try gaps.min_by(gap => (-gaps.count(other => other == gap), gap))
  if commonest <= 3600 { commonest } else { none }
}

// Tries NOTES.md's rule on every stretch of readings, and returns the times of those that are
// stuck.
fn plain_stuck_times(readings: [Reading], interval: Int) -> List<(Int, Int)> {
  var times = List<(Int, Int)>()
  for index, first in readings {
    var same_count = true, measured = List<Reading>()
    for others, last in readings[index..] {
      same_count = same_count and last.count == first.count
      if last.speed is not none { measured.push(last) }
      same_speed = last.speed is not none and measured.all(each => each.speed == first.speed)
      same_both = same_speed and measured.all(each => each.count == first.count)

      seconds = last.time + interval - first.time
      is_dead = ((same_count and first.count == 0) or measured.is_empty()) and others + 1 >= 4
      is_dead_or_frozen = is_dead or (same_both and measured.size >= 4)
      repeats_one = (same_count and others + 1 >= 12) or (same_speed and measured.size >= 12)
      if (is_dead_or_frozen and seconds >= 900) or (repeats_one and seconds >= 1800) {
        times.push((first.time, last.time + interval))
      }
    }
  }

  times
}

// The same for stretches of equal gaps that aren't the interval.
fn plain_changed_times(readings: [Reading], interval: Int) -> List<(Int, Int)> {
  var times = List<(Int, Int)>()
  for index, first in readings {
    var gaps = Set<Int>()
    for last in index + 1..readings.size {
      gap = readings[last].time - readings[last - 1].time
      gaps.add(gap)
      if last - index >= 10 and gaps.size == 1 and not (9 * interval <= 10 * gap <= 11 * interval) {
        times.push((first.time, readings[last].time + interval))
      }
    }
  }

  times
}

test "screening drops just what a plain search finds faulty" (seed: u64) {
  readings = drawn_history(seed)
  sensor = screen(Sensor { name: "A", position: 0, readings })
  expect sensor.interval.map(seconds => Int(seconds)) == plain_interval(readings)

  faulty: List<(Int, Int)> = plain_interval(readings)
      .map(seconds => plain_stuck_times(readings, seconds) + plain_changed_times(readings, seconds))
    else []
  expect sensor.readings
    == readings.filter(reading => not faulty.any(((start, end)) => start <= reading.time < end))
  expect sensor.faults.all(fault => faulty.has((fault.start, fault.end)))

  // Each fault is reported once, in order of time.
  expect sensor.faults.map(fault => fault.start).is_sorted()
  expect Set.of(sensor.faults.map(fault => (fault.start, fault.end))).size == sensor.faults.size
}

test "the drawn histories have every kind of fault, and some have none" {
  found = List.filled_by(100, seed => {
    screen(Sensor { name: "A", position: 0, readings: drawn_history(u64(seed)) }).reasons()
  })

  symptom = each(Symptom.all)
  expect found.count(reasons => reasons.has(:stuck(symptom))) >= 5
  expect found.count(reasons => reasons.has(:changed_interval)) >= 5
  expect found.count(reasons => reasons.is_empty()) >= 5
}

test "blanks don't hide a frozen sensor" {
  expect broken_for(28, i => if i % 10 == 9 { (none, 0) } else { (120, 31) }).faults
    == [Fault { reason: :stuck(:frozen), start: 10 * minute, end: 38 * minute }]
}

test "a sensor that counts vehicles but has stopped giving speeds is reported" {
  expect broken_for(60, i => (none, 40 + i % 5)).faults.map(fault => (fault.start, fault.end))
    == [(10 * minute, 70 * minute)]
}

// This asks about the harm, and doesn't go through the symptoms.
test "15 minutes with no news of the speed are rejected, whatever fills them" (seed: u64) {
  var rng = random.new(seed)
  (size, blanks_in_four) = (15 + rng.below(40), rng.below(5))
  sent: List<(Speed?, Count)> = List.filled_by(size, i => {
    is_blank =
      blanks_in_four == 4 or (0 < i < size - 1 and i % 5 > 0 and rng.below(4) < blanks_in_four)
    if is_blank { (none, [0, 31, 32][rng.below(3)]) } else { (120, 31) }
  })

  sensor = broken_for(size, i => sent[i - 10])
  expect sensor.readings.size == 200 - size
  expect sensor.readings.all(reading => reading.speed is some(speed) and speed >= 700)
}

test "an error code doesn't end a stop, and a vehicle does" {
  (count, stops) = each((9999, 1), (1, 2))
  sensor = broken_for(7, i => if i == 13 { (120, count) } else { (none, 0) })
  expect sensor.stops.size == stops
  expect (sensor.stops[0].start, sensor.stops[stops - 1].end) == (10 * minute, 17 * minute)
}

test "rejected readings don't make a road busy" {
  expect broken_for(20, i => if i < 25 { (120, 60) } else { (none, 0) }).stops == []
  expect broken_for(20, i => if i < 25 { (120 + i, 9999) } else { (none, 0) }).stops == []
}
