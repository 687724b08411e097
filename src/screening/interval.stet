// Finds a sensor's interval, which the other rules measure its readings by.
part of screening

spec fn gap_before(readings: [Reading], index: Int) -> Int {
  if 0 < index < readings.size { readings[index].time - readings[index - 1].time } else { 0 }
}

// How many times one reading follows another by this many seconds.
spec fn gap_count(readings: [Reading], seconds: Int) -> Int {
  range_list(1, readings.size).count(i => gap_before(readings, i) == seconds)
}

// No gap is commoner, and none that's as common is shorter.
spec fn is_commonest_gap(readings: [Reading], seconds: Int) -> Bool {
  count = gap_count(readings, seconds)
  count > 0 and every other: Int {
    gap_count(readings, other) < count or (gap_count(readings, other) == count and seconds <= other)
  }
}

// The commonest gap between readings, which stays right even if many are lost.
fn usual_interval(readings: [Reading]) -> Interval? {
  claim every seconds: Interval { (result == seconds) == is_commonest_gap(readings, seconds) }

  var gaps = Map<Int, Int>()
  for i in 1..readings.size {
    invariant every seconds: Int {
      (gaps.get(seconds) else 0) == range_list(1, i).count(k => gap_before(readings, k) == seconds)
    }

    invariant every _, count in gaps { count > 0 }

    gaps.increment(readings[i].time - readings[i - 1].time)
  }

  Interval.of((try gaps.entry_list().min_by(gap => (-gap.value, gap.key))).key)
}
