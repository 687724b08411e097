// Why splitting a sensor's readings into runs finds each stretch where a symptom persists.
part of screening

// Each of the runs that isn't empty is a stretch of the readings where the symptom persists.
spec fn Symptom.has_only_runs(self, readings: [Reading], runs: [[Reading]]) -> Bool {
  every run in runs { run.size == 0 or @is_run(readings, run) }
}

spec fn Symptom.is_run(self, readings: [Reading], run: [Reading]) -> Bool {
  any first in 0..readings.size { @is_run_at(readings, run, first) }
}

spec fn Symptom.is_run_at(self, readings: [Reading], run: [Reading], first: Int) -> Bool {
  @persists(readings, first, first + run.size - 1) and run == readings[first..first + run.size]
}

// Each stretch where the symptom persists is part of one of the runs.
spec fn Symptom.has_every_run(self, readings: [Reading], runs: [[Reading]]) -> Bool {
  every last in 0..readings.size {
    every first in 0..=last {
      if @persists(readings, first, last) {
        has_run(runs, readings[first], readings[last], last + 1 - first)
      }
    }
  }
}

spec fn has_run(runs: [[Reading]], first: Reading, last: Reading, size: Int) -> Bool {
  any run in runs { run.has(first) and run.has(last) and run.size >= size }
}

spec fn Symptom.split(self, readings: [Reading]) -> [[Reading]] {
  match self {
    :silent => readings.split_where(reading => reading.count > 0)
    :speedless => readings.split_where(reading => reading.speed is not none)
    :frozen => readings.chunks_by(reading => (reading.speed, reading.count))
    :stuck_speed => readings.chunks_by(reading => reading.speed)
    :stuck_count => readings.chunks_by(reading => reading.count)
  }
}

proof fn runs_are_right(symptom: Symptom, readings: [Reading]) {
  decreases readings.size
  claim symptom.has_only_runs(readings, symptom.split(readings))
  claim symptom.has_every_run(readings, symptom.split(readings))

  if readings.size == 0 { return }
  runs = symptom.split(readings)
  end = runs[0].size
  prove end <= readings.size and runs[0] == readings[..end]
  prove end == 0 or symptom.persists(readings, 0, end - 1)
  if end == readings.size { return }

  // No stretch goes past the end of the first run, so the rest can be split by itself.
  prove not symptom.is_in_both(readings[0], readings[end])
  next = if symptom is :silent | :speedless { end + 1 } else { end }
  rest = readings[next..]
  prove next > 0 and runs == [runs[0]] + symptom.split(rest)
  runs_are_right(symptom, rest)
}
