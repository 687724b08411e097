// Draws short roads whose sensors often count nothing.
import random
import ../clock { minute }
import ../sensors { Reading, Sensor }
import ../study { Settings, Study }
import ./default_thresholds { usual }

type Spell = busy | queued | light | zeros | lost | frozen | error_code

// Light traffic is close to 150 vehicles in 15 minutes, and a spell of zeros to 3 minutes.
pub fn draw(seed: u64) -> List<Sensor> {
  var rng = random.new(seed), position = 0
  List.filled_by(6, index => {
    interval = [30, 60, 60, 60, 90, 180][rng.below(6)]
    traffic: Spell = [Spell.busy, :busy, :queued, :light][rng.below(4)]
    var readings = List<Reading>(), time = 0
    while time < 50 * minute {
      spells = [
        traffic,
        traffic,
        traffic,
        :zeros,
        :zeros,
        :zeros,
        :zeros,
        :lost,
        :frozen,
        :error_code,
      ]
      spell = spells[rng.below(spells.size)]
      end = time + minute * if rng.below(10) == 0 { 16 } else { 1 + rng.below(5) }
      while time < min(end, 50 * minute) {
        if spell.reading(time, interval, rng.below(3)) is some(reading) { readings.push(reading) }
        time += interval
      }
    }

    if index > 0 and rng.below(8) == 0 { readings.truncate(1) }
    position += 50 * (2 + rng.below(20))
    Sensor { name: "S{index}", position, readings }
  })
}

fn Spell.reading(self, time: Int, interval: Int, noise: Int) -> Reading? {
  match self {
    :busy => Reading { time, speed: 750 + noise, count: interval + noise }
    :queued => Reading { time, speed: 120 + noise, count: interval + noise }
    :light => Reading { time, speed: 750 + noise, count: interval / 3 + noise }
    :zeros => Reading { time, speed: none, count: 0 }
    :lost => none
    :frozen => Reading { time, speed: 555, count: 99 }
    :error_code => Reading { time, speed: 750 + noise, count: 9999 }
  }
}

// Half of the studies are of only a part of the time.
pub fn study_of(readings: [Sensor], seed: u64) -> Study {
  settings = Settings { thresholds: usual, reach: 600 }
  since = Int(seed / 2 % 20) * minute
  part = Settings { ..settings, since, until: since + 20 * minute }
  study.analyze(readings, [], if seed % 2 == 0 { settings } else { part })
}
