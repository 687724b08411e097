// Draws a few nights on a short road, with queues, outages and closures on both sides of midnight.
import random
import ../clock { day, minute }
import ../sensors { Reading, Sensor }
import ../study { Settings, Study }
import ./default_thresholds { usual }

const posts = [0, 300, 600, 900]
const nights = 4

// The sensors `first..=last` are affected during the minutes `start..end`, counted from midnight.
data Event { first: Int, last: Int, start: Int, end: Int }

fn draw_event(edit rng: random.Rng, sensors: Int, longest: Int) -> Event {
  (first, start) = (rng.below(posts.size + 1), rng.below(45) - 30)
  Event { first, last: first + sensors - 1, start, end: start + 4 + rng.below(longest) }
}

fn Event.affects(self, sensor: Int, at: Int) -> Bool {
  @first <= sensor <= @last and @start <= at < @end
}

// Sensors report from 23:30 to 00:30. The first night is before 1970, when times are negative.
pub fn draw(seed: u64) -> Study {
  var rng = random.new(seed)
  var sent = posts.map(position => Sensor { name: "S{position}", position, readings: [] })
  for night in 0..nights {
    queues = List.filled_by(rng.below(3), _ => draw_event(edit rng, 1, 20))
    var outage = draw_event(edit rng, 1, 40)
    if rng.below(4) == 0 and queues.first() is some(queue) {
      // This widens the queue's gap.
      outage = Event { first: queue.last + 1, last: queue.last + 1, start: -30, end: 30 }
    }

    closures = List.filled_by(rng.below(3) / 2, _ => draw_event(edit rng, 2, 6))
    for index, edit sensor in sent {
      for at in -30..30 {
        if outage.affects(index, at) { continue }
        (time, noise) = (night * day + at * minute, at.floor_mod(2))
        speed = if queues.any(queue => queue.affects(index, at)) { 120 } else { 750 }
        sensor.readings.push(
          if closures.any(closure => closure.affects(index, at)) {
            Reading { time, speed: none, count: 0 }
          } else {
            Reading { time, speed: speed + noise, count: 50 + noise }
          }
        )
      }
    }
  }

  // The map often begins or ends in the middle of a typical jam, or just at midnight.
  since = (10 * rng.below(6) - 30) * minute
  until = (nights - 1) * day + (10 * rng.below(6) - 20) * minute
  study.analyze(sent, [], Settings { thresholds: usual, reach: 400, since, until })
}
