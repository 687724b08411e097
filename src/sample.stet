// Made-up input to try the program on: the simulated morning, as imperfect sensors would see it.
import random
import ./clock
import ./simulation { Junction, Passage }

const posts_km = [
  0.2, 0.9, 1.8, 2.3, 3.4, 4.1, 5.2, 5.9, 6.5, 7.9, 8.8, 9.7, 10.3, 11.7, 12.6, 13.4, 14.5, 15.0,
  16.2, 17.3, 17.9, 19.3, 21.0, 21.6, 22.5, 23.1, 23.7, 24.6, 25.7,
]

pub fn interchanges_csv() -> Text {
  "name,km\n" + Junction.all.map(junction => "{junction.title},{junction.km}\n").join("")
}

pub fn readings_csv() -> Text {
  var road = simulation.Road.new(), noise = random.new(1)
  var text = "sensor,km,time,speed,count\n"
  for minute in 6 * 60..11 * 60 {
    time = "2027-01-08 {clock.hours_and_minutes(minute * clock.minute)}"
    for index, passage in road.run_minute(minute, posts_km) {
      number = index + 1
      measured = with_noise(passage, edit noise)
      text.add(
        "S{number.zero_pad(2)},{posts_km[index]},{time},{faulty(number, minute / 60) else measured}\n"
      )
    }
  }

  text
}

// The speed and the count that a broken sensor sends in place of the truth.
table faulty(sensor: Int, hour: Int) -> Str? {
  22     | 6..=7 => "12,31"
  5 or 6 | 10    => ",0"
  _      | _     => none
}

fn with_noise(passage: Passage, edit noise: random.Rng) -> Text {
  // The model has one free speed, but real drivers ease off as the road fills.
  easing = 1.18 - 0.0035 * passage.vehicles
  speed = passage.speed * easing * (1.0 + 0.025 * noise.normal())
  count = passage.vehicles * (1.0 + 0.05 * noise.normal())
  "{speed.to_fixed(1)},{count.to_fixed(0)}"
}
