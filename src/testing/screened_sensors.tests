// Makes one healthy sensor with the speeds that a test gives it, already screened.
import ../clock { minute }
import ../road { Position }
import ../screening { Screened }
import ../sensors { Reading, Sensor, kmh }

// A sensor that reports for `minutes`, from time 0, and counts 50 or 51 vehicles in each.
// `speed` gives km/h for each minute, or none to lose that reading.
pub fn sensor(position: Position, minutes: Size, speed: fn(Int) -> Int?) -> Screened {
  var readings = List<Reading>()
  for i in 0..minutes {
    if speed(i) is some(given) {
      // The extra tenth keeps a steady speed from looking stuck.
      readings.push(Reading { time: i * minute, speed: given * kmh + i % 2, count: 50 + i % 2 })
    }
  }

  screening.screen(Sensor { name: "S{position}", position, readings })
}
