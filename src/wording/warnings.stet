// Decides which warnings a study calls for, and words them. Each output only places them.
import ../blockages { Area }
import ../clock { minute }
import ../study { Study }
import ./sensor_labels

pub type Warning = long_readings | blocked_road

pub fn in_study(study: Study) -> List<Warning> {
  Warning.all.filter(warning => warning.applies(study))
}

fn Warning.applies(self, study: Study) -> Bool {
  match self {
    :long_readings =>
      study.sensors.any(sensor => sensor.interval is some(seconds) and seconds > 10 * minute)
    :blocked_road => not study.blockages.is_empty()
  }
}

// One line, for a picture.
pub fn Warning.brief(self, study: Study) -> Text {
  match self {
    :long_readings => "Readings over 10 minutes long can hide delay and show false bottlenecks"
    :blocked_road =>
      "{study.blockages.size.with_noun("blockage", "blockages")}, so delay may be missing"
  }
}

// All that there is to say, for a report or for standard error.
pub fn Warning.lines(self, study: Study) -> List<Text> {
  match self {
    :long_readings => [@brief(study)]
    :blocked_road => {
      heading: List<Text> = ["Road blocked or sensors down, so delay may be missing"]
      heading + study.blockages.map(blockage => "   {where_and_when(study, blockage.bounds)}")
    }
  }
}

fn where_and_when(study: Study, area: Area) -> Text {
  ends =
    [area.upstream, area.downstream].map(end => sensor_labels.name_and_post(study.sensor_at(end)))
  "{ends.join(" to ")}: {clock.period(area.start, area.end)}"
}
