// Puts the ranking of places into words, and into a table for a spreadsheet.
import csv
import printf
import ./clock
import ./days { Day }
import ./naming
import ./places { Episode, Place }
import ./study { Study }
import ./wording/amounts
import ./wording/sensor_labels
import ./wording/summary
import ./wording/text_page
import ./wording/warnings

pub fn text(study: Study, title: Str) -> Text {
  ranking = places.in_study(study)
  var lines = List<Text>()
  for index, place in ranking.places {
    cost = amounts.delay_and_share(study, place.delay())
    lines += ["", "{index + 1}. {naming.place_name(study, place)}: {cost}"]
    for line in details(study, place) { lines.push("   {line}") }
  }

  if summary.unseen_causes(study, ranking.unseen) is some(line) { lines += ["", line] }
  text_page.with_ranking(study, title, lines)
}

pub fn spreadsheet(study: Study) -> Text {
  ranking = places.in_study(study)
  dates = days.dates(study.field.grid)
  var sheet = csv.Writer.for_people(',', line_ending: :lf)
  header: List<Text> = ["rank", "place", "upstream", "downstream", "kind", "jams", "vehicle_hours"]
  sheet.write_row(header + dates.map(clock.date))

  for index, place in ranking.places {
    (upstream, downstream) = sensor_labels.at_ends(study, place.gap)
    history = days.history(study, place)
    labels: List<Text> = [
      "{index + 1}",
      naming.place_name(study, place),
      upstream,
      downstream,
      history.kind().description,
    ]
    sheet.write_row(labels + totals(place.jams) + history.days.map(cell_of))
  }

  if not ranking.unseen.is_empty() {
    labels: List<Text> = ["", naming.cause_not_seen, "", "", ""]
    delays = days.daily_delays(ranking.unseen)
    daily = dates.map(midnight => delays.get(midnight).map(amounts.hours_to_a_tenth) else "")
    sheet.write_row(labels + totals(ranking.unseen) + daily)
  }

  "\u{feff}{sheet.take_text()}"  // Without this mark, Excel garbles Chinese names.
}

// The spreadsheet has no room for these.
pub fn spreadsheet_warnings(study: Study) -> List<Text> {
  warnings.in_study(study)
    .flat_map(warning => warning.lines(study))
    .map(line => printf.replace_control_chars(line))
}

fn totals(jams: [Episode]) -> List<Text> {
  ["{jams.size}", amounts.hours_to_a_tenth(places.total_delay(jams))]
}

fn cell_of(day: Day) -> Text {
  match day {
    :jammed(delay) => amounts.hours_to_a_tenth(delay)
    :clear => "0.0"
    :unwatched => ""
  }
}

fn details(study: Study, place: Place) -> List<Text> {
  (upstream, downstream) = sensor_labels.at_ends(study, place.gap)
  from_wider = place.jams.size - place.own_jams().size
  including = if from_wider > 0 {
    ", including {from_wider.with_commas()} from a wider gap"
  } else {
    ""
  }

  history = days.history(study, place)
  (worst, delay) = history.worst_day()
  [
    "{place.jams.size.with_noun("jam", "jams")} between {upstream} and {downstream}{including}",
    "Days jammed: {history.jammed_days()} of {history.watched_days()} watched, {history.kind().description}",
    "Typical jam: from {clock.hours_and_minutes(history.typical.time_of_day)}, for {amounts.minutes(history.typical.seconds)}",
    "Worst day: {clock.date(days.dates(study.field.grid)[worst])}, {amounts.vehicle_hours(delay)}",
  ]
}
