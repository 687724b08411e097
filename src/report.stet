// The report that lists every jam, from the worst down.
import ./naming
import ./study { Study }
import ./wording/amounts
import ./wording/jam_details
import ./wording/text_page

pub fn text(study: Study, title: Str) -> Text {
  var lines = List<Text>()
  for index, jam in study.jams {
    delay = amounts.vehicle_hours(jam.region.delay)
    lines += ["", "{index + 1}. {naming.jam_name(study, jam)}: {delay}"]
    for line in jam_details.describe(study, jam) { lines.push("   {line}") }
  }

  text_page.with_ranking(study, title, lines)
}
