import ../interchanges { Interchange }
import ../sensors
import ../study { Settings }
import ../testing/default_thresholds { usual }
import ../testing/random_nights
import ../testing/sketched_weeks { from_monday }
import ../testing/svg_reader { between }

fn calendar_of(readings: Str, names: [Interchange] = []) -> Text {
  raw = sensors.parse(readings, :increasing)
  svg(study.analyze(raw, names, Settings { thresholds: usual, reach: 1000 }), "Title")
}

fn attribute(tag: Str, name: Str) -> F64 {
  between(tag, " {name}='", "'").to_float() else panic("that's a number")
}

// What can be read in a part of the picture, without pointing at it.
fn words_in(part: Str) -> List<Text> {
  part.split_text("</text>")
    .filter(piece => piece.contains("<text"))
    .map(piece => Text(piece.cut_last('>').1 else ""))
}

fn rows_in(picture: Str) -> List<Text> {
  between(picture, "id='places'", "id='rest'")
    .split_text("class='place'")[1..]
    .map(row => Text(row))
}

fn fills_in(part: Str) -> List<Text> {
  part.split_text("<rect")[1..].map(tag => between(tag, "fill='", "'"))
}

// Reads the days as the legend explains them: a shade's number, `.` if clear and `?` if unwatched.
fn days_in(picture: Str) -> List<Text> {
  legend = picture.cut_text("id='legend'").1 else panic("there's a legend")
  keys = fills_in(legend)
  expect keys.size == 11 and Set.of(keys).size == 11
  meanings = words_in(legend).last_items(3).map(words => Text(words.cut(':').0))
  expect meanings == ["Clear", "Not watched", "Weekend"]
  rows_in(picture).map(
    row => fills_in(row)
      .map(fill => "{Char("12345678.?"[keys.find(fill) else panic("the legend has it")])}")
      .join("")
  )
}

test "each row has its place's labels and days, and the rest of the delay is below" {
  names = [Interchange { name: "<Jinhe>", position: 2000 }]
  picture = calendar_of(from_monday(sketched_weeks.outages), names)
  expect rows_in(picture).map(row => words_in(row)) == [
    ["1", "&lt;Jinhe&gt;", "71 vehicle-hours", "C to D", "recurring"],
    ["2", "K2+550", "1.7 vehicle-hours", "D to E", "one-off"],
  ]

  expect days_in(picture) == ["68.??.", ".?1??."]
  expect words_in(between(picture, "id='legend'", "</g>")).has("43 vehicle-hours")
  expect words_in(between(picture, "id='dates'", "</g>")).join(" ")
    == "2027-01 Mon 4 Tue 5 Wed 6 Thu 7 Fri 8 Sat 9"
  expect words_in(between(picture, "id='rest'", "</g>"))
    == ["Cause not seen: 36 vehicle-hours, 33% of the delay, in 1 jam"]
  expect words_in(between(picture, "id='heading'", "</g>")) == [
    "Title",
    "K0+000 to K4+100, 2027-01-04 07:00 to 2027-01-09 07:40. "
      + "6 sensors, with 98% of the map too far from a working one.",
    "",
    "Worst bottlenecks, by delay",
    "4 jams cost 109 vehicle-hours.",
  ]
}

test "a day is drawn as jammed, clear or unwatched just when it is" (seed: u64) {
  found = random_nights.draw(seed)
  histories = places.in_study(found).places.map(place => days.history(found, place))
  drawn = days_in(svg(found, ""))
  expect drawn.map(row => row.size) == histories.map(history => history.days.size)

  var shaded = List<(Int, u8)>()
  for row, history in histories {
    for column, day in history.days {
      match day {
        :jammed(delay) => shaded.push((delay, drawn[row][column]))
        :clear => expect drawn[row][column] == '.'
        :unwatched => expect drawn[row][column] == '?'
      }
    }
  }

  // All of the rows share one scale.
  expect shaded.all(((_, shade)) => shade.is_digit())
  expect shaded.sorted().map(((_, shade)) => shade).is_sorted()
}

test "a jam with no delay is still shaded" {
  expect shade_of(0, each(0, 9)) == 0
  expect [1, 10, 11, 80].map(delay => shade_of(delay, 80)) == [0, 0, 1, 7]
}

test "only ten places have rows, and the delay of the others is given" {
  (count, expected): (Int, List<Text>) =
    each((0, []), (10, []), (12, ["2 places not shown: 9.6 vehicle-hours, 17% of the delay"]))
  road = List.filled_by(
    2 * count + 2,
    i => "S{i},{(0.8 * F64(i)).to_fixed(1)} {if i % 2 == 1 and i < 2 * count { "..###.." } else { "......." }}",
  )
  picture = calendar_of(from_monday(road.join("\n")))
  expect days_in(picture) == List.filled(min(count, 10), Text("8"))
  expect words_in(between(picture, "id='rest'", "</g>")) == expected
}

test "the calendar has the map's warnings" {
  heading = between(calendar_of(from_monday(sketched_weeks.closure, 15)), "id='heading'", "</g>")
  expect words_in(heading).has(
    "Readings over 10 minutes long can hide delay and show false bottlenecks. "
      + "1 blockage, so delay may be missing."
  )
}

test "from one date to a year, the columns fit, weekends are marked and labels are apart" {
  (size, skipped) = (each(1, 2, 16, 17, 42, 43, 67, 68, 200, 366), each(0, 2, 27))
  monday = clock.parse("2027-01-04 00:00") else panic("that's a time")
  layout = Layout(List.filled_by(size, i => monday + (skipped + i) * clock.day), 0)
  expect layout.day_width >= 3.5 and layout.x(size) <= left + usual_width

  bands = weekends(layout, top).map(band => attribute(band.text(), "x"))
  for column in 0..size {
    is_marked = bands.any(x => layout.x(column) <= x < layout.middle(column))
    expect is_marked == ((skipped + column) % 7 >= 5)
  }

  // A character is about 8 pixels wide.
  var ends = Map<Text, F64>()
  for label in (months(layout) + day_labels(layout)).map(part => Text(part.text())) {
    [words] = words_in(label) else continue
    (line, width) = (between(label, " y='", "'"), 8.0 * F64(words.size))
    start = attribute(label, "x") - if label.contains("middle") { width / 2.0 } else { 0.0 }
    expect start > (ends.get(line) else 0.0) and start + width < layout.x(size) + margin
    ends[line] = start + width
  }

  expect ends.size == if size <= 42 { 3 } else { 2 }
}
